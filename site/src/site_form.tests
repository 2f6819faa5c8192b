import test_tabs { BrowserTab, css, open_blank_tab, role }
import ./page_fixtures { capacity, finishes, fitness, open_sample, rows, starts }

with test_tabs

test "a first visit shows the sample, in the reader's time zone" {
  tab = open_blank_tab()
  tab.set_time_zone("Asia/Tokyo")
  tab.visit("/")
  expect tab.value("Site name") == "Harrow Fen Storage" and tab.value("Time zone") == "Asia/Tokyo"
}

test "a mistake is flagged and kept as it was typed, even after a reload" {
  tab = open_sample()
  tab.type(capacity, "1,00")
  tab.reload()
  expect tab.value(capacity) == "1,00"
  expect tab.attribute(capacity, "aria-invalid") == "true"
  expect tab.texts(role(:alert)) == [
    "Enter a capacity from 0.001 to 100000 MWh, with up to three decimals. Use a point for decimals, and no commas.",
  ]
  tab.type(capacity, "100")
  expect tab.count(role(:alert)) == 0
}

test "slipping carries the date past midnight and back" {
  tab = open_sample()
  tab.type("Time", "23:10")
  tab.click("Start 1 h later")
  expect tab.value("Date") == "2027-01-16" and tab.value("Time") == "00:10"
  tab.click("Start 15 min earlier")
  expect tab.value("Date") == "2027-01-15" and tab.value("Time") == "23:55"
  tab.type("Time", "23:")
  expect tab.is_disabled("Start 1 h later")
}

test "each slip button shows which way it goes" {
  tab = open_sample()
  expect tab.texts("Start 1 h later") == ["+1 h"]
  expect tab.texts("Start 15 min earlier") == ["−15 min"]
}

test "a start that the clocks skip is explained" {
  tab = open_sample()
  tab.type("Date", "2027-03-28")
  tab.type("Time", "01:30")
  expect tab.texts(role(:alert)) == ["The clocks go forward over that start time. Choose another."]
}

test "a time zone is found by its city" {
  tab = open_sample()
  tab.type("Time zone", "new york")
  tab.press("enter")
  expect tab.value("Time zone") == "America/New_York"
}

test "typing a city and pressing Enter is one edit, and the notice follows its clock" {
  tab = open_sample()
  tab.type("Time zone", "paris")
  tab.press("enter")
  expect tab.value("Time zone") == "Europe/Paris"
  expect rows(tab)[0]
    == "3.1 | Draw | 19:00 CET Fri 15 Jan 2027 | 20:19 CET Fri 15 Jan 2027 | 50 MW | 65.217 MWh"
  tab.click("Undo")
  expect tab.value("Time zone") == "Europe/London" and tab.is_disabled("Undo")
}

test "Enter doesn't swap what was typed for a zone on another clock" {
  set_time_limit(120s)
  tab = open_sample()
  for typed in ["MST", "EST", "India", "Spain", "GMT+1"] {
    tab.type("Time zone", typed)
    tab.press("enter")
    expect tab.value("Time zone") == typed
  }
}

test "a zone that's only partly named is picked with the arrows" {
  tab = open_sample()
  tab.type("Time zone", "amster")
  tab.press("down")
  tab.press("enter")
  expect tab.value("Time zone") == "Europe/Amsterdam"
}

fn chosen(tab: BrowserTab) -> List<Text> {
  tab.texts(css(".repeated-start label")).filter(name => tab.is_checked(role(:radio, name)))
}

test "an hour's slip into a repeated hour is one real hour" {
  tab = open_sample()
  tab.type("Date", "2027-10-31")
  tab.type("Time", "01:30")
  expect chosen(tab) == ["01:30 BST"] and finishes(tab)[0] == "01:49 GMT Sun 31 Oct 2027"
  tab.click("Start 1 h later")
  expect starts(tab)[0] == "01:30 GMT Sun 31 Oct 2027" and tab.value("Time") == "01:30"
  expect chosen(tab) == ["01:30 GMT"] and finishes(tab)[0] == "02:49 GMT Sun 31 Oct 2027"
  expect finishes(tab)[4] == "07:52 GMT Sun 31 Oct 2027"

  tab.click("Undo")
  expect chosen(tab) == ["01:30 BST"]
  tab.click("Redo")
  expect chosen(tab) == ["01:30 GMT"]
  tab.reload()
  expect chosen(tab) == ["01:30 GMT"]
  tab.click("Start 1 h later")
  expect starts(tab)[0] == "02:30 GMT Sun 31 Oct 2027" and tab.count(role(:radio)) == 0
  tab.type("Time", "01:30")
  expect chosen(tab) == ["01:30 BST"]
}

test "an hour's slip jumps the hour that the clocks skip, and back" {
  tab = open_sample(changes: [:enter(:start_date, "2027-03-28"), :enter(:start_time, "00:30")])
  tab.click("Start 1 h later")
  expect fitness(tab) == "Fit to issue."
  expect starts(tab)[0] == "02:30 BST Sun 28 Mar 2027"
  expect finishes(tab)[4] == "08:52 BST Sun 28 Mar 2027"
  tab.click("Start 1 h earlier")
  expect starts(tab)[0] == "00:30 GMT Sun 28 Mar 2027"
}

test "a slip is real minutes where the clocks go back by half an hour" {
  tab = open_sample(changes: [:enter(:zone, "Australia/Lord_Howe")])
  tab.type("Date", "2027-04-04")
  tab.type("Time", "01:45")
  expect starts(tab)[0] == "01:45 UTC+11:00 Sun 4 Apr 2027"
  tab.click("Start 15 min later")
  expect starts(tab)[0] == "01:30 UTC+10:30 Sun 4 Apr 2027"
  tab.click("Start 15 min earlier")
  expect starts(tab)[0] == "01:45 UTC+11:00 Sun 4 Apr 2027"
}

test "either of two repeated times can be chosen as the start, and the choice undone" {
  tab = open_sample(changes: [:enter(:start_date, "2027-10-31"), :enter(:start_time, "01:30")])
  expect tab.texts(css(".repeated-start label")) == ["01:30 BST", "01:30 GMT"]
  for name in ["01:30 GMT", "01:30 BST"] {
    tab.click(role(:radio, name))
    expect chosen(tab) == [name] and starts(tab)[0] == "{name} Sun 31 Oct 2027"
  }

  tab.click("Undo")
  expect chosen(tab) == ["01:30 GMT"]
  tab.type("Time", "01:4")
  tab.type("Time", "01:45")
  expect chosen(tab) == ["01:45 GMT"]
}

test "the choice is only offered for a repeated start, and has no effect on another" {
  tab = open_sample(changes: [:enter(:start_date, "2027-10-31"), :choose_start(:second)])
  for (start, choices) in [("00:59 BST", 0), ("01:00 GMT", 2), ("01:59 GMT", 2), ("02:00 GMT", 0)] {
    tab.type("Time", start[..5])
    expect tab.count(role(:radio)) == choices and starts(tab)[0] == "{start} Sun 31 Oct 2027"
  }

  tab.type("Date", "2027-03-28")
  tab.type("Time", "01:30")
  expect tab.count(role(:radio)) == 0
}
