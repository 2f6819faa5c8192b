import test_tabs { BrowserTab, css, open_tab, role }
import ./fixtures { done }
import ./page_fixtures {
  capacity, energies, fitness, offering, open_sample, record_of, rows, send_to_colleague, times,
}

with test_tabs

fn open_under_way() -> BrowserTab { open_sample(changes: [done(1, "20:45", "98")]) }

fn enter_record(tab: BrowserTab, step: Str, time: Str, level: Str) {
  tab.type("Finish time for step {step}", time)
  tab.type("Recorded charge for step {step}", level)
}

test "Mark done fills in the expected figures, and the rest follows what's typed over them" {
  tab = open_sample()
  planned = times(tab)
  expect offering(tab) == ["3.1"]
  tab.click("Mark done")
  expect record_of(tab, "3.1") == ["2027-01-15", "20:19", "100"] and times(tab) == planned
  expect tab.is_focused("Finish time for step 3.1") and offering(tab) == ["3.2"]
  enter_record(tab, "3.1", "20:45", "98")
  expect times(tab)[..3] == ["19:00 → 20:45", "20:45 → 21:45", "21:45 → 23:31"]
  expect tab.texts(css(".step .duration"))[0] == "1 h 45 min"
  expect energies(tab) == ["88 MWh", "43.478 MWh"] and tab.is_disabled("Start 1 h later")
}

test "a record is filled with the charge as it's shown, and the finish's own date" {
  tab = open_sample(changes: [
    :enter(:start_time, "23:50"),
    :step(1, :set_kind(:charge_for)),
    :step(1, :enter(:minutes, "10")),
  ])
  tab.click("Mark done")
  expect record_of(tab, "3.1") == ["2027-01-16", "00:00", "47.7"]
}

test "records survive a reload and a saved file" {
  tab = open_sample()
  tab.click("Mark done")
  enter_record(tab, "3.1", "2045", "98.0")
  document = tab.texts(css(".paper"))
  tab.reload()
  other = send_to_colleague(tab)
  expect tab.texts(css(".paper")) == document and other.texts(css(".paper")) == document
  expect record_of(other, "3.1") == ["2027-01-15", "2045", "98.0"]
}

test "a record is read with the present capacity and zone" {
  tab = open_under_way()
  tab.type(capacity, "200")
  tab.type("Power limit in MW", "40")
  tab.type("Starting charge in %", "100")
  expect fitness(tab) == "Fit to issue."
  expect tab.texts(css("#clause-1 dd"))[1..]
    == ["20:45 GMT Fri 15 Jan 2027", "1 h 45 min", "98% 196 MWh"]
  expect times(tab)[2] == "21:45 → 02:09 16 Jan" and energies(tab)[0] == "176 MWh"
  expect tab.has_text(css("#summary"), "finishes at 06:08 GMT on Sat 16 Jan 2027")
  tab.type("Time zone", "Asia/Tokyo")
  expect tab.texts(css("#clause-1 dd"))[1] == "20:45 JST Fri 15 Jan 2027"
}

test "a faulty record is flagged with its typing kept, and Show me goes to it" {
  tab = open_under_way()
  (name, text, reason) = each(
    (
      "Finish time",
      "18:59",
      "That finish is before this step's start, at 19:00 GMT on Fri 15 Jan 2027.",
    ),
    ("Finish time", "20:", "Enter a 24-hour finish time"),
    ("Finish date", "", "Enter a finish date"),
    ("Finish date", "2028-01-15", "more than a year after"),
    ("Recorded charge", "101", "from 0 to 100%"),
    ("Recorded charge", "98,5", "no commas"),
  )
  field = "{name} for step 3.1"
  tab.type(field, text)
  expect fitness(tab) == "Unfit to issue. Fix: step 3.1." and tab.has_text(role(:alert), reason)
  expect tab.value(field) == text and tab.attribute(field, "aria-invalid") == "true"
  expect times(tab).is_empty() and offering(tab).is_empty()
  tab.click("Show me")
  expect tab.is_focused(field)
}

test "a done step may last no minutes, and a low charge flags only the step that it stops" {
  tab = open_under_way()
  tab.type("Finish time for step 3.1", "19:00")
  expect fitness(tab) == "Fit to issue." and times(tab)[2] == "20:00 → 21:46"
  tab.type("Recorded charge for step 3.1", "8")
  expect fitness(tab) == "Unfit to issue. Fix: step 3.3." and times(tab).size == 2
  tab.click("Mark done")
  expect offering(tab).is_empty()
}

test "a wait absorbs a late finish, and once it's done it needs no tick" {
  tab = open_under_way()
  tab.type("Kind of step 3.2", "Wait until")
  tab.type("Time for step 3.2", "21:00")
  expect times(tab)[1..3] == ["20:45 → 21:00", "21:00 → 22:46"]
  tab.type("Finish time for step 3.1", "21:10")
  expect tab.has_text(role(:alert), "and wait 23 h 50 min. Change its time so that")
  tab.type("Finish time for step 3.1", "20:45")
  tab.click("Mark done")
  tab.type("Finish date for step 3.2", "2027-01-16")
  tab.type("Finish time for step 3.2", "10:00")
  expect fitness(tab) == "Fit to issue." and not tab.is_checked("Allow a long wait for step 3.2")
  expect times(tab)[2] == "10:00 → 11:46 16 Jan"
}

test "a discharge that trips is finished by its duplicate, and Reopen takes one Undo" {
  set_time_limit(120s)
  tab = open_under_way()
  for (step, time, level) in [("3.2", "21:45", "97.5"), ("3.3", "22:30", "60")] {
    tab.click("Mark done")
    enter_record(tab, step, time, level)
  }

  tab.click("More for step 3.3")
  tab.click("Duplicate")
  tab.press_in("Move step 3.4", "space")
  for key in ["up", "space"] { tab.press(key) }
  expect offering(tab) == ["3.4"] and energies(tab)[0] == "50 MWh"
  expect times(tab)[3..] == ["22:30 → 23:30", "23:30 → 00:00 16 Jan", "00:00 → 01:45 16 Jan"]
  tab.click("More for step 3.2")
  tab.click("Duplicate")
  expect tab.is_focused("Minutes for step 3.4") and times(tab)[4] == "23:30 → 00:30 16 Jan"

  tab.click("Reopen step 3.2")
  expect tab.count(css(".record")) == 1 and offering(tab) == ["3.2"]
  expect tab.is_focused("More for step 3.2")
  tab.press("ctrl+z")
  expect record_of(tab, "3.2") == ["2027-01-15", "21:45", "97.5"]
  expect record_of(tab, "3.3") == ["2027-01-15", "22:30", "60"]
}

test "a finished test's notice says when, and reopening it brings back the plan word for word" {
  tab = open_sample()
  planned = tab.texts(css(".paper"))
  tab.click("Mark done")
  enter_record(tab, "3.1", "20:45", "98")
  for _ in 0..4 { tab.click("Mark done") }
  expect fitness(tab) == "Fit to issue." and energies(tab).is_empty() and offering(tab).is_empty()
  expect tab.has_text(css("#notice"), "The test finished at 01:46 GMT on Sat 16 Jan 2027.")
  expect tab.has_text(css("#summary"), "It took 6 h 46 min, and finished at 01:46 GMT")
  tab.click("Reopen step 3.1")
  expect tab.texts(css(".paper")) == planned
  tab.click("Start 1 h later")
  expect times(tab)[0] == "20:00 → 21:19"
}

test "a step that's added to a finished test puts it under way again" {
  tab = open_sample()
  for _ in 0..5 { tab.click("Mark done") }
  expect tab.texts(css("#summary p"))[0]
    .ends_with("and gives Eastern Grid Control notice that the test has finished.")
  expect tab.has_text(css("#notice"), "The test finished")
  tab.click("Add step: Discharge")
  expect tab.texts(css("#summary p"))[2].starts_with("The test has 5 of 6 steps done.")
  expect not tab.has_text(css("#notice"), "The test finished")
  expect rows(tab)
    == ["3.6 | Deliver | 01:22 GMT Sat 16 Jan 2027 | 01:58 GMT Sat 16 Jan 2027 | 50 MW | 30 MWh"]
}

test "a finish that the clocks repeat offers both times" {
  tab = open_sample(changes: [:enter(:start_date, "2027-10-31"), :enter(:start_time, "01:30")])
  tab.click("Mark done")
  expect record_of(tab, "3.1")[1] == "01:49" and tab.is_checked(role(:radio, "01:49 GMT"))
  expect tab.texts(css("#clause-3 dd"))[0] == "02:49 GMT Sun 31 Oct 2027"
  tab.click(role(:radio, "01:49 BST"))
  expect tab.texts(css(".step .duration"))[0] == "19 min"
    and tab.is_checked(role(:radio, "01:30 BST"))
  expect tab.texts(css("#clause-3 dd"))[0] == "01:49 GMT Sun 31 Oct 2027"
}

// Which of a repeated finish's two times is chosen.
fn chosen_finish(tab: BrowserTab, step: Str) -> List<Text> {
  tab.texts(css("[aria-label='Record of step {step}'] label:has(:checked)"))
}

test "two records can have the same repeated time, an hour apart" {
  tab = open_sample(changes: [:enter(:start_date, "2027-10-31"), :enter(:start_time, "00:11")])
  for _ in 0..2 { tab.click("Mark done") }
  for step in ["3.1", "3.2"] {
    expect record_of(tab, step) == ["2027-10-31", "01:30", "100"]
  }

  expect chosen_finish(tab, "3.1") == ["01:30 BST"] and chosen_finish(tab, "3.2") == ["01:30 GMT"]
  expect tab.texts(css(".step .duration"))[1] == "1 h"
  expect rows(tab)[0]
    == "3.3 | Deliver | 01:30 GMT Sun 31 Oct 2027 | 03:18 GMT Sun 31 Oct 2027 | 50 MW | 90 MWh"
}

test "a finish that the clocks skip is flagged" {
  tab = open_sample(changes: [:enter(:start_date, "2027-03-28"), :enter(:start_time, "00:30")])
  tab.click("Mark done")
  tab.type("Finish time for step 3.1", "01:49")
  expect tab.texts(role(:alert)) == ["The clocks go forward over that finish time. Choose another."]
}

test "a step that another tab marks done while it's held stays where it is" {
  first = open_sample()
  second = open_tab("/")
  (held, key) = each(("Move step 3.1", "down"), ("Move step 3.2", "up"))
  first.press_in(held, "space")
  first.press(key)
  second.click("Mark done")
  first.press("space")
  expect first.texts(css("#procedure b"))[..2]
    == ["Charge to full at the power limit.", "Rest for 1 h."]
  expect times(first) == times(second)
}
