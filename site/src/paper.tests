import test_tabs { css }
import ./draft { Change }
import ./fixtures { done }
import ./page_fixtures { capacity, fitness, open_sample }

with test_tabs

test "the document words each step, with its start, finish and expected charge" {
  tab = open_sample()
  expect tab.texts(css("#procedure .clause-number")) == ["3.1", "3.2", "3.3", "3.4", "3.5"]
  expect tab.texts(css("#procedure b")) == [
    "Charge to full at 50 MW.",
    "Rest for 1 h.",
    "Discharge to 10% at 50 MW.",
    "Rest for 30 min.",
    "Charge to 50% at 25 MW.",
  ]
  expect tab.texts(css("#clause-2 p")) == ["Rest for 1 h. Log cell voltages and temperatures."]
  tab.type(capacity, "92")
  expect tab.texts(css("#clause-5 dt")) == ["Start", "Finish", "Duration", "Expected charge"]
  expect tab.texts(css("#clause-5 dd"))
    == ["23:22 GMT Fri 15 Jan 2027", "00:58 GMT Sat 16 Jan 2027", "1 h 36 min", "50% 46 MWh"]
}

test "the document names the site, the author and the operator, each in its place" {
  tab = open_sample()
  expect tab.texts(css(".paper > header .facts > div"))
    == ["Site Harrow Fen Storage", "Reference HF-COM-014", "Prepared by Maya Okafor"]
  expect tab.texts(css("#summary p"))[0]
    .contains("the battery at Harrow Fen Storage, and gives Eastern Grid Control notice")
}

test "the summary and the basis follow the fields" {
  tab = open_sample()
  tab.click("Start 1 h later")
  expect tab.texts(css("#summary p"))[1]
    == "The test starts at 20:00 GMT on Fri 15 Jan 2027 with the battery at 40%. It takes 6 h 22 min, and finishes at 02:22 GMT on Sat 16 Jan 2027 with the battery at 50%."
  expect tab.texts(css("#basis p"))[..2] == [
    "The usable capacity is 100 MWh, and the power limit at the grid connection is 50 MW in either direction.",
    "Of the energy drawn while charging, 8% is lost. None is lost at rest or while discharging.",
  ]
}

test "a clock change moves the finish, and is spelled out" {
  tab = open_sample()
  tab.type("Date", "2027-03-27")
  expect tab.texts(css("#clause-5 dd"))[1..3] == ["02:22 BST Sun 28 Mar 2027", "1 h 45 min"]
  expect tab.texts(css("#basis p"))[3]
    == "Times are by the site's 24-hour clock (Europe/London, UTC+00:00). The clocks change during the test: from 02:00 BST on Sun 28 Mar 2027, they are at UTC+01:00."
}

test "the preview is unfit to issue until an impossible step is fixed" {
  tab = open_sample()
  tab.type("Level for step 3.5", "5")
  expect fitness(tab) == "Unfit to issue. Fix: step 3.5."
  expect tab.is_visible(css("header .stamp"))
  expect tab.texts(css("#clause-5 p")) == [
    "Charge to 5% at 25 MW.",
    "The battery is already at 10% here, so it can only charge to a level above that.",
  ]
  expect tab.texts(css("#summary p"))[1] == "The test can't yet be timed from start to finish."

  tab.type("Level for step 3.5", "55")
  expect fitness(tab) == "Fit to issue." and tab.count(css(".stamp")) == 0
}

test "steps that can't be timed are quoted as they were typed" {
  tab = open_sample(changes: [
    :step(1, :enter(:level, "30%")),
    :step(2, :enter(:minutes, "")),
    :step(3, :enter(:level, "ten")),
    :step(4, :set_kind(:wait_until)),
    :step(4, :enter(:until, "6:")),
    :step(4, :enter(:power, "5")),
  ])
  expect tab.texts(css("#procedure b")) == [
    "Charge to 30%.",
    "Rest for [blank] min.",
    "Discharge to ten%.",
    "Wait until 6:.",
    "Charge to 50% at 25 MW.",
  ]
}

test "no times are shown while a figure of the site can't be read" {
  tab = open_sample()
  tab.type("Charging losses in %", "")
  tab.type("Grid operator", "")
  expect fitness(tab) == "Unfit to issue. Fix: charging losses, grid operator."
  expect tab.count(css(".figures")) == 0 and tab.count(css("#procedure .gap")) == 5
}

test "a phone shows one side at a time, and each fits" {
  tab = open_sample()
  tab.resize(390, 800)
  expect not tab.is_visible(css(".paper")) and not tab.overflows_horizontally(css(".editor"))
  tab.click("Preview")
  expect tab.is_visible(css(".paper")) and not tab.overflows_horizontally(css(".desk"))
  expect not tab.overflows_horizontally(css("html"))
}

// The browser's own Print can't be disabled, so on paper the stamps are the only warning.
test "an unfit plan is printed with a stamp on the plan and on the notice" {
  set_time_limit(120s)
  tab = open_sample(changes: [each(Change.step(5, :enter(:level, "5")), :enter(:title, ""))])
  tab.resize(each(1440, 390), 900)
  tab.set_printing(true)
  for part in [".paper > header", "#notice"] {
    stamp = css("{part} .stamp")
    expect tab.is_visible(stamp)
    expect tab.texts(stamp).map(text => text.lower_ascii()) == ["unfit to issue"]
    expect tab.bounding_box(stamp).overlaps(tab.bounding_box(css(part)))
  }
}

test "the whole document is printed, and nothing else, even from a phone's editor" {
  set_time_limit(120s)
  tab = open_sample()
  tab.resize(1440, 900)
  on_screen = tab.texts(css(".paper"))
  tab.resize(each(1440, 390), 900)
  tab.set_printing(true)
  expect tab.texts(css("body")) == on_screen
  expect tab.is_visible(css(".plot")) and not tab.overflows_horizontally(css(".periods"))

  // A box that kept the window's height would cut the document off after its first sheet.
  sheets = tab.bounding_box(css(".paper"))
  for box in tab.bounding_boxes(css("body :has(.paper)")) { expect box.height >= sheets.height }
}

test "a unit that was typed isn't quoted twice" {
  tab = open_sample(changes: [
    :step(2, :enter(:minutes, "60 min")),
    :step(5, :enter(:power, "25MW")),
  ])
  expect tab.texts(css("#clause-2 b, #clause-5 b"))
    == ["Rest for 60 min.", "Charge to 50% at 25MW."]
}

test "there's no warning when a zone only renames its time" {
  tab = open_sample(changes: [
    :enter(:zone, "America/Vancouver"),
    :enter(:start_date, "2026-10-31"),
    :enter(:start_time, "23:00"),
  ])
  expect tab.texts(css("#basis p"))[3]
    == "Times are by the site's 24-hour clock (America/Vancouver, UTC-07:00)."
}

test "a done step says so, with its recorded finish and charge" {
  tab = open_sample(changes: [done(1, "20:45", "98")])
  expect tab.texts(css("#clause-1 .done-mark")) == ["Done"] and tab.count(css(".done-mark")) == 1
  expect tab.texts(css("#clause-1 dt")) == ["Start", "Finish", "Duration", "Recorded charge"]
  expect tab.texts(css("#clause-1 dd"))
    == ["19:00 GMT Fri 15 Jan 2027", "20:45 GMT Fri 15 Jan 2027", "1 h 45 min", "98% 98 MWh"]
  expect tab.texts(css("#clause-2 dt"))[3] == "Expected charge"
}

test "a done step's instruction isn't rewritten by its record, or by a new power limit" {
  tab = open_sample(changes: [
    :step(3, :enter(:power, "45")),
    :step(4, :set_kind(:wait_until)),
    :step(4, :enter(:until, "2330")),
    done(1, "20:45", "98"),
    done(2, "21:00", "97"),
    done(3, "22:00", "60"),
    done(4, "23:50", "60"),
    :enter(:power_limit, "40"),
  ])
  expect tab.texts(css("#procedure b"))[..4] == [
    "Charge to full at the power limit.",
    "Rest for 1 h.",
    "Discharge to 10% at 45 MW.",
    "Wait until 23:30.",
  ]
}

test "the clauses of a test that's under way say how far it has got" {
  expect open_sample().has_text(css("#approval"), "The test shall not begin until")
  tab = open_sample(changes: [done(1, "20:45", "98")])
  summary = tab.texts(css("#summary p"))
  expect summary[0].ends_with("the power that the rest of the test will draw and deliver.")
  expect summary[1..] == [
    "The test started at 19:00 GMT on Fri 15 Jan 2027 with the battery at 40%. It takes 6 h 46 min, and finishes at 01:46 GMT on Sat 16 Jan 2027 with the battery at 50%.",
    "The test has 1 of 5 steps done. The last step done is step 3.1, which finished at 20:45 GMT on Fri 15 Jan 2027 with the battery at 98%.",
  ]
  expect tab.texts(css("#basis p"))[4].contains("apply only to the steps that aren't done")
  expect tab.texts(css("#approval p"))
    == ["This revised plan shall be approved, and the revised notice in section 5 shall be sent."]
}

test "a done step that can't be timed still counts as done" {
  tab = open_sample(changes: [
    done(1, "20:45", "98"),
    :enter(each(draft.Field.capacity, :start_time), "21:00"),
  ])
  expect tab.texts(css("#summary p"))[2] == "The test has 1 of 5 steps done."
  expect tab.texts(css("#clause-1 .done-mark")) == ["Done"] and tab.count(css(".figures")) == 0
}
