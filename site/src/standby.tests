// The standby load, from its field to the copied notice.
import test_tabs { BrowserTab, css, role }
import ./draft { Change }
import ./fixtures { done }
import ./page_fixtures {
  fitness, offering, open_sample, record_of, rows, send_to_colleague, standby_load,
}

with test_tabs

fn open_loaded(changes: List<Change> = []) -> BrowserTab {
  tab = open_sample(changes: changes)
  tab.type(standby_load, "0.5")
  tab
}

// A step's finish, duration and charge in the document.
fn outcome(tab: BrowserTab, id: Int) -> Text { tab.texts(css("#clause-{id} dd"))[1..].join(" | ") }

fn expect_loaded_sample(tab: BrowserTab) {
  expect tab.value(standby_load) == "0.5" and fitness(tab) == "Fit to issue."
  expect tab.texts(css(".step .levels"))
    == ["40% → 100%", "100% → 99.5%", "99.5% → 10%", "10% → 9.8%", "9.8% → 50%"]
  expect outcome(tab, 1) == "20:19 GMT Fri 15 Jan 2027 | 1 h 19 min | 100% 100 MWh"
  expect outcome(tab, 2) == "21:19 GMT Fri 15 Jan 2027 | 1 h | 99.5% 99.5 MWh"
  expect outcome(tab, 4) == "23:37 GMT Fri 15 Jan 2027 | 30 min | 9.8% 9.75 MWh"
  expect rows(tab) == [
    "3.1 | Draw | 19:00 GMT Fri 15 Jan 2027 | 20:19 GMT Fri 15 Jan 2027 | 50 MW | 65.217 MWh",
    "3.3 | Deliver | 21:19 GMT Fri 15 Jan 2027 | 23:07 GMT Fri 15 Jan 2027 | 50 MW | 89.5 MWh",
    "3.5 | Draw | 23:37 GMT Fri 15 Jan 2027 | 01:22 GMT Sat 16 Jan 2027 | 25 MW | 43.75 MWh",
  ]
  expect tab.texts(css("#notice p"))[1]
    == "In all, the site will draw 108.967 MWh at up to 50 MW, and deliver 89.5 MWh at up to 50 MW."
  expect tab.texts(css("#basis p"))[1]
    == "Of the energy drawn while charging, 8% is lost. None is lost while discharging. During a rest or a wait, a standby load of 0.5 MW is taken from the battery, and not from the grid."
}

test "the charge falls during each rest, after a reload and from a file too" {
  tab = open_loaded()
  expect_loaded_sample(tab)
  tab.reload()
  expect_loaded_sample(tab)
  other = send_to_colleague(tab)
  expect_loaded_sample(other)
}

test "the chart shows the fall, with no bar for it" {
  tab = open_loaded()
  expect tab.attribute(css(".plot g:nth-last-of-type(4) polyline"), "points") == "206,0 363,5"
  expect tab.count(css(".plot rect")) == 3 and tab.count(css(".plot .kind-rest rect")) == 0
}

const overnight: List<Change> = [
  :step(2, :set_kind(:wait_until)), :step(2, :enter(:until, "07:00")),
]

test "an overnight wait costs less after a slip" {
  tab = open_loaded(changes: overnight)
  expect outcome(tab, 2) == "07:00 GMT Sat 16 Jan 2027 | 10 h 41 min | 94.7% 94.658 MWh"
  expect rows(tab)[1]
    == "3.3 | Deliver | 07:00 GMT Sat 16 Jan 2027 | 08:42 GMT Sat 16 Jan 2027 | 50 MW | 84.658 MWh"
  expect tab.has_text(css("#summary"), "finishes at 10:57 GMT on Sat 16 Jan 2027")
  tab.click("Start 1 h later")
  expect rows(tab)[1]
    == "3.3 | Deliver | 07:00 GMT Sat 16 Jan 2027 | 08:43 GMT Sat 16 Jan 2027 | 50 MW | 85.158 MWh"
}

test "the load runs for real minutes on the night that the clocks go back" {
  tab = open_loaded(changes: overnight)
  tab.type("Date", "2027-10-30")
  expect outcome(tab, 2) == "07:00 GMT Sun 31 Oct 2027 | 11 h 41 min | 94.2% 94.158 MWh"
  expect rows(tab)[1]
    == "3.3 | Deliver | 07:00 GMT Sun 31 Oct 2027 | 08:41 GMT Sun 31 Oct 2027 | 50 MW | 84.158 MWh"
}

test "a full battery can be topped up after a rest, but only if there's a load" {
  tab = open_loaded(changes: [:step(2, :add_after(:charge_to))])
  expect fitness(tab) == "Fit to issue."
  expect rows(tab)[1]
    == "3.3 | Draw | 21:19 GMT Fri 15 Jan 2027 | 21:20 GMT Fri 15 Jan 2027 | 50 MW | 0.543 MWh"
  tab.type(standby_load, "")
  expect fitness(tab) == "Unfit to issue. Fix: step 3.3."
  expect tab.has_text(role(:alert), "The battery is already at 100% here")
}

test "a load that can't be read is marked and kept, and no step is timed" {
  text = each("0,5", "-1", "0.0005", "10001")
  tab = open_sample()
  tab.type(standby_load, text)
  expect tab.value(standby_load) == text and tab.attribute(standby_load, "aria-invalid") == "true"
  expect tab.has_text(role(:alert), "Enter a standby load from 0 to 10000 MW")
  expect fitness(tab) == "Unfit to issue. Fix: standby load." and tab.count(css(".figures")) == 0
  tab.click("Show me")
  expect tab.is_focused(standby_load)
}

test "a new plan has no load, and Undo brings back the one that was typed" {
  tab = open_loaded()
  for button in ["New", each("Blank plan", "Sample test"), "Replace"] { tab.click(button) }
  expect tab.value(standby_load) == ""
  tab.click("Undo")
  expect tab.value(standby_load) == "0.5"
}

// Step 3.4 begins at 23:07 with 10 MWh, which lasts 20 hours.
test "a rest may end at empty, and a minute more is flagged" {
  tab = open_loaded()
  tab.type("Minutes for step 3.4", "1200")
  expect fitness(tab) == "Fit to issue." and outcome(tab, 4).ends_with("20 h | 0% 0 MWh")
  tab.type("Minutes for step 3.4", "1201")
  expect fitness(tab) == "Unfit to issue. Fix: step 3.4." and tab.count(css(".figures")) == 3
  expect tab.texts(css(".step .problem, #clause-4 .problem")) == List.filled(
    2,
    Text(
      "The battery would be empty before then. From 10%, it can supply the standby load for 1200 min."
    ),
  )
  tab.click("Show me")
  expect tab.is_focused("Minutes for step 3.4") and tab.value("Minutes for step 3.4") == "1201"
}

test "a wait that would empty the battery is flagged, even if it's allowed to be long" {
  tab = open_sample(changes: overnight + [Change.step(2, :allow_long_wait(each(false, true)))])
  tab.type(standby_load, "10")
  expect tab.has_text(role(:alert), "From 100%, it can supply the standby load for 600 min.")
  expect tab.attribute("Time for step 3.2", "aria-invalid") == "true"
  expect tab.is_disabled("Copy notice")
}

test "an empty battery can't rest with a load" {
  tab = open_loaded(changes: [:step(3, :enter(:level, "0"))])
  expect tab.texts(role(:alert)) == [
    "The battery is at 0% here, which is too empty to supply the standby load for even a minute.",
  ]
}

test "a rest below a flagged step is only flagged if a full battery wouldn't last" {
  tab = open_loaded(changes: [:step(1, :enter(:level, "30"))])
  tab.type("Minutes for step 3.4", "12000")
  expect fitness(tab) == "Unfit to issue. Fix: step 3.1."
  tab.type("Minutes for step 3.4", "12001")
  expect tab.texts(role(:alert))[1..]
    == ["The whole battery is only enough for 12000 min at this standby load."]
}

test "a new load changes the steps that are left, and no record or done step" {
  tab = open_loaded(changes: [done(1, "20:45", "98")])
  expect tab.texts(css("#notice p"))[1]
    == "In the rest of this test, the site will draw 43.75 MWh at up to 25 MW, and deliver 87.5 MWh at up to 50 MW."
  tab.click("Mark done")
  for text in ["0.5", "2"] {
    tab.type(standby_load, text)
    expect tab.value("Finish time for step 3.2") == "21:45"
    expect tab.value("Recorded charge for step 3.2") == "97.5"
    expect outcome(tab, 2) == "21:45 GMT Fri 15 Jan 2027 | 1 h | 97.5% 97.5 MWh"
  }

  expect outcome(tab, 4).ends_with("9% 9 MWh")
  expect rows(tab)[1]
    == "3.5 | Draw | 00:00 GMT Sat 16 Jan 2027 | 01:47 GMT Sat 16 Jan 2027 | 25 MW | 44.565 MWh"

  // This would empty the battery within the done rest.
  tab.type(standby_load, "10000")
  expect fitness(tab) == "Unfit to issue. Fix: step 3.4."
  expect outcome(tab, 2).ends_with("97.5% 97.5 MWh")
}

test "a test that's done as offered records each fall, and its notice has no totals" {
  tab = open_loaded()
  for _ in 0..5 { tab.click("Mark done") }
  expect List.filled_by(5, i => tab.value("Recorded charge for step 3.{i + 1}"))
    == ["100", "99.5", "10", "9.8", "50"]
  expect fitness(tab) == "Fit to issue."
  tab.click("Copy notice")
  for text in [tab.texts(css("#notice"))[0], tab.copied() else panic("the plan is fit to issue")] {
    expect text.contains("The test finished at 01:22 GMT on Sat 16 Jan 2027.")
    expect not text.contains("the site will") and not text.contains("MWh")
  }
}

// Step 3.3 is recorded as ending at 23:07, at 0%.
fn open_emptied() -> BrowserTab {
  tab = open_loaded()
  for _ in 0..3 { tab.click("Mark done") }
  tab.type("Recorded charge for step 3.3", "0")
  tab
}

test "a rest that the load would run flat is flagged until it's marked done, at 0%" {
  tab = open_emptied()
  expect fitness(tab) == "Unfit to issue. Fix: step 3.4." and offering(tab) == ["3.4"]
  tab.click("Mark done")
  expect record_of(tab, "3.4") == ["2027-01-15", "23:37", "0"] and fitness(tab) == "Fit to issue."
  expect rows(tab)
    == ["3.5 | Draw | 23:37 GMT Fri 15 Jan 2027 | 01:48 GMT Sat 16 Jan 2027 | 25 MW | 54.348 MWh"]
  tab.click("Reopen step 3.4")
  expect fitness(tab) == "Unfit to issue. Fix: step 3.4."
}

test "so is a wait, but a step that has any other fault has no Mark done" {
  tab = open_emptied()
  tab.type("Kind of step 3.4", "Wait until")
  tab.type("Time for step 3.4", "07:00")
  tab.click("Mark done")
  expect record_of(tab, "3.4") == ["2027-01-16", "07:00", "0"]
  tab.click("Reopen step 3.4")
  tab.type("Time for step 3.4", "13:00")
  expect offering(tab).is_empty()
  tab.click("Allow a long wait for step 3.4")
  expect offering(tab) == ["3.4"]
  tab.type("Kind of step 3.4", "Discharge to")
  tab.type("Level for step 3.4", "10")
  expect offering(tab).is_empty()

  // This would run the battery flat too, but not by the load.
  tab.type("Kind of step 3.4", "Discharge for")
  expect fitness(tab) == "Unfit to issue. Fix: step 3.4." and offering(tab).is_empty()
}

test "a rest that runs flat only in its last minute is recorded whole, at 0%" {
  tab = open_loaded()
  tab.type("Minutes for step 3.4", "1201")
  for _ in 0..4 { tab.click("Mark done") }
  expect tab.texts(css(".step .levels"))[3] == "10% → 0%"
  expect record_of(tab, "3.4") == ["2027-01-16", "19:08", "0"] and fitness(tab) == "Fit to issue."
  expect rows(tab)
    == ["3.5 | Draw | 19:08 GMT Sat 16 Jan 2027 | 21:19 GMT Sat 16 Jan 2027 | 25 MW | 54.348 MWh"]
}

test "a rest has no Mark done while the record above it is flagged" {
  tab = open_emptied()
  tab.type("Minutes for step 3.4", each("30", "12001"))
  expect offering(tab) == ["3.4"]
  tab.type("Finish time for step 3.3", "19:00")
  expect offering(tab).is_empty()
}
