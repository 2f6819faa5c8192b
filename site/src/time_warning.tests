// The bar's warnings about the present time.
import clock { FakeClock }
import test_tabs { BrowserTab, css, wait }
import time
import ./fixtures { done }
import ./page_fixtures { fitness, open_sample }

with test_tabs

const warning = "This test's start has passed."
const future_warning = "A recorded finish is in the future."

fn warns(tab: BrowserTab) -> Bool { tab.has_text(css(".status-bar"), warning) }

fn wait_until(moment: Str) {
  wait((time.parse(moment) else panic("not a time")) - Clock.now())
}

test "a start in the past gets a warning, and the plan stays fit" {
  tab = open_sample()
  tab.type("Date", "2020-01-15")
  expect tab.texts(css(".status-bar p")) == ["Fit to issue.", warning]
  tab.type("Date", "2099-01-15")
  expect not warns(tab) and fitness(tab) == "Fit to issue."
}

test "an unfit plan is warned too, so long as its start can be read" {
  tab = open_sample(changes: [:enter(:start_date, "2020-01-15"), :enter(:capacity, "")])
  expect tab.texts(css(".status-bar p")) == ["Unfit to issue. Fix: capacity.", warning]
  tab.type("Time", "19:")
  expect not warns(tab)
}

// A test's clock begins at 09:00 UTC on 1 March 2027, which is 18:00 in Tokyo.
test "the warning comes as the start's minute ends, and the document and notice don't change" {
  tab = open_sample(changes: [
    :enter(:zone, "Asia/Tokyo"),
    :enter(:start_date, "2027-03-01"),
    :enter(:start_time, "18:01"),
  ])
  tab.click("Copy notice")
  (document, notice) = (tab.texts(css(".paper")), tab.copied())
  wait_until("2027-03-01T09:01:59Z")
  expect not warns(tab)
  wait_until("2027-03-01T09:02:01Z")
  expect warns(tab)
  tab.set_clipboard("")
  tab.click("Copy notice")
  expect tab.texts(css(".paper")) == document and tab.copied() == notice
}

test "the warning fits a phone, and isn't printed" {
  set_time_limit(120s)
  tab = open_sample(changes: [:enter(:start_date, "2020-01-15")])
  tab.resize(390, 800)
  tab.click("Preview")
  expect tab.is_visible(warning) and not tab.overflows_horizontally(css(".status-bar"))
  tab.set_printing(true)
  expect tab.is_visible(css(".paper")) and not tab.is_visible(warning)
}

test "a narrow window has the warning once on each tab, however far the editor is scrolled" {
  set_time_limit(120s)
  tab = open_sample(changes: [:enter(:start_date, "2020-01-15")])
  tab.resize(each(390, 1000), 800)
  tab.focus("Phone during the test")
  expect tab.texts(css(".time-warning b")) == [warning]
  expect 0.0 < tab.bounding_box(css("main > .time-warning")).y < 200.0
  expect not tab.overflows_horizontally(css("html"))
  tab.click(test_tabs.role(:tab, "Preview"))
  expect tab.texts(css(".time-warning b")) == [warning]
  tab.click("Edit")
  tab.set_printing(true)
  expect tab.is_visible(css(".paper")) and not tab.is_visible(warning)
}

test "on a phone's Edit tab, Mark done changes the warning, and so does a future finish" {
  tab = open_sample(changes: [:enter(:start_date, "2020-01-15")])
  tab.resize(390, 800)
  expect tab.is_visible(warning)
  tab.click("Mark done")
  expect tab.texts(css(".time-warning b")) == ["Step 3.2 should have finished by now."]
  expect not tab.overflows_horizontally(css("html"))
  tab.type("Finish date for step 3.1", "2099-01-15")
  expect tab.texts(css(".time-warning b")) == [future_warning]
  expect not tab.overflows_horizontally(css(".editor"))
}

test "a finish in the future leaves the plan fit, and its warning isn't copied or printed" {
  tab = open_sample(changes: [:enter(:start_date, "2099-01-15")])
  tab.click("Mark done")
  expect tab.texts(css(".status-bar p")) == ["Fit to issue.", future_warning]
  tab.click("Copy notice")
  expect tab.copied() is some(text) and text.contains("15 Jan 2099") and not text.contains("future")
  tab.set_printing(true)
  expect tab.is_visible(css(".paper")) and not tab.has_text(css("body"), "future")
}

test "any record is warned of until its minute comes, even one that's flagged" {
  tab = open_sample(changes: [
    :enter(:zone, "Asia/Tokyo"),
    done(1, "18:01", each("98", ""), date: "2027-03-01"),
    done(2, "21:45", "98"),
  ])
  wait_until("2027-03-01T09:00:59Z")
  expect tab.is_visible(future_warning)
  wait_until("2027-03-01T09:01:01Z")
  expect not tab.is_visible(future_warning) and not warns(tab)
}

fn bar(tab: BrowserTab) -> List<Text> { tab.texts(css(".status-bar b")) }

fn late(step: Str) -> List<Text> {
  ["Fit to issue.", "Step {step} should have finished by now."]
}

// The clock begins at 21:19 on 15 January 2027, in the minute that step 3.2 is to finish.
test "a stalled test is warned of as the clock passes, and its notice stays as it was"
    with Clock = FakeClock { ms: 1_800_047_940_000 } {
  set_time_limit(120s)
  tab = open_sample()
  tab.click("Mark done")
  tab.click("Copy notice")
  (document, notice) = (tab.texts(css(".paper")), tab.copied())
  wait_until("2027-01-15T21:19:59Z")
  expect bar(tab) == ["Fit to issue."]
  wait_until("2027-01-15T21:20:01Z")
  expect bar(tab) == late("3.2")
  tab.set_clipboard("")
  tab.click("Copy notice")
  expect tab.texts(css(".paper")) == document and tab.copied() == notice
  tab.type("Minutes for step 3.2", "90")
  expect bar(tab) == ["Fit to issue."]
  wait_until("2027-01-15T21:50:01Z")
  expect bar(tab) == late("3.2")
}

// The clock begins at noon on 16 January 2027.
test "the next day, each step is named in turn until all are done"
    with Clock = FakeClock { ms: 1_800_100_800_000 } {
  tab = open_sample()
  tab.click("Mark done")
  tab.type("Minutes for step 3.2", "90")
  for step in ["3.2", "3.3", "3.4", "3.5"] {
    expect bar(tab) == late(step)
    tab.click("Mark done")
  }

  expect bar(tab) == ["Fit to issue."]
}

test "a late step's warning isn't printed, and a step that isn't timed has none" {
  tab = open_sample(changes: [done(1, "20:45", "98")])
  tab.type("Level for step 3.5", "ten")
  expect bar(tab) == ["Unfit to issue.", "Step 3.2 should have finished by now."]
  tab.set_printing(true)
  expect tab.is_visible(css(".paper")) and not tab.has_text(css("body"), "by now")
  tab.set_printing(false)
  tab.type("Minutes for step 3.2", "")
  expect bar(tab) == ["Unfit to issue."]
}
