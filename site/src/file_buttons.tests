import json
import test_tabs { BrowserTab, css, open_tab, role }
import ./fixtures { missed_wait, sample_with }
import ./page_fixtures { capacity, fitness, open_sample, open_text, send_to_colleague, times }

with test_tabs

// A test's clock begins on 1 March 2027.
test "a blank plan starts in a week's time, and says what it lacks" {
  tab = open_tab("/")
  tab.click("New")
  tab.click("Blank plan")
  expect tab.is_visible("Opened a blank plan. Undo brings back the plan that you had.")
  expect ["Date", "Time", "Starting charge in %"].map(field => tab.value(field))
    == ["2027-03-08", "09:00", "50"]
  expect fitness(tab)
    == "Unfit to issue. Fix: site name, capacity, power limit, charging losses, test title, grid operator."
  expect tab.texts(css(".paper h1")) == ["[Test title]"]
  expect tab.texts(css("#basis .clause-number, #basis p"))
    == ["2.1", "The figures for the site or the start are incomplete."]
  expect tab.texts(css("#procedure p")) == ["No steps have been entered."]
}

test "a plan can be written from a blank page" {
  tab = open_sample()
  tab.click("New")
  tab.click("Blank plan")
  tab.click("Replace")
  for field in ["Site name", "Test title", "Grid operator"] { tab.type(field, "Kestrel") }
  tab.type(capacity, "4")
  tab.type("Power limit in MW", "2.5")
  tab.type("Charging losses in %", "20")
  expect fitness(tab) == "Unfit to issue. Add a step."
  tab.click("Add step: Charge")
  expect fitness(tab) == "Fit to issue."
  expect times(tab) == ["09:00 → 10:00"]
  expect tab.is_visible("In all, the site will draw 2.5 MWh at up to 2.5 MW, and deliver nothing.")
}

test "a saved file opens as it was, mistakes and all, and opening it can be undone" {
  tab = open_sample()
  tab.type("Level for step 3.3", "ten")
  tab.click("Save file")
  saved = tab.downloads()[0]
  expect saved.name == "HF-COM-014.json"
  tab.click("New")
  tab.click("Sample test")
  tab.click("Replace")
  open_text(tab, saved.body)
  expect tab.value("Level for step 3.3") == "ten" and tab.value("Date") == "2027-01-15"
  expect tab.stored(:unsent, "draft") == json.encode(sample_with([:step(3, :enter(:level, "ten"))]))
  tab.click("Undo")
  expect tab.value("Level for step 3.3") == "10"
}

test "Ctrl+S saves what's being typed" {
  tab = open_sample()
  tab.type("Reference", "HF-15")
  tab.press("ctrl+s")
  expect tab.downloads().map(file => file.name) == ["HF-15.json"]
}

test "a file that isn't a plan changes nothing" {
  tab = open_sample()
  open_text(tab, each(`{}`, `{"steps": [{"id": 1, "kind": "explode"}]}`, "hello").bytes)
  expect tab.is_visible("That file isn't a plan that was saved from this page.")
  expect tab.count(css(".step")) == 5
}

test "steps that share an id in a file are still edited one at a time" {
  tab = open_sample()
  open_text(tab, `{"steps": [{"id": 7, "kind": "rest"}, {"id": 7, "kind": "rest"}]}`.bytes)
  tab.click("Replace")
  tab.type("Minutes for step 3.2", "5")
  expect tab.value("Minutes for step 3.1") == "" and tab.value("Minutes for step 3.2") == "5"
}

test "choosing Blank plan doesn't lose the plan at the next reload" {
  tab = open_sample()
  tab.type("Note for step 3.4", "An afternoon's work")
  tab.click("New")
  tab.click("Blank plan")
  tab.reload()
  expect tab.has_text(css(".paper"), "An afternoon's work")
}

test "opening a file in a second tab asks first, and declining keeps the plan in both" {
  first = open_sample(changes: [:enter(:title, "Mine")])
  second = open_tab("/")
  open_text(second, json.encode(sample_with([:enter(:title, "A colleague's")])).bytes)
  expect second.is_visible("Replace this plan with the file?")
  second.click("Cancel")
  expect first.value("Test title") == "Mine" and second.value("Test title") == "Mine"

  open_text(second, json.encode(sample_with([:enter(:title, "A colleague's")])).bytes)
  second.click("Replace")
  expect first.value("Test title") == "A colleague's"
}

test "the sample or a blank plan is replaced without a question, until it's been changed" {
  tab = open_tab("/")
  for (choice, site) in [("Blank plan", ""), ("Sample test", "Harrow Fen Storage")] {
    tab.click("New")
    tab.click(choice)
    expect tab.value("Site name") == site
  }

  tab.type("Note for step 3.4", "x")
  tab.click("New")
  tab.click("Blank plan")
  expect tab.is_visible("Replace this plan with a blank plan?")
}

fn expect_wait_to_next_day(tab: BrowserTab) {
  expect fitness(tab) == "Fit to issue."
  expect tab.texts(css(".periods tbody tr > *"))[6..10]
    == ["3.3", "Deliver", "21:00 GMT Sat 16 Jan 2027", "22:48 GMT Sat 16 Jan 2027"]
  expect tab.has_text(css("#summary"), "finishes at 01:03 GMT on Sun 17 Jan 2027")
}

test "a long wait that's allowed runs to the next day, after a reload and from a file too" {
  tab = open_sample(changes: missed_wait)
  tab.click("Allow a long wait for step 3.2")
  expect_wait_to_next_day(tab)
  tab.reload()
  expect_wait_to_next_day(tab)
  other = send_to_colleague(tab)
  expect_wait_to_next_day(other)
}

test "a saved file keeps a start at the second of two repeated times" {
  tab = open_sample(changes: [:enter(:start_date, "2027-10-31"), :enter(:start_time, "01:30")])
  tab.click(role(:radio, "01:30 GMT"))
  other = send_to_colleague(tab)
  expect other.has_text(css("#summary"), "starts at 01:30 GMT on Sun 31 Oct 2027")
}
