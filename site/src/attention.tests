import test_tabs { BrowserTab, css }
import ./page_fixtures { capacity, fitness, open_sample, rows }

with test_tabs

test "the document highlights the step that's being edited" {
  tab = open_sample()
  tab.focus("Level for step 3.3")
  expect tab.texts(css(".attended .clause-number")) == ["3.3"]
  expect tab.texts(css(".attended .band-number")) == ["3.3"]
  tab.focus("Site name")
  expect tab.count(css(".attended")) == 0
}

test "Show me goes to each problem in turn" {
  tab = open_sample(changes: [:enter(:title, ""), :step(5, :enter(:power, "99"))])
  tab.click("Show me")
  expect tab.is_focused("Test title")
  tab.type("Test title", "Retest")
  tab.click("Show me")
  expect tab.is_focused("Power for step 3.5")
}

test "with no steps, Show me goes to the first button that adds one" {
  tab = open_sample()
  for _ in 0..5 {
    tab.click("More for step 3.1")
    tab.click("Remove")
  }

  tab.click("Show me")
  expect tab.is_focused("Add step: Charge")
  tab.click("Add step: Discharge")
  expect tab.is_focused("Level for step 3.1") and tab.value("Level for step 3.1") == "20"
  expect fitness(tab) == "Fit to issue."
  expect rows(tab)
    == ["3.1 | Deliver | 19:00 GMT Fri 15 Jan 2027 | 19:24 GMT Fri 15 Jan 2027 | 50 MW | 20 MWh"]
}

// What a screen reader says of a field, after its name.
fn description(tab: BrowserTab, field: Str) -> List<Text> {
  id = tab.attribute(field, "aria-describedby") else return []
  tab.texts(css("#{id}"))
}

test "a figure, a record and a step each have their own message, and Show me takes them in order" {
  (charge, minutes) = ("Recorded charge for step 3.1", "Minutes for step 3.2")
  tab = open_sample()
  tab.click("Mark done")
  tab.type(charge, "101")
  tab.type(minutes, "1e3")
  tab.type(capacity, "ten")
  expect fitness(tab) == "Unfit to issue. Fix: capacity, step 3.1, step 3.2."
  expect description(tab, capacity)
    == ["Enter a capacity from 0.001 to 100000 MWh, with up to three decimals."]
  expect description(tab, charge)
    == ["Enter a recorded charge from 0 to 100%, with up to one decimal."]
  expect description(tab, minutes) == ["Enter a whole number of minutes, from 1 to 525600."]

  for field in [capacity, charge, minutes] {
    tab.click("Show me")
    expect tab.is_focused(field)
    tab.type(field, "100")
  }
}

test "on a phone, the preview's tab says that it's unfit, and Show me leads back" {
  tab = open_sample(changes: [:step(1, :enter(:level, "10"))])
  tab.resize(390, 800)
  tab.click("Preview Unfit")
  tab.click("Show me")
  expect tab.is_visible("Level for step 3.1") and tab.is_focused("Level for step 3.1")
}

test "the notice is one click away" {
  tab = open_sample()
  tab.resize(1440, 900)
  expect tab.bounding_box(css(".periods")).y > 900.0
  tab.click("Notice")
  expect tab.bounding_box(css(".periods")).y < 700.0
}

test "no step stays highlighted once Ctrl+Z has taken away the field that had the cursor" {
  tab = open_sample()
  tab.click("Mark done")
  expect tab.texts(css(".attended .clause-number")) == ["3.1"]
  tab.press("ctrl+z")
  expect tab.count(css(".record")) == 0 and tab.count(css(".attended")) == 0
}
