import test_tabs { css }
import ./page_fixtures { open_sample }

with test_tabs

test "the document highlights the step that's being edited" {
  tab = open_sample()
  tab.focus("Level for step 3.3")
  expect tab.texts(css(".attended .clause-number")) == ["3.3"]
  expect tab.texts(css(".attended .band-number")) == ["3.3"]
  tab.focus("Site name")
  expect tab.count(css(".attended")) == 0
}

test "Show me goes to each problem in turn" {
  tab = open_sample(changes: [:enter(:title, ""), :step(5, :enter(:power, "99"))])
  tab.click("Show me")
  expect tab.is_focused("Test title")
  tab.type("Test title", "Retest")
  tab.click("Show me")
  expect tab.is_focused("Power for step 3.5")
}

test "on a phone, the preview's tab says that it's unfit, and Show me leads back" {
  tab = open_sample(changes: [:step(1, :enter(:level, "10"))])
  tab.resize(390, 800)
  tab.click("Preview Unfit")
  tab.click("Show me")
  expect tab.is_visible("Level for step 3.1") and tab.is_focused("Level for step 3.1")
}

test "the notice is one click away" {
  tab = open_sample()
  tab.resize(1440, 900)
  expect tab.bounding_box(css(".periods")).y > 900.0
  tab.click("Notice")
  expect tab.bounding_box(css(".periods")).y < 700.0
}

test "no step stays highlighted once Ctrl+Z has taken away the field that had the cursor" {
  tab = open_sample()
  tab.click("Mark done")
  expect tab.texts(css(".attended .clause-number")) == ["3.1"]
  tab.press("ctrl+z")
  expect tab.count(css(".record")) == 0 and tab.count(css(".attended")) == 0
}
