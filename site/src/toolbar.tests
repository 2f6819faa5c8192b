// The keys that do what the bar's buttons do.
import test_tabs { BrowserTab, css }
import ./page_fixtures { open_sample, open_text }

with test_tabs

const capacity = "Capacity in MWh"
const question = "Replace this plan with a blank plan?"

fn steps_and_capacity(tab: BrowserTab) -> (Int, Text) {
  (tab.count(css(".step")), tab.value(capacity))
}

fn ask_to_replace(tab: BrowserTab) {
  tab.click("New")
  tab.click("Blank plan")
}

test "Ctrl+S saves the plan that's about to be replaced, and leaves the question open" {
  tab = open_sample()
  tab.type(capacity, "120")
  ask_to_replace(tab)
  tab.press("ctrl+s")
  expect tab.downloads().map(file => file.name) == ["HF-COM-014.json"] and tab.is_visible(question)
  tab.click("Replace")
  expect steps_and_capacity(tab) == (0, "")
  open_text(tab, tab.downloads()[0].body)
  expect steps_and_capacity(tab) == (5, "120")
}
