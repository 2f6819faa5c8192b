// A change of the window's size, in the middle of an edit.
import test_tabs { BrowserTab, css, role }
import ./page_fixtures { open_in_chromium }

with test_tabs

const capacity = "Capacity in MWh"

test "turning a tablet keeps the cursor, keeps two edits apart, and keeps half a date" {
  tab = open_in_chromium()
  tab.resize(1180, 820)
  tab.type(capacity, "12")
  tab.resize(820, 1180)
  tab.press("0")
  expect tab.value(capacity) == "120"
  tab.resize(1180, 820)
  tab.type("Time", "21:00")
  tab.click("Undo")
  expect (tab.value("Time"), tab.value(capacity)) == ("19:00", "120")
  tab.click("Undo")
  expect tab.value(capacity) == "100"

  // Half a date has no value, so its day and year are seen by giving it a month again.
  tab.press_in("Date", "backspace")
  tab.resize(820, 1180)
  expect tab.value("Date") == ""
  tab.press("2")
  expect tab.value("Date") == "2027-02-15"
}
