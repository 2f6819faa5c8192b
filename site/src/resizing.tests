// A change of the window's size, in the middle of an edit.
import test_tabs { BrowserTab, css, role }
import ./fixtures { done }
import ./page_fixtures { capacity, open_in_chromium }

with test_tabs

test "turning a tablet keeps the cursor, keeps two edits apart, and keeps half a date" {
  tab = open_in_chromium()
  tab.resize(1180, 820)
  tab.type(capacity, "12")
  tab.resize(820, 1180)
  tab.press("0")
  expect tab.value(capacity) == "120"
  tab.resize(1180, 820)
  tab.type("Time", "21:00")
  tab.click("Undo")
  expect (tab.value("Time"), tab.value(capacity)) == ("19:00", "120")
  tab.click("Undo")
  expect tab.value(capacity) == "100"

  // Half a date has no value, so its day and year are seen by giving it a month again.
  tab.press_in("Date", "backspace")
  tab.resize(820, 1180)
  expect tab.value("Date") == ""
  tab.press("2")
  expect tab.value("Date") == "2027-02-15"
}

// These cross each width at which the layout changes, both ways, and the last is only shorter.
const sizes = [(820, 1180), (1180, 820), (390, 800), (1440, 900), (1023, 700), (1023, 300)]

fn is_in_sight(tab: BrowserTab, field: Str) -> Bool {
  (box, editor) = (tab.bounding_box(field), tab.bounding_box(css(".editor")))
  editor.y - 1.0 <= box.y and box.y + box.height <= editor.y + editor.height + 1.0
}

test "any field keeps its cursor and stays in sight at every size, and its typing is one edit" {
  set_time_limit(180s)
  tab = open_in_chromium(changes: [done(1, "20:45", "98")])
  fields = [
    "Site name",
    "Time zone",
    "Recorded charge for step 3.1",
    "Level for step 3.3",
    "Note for step 3.5",
    "Phone during the test",
  ]
  for field in fields {
    // The tab that was last chosen would hide the field.
    tab.resize(820, 1180)
    tab.click(role(:tab, "Preview"))
    tab.resize(1180, 820)
    before = tab.value(field)
    tab.type(field, "ab")
    tab.press("left")
    for i, (width, height) in sizes {
      tab.resize(width, height)
      expect tab.is_focused(field) and is_in_sight(tab, field)
      tab.press("{i}")
    }

    expect tab.value(field) == "a012345b"
    tab.click("Undo")
    expect tab.value(field) == before and tab.is_disabled("Undo")
  }
}

test "with the cursor in no field, a narrow window goes back to the tab that was chosen" {
  tab = open_in_chromium()
  tab.resize(820, 1180)
  tab.click(role(:tab, "Preview"))
  tab.resize(1180, 820)
  expect tab.is_visible(capacity) and tab.count(role(:tabpanel)) == 0
  tab.resize(820, 1180)
  expect tab.is_visible(css(".paper")) and not tab.is_visible(capacity)
  expect tab.count(role(:tabpanel)) == 1
}
