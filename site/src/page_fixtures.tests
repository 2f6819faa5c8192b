import json
import test_tabs { BrowserTab, css, open_tab }
import ./draft { Change }
import ./fixtures { sample_with }

// Opens the page on the sample for Friday 15 January 2027 in London, with these changes made to it.
pub fn open_sample(changes: List<Change> = []) -> BrowserTab {
  tab = open_tab("/")
  tab.store(:unsent, "draft", json.encode(sample_with(changes)))
  tab
}

// Only Chromium has a real cursor, and an undo of its own. Asking for the layout moves a test
// there.
pub fn open_in_chromium(changes: List<Change> = []) -> BrowserTab {
  tab = open_sample(changes: changes)
  _ = tab.bounding_box(css("html"))
  tab
}

// Each row of the notice's table, with bars between its cells.
pub fn rows(tab: BrowserTab) -> List<Text> {
  cells = tab.texts(css("#notice tbody :is(td, th)"))
  List.filled_by(cells.size / 6, row => cells[row * 6..row * 6 + 6].join(" | "))
}

// Opens a file that has these contents.
pub fn open_text(tab: BrowserTab, contents: [u8]) {
  tab.add_file("plan.json", "application/json", contents)
  tab.type(css("input[type=file]"), "plan.json")
}
