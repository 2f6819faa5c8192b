import json
import test_tabs { BrowserTab, open_tab }
import ./draft { Change }
import ./fixtures { sample_with }

// Opens the page on the sample for Friday 15 January 2027 in London, with these changes made to it.
pub fn open_sample(changes: List<Change> = []) -> BrowserTab {
  tab = open_tab("/")
  tab.store(:unsent, "draft", json.encode(sample_with(changes)))
  tab
}
