// What the page tests share: ways to open the page, and to read it back.
import json
import test_tabs { BrowserTab, css, open_tab }
import ./draft { Change }
import ./fixtures { sample_with }

// The labels of fields that several files type in.
pub const capacity = "Capacity in MWh"
pub const standby_load = "Standby load in MW"

// Opens the page on the sample for Friday 15 January 2027 in London, with these changes made to it.
pub fn open_sample(changes: List<Change> = []) -> BrowserTab {
  tab = open_tab("/")
  tab.store(:unsent, "draft", json.encode(sample_with(changes)))
  tab
}

// Only Chromium has a real cursor, and an undo of its own. Asking for the layout moves a test
// there.
pub fn open_in_chromium(changes: List<Change> = []) -> BrowserTab {
  tab = open_sample(changes: changes)
  _ = tab.bounding_box(css("html"))
  tab
}

// Opens a file that has these contents.
pub fn open_text(tab: BrowserTab, contents: [u8]) {
  tab.add_file("plan.json", "application/json", contents)
  tab.type(css("input[type=file]"), "plan.json")
}

// Saves the plan as a file, and opens that in a browser that shares nothing with this one.
pub fn send_to_colleague(tab: BrowserTab) -> BrowserTab {
  tab.click("Save file")
  other = open_tab("/", browser: "colleague")
  open_text(other, tab.downloads()[0].body)
  other
}

// What the bar says about whether the plan is fit to issue.
pub fn fitness(tab: BrowserTab) -> Text {
  [sentences] = tab.texts(css("#fitness")) else panic("the page has one bar")
  sentences
}

// Each timed step's start and finish, as the editor shows them.
pub fn times(tab: BrowserTab) -> List<Text> { tab.texts(css(".step .times")) }

// Each timed step's start or finish, as the document gives it.
pub fn starts(tab: BrowserTab) -> List<Text> { tab.texts(css(".figures > :nth-child(1) dd")) }
pub fn finishes(tab: BrowserTab) -> List<Text> { tab.texts(css(".figures > :nth-child(2) dd")) }

// The numbers of the steps that offer Mark done.
pub fn offering(tab: BrowserTab) -> List<Text> {
  tab.texts(css(".step:has(.mark-done) .step-number"))
}

// What's in the fields of a done step's record. `step` is a number such as "3.1".
pub fn record_of(tab: BrowserTab, step: Str) -> List<Text> {
  ["Finish date", "Finish time", "Recorded charge"].map(
    field => tab.value("{field} for step {step}")
  )
}

// Each row of the notice's table, with bars between its cells.
pub fn rows(tab: BrowserTab) -> List<Text> {
  cells = tab.texts(css("#notice tbody :is(td, th)"))
  List.filled_by(cells.size / 6, row => cells[row * 6..row * 6 + 6].join(" | "))
}

// The last column of the notice's table.
pub fn energies(tab: BrowserTab) -> List<Text> { tab.texts(css(".periods tbody tr > :last-child")) }

// How many steps the editor has, and what its capacity field holds.
pub fn steps_and_capacity(tab: BrowserTab) -> (Int, Text) {
  (tab.count(css(".step")), tab.value(capacity))
}
