// Undo and Redo, by button and by key.
import random
import test_tabs { BrowserTab, css, open_tab }
import ./fixtures { done }
import ./page_fixtures {
  capacity, offering, open_in_chromium, open_sample, record_of, rows, steps_and_capacity, times,
}

with test_tabs

const losses = "Charging losses in %"

test "one visit to a field is one step to undo" {
  tab = open_sample()
  for text in ["", "9", "95"] { tab.type("Level for step 3.1", text) }
  tab.focus("Site name")
  tab.type("Level for step 3.1", "80")
  tab.click("Undo")
  expect tab.value("Level for step 3.1") == "95"
  tab.click("Undo")
  expect tab.value("Level for step 3.1") == "100" and tab.is_disabled("Undo")
  tab.click("Redo")
  expect tab.value("Level for step 3.1") == "95"
}

test "one visit to a record's field is one step to undo, and marking it done is another" {
  tab = open_sample()
  tab.click("Mark done")
  for text in ["20:", "20:4", "20:45"] { tab.type("Finish time for step 3.1", text) }
  tab.click("Undo")
  expect record_of(tab, "3.1")[1] == "20:19"
  tab.click("Undo")
  expect offering(tab) == ["3.1"] and tab.is_disabled("Undo")
}

test "each slip is undone by itself, by the keys too" {
  tab = open_sample()
  tab.click("Start 1 h later")
  tab.click("Start 1 h later")
  tab.press("ctrl+z")
  expect tab.value("Time") == "20:00"
  tab.press("ctrl+shift+z")
  expect tab.value("Time") == "21:00" and tab.is_disabled("Redo")
}

test "a removed step comes back with its note" {
  tab = open_sample()
  tab.click("More for step 3.2")
  tab.click("Remove")
  tab.click("Undo")
  expect tab.value("Note for step 3.2") == "Log cell voltages and temperatures."
}

test "two tabs share a plan, and one can't undo the other's work" {
  first = open_sample()
  second = open_tab("/")
  first.type("Minutes for step 3.2", "90")
  second.type("Minutes for step 3.4", "45")
  expect times(first).last() == "00:22 → 02:07 16 Jan"
  expect times(first) == times(second)
  expect first.is_disabled("Undo") and not second.is_disabled("Undo")
}

test "Ctrl+Z takes back a new step, and then the whole of the figure that was typed before it" {
  tab = open_in_chromium()
  tab.type(capacity, "120")
  tab.click("Add step: Rest")
  tab.press("ctrl+z")
  expect steps_and_capacity(tab) == (5, "120")
  expect rows(tab)[1]
    == "3.3 | Deliver | 21:34 GMT Fri 15 Jan 2027 | 23:44 GMT Fri 15 Jan 2027 | 50 MW | 108 MWh"
  tab.press("ctrl+z")
  expect steps_and_capacity(tab) == (5, "100")
  for _ in 0..2 { tab.press("ctrl+shift+z") }
  expect steps_and_capacity(tab) == (6, "120")
}

test "Ctrl+Z in the date takes back the date, and with nothing left it changes nothing" {
  tab = open_in_chromium()
  tab.type(capacity, "120")
  tab.press_in("Date", "right")
  tab.press("up")
  expect tab.value("Date") == "2027-01-16"
  tab.press("ctrl+z")
  expect (tab.value("Date"), tab.value(capacity)) == ("2027-01-15", "120")
  tab.type(losses, "9")
  for expected in ["120", "100", "100"] {
    tab.press("ctrl+z")
    expect (tab.value(losses), tab.value(capacity)) == ("8", expected)
  }
}

test "Ctrl+Z after Mark done leaves the record before it alone" {
  tab = open_in_chromium()
  tab.click("Mark done")
  tab.type("Finish time for step 3.1", "20:45")
  tab.type("Recorded charge for step 3.1", "98")
  tab.click("Mark done")
  tab.press("ctrl+z")
  expect tab.count(css(".record")) == 1
  expect tab.value("Finish time for step 3.1") == "20:45"
  expect tab.value("Recorded charge for step 3.1") == "98"
}

test "Ctrl+Shift+Z with nothing to redo doesn't cut an edit in two" {
  tab = open_in_chromium()
  tab.type(capacity, "12")
  for key in ["ctrl+shift+z", "0"] { tab.press(key) }
  expect tab.value(capacity) == "120"
  tab.press("ctrl+z")
  expect tab.value(capacity) == "100" and tab.is_disabled("Undo")
}

// The rest of this file compares Undo and Redo, in drawn sessions, with a plain list of the plan's
// versions.

// A field of each kind, with a key that changes it. A choice is an edit by itself, and isn't
// typing.
table Control | label: Str                       | key: Str | is_typed: Bool {
  figure      | "Capacity in MWh"                | "1"      | true
  date        | "Date"                           | "up"     | true
  zone        | "Time zone"                      | "x"      | true
  note        | "Note for step 3.3"              | "x"      | true
  amount      | "Level for step 3.5"             | "1"      | true
  finish_date | "Finish date for step 3.1"       | "up"     | true
  charge      | "Recorded charge for step 3.1"   | "1"      | true
  tick        | "Allow a long wait for step 3.4" | "space"  | false
}

type Act =
  | change
  | visit
  | add_step
  | undo_key
  | redo_key
  | undo_button
  | redo_button
  | keys_in_question
  | turn

// All that's kept, and what each field shows.
fn version(tab: BrowserTab) -> (Text?, List<Text>) {
  (tab.stored(:unsent, "draft"), Control.all.map(control => tab.value(control.label)))
}

data Model { versions: List<(Text?, List<Text>)>, at: Int = 0, typing_in: Control? = none }

fn Model.note_edit(edit self, tab: BrowserTab, typed_in: Control?) {
  expect version(tab) != @versions[@at]
  if typed_in is none or typed_in != @typing_in { @at += 1 }
  @versions.truncate(@at)
  @versions.push(version(tab))
  @typing_in = typed_in
}

fn Model.go(edit self, steps: Int) {
  if not (0 <= @at + steps < @versions.size) { return }
  @at += steps
  @typing_in = none
}

fn Model.perform(edit self, tab: BrowserTab, act: Act, control: Control) {
  match act {
    :change => {
      tab.press_in(control.label, control.key)
      @note_edit(tab, if control.is_typed { control } else { none })
    }
    :visit => {
      tab.focus(control.label)
      if @typing_in != control { @typing_in = none }
    }
    :add_step => {
      tab.click("Add step: Rest")
      @note_edit(tab, none)
    }
    :undo_key | :redo_key => {
      tab.press(if act == :undo_key { "ctrl+z" } else { "ctrl+shift+z" })
      @go(if act == :undo_key { -1 } else { 1 })
    }
    :undo_button | :redo_button => {
      button = if act == :undo_button { "Undo" } else { "Redo" }
      if tab.is_enabled(button) { tab.click(button) }
      @go(if act == :undo_button { -1 } else { 1 })
    }
    :keys_in_question => {
      for button in ["New", "Blank plan"] { tab.click(button) }
      for key in ["ctrl+z", "ctrl+shift+z", "ctrl+shift+z"] { tab.press(key) }
      tab.click("Cancel")
      @typing_in = none
    }
    :turn => if tab.count(css("[role=tab]")) == 0 {
      tab.resize(820, 1180)
    } else {
      tab.resize(1180, 820)
    }
  }
}

const likely_acts: List<Act> = Act.all + [Act.change, :change, :change, :undo_key, :redo_key]

test "Undo and Redo, by button or by key, go through whole edits in order, and change nothing else" {
  set_time_limit(180s)
  tab = open_in_chromium(changes: [done(1, "20:45", "98"), :step(4, :set_kind(:wait_until))])
  var model = Model { versions: [version(tab)] }
  var rng = random.new(each(1, 2)), control = Control.figure
  for _ in 0..80 {
    if rng.below(3) == 0 { control = Control.all[rng.below(Control.all.size)] }
    model.perform(tab, likely_acts[rng.below(likely_acts.size)], control)
    expect version(tab) == model.versions[model.at]
    expect tab.is_enabled("Undo") == (model.at > 0)
    expect tab.is_enabled("Redo") == (model.at < model.versions.size - 1)
    expect tab.count(css(".procedure-step.attended")) == tab.count(css(".step:focus-within"))
  }
}
