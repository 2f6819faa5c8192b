// Compares Undo and Redo, in drawn sessions, with a plain list of the plan's versions.
import random
import test_tabs { BrowserTab, css }
import ./fixtures { done }
import ./page_fixtures { open_in_chromium }

with test_tabs

// A field of each kind, with a key that changes it. A choice is an edit by itself, and isn't
// typing.
table Control | label: Str                       | key: Str | is_typed: Bool {
  figure      | "Capacity in MWh"                | "1"      | true
  date        | "Date"                           | "up"     | true
  zone        | "Time zone"                      | "x"      | true
  note        | "Note for step 3.3"              | "x"      | true
  amount      | "Level for step 3.5"             | "1"      | true
  finish_date | "Finish date for step 3.1"       | "up"     | true
  charge      | "Recorded charge for step 3.1"   | "1"      | true
  tick        | "Allow a long wait for step 3.4" | "space"  | false
}

type Act =
  | change
  | visit
  | add_step
  | undo_key
  | redo_key
  | undo_button
  | redo_button
  | keys_in_question
  | turn

// All that's kept, and what each field shows.
fn version(tab: BrowserTab) -> (Text?, List<Text>) {
  (tab.stored(:unsent, "draft"), Control.all.map(control => tab.value(control.label)))
}

data Model { versions: List<(Text?, List<Text>)>, at: Int = 0, typing_in: Control? = none }

fn Model.note_edit(edit self, tab: BrowserTab, typed_in: Control?) {
  expect version(tab) != @versions[@at]
  if typed_in is none or typed_in != @typing_in { @at += 1 }
  @versions.truncate(@at)
  @versions.push(version(tab))
  @typing_in = typed_in
}

fn Model.go(edit self, steps: Int) {
  if not (0 <= @at + steps < @versions.size) { return }
  @at += steps
  @typing_in = none
}

fn Model.perform(edit self, tab: BrowserTab, act: Act, control: Control) {
  match act {
    :change => {
      tab.press_in(control.label, control.key)
      @note_edit(tab, if control.is_typed { control } else { none })
    }
    :visit => {
      tab.focus(control.label)
      if @typing_in != control { @typing_in = none }
    }
    :add_step => {
      tab.click("Add step: Rest")
      @note_edit(tab, none)
    }
    :undo_key | :redo_key => {
      tab.press(if act == :undo_key { "ctrl+z" } else { "ctrl+shift+z" })
      @go(if act == :undo_key { -1 } else { 1 })
    }
    :undo_button | :redo_button => {
      button = if act == :undo_button { "Undo" } else { "Redo" }
      if tab.is_enabled(button) { tab.click(button) }
      @go(if act == :undo_button { -1 } else { 1 })
    }
    :keys_in_question => {
      for button in ["New", "Blank plan"] { tab.click(button) }
      for key in ["ctrl+z", "ctrl+shift+z", "ctrl+shift+z"] { tab.press(key) }
      tab.click("Cancel")
      @typing_in = none
    }
    :turn => if tab.count(css("[role=tab]")) == 0 {
      tab.resize(820, 1180)
    } else {
      tab.resize(1180, 820)
    }
  }
}

const likely_acts: List<Act> = Act.all + [Act.change, :change, :change, :undo_key, :redo_key]

test "Undo and Redo, by button or by key, go through whole edits in order, and change nothing else" {
  set_time_limit(180s)
  tab = open_in_chromium(changes: [done(1, "20:45", "98"), :step(4, :set_kind(:wait_until))])
  var model = Model { versions: [version(tab)] }
  var rng = random.new(each(1, 2)), control = Control.figure
  for _ in 0..80 {
    if rng.below(3) == 0 { control = Control.all[rng.below(Control.all.size)] }
    model.perform(tab, likely_acts[rng.below(likely_acts.size)], control)
    expect version(tab) == model.versions[model.at]
    expect tab.is_enabled("Undo") == (model.at > 0)
    expect tab.is_enabled("Redo") == (model.at < model.versions.size - 1)
    expect tab.count(css(".procedure-step.attended")) == tab.count(css(".step:focus-within"))
  }
}
