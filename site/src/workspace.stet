// The page's state: the draft, which is kept in the browser, and the plan that follows from it.
import locale
import router
import storage
import time { Date }
import extra/undo { History }
import ./draft { Change, Draft }
import ./plan { Plan }
import ./sample

// A new plan is for about a week's time.
var usual_date: Date = time.date(Clock.now() + 24h * 7)

var history = History<Draft>.new()

// Whether the last change was typed in the field that still has the focus.
var is_typing = false

// The area `:unsent` outlasts a crash. Older versions of the page kept the plan in `:local`, so
// that one is used until the first change.
live older_store = storage.slot("draft", sample_draft())

live store =
  storage.slot("draft", @older_store.value, area: :unsent, on.outside_change: forget_history())

pub live typed = @store.value
pub live current = Plan(@typed)

pub live was_unreadable =
  @store.is_unreadable or (@store.found is none and @older_store.is_unreadable)

pub live can_undo = @history.can_undo()
pub live can_redo = @history.can_redo()

task guard_unsaved_plan {
  run while @store.has_failed

  await router.ask_before_leaving("This browser couldn't keep the plan. Leave without it?")
}

fn own_zone() -> Text { locale.zone_name() else "UTC" }

pub fn blank_draft() -> Draft { sample.blank(@usual_date, own_zone()) }
pub fn sample_draft() -> Draft { sample.capacity_test(@usual_date, own_zone()) }

pub fn is_untouched() -> Bool { @typed == blank_draft() or @typed == sample_draft() }

// All that's typed during one visit to a field is undone together.
pub fn apply(change: Change) {
  before = copy @typed
  @store.change(it => it.apply(change))
  if @typed == before { return }

  is_keystroke = change is :enter(_, _) | :step(_, :enter(_, _)) | :record(_, :enter(_, _))
  if not (is_keystroke and @is_typing) { @history.record(before) }
  @is_typing = is_keystroke
}

pub fn replace_draft(other: Draft) {
  @history.record(@typed)
  @store.set(other)
  finish_typing()
}

pub fn finish_typing() { @is_typing = false }

pub fn undo() { restore(:earlier) }
pub fn redo() { restore(:later) }

type Version = earlier | later

// With no such version nothing changes, and the typing that's going on is still one edit.
fn restore(wanted: Version) {
  var version = copy @typed
  is_found = match wanted {
    :earlier => @history.undo(edit version)
    :later => @history.redo(edit version)
  }

  if not is_found { return }
  @store.set(version)
  finish_typing()
}

// Once another tab has changed the plan, an undo here would erase its work.
fn forget_history() {
  @history.clear()
  finish_typing()
}
