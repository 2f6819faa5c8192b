// A draft as a file, to keep or to pass to a colleague.
import json
import ./draft { Draft, Step }

pub fn name(typed: Draft) -> Text {
  reference = typed.reference.trim()
  if reference.is_blank() { "battery-test-plan.json" } else { "{reference}.json" }
}

pub fn encode(typed: Draft) -> Text { json.encode(typed) }

pub fn decode(text: Str) -> Draft? {
  // Opening a file keeps all that's in it, apart from the ids.
  claim match json.try_decode<Draft>(text) {
    some(saved) => result is some(opened) and has_same_typing(opened, saved)
    none => result is none
  }

  claim if result is some(opened) { draft.have_own_ids(opened.steps) }

  var typed = try json.try_decode<Draft>(text)

  // A file that was edited by hand may repeat an id, and the editor tells steps apart by them.
  for position in 0..typed.steps.size { typed.steps[position].id = position + 1 }
  typed
}

spec fn has_same_typing(one: Draft, other: Draft) -> Bool {
  Draft { ..one, steps: other.steps } == other
    and one.steps.size == other.steps.size
    and every i, step in other.steps { Step { ..one.steps[i], id: step.id } == step }
}
