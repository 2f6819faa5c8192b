// A draft as a file, to keep or to pass to a colleague.
import json
import ./draft { Draft }

pub fn name(typed: Draft) -> Text {
  reference = typed.reference.trim()
  if reference.is_empty() { "battery-test-plan.json" } else { "{reference}.json" }
}

pub fn encode(typed: Draft) -> Text { json.encode(typed) }

pub fn decode(text: Str) -> Draft? {
  var typed = try json.try_decode<Draft>(text)

  // A file that was edited by hand may repeat an id, and the editor tells steps apart by them.
  for position in 0..typed.steps.size { typed.steps[position].id = position + 1 }
  typed
}
