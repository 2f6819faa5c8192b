test "any draft reads back from its file as it was typed" (typed: Draft) {
  var numbered = copy typed
  for position in 0..typed.steps.size { numbered.steps[position].id = position + 1 }
  expect decode(encode(typed)) == numbered
}

expect name(Draft { reference: " ", steps: [] }) == "battery-test-plan.json"
expect name(Draft { reference: "\u{200B}", steps: [] }) == "battery-test-plan.json"

test "a file with more records than steps isn't a plan" {
  records = `"records": [{"date": "", "time": "", "level": ""}]`
  expect decode(`{"steps": [{"id": 1, "kind": "rest"}], ` + records + `}`) is not none
  expect decode(`{"steps": [], ` + records + `}`) is none
}
