import ./draft { Kind }

test "a step is quoted alike whether or not its units were typed" (kind: Kind) {
  bare = Step { id: 1, kind, level: "30", minutes: "60", until: "06:00", power: "25" }
  with_units = Step { ..bare, level: "30%", minutes: "60 min", power: "25 MW" }
  expect instruction_as_typed(with_units) == instruction_as_typed(bare)
}
