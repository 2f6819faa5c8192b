import time
import ./fixtures { sample_with }

fn ids_after(change: Change) -> List<Int> { sample_with([change]).steps.map(step => step.id) }

expect ids_after(:add(:rest)) == [1, 2, 3, 4, 5, 6]
expect ids_after(:step(2, :add_after(:rest))) == [1, 2, 6, 3, 4, 5]
expect ids_after(:step(1, :duplicate)) == [1, 6, 2, 3, 4, 5]
expect ids_after(:step(1, :move(2))) == [2, 3, 1, 4, 5]
expect ids_after(:step(5, :move(0))) == [5, 1, 2, 3, 4]
expect ids_after(:step(3, :remove)) == [1, 2, 4, 5]
expect ids_after(:step(9, :remove)) == [1, 2, 3, 4, 5]

test "each field has a place of its own" (field: Field, other: Field) {
  expect (sample_with([:enter(field, "?")]).text_of(other) == "?") == (field == other)
}

test "changing a step's kind and changing it back loses nothing" (kind: Kind) {
  expect sample_with([:step(5, :set_kind(kind)), :step(5, :set_kind(:charge_to))])
    == sample_with([])
}

test "a slip carries the date over midnight, either way" {
  late = sample_with([:enter(:start_date, "2027-12-31"), :slip(305)])
  expect (late.start_date, late.start_time) == ("2028-01-01", "00:05")
  early = sample_with([:enter(:start_time, "0:10"), :slip(-15)])
  expect (early.start_date, early.start_time) == ("2027-01-14", "23:55")
}

test "a slip leaves a half-typed start alone" {
  expect sample_with([:enter(:start_time, "19:"), :slip(60)]).start_time == "19:"
}

type Slip = Int where -100_000 <= it <= 100_000

test "slips move the start by just their minutes" (first: Slip, second: Slip) {
  slipped = sample_with([:slip(first), :slip(second)])
  start = time.parse("2027-01-15T19:00:00Z") else panic("not a time")
  expect time.parse("{slipped.start_date}T{slipped.start_time}:00Z")
    == start + 1m * (first + second)
}
