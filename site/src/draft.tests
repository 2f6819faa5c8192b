import ./clock_fixtures { date_on, time_on, utc }
import ./fixtures { sample_with }

fn ids_after(change: Change) -> List<Int> { sample_with([change]).steps.map(step => step.id) }

expect ids_after(:add(:rest)) == [1, 2, 3, 4, 5, 6]
expect ids_after(:step(2, :add_after(:rest))) == [1, 2, 6, 3, 4, 5]
expect ids_after(:step(1, :duplicate)) == [1, 6, 2, 3, 4, 5]
expect ids_after(:step(1, :move(2))) == [2, 3, 1, 4, 5]
expect ids_after(:step(5, :move(0))) == [5, 1, 2, 3, 4]
expect ids_after(:step(3, :remove)) == [1, 2, 4, 5]
expect ids_after(:step(9, :remove)) == [1, 2, 3, 4, 5]

test "each field has a place of its own" (field: Field, other: Field) {
  expect (sample_with([:enter(field, "?")]).text_of(other) == "?") == (field == other)
}

test "changing a step's kind and changing it back loses nothing" (kind: Kind) {
  expect sample_with([:step(5, :set_kind(kind)), :step(5, :set_kind(:charge_to))])
    == sample_with([])
}

test "a slip carries the date over midnight, either way" {
  late = sample_with([:enter(:start_date, "2027-12-31"), :slip(305)])
  expect (late.start_date, late.start_time) == ("2028-01-01", "00:05")
  early = sample_with([:enter(:start_time, "0:10"), :slip(-15)])
  expect (early.start_date, early.start_time) == ("2027-01-14", "23:55")
}

test "a slip leaves a half-typed start alone" {
  expect sample_with([:enter(:start_time, "19:"), :slip(60)]).start_time == "19:"
}

test "a slip goes by the clock's face from a skipped time, or if the zone can't be read" {
  skipped: List<Change> = [:enter(:start_date, "2027-03-28"), :enter(:start_time, "01:30")]
  expect [-60, -15, 15, 60].map(minutes => sample_with(skipped + [Change.slip(minutes)]).start_time)
    == ["00:30", "01:15", "01:45", "02:30"]
  no_zone = sample_with([
    :enter(:zone, "Europe/Lond"),
    :enter(:start_date, "2027-10-31"),
    :enter(:start_time, "01:30"),
    :slip(60),
  ])
  expect no_zone.start_time == "02:30"
}

test "a slip out of the years that can be read is exact, and the next leaves that date alone" {
  early = sample_with([
    :enter(:start_date, "2000-01-01"), :enter(:start_time, "00:30"), :slip(-60), :slip(60),
  ])
  expect (early.start_date, early.start_time) == ("1999-12-31", "23:30")
}

type Slip = Int where -100_000 <= it <= 100_000

test "slips move the start by just their minutes" (first: Slip, second: Slip) {
  zone_name = each("Europe/London", "Nowhere")
  slipped = sample_with([:enter(:zone, zone_name), :slip(first), :slip(second)])
  minute = utc("2027-01-15T19:00") + first + second
  is_winter = utc("2026-10-25T01:00") <= minute < utc("2027-03-28T01:00")
  face = if is_winter or zone_name == "Nowhere" { minute } else { minute + 60 }
  expect slipped.start_date == "{date_on(face)}" and slipped.start_time == time_on(face)
}
