import ./clock_fixtures { date_on, time_on, utc }
import ./fixtures { done, sample_with }

fn ids_after(change: Change) -> List<Int> { sample_with([change]).steps.map(step => step.id) }

expect ids_after(:add(:rest)) == [1, 2, 3, 4, 5, 6]
expect ids_after(:step(2, :add_after(:rest))) == [1, 2, 6, 3, 4, 5]
expect ids_after(:step(1, :duplicate)) == [1, 6, 2, 3, 4, 5]
expect ids_after(:step(1, :move(2))) == [2, 3, 1, 4, 5]
expect ids_after(:step(5, :move(0))) == [5, 1, 2, 3, 4]
expect ids_after(:step(3, :remove)) == [1, 2, 4, 5]
expect ids_after(:step(9, :remove)) == [1, 2, 3, 4, 5]

test "each field has a place of its own" (field: Field, other: Field) {
  expect (sample_with([:enter(field, "?")]).text_of(other) == "?") == (field == other)
}

test "changing a step's kind and changing it back loses nothing" (kind: Kind) {
  expect sample_with([:step(5, :set_kind(kind)), :step(5, :set_kind(:charge_to))])
    == sample_with([])
}

test "a slip carries the date over midnight, either way" {
  late = sample_with([:enter(:start_date, "2027-12-31"), :slip(305)])
  expect (late.start_date, late.start_time) == ("2028-01-01", "00:05")
  early = sample_with([:enter(:start_time, "0:10"), :slip(-15)])
  expect (early.start_date, early.start_time) == ("2027-01-14", "23:55")
}

test "a slip leaves a half-typed start alone" {
  expect sample_with([:enter(:start_time, "19:"), :slip(60)]).start_time == "19:"
}

test "a slip goes by the clock's face from a skipped time, or if the zone can't be read" {
  skipped: List<Change> = [:enter(:start_date, "2027-03-28"), :enter(:start_time, "01:30")]
  expect [-60, -15, 15, 60].map(minutes => sample_with(skipped + [Change.slip(minutes)]).start_time)
    == ["00:30", "01:15", "01:45", "02:30"]
  no_zone = sample_with([
    :enter(:zone, "Europe/Lond"),
    :enter(:start_date, "2027-10-31"),
    :enter(:start_time, "01:30"),
    :slip(60),
  ])
  expect no_zone.start_time == "02:30"
}

test "a slip out of the years that can be read is exact, and the next leaves that date alone" {
  early = sample_with([
    :enter(:start_date, "2000-01-01"), :enter(:start_time, "00:30"), :slip(-60), :slip(60),
  ])
  expect (early.start_date, early.start_time) == ("1999-12-31", "23:30")
}

type Slip = Int where -100_000 <= it <= 100_000

test "slips move the start by just their minutes" (first: Slip, second: Slip) {
  zone_name = each("Europe/London", "Nowhere")
  slipped = sample_with([:enter(:zone, zone_name), :slip(first), :slip(second)])
  minute = utc("2027-01-15T19:00") + first + second
  is_winter = utc("2026-10-25T01:00") <= minute < utc("2027-03-28T01:00")
  face = if is_winter or zone_name == "Nowhere" { minute } else { minute + 60 }
  expect slipped.start_date == "{date_on(face)}" and slipped.start_time == time_on(face)
}

fn two_done_with(changes: List<Change>) -> Draft {
  begun: List<Change> = [done(1, "20:45", "98"), done(2, "21:45", "97.5")]
  sample_with(begun + changes)
}

test "only the first step that isn't done can be marked done" {
  expect two_done_with([done(3, "22:30", "60")]).records.map(it => it.time)
    == ["20:45", "21:45", "22:30"]
  expect two_done_with([done(each(1, 2, 4, 9), "22:30", "60")]) == two_done_with([])
}

test "reopening a step clears its record and the later ones" {
  expect two_done_with([:record(2, :reopen)]) == sample_with([done(1, "20:45", "98")])
  expect two_done_with([:record(1, :reopen)]) == sample_with([])
}

test "a change that would disturb a done step isn't made" {
  change = each(
    Change.slip(60),
    :step(2, :enter(:minutes, "5")),
    :step(2, :set_kind(:wait_until)),
    :step(2, :allow_long_wait(true)),
    :step(2, :remove),
    :step(2, :move(3)),
    :step(3, :move(1)),
  )
  expect two_done_with([change]) == two_done_with([])
}

test "what's added after a done step goes after the last one, and isn't done" {
  typed = two_done_with([:step(each(1, 2), each(StepChange.duplicate, :add_after(:rest)))])
  expect typed.steps.map(step => step.id) == [1, 2, 6, 3, 4, 5] and typed.records.size == 2
}
