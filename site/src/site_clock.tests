import ./clock_fixtures { ModelClock, Night, date_on, time_on, utc }

// In 2027, London's clocks go from 01:00 to 02:00 on 28 March, and from 02:00 to 01:00 on 31
// October.
fn london() -> SiteClock {
  SiteClock.named("Europe/London") else panic("London is a zone")
}

fn of_day(text: Str) -> TimeOfDay { TimeOfDay.parse(text) else panic("not a time of day") }

fn wall(date: Str, text: Str) -> LocalTime {
  LocalTime { date: Date.parse(date) else panic("not a date"), time: of_day(text) }
}

expect SiteClock.named("Europe/Atlantis") is none

test "the date turns at the site's midnight" {
  expect london().in_full(utc("2027-06-30T22:59")) == "23:59 BST on Wed 30 Jun 2027"
  expect london().in_full(utc("2027-06-30T23:00")) == "00:00 BST on Thu 1 Jul 2027"
}

test "a zone with no abbreviation is named by its offset" {
  dubai = SiteClock.named("Asia/Dubai") else panic("Dubai is a zone")
  expect dubai.zoned_time(utc("2027-01-01T00:00")) == "04:00 UTC+04:00"
}

test "a skipped time doesn't exist, and only a repeated one has a second showing" {
  expect london().minute_of(wall("2027-03-28", "01:30"), each(Showing.all)) is none
  expect london().minute_of(wall("2027-10-31", "01:30"), :first) == utc("2027-10-31T00:30")
  expect london().minute_of(wall("2027-10-31", "01:30"), :second) == utc("2027-10-31T01:30")
  expect london().minute_of(wall("2027-10-31", "02:00"), :second) == utc("2027-10-31T02:00")
}

test "a wait ends the next time that the clock shows its time" {
  now = utc("2027-01-15T22:00")
  expect london().minutes_until(of_day("22:00"), now) == 0
  expect london().minutes_until(of_day("23:30"), now) == 90
  expect london().minutes_until(of_day("21:59"), now) == 1439
}

test "a wait counts real minutes when the clocks change" {
  expect london().minutes_until(of_day("06:00"), utc("2027-03-28T00:00")) == 300
  expect london().minutes_until(of_day("02:00"), utc("2027-03-28T00:00")) == 60
  expect london().minutes_until(of_day("01:30"), utc("2027-03-28T00:45")) is none
  expect london().minutes_until(of_day("01:30"), utc("2027-03-28T01:10")) == 23 * 60 + 20
  expect london().minutes_until(of_day("06:00"), utc("2027-10-30T23:00")) == 420
  expect london().minutes_until(of_day("01:30"), utc("2027-10-31T00:45")) == 45
}

test "clock changes are found only within the span" {
  change = utc("2027-03-28T01:00")
  expect london().changes(change - 60, change) == [change]
  expect london().changes(change - 60, change - 1).is_empty()
  expect london().changes(change, change + 60).is_empty()
}

// These are on both sides of each edge of a skipped or repeated time, and of a day.
const minutes_from_change = [
  -1441, -1440, -1400, -300, -61, -60, -59, -31, -30, -29, -1, 0, 1, 29, 30, 31, 59, 60, 61, 1400,
]

test "times, starts and waits match a clock that's watched a minute at a time" (night: Night) {
  clock = SiteClock.named(night.zone) else panic("each night is in a zone")
  model = ModelClock(night)
  for distance in minutes_from_change {
    (now, face) = (model.from + distance, model.face_at_change() + distance)
    expect clock.in_full(now) == model.in_full(now)
    shown = wall("{date_on(face)}", time_on(face))
    expect clock.minute_of(shown, :first) == model.first_showing(face)
    expect clock.minute_of(shown, :second) == model.last_showing(face)
    for wanted in minutes_from_change.map(other => model.face_at_change() + other) {
      expect clock.minutes_until(of_day(time_on(wanted)), now) == model.wait(wanted, now)
    }
  }

  both: List<Int> = if night == :new_year { [] } else { [model.from, model.until] }
  expect clock.changes(model.from - 1, model.until) == both
}

test "in every zone, each change that's reported moves the clock" {
  set_time_limit(120s)
  for name in tzdata.names() {
    clock = SiteClock.named(name) else panic("each name is a zone's")
    for minute in clock.changes(utc("2020-01-01T00:00"), utc("2040-01-01T00:00")) {
      expect clock.offset(minute) != clock.offset(minute - 1)
    }
  }
}
