// Where things go on the chart of a schedule. Every measure is in thousandths: of the test's
// length, of the battery's capacity, or of the power limit.
import ./battery { Direction }
import ./schedule { Schedule }
import ./timing { Timing }

const max_gaps = 7
const minutes_per_day = 24 * 60
const round_spacings = [1, 5, 10, 15, 30, 60, 120, 180, 360, 720]

pub data Band {
  left: Int,
  right: Int,
  start_level: Int,
  finish_level: Int,
  direction: Direction?,
  power: Int,
  is_done: Bool,
}

// `day` is empty if it's the same as the previous tick's.
pub data Tick { x: Int, time: Text, day: Text }

fn across(timetable: Schedule, minute: Int) -> Int {
  // A test whose only step waits for its own start time has no length.
  length = max(1, timetable.finish.minute - timetable.start.minute)
  (minute - timetable.start.minute) * 1000 / length
}

pub fn bands(timetable: Schedule) -> List<Band> {
  site = timetable.battery
  timetable.legs.map(leg => Band {
    left: across(timetable, leg.start.minute),
    right: across(timetable, leg.finish.minute),
    start_level: leg.start.charge * 1000 / site.full(),
    finish_level: leg.finish.charge * 1000 / site.full(),
    direction: if leg.action is :run(flow, _) { flow.direction } else { none },
    power: if leg.action is :run(flow, _) {
      (flow.power * 1000).ceil_div(site.power_limit)
    } else {
      0
    },
    is_done: leg.is_done(),
  })
}

// Returns none if no step of the schedule is done.
pub fn done_width(timetable: Schedule) -> Int? {
  last = try timetable.legs.last_where(leg => leg.is_done())
  across(timetable, last.finish.minute)
}

pub fn ticks(timing: Timing) -> List<Tick> {
  (clock, start, finish) =
    (timing.clock, timing.schedule.start.minute, timing.schedule.finish.minute)
  spacing = tick_spacing(finish - start)
  wall = clock.shows(start).time
  first = start + (-(wall.hour * 60 + wall.minute)).floor_mod(min(spacing, minutes_per_day))

  var found = List<Tick>(), minute = first
  while minute <= finish {
    is_new_day = minute == first or clock.date(minute) != clock.date(minute - spacing)
    day = if is_new_day { clock.day(minute) } else { "" }
    found.push(Tick { x: across(timing.schedule, minute), time: clock.time(minute), day })
    minute += spacing
  }

  found
}

fn tick_spacing(length: Int) -> Int {
  whole_days = length.ceil_div(max_gaps * minutes_per_day) * minutes_per_day
  round_spacings.first_where(spacing => length <= spacing * max_gaps) else whole_days
}
