// What the typed fields of a draft mean, and which of them can't be read.
import time { Date }
import zone { LocalTime }
import ./battery { Action, Battery, Direction, Flow, Goal, Minutes }
import ./draft { Draft, Field, Record, RecordField, Step, StepField }
import ./entry
import ./schedule { Schedule }
import ./site_clock { SiteClock }

// The schedule has the site, the start and the starting charge that were typed.
pub spec fn starts_as_typed(timetable: Schedule, typed: Draft, clock: SiteClock) -> Bool {
  (site, start) = (timetable.battery, timetable.start)
  date = entry.date(typed.start_date) else return false
  time = entry.time_of_day(typed.start_time) else return false
  level = entry.level(typed.start_level) else return false
  entry.capacity(typed.capacity) == site.capacity
    and entry.power(typed.power_limit) == site.power_limit
    and entry.loss(typed.losses) == site.loss
    and entry.standby_load(typed.standby_load) == site.standby_load
    and clock.minute_of(LocalTime { date, time }, typed.start_showing) == start.minute
    and start.charge * 1000 == site.full() * level
}

// The battery at the start of the test, before any step has been added.
pub fn empty_schedule(typed: Draft, clock: SiteClock) -> Schedule? {
  claim if result is some(timetable) { timetable.legs.is_empty() }
  claim if result is some(timetable) { starts_as_typed(timetable, typed, clock) }

  site = Battery {
    capacity: try entry.capacity(typed.capacity),
    power_limit: try entry.power(typed.power_limit),
    loss: try entry.loss(typed.losses),
    standby_load: try entry.standby_load(typed.standby_load),
  }

  Schedule(site, try typed.start_minute(clock), try entry.level(typed.start_level))
}

// The action goes in the direction, to the goal and at the power that were typed.
pub spec fn is_as_typed(
  action: Action,
  step: Step,
  site: Battery,
  clock: SiteClock,
  now: Int,
) -> Bool {
  match action {
    :rest(minutes) if step.kind == :wait_until => wait_of(step, clock, now) == minutes
    :rest(minutes) => step.kind == :rest and entry.minutes(step.minutes) == minutes
    :run(flow, goal) => {
      has_direction = (flow.direction == :charge) == (step.kind is :charge_to | :charge_for)
      has_goal = match goal {
        :level(level) =>
          step.kind is :charge_to | :discharge_to and entry.level(step.level) == level
        :minutes(minutes) =>
          step.kind is :charge_for | :discharge_for and entry.minutes(step.minutes) == minutes
      }

      has_power = if step.power.is_blank() {
        flow.power == site.power_limit
      } else {
        entry.power(step.power) == flow.power
      }

      has_direction and has_goal and has_power
    }
    :done(_, _) => false
  }
}

spec fn wait_of(step: Step, clock: SiteClock, now: Int) -> Minutes? {
  Minutes.of(try clock.minutes_until(try entry.time_of_day(step.until), now))
}

// What a step asks of the battery if it begins at `now`. Returns none if it can't be read, or waits
// for a time that the clocks skip.
pub fn action_of(step: Step, site: Battery, clock: SiteClock, now: Int) -> Action? {
  claim if result is some(action) { is_as_typed(action, step, site, clock, now) }
  claim if result is some(:run(_, :minutes(minutes))) { minutes > 0 }

  // A step is refused just when one of its fields is marked, or the clock can't time its wait.
  spec is_skipped = step.kind == :wait_until and wait_of(step, clock, now) is none
  claim (result is none) == (is_skipped or not faulty_step_fields(step).is_empty())

  match step.kind {
    :charge_to => run(step, site, :charge, :level(try entry.level(step.level)))
    :discharge_to => run(step, site, :discharge, :level(try entry.level(step.level)))
    :charge_for => run(step, site, :charge, :minutes(try entry.minutes(step.minutes)))
    :discharge_for => run(step, site, :discharge, :minutes(try entry.minutes(step.minutes)))
    :rest => :rest(try entry.minutes(step.minutes))
    :wait_until => {
      minutes = try clock.minutes_until(try entry.time_of_day(step.until), now)
      :rest(try Minutes.of(minutes))
    }
  }
}

fn run(step: Step, site: Battery, direction: Direction, goal: Goal) -> Action? {
  power = if step.power.is_blank() { site.power_limit } else { try entry.power(step.power) }
  :run(Flow { direction, power }, goal)
}

pub fn faulty_step_fields(step: Step) -> List<StepField> {
  claim every field: StepField {
    result.has(field) == match (field, step.kind) {
      (:level, :charge_to | :discharge_to) => entry.level(step.level) is none
      (:minutes, :charge_for | :discharge_for | :rest) => entry.minutes(step.minutes) is none
      (:until, :wait_until) => entry.time_of_day(step.until) is none
      (:power, :charge_to | :discharge_to | :charge_for | :discharge_for) =>
        not step.power.is_blank() and entry.power(step.power) is none
      else => false
    }
  }

  StepField.all.filter(field => match field {
    :level => step.kind.amount == field and entry.level(step.level) is none
    :minutes => step.kind.amount == field and entry.minutes(step.minutes) is none
    :until => step.kind.amount == field and entry.time_of_day(step.until) is none
    :power => step.kind.uses_power and not step.power.is_blank() and entry.power(step.power) is none
    :note => false
  })
}

// `start` is when the record's step began, as the site's clock tells it.
pub type RecordFault =
  | unreadable(List<RecordField>)
  | skipped
  | before_start(start: Text)
  | over_a_year(start: Text)

// The record really has this fault. `start` is none if it isn't known when its step began.
pub spec fn has_fault(fault: RecordFault, record: Record, clock: SiteClock, start: Int?) -> Bool {
  finish = record.finish_minute(clock)
  match fault {
    :unreadable(fields) => not fields.is_empty() and fields == faulty_record_fields(record)
    :skipped => record.finish() is not none and finish is none
    :before_start(told) =>
      start is some(from) and told == clock.in_full(from) and finish is some(until) and until < from
    :over_a_year(told) => start is some(from)
      and told == clock.in_full(from)
      and finish is some(until)
      and until - from > 365 * 24 * 60
  }
}

// What a done step did, if it began at `now`.
pub fn as_recorded(record: Record, clock: SiteClock, now: Int) -> Action fails RecordFault {
  claim if fails fault { has_fault(fault, record, clock, now) }
  claim if succeeds { is_as_recorded(result, record, clock, now) }

  faulty = faulty_record_fields(record)
  if not faulty.is_empty() { fail RecordFault.unreadable(faulty) }
  finish = record.finish_minute(clock) else fail RecordFault.skipped
  if finish < now { fail RecordFault.before_start(clock.in_full(now)) }
  minutes = Minutes.of(finish - now) else fail RecordFault.over_a_year(clock.in_full(now))
  :done(minutes, entry.level(record.level) else panic("no field is faulty"))
}

pub spec fn is_as_recorded(action: Action, record: Record, clock: SiteClock, now: Int) -> Bool {
  :done(minutes, level) = action else return false
  finish = record.finish_minute(clock) else return false
  finish == now + minutes and entry.level(record.level) == level
}

pub fn faulty_record_fields(record: Record) -> List<RecordField> {
  claim result.has(:date) == (Date.parse(record.date) is none)
  claim result.has(:time) == (entry.time_of_day(record.time) is none)
  claim result.has(:level) == (entry.level(record.level) is none)

  RecordField.all.filter(field => match field {
    :date => Date.parse(record.date) is none
    :time => entry.time_of_day(record.time) is none
    :level => entry.level(record.level) is none
  })
}

// What a field has to hold before a plan can be issued.
pub spec fn is_acceptable(field: Field, typed: Draft) -> Bool {
  text = typed.text_of(field)
  match field {
    :site_name | :title | :operator => not text.is_blank()
    :capacity => entry.capacity(text) is not none
    :power_limit => entry.power(text) is not none
    :losses => entry.loss(text) is not none
    :standby_load => entry.standby_load(text) is not none
    :start_level => entry.level(text) is not none
    :start_date => entry.date(text) is not none
    :start_time => {
      time = entry.time_of_day(text) else return false
      date = entry.date(typed.start_date) else return true
      clock = SiteClock.named(typed.zone.trim()) else return true
      clock.minute_of(LocalTime { date, time }, typed.start_showing) is not none
    }
    :zone => SiteClock.named(text.trim()) is not none
    :reference | :connection | :author | :phone => true
  }
}

pub fn faulty_fields(typed: Draft) -> List<Field> {
  claim every field: Field { result.has(field) == not is_acceptable(field, typed) }

  Field.all.filter(field => match field {
    :site_name | :title | :operator => typed.text_of(field).is_blank()
    :capacity => entry.capacity(typed.capacity) is none
    :power_limit => entry.power(typed.power_limit) is none
    :losses => entry.loss(typed.losses) is none
    :standby_load => entry.standby_load(typed.standby_load) is none
    :start_level => entry.level(typed.start_level) is none
    :start_date => entry.date(typed.start_date) is none
    :start_time => entry.time_of_day(typed.start_time) is none or is_start_skipped(typed)
    :zone => typed.clock() is none
    :reference | :connection | :author | :phone => false
  })
}

// Whether the start falls in the hour that's lost when the clocks go forward.
pub fn is_start_skipped(typed: Draft) -> Bool {
  spec can_be_read = entry.time_of_day(typed.start_time) is not none
  claim result == (can_be_read and not is_acceptable(:start_time, typed))

  clock = typed.clock() else return false
  typed.start() is some(start) and start.minute(clock) is none
}

pub fn has_start_passed(typed: Draft, present_minute: Int) -> Bool {
  clock = typed.clock() else return false
  typed.start_minute(clock) is some(start) and start < present_minute
}

pub fn has_future_finish(typed: Draft, present_minute: Int) -> Bool {
  clock = typed.clock() else return false
  typed.records.any(
    record => record.finish_minute(clock) is some(finish) and finish > present_minute
  )
}
