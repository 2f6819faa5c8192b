// What the typed fields of a draft mean, and which of them can't be read.
import ./battery { Action, Battery, Direction, Flow, Goal }
import ./draft { Draft, Field, Step, StepField }
import ./entry
import ./schedule { Schedule }
import ./site_clock { SiteClock }

pub fn clock_of(typed: Draft) -> SiteClock? { SiteClock.named(typed.zone.trim()) }

// The battery at the start of the test, before any step has been added.
pub fn empty_schedule(typed: Draft, clock: SiteClock) -> Schedule? {
  claim if result is some(timetable) { timetable.legs.is_empty() }

  site = Battery {
    capacity: try entry.capacity(typed.capacity),
    power_limit: try entry.power(typed.power_limit),
    loss: try entry.loss(typed.losses),
  }

  Schedule(site, try clock.minute_of(try typed.start()), try entry.level(typed.start_level))
}

// What a step asks of the battery if it begins at `now`. Returns none if it can't be read, or waits
// for a time that the clocks skip.
pub fn action_of(step: Step, site: Battery, clock: SiteClock, now: Int) -> Action? {
  match step.kind {
    :charge_to => run(step, site, :charge, :level(try entry.level(step.level)))
    :discharge_to => run(step, site, :discharge, :level(try entry.level(step.level)))
    :charge_for => run(step, site, :charge, :minutes(try entry.minutes(step.minutes)))
    :discharge_for => run(step, site, :discharge, :minutes(try entry.minutes(step.minutes)))
    :rest => :rest(try entry.minutes(step.minutes))
    :wait_until => {
      minutes = try clock.minutes_until(try entry.time_of_day(step.until), now)
      :rest(try battery.Minutes.of(minutes))
    }
  }
}

fn run(step: Step, site: Battery, direction: Direction, goal: Goal) -> Action? {
  power = if step.power.is_blank() { site.power_limit } else { try entry.power(step.power) }
  :run(Flow { direction, power }, goal)
}

pub fn faulty_step_fields(step: Step) -> List<StepField> {
  StepField.all.filter(field => match field {
    :level => step.kind.amount == field and entry.level(step.level) is none
    :minutes => step.kind.amount == field and entry.minutes(step.minutes) is none
    :until => step.kind.amount == field and entry.time_of_day(step.until) is none
    :power => step.kind.uses_power and not step.power.is_blank() and entry.power(step.power) is none
    :note => false
  })
}

pub fn faulty_fields(typed: Draft) -> List<Field> {
  Field.all.filter(field => match field {
    :site_name | :title | :operator => typed.text_of(field).is_blank()
    :capacity => entry.capacity(typed.capacity) is none
    :power_limit => entry.power(typed.power_limit) is none
    :losses => entry.loss(typed.losses) is none
    :start_level => entry.level(typed.start_level) is none
    :start_date => entry.date(typed.start_date) is none
    :start_time => entry.time_of_day(typed.start_time) is none or is_start_skipped(typed)
    :zone => clock_of(typed) is none
    :reference | :connection | :author | :phone => false
  })
}

// Whether the start falls in the hour that's lost when the clocks go forward.
pub fn is_start_skipped(typed: Draft) -> Bool {
  clock_of(typed) is some(clock) and typed.start() is some(wall) and clock.minute_of(wall) is none
}
