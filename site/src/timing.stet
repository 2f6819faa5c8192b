// Gives steps their times, one after another, until one has a problem.
import ./battery { Action, Battery, Obstacle, Point }
import ./draft { Draft, Field, Record, Step, StepField }
import ./entry
import ./reading { RecordFault }
import ./schedule { Schedule }
import ./site_clock { SiteClock }

// The page can't know which day a "Wait until" means, so a longer one has to be allowed.
pub const longest_usual_wait = 12 * 60

// Why a step is flagged. Each case holds all that's needed to explain it, apart from the step.
pub type Problem =
  | unreadable(List<StepField>)
  | skipped_time
  | long_wait(minutes: Int, start: Text, is_under_way: Bool)
  | impossible(obstacle: Obstacle, site: Battery, charge: Int)
  // The step's starting charge isn't known, but none would do.
  | never_possible(obstacle: Obstacle, site: Battery)
  | bad_record(fault: RecordFault, record: Record)

// The schedule has the steps that come before the first flagged one.
pub data Timing { clock: SiteClock, schedule: Schedule }

pub fn Timing.at_start(typed: Draft) -> Timing? {
  claim (result is none) == any field: Field {
    field is not :site_name | :title | :operator and not reading.is_acceptable(field, typed)
  }

  clock = try typed.clock()
  Timing { clock, schedule: try reading.empty_schedule(typed, clock) }
}

// Adds steps until one can't be done, and returns what was wrong with that one.
pub fn Timing.add_all(edit self, steps: [Step], records: [Record]) -> Problem? {
  require @schedule.legs.is_empty()
  claim follows(self, steps, records)
  claim every i, leg in @schedule.legs { not waits_too_long(steps[i], leg.action) }
  claim every leg in @schedule.legs {
    leg.action is not :run(_, _) or leg.start.minute < leg.finish.minute
  }

  claim identical(@clock, old @clock)
  claim @schedule.battery == old @schedule.battery and @schedule.start == old @schedule.start
  claim (result is none) == (@schedule.legs.size == steps.size)
  claim result is none
    or not can_come_next(self, steps[@schedule.legs.size], records.get(@schedule.legs.size))
  claim if result is some(problem) {
    is_reason(problem, self, steps[@schedule.legs.size], records.get(@schedule.legs.size))
  }

  for position, step in steps {
    now = @schedule.finish.minute
    action = if records.get(position) is some(record) {
      reading.as_recorded(record, @clock, now) catch fault { return :bad_record(fault, record) }
    } else {
      reading.action_of(step, @schedule.battery, @clock, now) else {
        faulty = reading.faulty_step_fields(step)
        return if faulty.is_empty() { :skipped_time } else { :unreadable(faulty) }
      }
    }

    is_limited = step.kind == :wait_until and not step.allows_long_wait
    if is_limited and action is :rest(minutes) and minutes > longest_usual_wait {
      return :long_wait(minutes, @clock.in_full(now), not records.is_empty())
    }

    @schedule.add(action) catch obstacle {
      return :impossible(obstacle, @schedule.battery, @schedule.finish.charge)
    }
  }

  none
}

pub fn Timing.obstacle_at_any_charge(self, step: Step) -> Obstacle? {
  claim if result is some(obstacle) { is_always_in_way(obstacle, self, step) }
  claim if result is none and reading.faulty_step_fields(step).is_empty() {
    could_be_done(self, step)
  }

  // A wait's length depends on when it begins, and so does what the standby load would take.
  if step.kind == :wait_until { return none }

  (site, now) = (@schedule.battery, @schedule.finish)
  action = try reading.action_of(step, site, @clock, now.minute)
  best_start = Point { ..now, charge: site.best_charge_for(action) }
  _ = site.perform(action, best_start) catch obstacle { return obstacle }
  none
}

// The rest of this file says what timing has to do, for the claims here and in other files.

// Each leg of the schedule carries out the step that's in the same position, or else its record.
pub spec fn follows(timing: Timing, steps: [Step], records: [Record]) -> Bool {
  timing.schedule.legs.size <= steps.size and every i, leg in timing.schedule.legs {
    if i < records.size {
      reading.is_as_recorded(leg.action, records[i], timing.clock, leg.start.minute)
    } else {
      reading.action_of(steps[i], timing.schedule.battery, timing.clock, leg.start.minute)
        == leg.action
    }
  }
}

pub spec fn can_come_next(timing: Timing, step: Step, record: Record?) -> Bool {
  (site, now) = (timing.schedule.battery, timing.schedule.finish)
  if record is some(recorded) {
    finish = recorded.finish_minute(timing.clock) else return false
    return 0 <= finish - now.minute <= 365 * 24 * 60 and entry.level(recorded.level) is not none
  }

  action = reading.action_of(step, site, timing.clock, now.minute) else return false
  battery.is_possible(site, now.charge, action) and not waits_too_long(step, action)
}

pub spec fn waits_too_long(step: Step, action: Action) -> Bool {
  :rest(minutes) = action else return false
  step.kind == :wait_until and minutes > 12 * 60 and not step.allows_long_wait
}

// Any wait could be, since it takes no time if it begins at its own.
pub spec fn could_be_done(timing: Timing, step: Step) -> Bool {
  if step.kind == :wait_until { return true }
  (site, now) = (timing.schedule.battery, timing.schedule.finish)
  action = reading.action_of(step, site, timing.clock, now.minute) else return false
  any charge in 0..=site.full() { battery.is_possible(site, charge, action) }
}

pub spec fn is_always_in_way(obstacle: Obstacle, timing: Timing, step: Step) -> Bool {
  (site, now) = (timing.schedule.battery, timing.schedule.finish)
  action = reading.action_of(step, site, timing.clock, now.minute) else return false
  not could_be_done(timing, step)
    and battery.stands_in_way(obstacle, site, site.best_charge_for(action), action)
}

// The problem really does stop this step from coming next, and the facts that it holds are true.
pub spec fn is_reason(problem: Problem, timing: Timing, step: Step, record: Record?) -> Bool {
  (site, now) = (timing.schedule.battery, timing.schedule.finish)
  if record is some(recorded) {
    return problem is :bad_record(fault, held)
      and held == recorded
      and reading.has_fault(fault, recorded, timing.clock, now.minute)
  }

  action = reading.action_of(step, site, timing.clock, now.minute)
  faulty = reading.faulty_step_fields(step)
  match problem {
    :unreadable(fields) => not fields.is_empty() and fields == faulty
    :skipped_time => step.kind == :wait_until and faulty.is_empty() and action is none
    :long_wait(minutes, start, is_under_way) => action is some(:rest(wait))
      and wait == minutes
      and waits_too_long(step, :rest(wait))
      and start == timing.clock.in_full(now.minute)
      and is_under_way == any leg in timing.schedule.legs { leg.is_done() }
    :impossible(obstacle, held, charge) => action is some(asked)
      and held == site
      and charge == now.charge
      and not waits_too_long(step, asked)
      and battery.stands_in_way(obstacle, site, now.charge, asked)
    :never_possible(_, _) | :bad_record(_, _) => false
  }
}
