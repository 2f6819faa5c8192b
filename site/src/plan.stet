// Works a draft out into a plan: a verdict on each step, and whether the whole is fit to issue.
import ./battery { Action, Leg, Minutes, Obstacle, Point }
import ./draft { Draft, Field, Record, Step, StepField }
import ./entry
import ./reading { RecordFault }
import ./schedule { Schedule }
import ./site_clock { SiteClock }

// The page can't know which day a "Wait until" means, so a longer one has to be allowed.
pub const longest_usual_wait = 12 * 60

pub type Problem =
  | unreadable(List<StepField>)
  | skipped_time
  | long_wait(minutes: Int)
  | impossible(Obstacle)
  | never_possible(Obstacle)  // The step's starting charge isn't known, but none would do.
  | bad_record(RecordFault)

// Once one step is flagged, nobody knows when or at what charge the next would begin. So the steps
// after it are `waiting`, and aren't given times or blamed for a charge that's only a guess.
pub type Verdict = timed(Leg) | flagged(Problem) | waiting

// The schedule has the steps that come before the first flagged one.
pub data Timing { clock: SiteClock, schedule: Schedule }

pub type Plan {
  pub readonly faulty_fields: List<Field>,
  pub readonly timing: Timing?,  // This is none if the site's figures or the start can't be read.
  pub readonly verdicts: List<Verdict>,
}

pub fn Plan.is_fit_to_issue(self) -> Bool {
  @faulty_fields.is_empty() and not @verdicts.is_empty() and @verdicts.all(it => it is :timed(_))
}

// The timing, if it covers every step. Only then does its end say when the test will finish.
pub fn Plan.whole_timing(self) -> read Timing? {
  spec is_whole = @timing is some(found) and found.schedule.legs.size == @verdicts.size > 0
  claim if is_whole { identical(result, @timing) } else { result is none }

  timing = try @timing
  if timing.schedule.legs.size == @verdicts.size > 0 { timing } else { none }
}

// What Mark done fills in for the first step that isn't done, or none if it isn't offered.
pub fn Plan.next_finish(self, typed: Draft) -> Point? {
  next = typed.records.size
  match try @verdicts.get(next) {
    :timed(leg) => leg.finish

    // The site still rests for the whole time if the standby load runs it flat.
    :flagged(:impossible(:out_of_room(_))) => {
      timing = try @timing
      (site, now) = (timing.schedule.battery, timing.schedule.finish.minute)
      action = try reading.action_of(typed.steps[next], site, timing.clock, now)
      if action is :rest(minutes) { Point { minute: now + minutes, charge: 0 } } else { none }
    }
    else => none
  }
}

// A timed step is offered as it was expected to end. Whatever the charge, a rest or a wait whose
// length is known and allowed is offered too, and if it isn't timed it ends empty. No other step
// is.
pub proof fn offers_what_can_be_recorded(typed: Draft) {
  spec next = typed.records.size
  claim if Plan(typed) returns made and made.next_finish(typed) returns offered {
    if made.verdicts.get(next) is some(:timed(leg)) {
      offered == leg.finish
    } else if made.timing is some(timing)
        and timing.schedule.legs.size == next < typed.steps.size
        and allowed_rest(timing, typed.steps[next]) is some(minutes) {
      offered is some(end)
        and end.minute == timing.schedule.finish.minute + minutes
        and end.charge == 0
    } else {
      offered is none
    }
  }
}

// How long this step would rest or wait if it came next, leaving the battery's charge aside.
spec fn allowed_rest(timing: Timing, step: Step) -> Minutes? {
  (site, now) = (timing.schedule.battery, timing.schedule.finish)
  some(:rest(minutes)) = reading.action_of(step, site, timing.clock, now.minute) else return none
  if waits_too_long(step, :rest(minutes)) { none } else { minutes }
}

pub fn Plan.new(typed: Draft) -> Plan {
  spec steps = typed.steps
  spec records = typed.records
  claim result.verdicts.size == steps.size

  // The steps' times are those of the schedule, which is also what the notice is made from.
  claim every i, verdict in result.verdicts {
    if verdict is :timed(leg) {
      result.timing is some(timing) and timing.schedule.legs.get(i) == leg
    }
  }

  claim if result.timing is some(timing) {
    every i in 0..timing.schedule.legs.size { result.verdicts[i] is :timed(_) }
  }

  // The schedule has the zone, the site, the start and the steps that were typed.
  claim if result.timing is some(timing) {
    SiteClock.named(typed.zone.trim()) == timing.clock
      and reading.starts_as_typed(timing.schedule, typed, timing.clock)
  }

  claim if result.timing is some(timing) { follows(timing, steps, records) }

  // A done step ends at its recorded time, with its recorded share of the present capacity.
  claim every i, record in records {
    if result.verdicts[i] is :timed(leg) and result.timing is some(timing) {
      reading.finish_of(record, timing.clock) == leg.finish.minute
        and entry.level(record.level) is some(level)
        and leg.finish.charge * 1000 == timing.schedule.battery.full() * level
    }
  }

  // A rest or a wait that isn't done loses the typed standby load for each real minute, and is
  // never promised a charge that isn't there. It takes nothing from the grid.
  claim every i, verdict in result.verdicts {
    if verdict is :timed(leg) and i >= records.size and steps[i].kind is :rest | :wait_until {
      leg.action is :rest(minutes)
        and leg.minutes() == minutes
        and result.timing is some(timing)
        and entry.standby_load(typed.standby_load) == timing.schedule.battery.standby_load
        and leg.finish.charge - leg.start.charge
          == -timing.schedule.battery.standby_load * 1000 * minutes
        and leg.finish.charge >= 0
        and leg.grid_energy == 0
    }
  }

  // Just the steps that have records are taken for done, and only a record can get one flagged.
  claim every i, verdict in result.verdicts {
    match verdict {
      :timed(leg) => (leg.action is :done(_, _)) == (i < records.size)
      :flagged(problem) => (problem is :bad_record(_)) == (i < records.size)
      :waiting => true
    }
  }

  // The operator is never told of a period that ends as it begins.
  claim every verdict in result.verdicts {
    if verdict is :timed(leg) and leg.action is :run(_, _) { leg.start.minute < leg.finish.minute }
  }

  // The site is never left waiting for over 12 hours, unless the engineer has allowed it. A wait
  // that's done has already happened.
  claim every i, verdict in result.verdicts {
    if verdict is :timed(leg) and steps[i].kind == :wait_until and i >= records.size {
      leg.finish.minute - leg.start.minute <= 12 * 60 or steps[i].allows_long_wait
    }
  }

  // The schedule only stops short at a step that can't be done, and that step is flagged.
  claim if result.timing is some(timing) and timing.schedule.legs.size < steps.size {
    stop = timing.schedule.legs.size
    result.verdicts[stop] is :flagged(problem)
      and problem is not :never_possible(_)
      and not can_come_next(timing, steps[stop], records.get(stop))
  }

  // No step is blamed falsely, and no typing mistake hides behind an earlier flag.
  claim every i, verdict in result.verdicts {
    match verdict {
      :flagged(:unreadable(fields)) =>
        not fields.is_empty() and fields == reading.faulty_step_fields(steps[i])
      :flagged(:never_possible(obstacle)) =>
        result.timing is some(timing) and is_always_in_way(obstacle, timing, steps[i])
      :flagged(:bad_record(:unreadable(fields))) =>
        not fields.is_empty() and fields == reading.faulty_record_fields(records[i])
      :flagged(:bad_record(:skipped)) => result.timing is some(timing)
        and reading.has_fault(:skipped, records[i], timing.clock, none)
      :flagged(problem) => result.timing is some(timing)
        and i == timing.schedule.legs.size
        and is_reason(problem, timing, steps[i], records.get(i))
      :waiting if i < records.size => reading.faulty_record_fields(records[i]).is_empty()
      :waiting => reading.faulty_step_fields(steps[i]).is_empty()
      :timed(_) => true
    }
  }

  // A step only goes unflagged if there's some charge from which it could be done, or if it
  // has been, at a time that the clocks don't skip.
  claim if result.timing is some(timing) {
    every i, verdict in result.verdicts {
      verdict is not :waiting
        or if i < records.size {
          reading.finish_of(records[i], timing.clock) is not none
        } else {
          could_be_done(timing, steps[i])
        }
    }
  }

  // A plan is never issued with a step that its schedule, and so its notice, leaves out. Nor is a
  // complete one held back.
  spec is_complete = result.timing is some(timing) and timing.schedule.legs.size == steps.size > 0
  claim result.is_fit_to_issue() == (is_complete and reading.faulty_fields(typed).is_empty())

  // The fields that are marked are the faulty ones, and a plan that has no times has one marked.
  claim result.faulty_fields == reading.faulty_fields(typed)
  claim if result.timing is none { not result.faulty_fields.is_empty() }

  // A plan is never issued without saying what it is, where it is and who is to be told.
  claim if result.is_fit_to_issue() {
    not (typed.title.is_blank() or typed.site_name.is_blank() or typed.operator.is_blank())
  }

  var timing = Timing.at_start(typed)
  var stopped_by: Problem? = none
  if edit timing is some(found) { stopped_by = found.add_all(typed.steps, typed.records) }
  legs = if timing is some(found) { found.schedule.legs } else { [] }

  verdicts = List.filled_by(typed.steps.size, i => {
    if i < legs.size { return Verdict.timed(legs[i]) }
    problem = if i == legs.size { stopped_by } else { none }
    if typed.records.get(i) is some(record) { return untimed_record(record, timing, problem) }
    untimed(typed.steps[i], timing, problem)
  })

  Plan { faulty_fields: reading.faulty_fields(typed), timing, verdicts }
}

// A problem that doesn't depend on the steps before it is flagged wherever it is.
fn untimed(step: Step, timing: Timing?, problem: Problem?) -> Verdict {
  faulty = reading.faulty_step_fields(step)
  if not faulty.is_empty() { return :flagged(:unreadable(faulty)) }
  if problem is some(found) { return :flagged(found) }
  if timing is some(known) and known.obstacle_at_any_charge(step) is some(obstacle) {
    return :flagged(:never_possible(obstacle))
  }

  :waiting
}

fn untimed_record(record: Record, timing: Timing?, problem: Problem?) -> Verdict {
  faulty = reading.faulty_record_fields(record)
  if not faulty.is_empty() { return :flagged(:bad_record(:unreadable(faulty))) }
  if problem is some(found) { return :flagged(found) }
  if timing is some(known) and reading.finish_of(record, known.clock) is none {
    return :flagged(:bad_record(:skipped))
  }

  :waiting
}

fn Timing.obstacle_at_any_charge(self, step: Step) -> Obstacle? {
  claim if result is some(obstacle) { is_always_in_way(obstacle, self, step) }
  claim if result is none and reading.faulty_step_fields(step).is_empty() {
    could_be_done(self, step)
  }

  // A wait's length depends on when it begins, and so does what the standby load would take.
  if step.kind == :wait_until { return none }

  (site, now) = (@schedule.battery, @schedule.finish)
  action = try reading.action_of(step, site, @clock, now.minute)
  best_start = Point { ..now, charge: site.best_charge_for(action) }
  _ = site.perform(action, best_start) catch obstacle { return obstacle }
  none
}

fn Timing.at_start(typed: Draft) -> Timing? {
  claim (result is none) == any field: Field {
    field is not :site_name | :title | :operator and not reading.is_acceptable(field, typed)
  }

  clock = try typed.clock()
  Timing { clock, schedule: try reading.empty_schedule(typed, clock) }
}

// Adds steps until one can't be done, and returns what was wrong with that one.
fn Timing.add_all(edit self, steps: [Step], records: [Record]) -> Problem? {
  require @schedule.legs.is_empty()
  claim follows(self, steps, records)
  claim every i, leg in @schedule.legs { not waits_too_long(steps[i], leg.action) }
  claim every leg in @schedule.legs {
    leg.action is not :run(_, _) or leg.start.minute < leg.finish.minute
  }

  claim identical(@clock, old @clock)
  claim @schedule.battery == old @schedule.battery and @schedule.start == old @schedule.start
  claim (result is none) == (@schedule.legs.size == steps.size)
  claim result is none
    or not can_come_next(self, steps[@schedule.legs.size], records.get(@schedule.legs.size))
  claim if result is some(problem) {
    is_reason(problem, self, steps[@schedule.legs.size], records.get(@schedule.legs.size))
  }

  for position, step in steps {
    now = @schedule.finish.minute
    action = if records.get(position) is some(record) {
      reading.as_recorded(record, @clock, now) catch fault { return :bad_record(fault) }
    } else {
      reading.action_of(step, @schedule.battery, @clock, now) else {
        faulty = reading.faulty_step_fields(step)
        return if faulty.is_empty() { :skipped_time } else { :unreadable(faulty) }
      }
    }

    is_limited = step.kind == :wait_until and not step.allows_long_wait
    if is_limited and action is :rest(minutes) and minutes > longest_usual_wait {
      return :long_wait(minutes)
    }

    @schedule.add(action) catch obstacle { return :impossible(obstacle) }
  }

  none
}

// Each leg of the schedule carries out the step that's in the same position, or else its record.
spec fn follows(timing: Timing, steps: [Step], records: [Record]) -> Bool {
  timing.schedule.legs.size <= steps.size and every i, leg in timing.schedule.legs {
    if i < records.size {
      reading.is_as_recorded(leg.action, records[i], timing.clock, leg.start.minute)
    } else {
      reading.action_of(steps[i], timing.schedule.battery, timing.clock, leg.start.minute)
        == leg.action
    }
  }
}

spec fn can_come_next(timing: Timing, step: Step, record: Record?) -> Bool {
  (site, now) = (timing.schedule.battery, timing.schedule.finish)
  if record is some(recorded) {
    finish = reading.finish_of(recorded, timing.clock) else return false
    return 0 <= finish - now.minute <= 365 * 24 * 60 and entry.level(recorded.level) is not none
  }

  action = reading.action_of(step, site, timing.clock, now.minute) else return false
  battery.is_possible(site, now.charge, action) and not waits_too_long(step, action)
}

spec fn waits_too_long(step: Step, action: Action) -> Bool {
  :rest(minutes) = action else return false
  step.kind == :wait_until and minutes > 12 * 60 and not step.allows_long_wait
}

// Any wait could be, since it takes no time if it begins at its own.
spec fn could_be_done(timing: Timing, step: Step) -> Bool {
  if step.kind == :wait_until { return true }
  (site, now) = (timing.schedule.battery, timing.schedule.finish)
  action = reading.action_of(step, site, timing.clock, now.minute) else return false
  any charge in 0..=site.full() { battery.is_possible(site, charge, action) }
}

spec fn is_always_in_way(obstacle: Obstacle, timing: Timing, step: Step) -> Bool {
  (site, now) = (timing.schedule.battery, timing.schedule.finish)
  action = reading.action_of(step, site, timing.clock, now.minute) else return false
  not could_be_done(timing, step)
    and battery.stands_in_way(obstacle, site, site.best_charge_for(action), action)
}

// The problem really does stop this step from coming next.
spec fn is_reason(problem: Problem, timing: Timing, step: Step, record: Record?) -> Bool {
  (site, now) = (timing.schedule.battery, timing.schedule.finish)
  if record is some(recorded) {
    return problem is :bad_record(fault)
      and reading.has_fault(fault, recorded, timing.clock, now.minute)
  }

  action = reading.action_of(step, site, timing.clock, now.minute)
  faulty = reading.faulty_step_fields(step)
  match problem {
    :unreadable(fields) => not fields.is_empty() and fields == faulty
    :skipped_time => step.kind == :wait_until and faulty.is_empty() and action is none
    :long_wait(minutes) =>
      action is some(:rest(wait)) and wait == minutes and waits_too_long(step, :rest(wait))
    :impossible(obstacle) => action is some(asked)
      and not waits_too_long(step, asked)
      and battery.stands_in_way(obstacle, site, now.charge, asked)
    :never_possible(_) | :bad_record(_) => false
  }
}
