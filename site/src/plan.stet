// Works a draft out into a plan: a verdict on each step, and whether the whole is fit to issue.
import ./battery { Leg }
import ./draft { Draft, Field, Record, Step }
import ./entry
import ./reading
import ./site_clock { SiteClock }
import ./timing {
  Problem, Timing, can_come_next, could_be_done, follows, is_always_in_way, is_reason,
}

// Once one step is flagged, nobody knows when or at what charge the next would begin. So the steps
// after it are `waiting`, and aren't given times or blamed for a charge that's only a guess.
pub type Verdict = timed(Leg) | flagged(Problem) | waiting

pub type Plan {
  pub readonly faulty_fields: List<Field>,
  pub readonly timing: Timing?,  // This is none if the site's figures or the start can't be read.
  pub readonly verdicts: List<Verdict>,
}

pub fn Plan.is_fit_to_issue(self) -> Bool {
  @faulty_fields.is_empty() and not @verdicts.is_empty() and @verdicts.all(it => it is :timed(_))
}

// The timing, if it covers every step. Only then does its end say when the test will finish.
pub fn Plan.whole_timing(self) -> read Timing? {
  spec is_whole = @timing is some(found) and found.schedule.legs.size == @verdicts.size > 0
  claim if is_whole { identical(result, @timing) } else { result is none }

  timing = try @timing
  if timing.schedule.legs.size == @verdicts.size > 0 { timing } else { none }
}

pub fn Plan.new(typed: Draft) -> Plan {
  spec steps = typed.steps
  spec records = typed.records
  claim result.verdicts.size == steps.size

  // The steps' times are those of the schedule, which is also what the notice is made from.
  claim every i, verdict in result.verdicts {
    if verdict is :timed(leg) {
      result.timing is some(timing) and timing.schedule.legs.get(i) == leg
    }
  }

  claim if result.timing is some(timing) {
    every i in 0..timing.schedule.legs.size { result.verdicts[i] is :timed(_) }
  }

  // The schedule has the zone, the site, the start and the steps that were typed.
  claim if result.timing is some(timing) {
    SiteClock.named(typed.zone.trim()) == timing.clock
      and reading.starts_as_typed(timing.schedule, typed, timing.clock)
  }

  claim if result.timing is some(timing) { follows(timing, steps, records) }

  // A done step ends at its recorded time, with its recorded share of the present capacity.
  claim every i, record in records {
    if result.verdicts[i] is :timed(leg) and result.timing is some(timing) {
      record.finish_minute(timing.clock) == leg.finish.minute
        and entry.level(record.level) is some(level)
        and leg.finish.charge * 1000 == timing.schedule.battery.full() * level
    }
  }

  // A rest or a wait that isn't done loses the typed standby load for each real minute, and is
  // never promised a charge that isn't there. It takes nothing from the grid.
  claim every i, verdict in result.verdicts {
    if verdict is :timed(leg) and i >= records.size and steps[i].kind is :rest | :wait_until {
      leg.action is :rest(minutes)
        and leg.minutes() == minutes
        and result.timing is some(timing)
        and entry.standby_load(typed.standby_load) == timing.schedule.battery.standby_load
        and leg.finish.charge - leg.start.charge
          == -timing.schedule.battery.standby_load * 1000 * minutes
        and leg.finish.charge >= 0
        and leg.grid_energy == 0
    }
  }

  // Just the steps that have records are taken for done, and only a record can get one flagged.
  claim every i, verdict in result.verdicts {
    match verdict {
      :timed(leg) => (leg.action is :done(_, _)) == (i < records.size)
      :flagged(problem) => (problem is :bad_record(_, _)) == (i < records.size)
      :waiting => true
    }
  }

  // The operator is never told of a period that ends as it begins.
  claim every verdict in result.verdicts {
    if verdict is :timed(leg) and leg.action is :run(_, _) { leg.start.minute < leg.finish.minute }
  }

  // The site is never left waiting for over 12 hours, unless the engineer has allowed it. A wait
  // that's done has already happened.
  claim every i, verdict in result.verdicts {
    if verdict is :timed(leg) and steps[i].kind == :wait_until and i >= records.size {
      leg.finish.minute - leg.start.minute <= 12 * 60 or steps[i].allows_long_wait
    }
  }

  // The schedule only stops short at a step that can't be done, and that step is flagged.
  claim if result.timing is some(timing) and timing.schedule.legs.size < steps.size {
    stop = timing.schedule.legs.size
    result.verdicts[stop] is :flagged(problem)
      and problem is not :never_possible(_, _)
      and not can_come_next(timing, steps[stop], records.get(stop))
  }

  // No step is blamed falsely, and no typing mistake hides behind an earlier flag.
  claim every i, verdict in result.verdicts {
    match verdict {
      :flagged(:unreadable(fields)) =>
        not fields.is_empty() and fields == reading.faulty_step_fields(steps[i])
      :flagged(:never_possible(obstacle, site)) => result.timing is some(timing)
        and site == timing.schedule.battery
        and is_always_in_way(obstacle, timing, steps[i])
      :flagged(:bad_record(:unreadable(fields), record)) => record == records[i]
        and not fields.is_empty()
        and fields == reading.faulty_record_fields(records[i])
      :flagged(:bad_record(:skipped, _)) => result.timing is some(timing)
        and reading.has_fault(:skipped, records[i], timing.clock, none)
      :flagged(problem) => result.timing is some(timing)
        and i == timing.schedule.legs.size
        and is_reason(problem, timing, steps[i], records.get(i))
      :waiting if i < records.size => reading.faulty_record_fields(records[i]).is_empty()
      :waiting => reading.faulty_step_fields(steps[i]).is_empty()
      :timed(_) => true
    }
  }

  // A step only goes unflagged if there's some charge from which it could be done, or if it
  // has been, at a time that the clocks don't skip.
  claim if result.timing is some(timing) {
    every i, verdict in result.verdicts {
      verdict is not :waiting
        or if i < records.size {
          records[i].finish_minute(timing.clock) is not none
        } else {
          could_be_done(timing, steps[i])
        }
    }
  }

  // A plan is never issued with a step that its schedule, and so its notice, leaves out. Nor is a
  // complete one held back.
  spec is_complete = result.timing is some(timing) and timing.schedule.legs.size == steps.size > 0
  claim result.is_fit_to_issue() == (is_complete and reading.faulty_fields(typed).is_empty())

  // The fields that are marked are the faulty ones, and a plan that has no times has one marked.
  claim result.faulty_fields == reading.faulty_fields(typed)
  claim if result.timing is none { not result.faulty_fields.is_empty() }

  // A plan is never issued without saying what it is, where it is and who is to be told.
  claim if result.is_fit_to_issue() {
    not (typed.title.is_blank() or typed.site_name.is_blank() or typed.operator.is_blank())
  }

  var timing = Timing.at_start(typed)
  var stopped_by: Problem? = none
  if edit timing is some(found) { stopped_by = found.add_all(typed.steps, typed.records) }
  legs = if timing is some(found) { found.schedule.legs } else { [] }

  verdicts = List.filled_by(typed.steps.size, i => {
    if i < legs.size { return Verdict.timed(legs[i]) }
    if i == legs.size and stopped_by is some(problem) { return :flagged(problem) }
    problem = problem_anywhere(typed.steps[i], typed.records.get(i), timing) else return :waiting
    :flagged(problem)
  })

  Plan { faulty_fields: reading.faulty_fields(typed), timing, verdicts }
}

// A problem that doesn't depend on the steps before it is flagged wherever it is.
fn problem_anywhere(step: Step, record: Record?, timing: Timing?) -> Problem? {
  if typing_mistake(step, record) is some(mistake) { return mistake }
  known = try timing
  if record is some(recorded) {
    if recorded.finish_minute(known.clock) is none { :bad_record(:skipped, recorded) } else { none }
  } else {
    :never_possible(try known.obstacle_at_any_charge(step), known.schedule.battery)
  }
}

// A done step is judged by its record alone.
fn typing_mistake(step: Step, record: Record?) -> Problem? {
  if record is some(recorded) {
    faulty = reading.faulty_record_fields(recorded)
    if faulty.is_empty() { none } else { :bad_record(:unreadable(faulty), recorded) }
  } else {
    faulty = reading.faulty_step_fields(step)
    if faulty.is_empty() { none } else { :unreadable(faulty) }
  }
}
