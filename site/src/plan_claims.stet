// What holds of the plan that's worked out from any draft, by subject.
part of plan

pub proof fn is_timed_as_typed(typed: Draft) {
  spec steps = typed.steps
  spec records = typed.records

  // The schedule has the zone, the site, the start and the steps that were typed.
  claim if Plan(typed) returns made and made.timing is some(timing) {
    SiteClock.named(typed.zone.trim()) == timing.clock
      and reading.starts_as_typed(timing.schedule, typed, timing.clock)
  }

  // Each timed step does what was typed, or else what was recorded.
  claim if Plan(typed) returns made and made.timing is some(timing) {
    follows(timing, steps, records)
  }

  // The operator is never told of a period that ends as it begins.
  claim if Plan(typed) returns made {
    every verdict in made.verdicts {
      if verdict is :timed(leg) and leg.action is :run(_, _) {
        leg.start.minute < leg.finish.minute
      }
    }
  }
}

pub proof fn done_steps_end_as_recorded(typed: Draft) {
  spec records = typed.records

  // A done step ends at its recorded time, with its recorded share of the present capacity.
  claim if Plan(typed) returns made {
    every i, record in records {
      if made.verdicts[i] is :timed(leg) and made.timing is some(timing) {
        record.finish_minute(timing.clock) == leg.finish.minute
          and entry.level(record.level) is some(level)
          and leg.finish.charge * 1000 == timing.schedule.battery.full() * level
      }
    }
  }

  // Just the steps that have records are taken for done, and only a record can get one flagged.
  claim if Plan(typed) returns made {
    every i, verdict in made.verdicts {
      match verdict {
        :timed(leg) => (leg.action is :done(_, _)) == (i < records.size)
        :flagged(problem) => (problem is :bad_record(_, _)) == (i < records.size)
        :waiting => true
      }
    }
  }
}

pub proof fn rests_and_waits_keep_their_limits(typed: Draft) {
  spec steps = typed.steps
  spec records = typed.records

  // A rest or a wait that isn't done loses the typed standby load for each real minute, and is
  // never promised a charge that isn't there. It takes nothing from the grid.
  claim if Plan(typed) returns made {
    every i, verdict in made.verdicts {
      if verdict is :timed(leg) and i >= records.size and steps[i].kind is :rest | :wait_until {
        leg.action is :rest(minutes)
          and leg.minutes() == minutes
          and made.timing is some(timing)
          and entry.standby_load(typed.standby_load) == timing.schedule.battery.standby_load
          and leg.finish.charge - leg.start.charge
            == -timing.schedule.battery.standby_load * 1000 * minutes
          and leg.finish.charge >= 0
          and leg.grid_energy == 0
      }
    }
  }

  // The site is never left waiting for over 12 hours, unless the engineer has allowed it. A wait
  // that's done has already happened.
  claim if Plan(typed) returns made {
    every i, verdict in made.verdicts {
      if verdict is :timed(leg) and steps[i].kind == :wait_until and i >= records.size {
        leg.finish.minute - leg.start.minute <= 12 * 60 or steps[i].allows_long_wait
      }
    }
  }
}

pub proof fn flags_are_true_and_complete(typed: Draft) {
  spec steps = typed.steps
  spec records = typed.records

  // The schedule only stops short at a step that can't be done, and that step is flagged.
  claim if Plan(typed) returns made
      and made.timing is some(timing)
      and timing.schedule.legs.size < steps.size {
    stop = timing.schedule.legs.size
    made.verdicts[stop] is :flagged(problem)
      and problem is not :never_possible(_, _)
      and not can_come_next(timing, steps[stop], records.get(stop))
  }

  // No step is blamed falsely. Only the one that the schedule stops at is blamed for what depends
  // on the steps before it.
  claim if Plan(typed) returns made {
    every i, verdict in made.verdicts {
      if verdict is :flagged(problem) {
        is_reason_anywhere(problem, made.timing, steps[i], records.get(i))
          or (made.timing is some(timing)
            and i == timing.schedule.legs.size
            and is_reason(problem, timing, steps[i], records.get(i)))
      }
    }
  }

  // No typing mistake hides behind an earlier flag.
  claim if Plan(typed) returns made {
    every i, verdict in made.verdicts {
      match verdict {
        :waiting if i < records.size => reading.faulty_record_fields(records[i]).is_empty()
        :waiting => reading.faulty_step_fields(steps[i]).is_empty()
        :timed(_) | :flagged(_) => true
      }
    }
  }

  // A step only goes unflagged if there's some charge from which it could be done, or if it
  // has been, at a time that the clocks don't skip.
  claim if Plan(typed) returns made and made.timing is some(timing) {
    every i, verdict in made.verdicts {
      verdict is not :waiting
        or if i < records.size {
          records[i].finish_minute(timing.clock) is not none
        } else {
          could_be_done(timing, steps[i])
        }
    }
  }
}

pub proof fn is_fit_just_when_complete(typed: Draft) {
  spec steps = typed.steps

  // A plan is never issued with a step that its schedule, and so its notice, leaves out. Nor is a
  // complete one held back.
  claim if Plan(typed) returns made {
    is_complete = made.timing is some(timing) and timing.schedule.legs.size == steps.size > 0
    made.is_fit_to_issue() == (is_complete and reading.faulty_fields(typed).is_empty())
  }

  // The fields that are marked are the faulty ones, and a plan that has no times has one marked.
  claim if Plan(typed) returns made { made.faulty_fields == reading.faulty_fields(typed) }
  claim if Plan(typed) returns made and made.timing is none { not made.faulty_fields.is_empty() }

  // A plan is never issued without saying what it is, where it is and who is to be told.
  claim if Plan(typed) returns made and made.is_fit_to_issue() {
    not (typed.title.is_blank() or typed.site_name.is_blank() or typed.operator.is_blank())
  }
}

// The step really has this problem, whatever comes before it.
spec fn is_reason_anywhere(problem: Problem, timing: Timing?, step: Step, record: Record?) -> Bool {
  match problem {
    :unreadable(fields) => not fields.is_empty() and fields == reading.faulty_step_fields(step)
    :never_possible(obstacle, site) => timing is some(known)
      and site == known.schedule.battery
      and is_always_in_way(obstacle, known, step)
    :bad_record(:unreadable(fields), held) =>
      record == held and not fields.is_empty() and fields == reading.faulty_record_fields(held)
    :bad_record(:skipped, held) => record == held
      and timing is some(known)
      and reading.has_fault(:skipped, held, known.clock, none)
    else => false
  }
}
