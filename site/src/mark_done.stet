// Where Mark done is offered, and the record that it writes.
import ./battery { Minutes, Point }
import ./draft { Draft, Record, Step }
import ./plan { Plan }
import ./reading
import ./timing { Timing, waits_too_long }
import ./typed_moment { TypedMoment }
import ./units

// The record for the first step that isn't done, or none if that can't be marked done.
pub fn offered_record(typed: Draft, current: Plan) -> Record? {
  end = try next_finish(typed, current)
  timing = try current.timing
  finish = TypedMoment.at(end.minute, timing.clock)
  Record {
    date: finish.date_text(),
    time: finish.time_text(),
    level: units.bare_level(end.charge, timing.schedule.battery),
    showing: finish.showing,
  }
}

// When and at what charge that step is expected to end.
pub fn next_finish(typed: Draft, current: Plan) -> Point? {
  next = typed.records.size
  match try current.verdicts.get(next) {
    :timed(leg) => leg.finish

    // The site still rests for the whole time if the standby load runs it flat.
    :flagged(:impossible(:runs_flat(_), _, _)) => {
      timing = try current.timing
      (site, now) = (timing.schedule.battery, timing.schedule.finish.minute)
      action = try reading.action_of(typed.steps[next], site, timing.clock, now)
      if action is :rest(minutes) { Point { minute: now + minutes, charge: 0 } } else { none }
    }
    else => none
  }
}

// A timed step is offered as it was expected to end. Whatever the charge, a rest or a wait whose
// length is known and allowed is offered too, and if it isn't timed it ends empty. No other step
// is.
pub proof fn offers_what_can_be_recorded(typed: Draft) {
  spec next = typed.records.size
  claim if Plan(typed) returns made and next_finish(typed, made) returns offered {
    if made.verdicts.get(next) is some(:timed(leg)) {
      offered == leg.finish
    } else if made.timing is some(timing)
        and timing.schedule.legs.size == next < typed.steps.size
        and allowed_rest(timing, typed.steps[next]) is some(minutes) {
      offered is some(end)
        and end.minute == timing.schedule.finish.minute + minutes
        and end.charge == 0
    } else {
      offered is none
    }
  }

  // A record is offered just when there's a finish to put in it.
  claim if Plan(typed) returns made and next_finish(typed, made) returns end {
    if offered_record(typed, made) returns record { (record is none) == (end is none) }
  }
}

// How long this step would rest or wait if it came next, leaving the battery's charge aside.
spec fn allowed_rest(timing: Timing, step: Step) -> Minutes? {
  (site, now) = (timing.schedule.battery, timing.schedule.finish)
  some(:rest(minutes)) = reading.action_of(step, site, timing.clock, now.minute) else return none
  if waits_too_long(step, :rest(minutes)) { none } else { minutes }
}
