// Finds a time in the plan that's at odds with the present one. Only the bar's warning uses this.
import ./draft { Draft }
import ./notice
import ./plan { Plan }
import ./reading

pub type Warning = start_passed | future_finish | overdue(position: Size)

pub fn warning(typed: Draft, current: Plan, present_minute: Int) -> Warning? {
  if not typed.has_begun() {
    return if reading.has_start_passed(typed, present_minute) { :start_passed } else { none }
  }

  if reading.has_future_finish(typed, present_minute) { return :future_finish }
  next = typed.records.size
  some(:timed(leg)) = current.verdicts.get(next) else return none
  if leg.finish.minute < present_minute { :overdue(next) } else { none }
}

// Once a step is done, the next is named just when it's timed to finish before the present minute.
// So the warning of a future finish never hides this one.
pub proof fn overdue_step_is_named(typed: Draft, present_minute: Int) {
  claim if Plan(typed) returns current and warning(typed, current, present_minute) returns found {
    every i, verdict in current.verdicts {
      (found == some(:overdue(i)))
        == (i == typed.records.size > 0
          and verdict is :timed(leg)
          and leg.finish.minute < present_minute)
    }
  }
}

// The notice never promises power in a period that's already over, without a warning.
pub proof fn no_stale_promise_goes_unwarned(typed: Draft, present_minute: Int) {
  claim if Plan(typed) returns current and warning(typed, current, present_minute) returns found {
    if current.timing is some(timing) {
      every period in notice.periods(timing.schedule) {
        period.until >= present_minute or found is not none
      }
    }
  }
}
