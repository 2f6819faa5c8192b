// Finds a time in the plan that's at odds with the present one. Only the bar's warning uses this.
import ./draft { Draft }
import ./notice
import ./plan { Plan }
import ./reading

pub type Warning = start_passed | future_finish

pub fn warning(typed: Draft, current: Plan, present_minute: Int) -> Warning? {
  if not typed.has_begun() {
    return if reading.has_start_passed(typed, present_minute) { :start_passed } else { none }
  }

  if reading.has_future_finish(typed, present_minute) { :future_finish } else { none }
}

// The notice never promises power in a period that's already over, without a warning.
pub proof fn no_stale_promise_goes_unwarned(typed: Draft, present_minute: Int) {
  spec current = Plan(typed)
  claim if current.timing is some(timing) {
    every period in notice.periods(timing.schedule) {
      period.until >= present_minute or warning(typed, current, present_minute) is not none
    }
  }
}
