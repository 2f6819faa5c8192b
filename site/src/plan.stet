// Works a draft out into a plan: a verdict on each step, and whether the whole is fit to issue.
part plan_claims

import ./battery { Leg }
import ./draft { Draft, Field, Record, Step }
import ./entry
import ./reading
import ./site_clock { SiteClock }
import ./timing {
  Problem, Timing, can_come_next, could_be_done, follows, is_always_in_way, is_reason,
}

// Once one step is flagged, nobody knows when or at what charge the next would begin. So the steps
// after it are `waiting`, and aren't given times or blamed for a charge that's only a guess.
pub type Verdict = timed(Leg) | flagged(Problem) | waiting

pub type Plan {
  pub readonly faulty_fields: List<Field>,
  pub readonly timing: Timing?,  // This is none if the site's figures or the start can't be read.
  pub readonly verdicts: List<Verdict>,
}

pub fn Plan.is_fit_to_issue(self) -> Bool {
  @faulty_fields.is_empty() and not @verdicts.is_empty() and @verdicts.all(it => it is :timed(_))
}

// The timing, if it covers every step. Only then does its end say when the test will finish.
pub fn Plan.whole_timing(self) -> read Timing? {
  spec is_whole = @timing is some(found) and found.schedule.legs.size == @verdicts.size > 0
  claim if is_whole { identical(result, @timing) } else { result is none }

  timing = try @timing
  if timing.schedule.legs.size == @verdicts.size > 0 { timing } else { none }
}

// These claims give a plan's shape. The rules that users rely on are in plan_claims.stet.
pub fn Plan.new(typed: Draft) -> Plan {
  claim result.verdicts.size == typed.steps.size

  // The steps' times are those of the schedule, which is also what the notice is made from.
  claim every i, verdict in result.verdicts {
    if verdict is :timed(leg) {
      result.timing is some(timing) and timing.schedule.legs.get(i) == leg
    }
  }

  claim if result.timing is some(timing) {
    every i in 0..timing.schedule.legs.size { result.verdicts[i] is :timed(_) }
  }

  var timing = Timing.at_start(typed)
  var stopped_by: Problem? = none
  if edit timing is some(found) { stopped_by = found.add_all(typed.steps, typed.records) }
  legs = if timing is some(found) { found.schedule.legs } else { [] }

  verdicts = List.filled_by(typed.steps.size, i => {
    if i < legs.size { return Verdict.timed(legs[i]) }
    if i == legs.size and stopped_by is some(problem) { return :flagged(problem) }
    problem = problem_anywhere(typed.steps[i], typed.records.get(i), timing) else return :waiting
    :flagged(problem)
  })

  Plan { faulty_fields: reading.faulty_fields(typed), timing, verdicts }
}

// A problem that doesn't depend on the steps before it is flagged wherever it is.
fn problem_anywhere(step: Step, record: Record?, timing: Timing?) -> Problem? {
  claim if result is some(problem) { is_reason_anywhere(problem, timing, step, record) }

  if typing_mistake(step, record) is some(mistake) { return mistake }
  known = try timing
  if record is some(recorded) {
    if recorded.finish_minute(known.clock) is none { :bad_record(:skipped, recorded) } else { none }
  } else {
    :never_possible(try known.obstacle_at_any_charge(step), known.schedule.battery)
  }
}

// A done step is judged by its record alone.
fn typing_mistake(step: Step, record: Record?) -> Problem? {
  if record is some(recorded) {
    faulty = reading.faulty_record_fields(recorded)
    if faulty.is_empty() { none } else { :bad_record(:unreadable(faulty), recorded) }
  } else {
    faulty = reading.faulty_step_fields(step)
    if faulty.is_empty() { none } else { :unreadable(faulty) }
  }
}
