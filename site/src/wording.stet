// The sentences of the formal document.
import ./battery { Flow, Goal, Leg }
import ./draft { Draft, Step }
import ./entry
import ./plan { Plan }
import ./reading
import ./timing { Timing }
import ./units

// The procedure is the document's third section, and a step goes by its clause's number everywhere.
pub fn step_number(position: Int) -> Text { "3.{position + 1}" }

pub fn title(typed: Draft) -> Text { or_gap(typed.title, "Test title") }
pub fn site_name(typed: Draft) -> Text { or_gap(typed.site_name, "Site name") }
pub fn operator(typed: Draft) -> Text { or_gap(typed.operator, "Grid operator") }

fn or_gap(text: Str, name: Str) -> Text { filled_in(text) else "[{name}]" }

// Returns none if there's nothing to see, even if a paste has left an invisible space.
pub fn filled_in(text: Str) -> Text? {
  if text.is_blank() { none } else { text.trim() }
}

// The timing has to reach the last done step.
pub fn last_done(typed: Draft, timing: Timing) -> Text {
  position = typed.records.size - 1
  finish = timing.schedule.legs[position].finish
  "The last step done is step {step_number(position)}, which finished at {timing.clock.in_full(finish.minute)}"
}

pub fn summary(typed: Draft, current: Plan) -> List<Text> {
  subject = if typed.is_all_done() {
    "that the test has finished"
  } else if typed.has_begun() {
    "of the power that the rest of the test will draw and deliver"
  } else {
    "of the power that the test will draw and deliver"
  }

  var clauses: List<Text> = [
    "This plan sets out a test of the battery at {site_name(typed)}, and gives {operator(typed)} notice {subject}.",
    start_to_finish(typed, current),
  ]
  if typed.has_begun() { clauses.push(progress(typed, current)) }
  clauses
}

fn start_to_finish(typed: Draft, current: Plan) -> Text {
  timing = current.whole_timing() else return "The test can't yet be timed from start to finish."
  (clock, site) = (timing.clock, timing.schedule.battery)
  (start, finish) = (timing.schedule.start, timing.schedule.finish)
  starts = if typed.has_begun() { "started" } else { "starts" }
  (takes, finishes) = if typed.is_all_done() { ("took", "finished") } else { ("takes", "finishes") }
  "The test {starts} at {clock.in_full(start.minute)} with the battery at {units.level(start.charge, site)}. "
    + "It {takes} {units.duration(finish.minute - start.minute)}, "
    + "and {finishes} at {clock.in_full(finish.minute)} with the battery at {units.level(finish.charge, site)}."
}

fn progress(typed: Draft, current: Plan) -> Text {
  done = typed.records.size
  count = "The test has {done} of {typed.steps.size.with_noun("step", "steps")} done."
  if current.verdicts.get(done - 1) is some(:timed(leg)) and current.timing is some(timing) {
    "{count} {last_done(typed, timing)} with the battery at {units.level(leg.finish.charge, timing.schedule.battery)}."
  } else {
    count
  }
}

pub fn basis(typed: Draft, current: Plan) -> List<Text> {
  timing = current.timing else return ["The figures for the site or the start are incomplete."]
  site = timing.schedule.battery
  other_losses: Text = if site.standby_load == 0 {
    "None is lost at rest or while discharging."
  } else {
    "None is lost while discharging. During a rest or a wait, a standby load of {units.power(site.standby_load)} is taken from the battery, and not from the grid."
  }

  var clauses: List<Text> = [
    "The usable capacity is {units.energy(site.full())}, and the power limit at the grid connection is {units.power(site.power_limit)} in either direction.",
    "Of the energy drawn while charging, {units.percent(site.loss)} is lost. {other_losses}",
    "Power is constant throughout each step, and a step's duration is rounded up to a whole minute.",
    clock_note(timing),
  ]
  if typed.has_begun() {
    clauses.push(
      "The power limit, and clauses 2.2 and 2.3, apply only to the steps that aren't done. A done step ends at the time and charge that were recorded."
    )
  }

  clauses
}

pub fn approval(typed: Draft) -> Text {
  if typed.has_begun() {
    "This revised plan shall be approved, and the revised notice in section 5 shall be sent."
  } else {
    "The test shall not begin until this plan is approved and the notice in section 5 is sent."
  }
}

// Says whose clock the times are by, and warns of any change to it during the test.
pub fn clock_note(timing: Timing) -> Text {
  (clock, start) = (timing.clock, timing.schedule.start.minute)
  var note = "Times are by the site's 24-hour clock ({clock.zone_name}, {clock.offset(start)})."
  for minute in clock.changes(start, timing.schedule.finish.minute) {
    note += " The clocks change during the test: from {clock.in_full(minute)}, they are at {clock.offset(minute)}."
  }

  note
}

// What the step asks for, which for a done step may not be what happened.
pub fn instruction(step: Step, leg: Leg, timing: Timing) -> Text {
  if step.kind == :wait_until and entry.time_of_day(step.until) is some(until) {
    return "Wait until {until.hour.zero_pad(2)}:{until.minute.zero_pad(2)}."
  }

  match reading.action_of(step, timing.schedule.battery, timing.clock, leg.start.minute) {
    some(:rest(minutes)) => "Rest for {units.duration(minutes)}."
    // The limit may have been changed since the step was done.
    some(:run(flow, goal)) if leg.is_done() and step.power.is_blank() =>
      "{aim(flow, goal)} at the power limit."
    some(:run(flow, goal)) => "{aim(flow, goal)} at {units.power(flow.power)}."
    else => instruction_as_typed(step)
  }
}

fn aim(flow: Flow, goal: Goal) -> Text {
  verb = if flow.direction == :charge { "Charge" } else { "Discharge" }
  extent: Text = match goal {
    :level(1000) => "to full"
    :level(0) => "to empty"
    :level(level) => "to {units.percent(level)}"
    :minutes(minutes) => "for {units.duration(minutes)}"
  }

  "{verb} {extent}"
}

// A step that hasn't been worked out is quoted as it was typed.
pub fn instruction_as_typed(step: Step) -> Text {
  unit = match step.kind.amount {
    :level => "%"
    :minutes => " min"
    else => ""
  }

  amount = with_unit(or_gap(step.text_of(step.kind.amount), "blank"), unit)
  names_power = step.kind.uses_power and not step.power.is_blank()
  power = if names_power { " at {with_unit(step.power.trim(), " MW")}" } else { "" }
  "{step.kind.label} {amount}{power}."
}

fn with_unit(typed: Str, unit: Str) -> Text {
  if typed.ends_with(unit.trim()) { typed } else { "{typed}{unit}" }
}
