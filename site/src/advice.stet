// Says what's wrong with a field or a step, and how to put it right.
import ./battery { Battery, Obstacle }
import ./draft { Draft, Field, Kind, Record, RecordField, Step, StepField }
import ./entry
import ./ids { FieldId }
import ./plan { Plan }
import ./reading { RecordFault }
import ./timing { Problem, longest_usual_wait }
import ./units
import ./wording

const max_mw = battery.max_kilowatts / 1000
const max_mwh = battery.max_kilowatt_hours / 1000

pub fn for_field(field: Field, typed: Draft) -> Text {
  is_figure = field is :capacity | :power_limit | :losses | :standby_load | :start_level
  rule = rule_for_field(field, typed)
  if is_figure { with_comma_hint(rule, typed.text_of(field)) } else { rule }
}

fn with_comma_hint(rule: Str, text: Str) -> Text {
  if text.has(',') { "{rule} Use a point for decimals, and no commas." } else { rule }
}

fn rule_for_field(field: Field, typed: Draft) -> Text {
  match field {
    :site_name => "Name the site."
    :title => "Give the test a title."
    :operator => "Name the grid operator."
    :capacity => "Enter a capacity from 0.001 to {max_mwh} MWh, with up to three decimals."
    :power_limit => "Enter a power limit from 0.001 to {max_mw} MW, with up to three decimals."
    :losses => "Enter charging losses from 0 to 99.9%, with up to one decimal."
    :standby_load => "Enter a standby load from 0 to {max_mw} MW, with up to three decimals, or leave it blank for none."
    :start_level => "Enter a starting charge from 0 to 100%, with up to one decimal."
    :start_date =>
      "Enter a start date that exists, in the years {entry.first_year} to {entry.last_year}."
    :start_time if reading.is_start_skipped(typed) =>
      "The clocks go forward over that start time. Choose another."
    :start_time => "Enter a 24-hour start time, such as 19:30."
    :zone => "Choose a time zone from the list, such as Europe/London."
    :reference | :connection | :author | :phone => panic("an optional field is never at fault")
  }
}

pub fn for_step(problem: Problem, step: Step) -> Text {
  match problem {
    :unreadable(fields) => fields.map(field => for_step_field(field, step)).join(" ")
    :skipped_time => "The clocks go forward over that time. Choose another."
    :long_wait(minutes, start, is_under_way) => for_long_wait(minutes, start, is_under_way)
    :impossible(obstacle, site, charge) => for_obstacle(obstacle, step.kind, site, charge)
    :never_possible(obstacle, site) => for_obstacle_at_any_charge(obstacle, site)
    :bad_record(fault, record) => for_record(fault, record)
  }
}

fn for_record(fault: RecordFault, record: Record) -> Text {
  match fault {
    :unreadable(fields) => fields.map(field => for_record_field(field, record)).join(" ")
    :skipped => "The clocks go forward over that finish time. Choose another."
    :before_start(start) => "That finish is before this step's start, at {start}."
    :over_a_year(start) => "That finish is more than a year after this step's start, at {start}."
  }
}

fn for_record_field(field: RecordField, record: Record) -> Text {
  match field {
    :date => "Enter a finish date that exists."
    :time => "Enter a 24-hour finish time, such as 20:45."
    :level => with_comma_hint(
      "Enter a recorded charge from 0 to 100%, with up to one decimal.",
      record.level,
    )
  }
}

fn for_step_field(field: StepField, step: Step) -> Text {
  match field {
    :level => with_comma_hint("Enter a level from 0 to 100%, with up to one decimal.", step.level)
    :minutes => "Enter a whole number of minutes, from 1 to {battery.max_minutes}."
    :until => "Enter a 24-hour time, such as 06:00."
    :power => with_comma_hint(
      "Enter a power from 0.001 MW to the site's limit, with up to three decimals, or leave it blank for full power.",
      step.power,
    )
    :note => panic("a note is never at fault")
  }
}

fn for_long_wait(minutes: Int, start: Str, is_under_way: Bool) -> Text {
  limit = units.duration(longest_usual_wait)

  // Once a step is done, the start no longer moves this one.
  cure = if is_under_way { "its time" } else { "its time or the start" }

  "This step would begin at {start}, and wait {units.duration(minutes)}. "
    + "Change {cure} so that it waits no more than {limit}, or tick “Allow a long wait”."
}

fn for_obstacle(obstacle: Obstacle, kind: Kind, site: Battery, charge: Int) -> Text {
  level = units.level(charge, site)
  match obstacle {
    :level_passed => for_level_passed(kind, level)
    :out_of_room(minutes) => for_lack_of_room(minutes, kind, level)
    :runs_flat(minutes) => for_running_flat(minutes, level)

    // The charge isn't worth a mention, since the cure is another power.
    :over_power_limit | :too_slow => for_obstacle_at_any_charge(obstacle, site)
  }
}

fn for_obstacle_at_any_charge(obstacle: Obstacle, site: Battery) -> Text {
  match obstacle {
    :level_passed => "No step can charge to empty, or discharge to full."
    :out_of_room(minutes) => "The whole battery is only enough for {minutes} min at this power."
    :runs_flat(minutes) =>
      "The whole battery is only enough for {minutes} min at this standby load."
    :over_power_limit => "That's more than the site's limit of {units.power(site.power_limit)}."
    :too_slow => "That would take more than a year at this power."
  }
}

fn for_level_passed(kind: Kind, level: Str) -> Text {
  (verb, side) = if kind == :charge_to { ("charge", "above") } else { ("discharge", "below") }
  "The battery is already at {level} here, so it can only {verb} to a level {side} that."
}

fn for_lack_of_room(minutes: Int, kind: Kind, level: Str) -> Text {
  (verb, end) = if kind == :charge_for { ("charge", "full") } else { ("discharge", "empty") }
  if minutes == 0 {
    "The battery is at {level} here, which is too {end} to {verb} for even a minute."
  } else {
    "The battery would be {end} before then. From {level}, it can {verb} for {minutes} min at this power."
  }
}

fn for_running_flat(minutes: Int, level: Str) -> Text {
  if minutes == 0 {
    "The battery is at {level} here, which is too empty to supply the standby load for even a minute."
  } else {
    "The battery would be empty before then. From {level}, it can supply the standby load for {minutes} min."
  }
}

// The fields to mark, since changing them is the likeliest cure. Show me goes to the first.
pub fn fields_to_mend(problem: Problem, step: Step) -> List<FieldId> {
  match problem {
    :unreadable(fields) => fields.map(field => FieldId.of_instruction(step.id, field))
    :skipped_time | :long_wait(_, _, _) => [:amount(step.id)]
    :impossible(obstacle, _, _) | :never_possible(obstacle, _) => match obstacle {
      :over_power_limit | :too_slow => [:power(step.id)]
      :level_passed | :out_of_room(_) | :runs_flat(_) => [:amount(step.id)]
    }
    :bad_record(fault, _) => match fault {
      :unreadable(fields) => fields.map(field => FieldId.record(step.id, field))
      :skipped => [:record(step.id, :time)]
      :before_start(_) => [:record(step.id, :time), :record(step.id, :date)]
      :over_a_year(_) => [:record(step.id, :date)]
    }
  }
}

// Names everything that stands between a plan and its issue.
pub fn to_make_fit(current: Plan) -> Text {
  var places = current.faulty_fields.map(field => {
    name = field.label.lower_ascii()
    if field is :start_date | :start_time { "start {name}" } else { name }
  })

  for position, verdict in current.verdicts {
    if verdict is :flagged(_) { places.push("step {wording.step_number(position)}") }
  }

  if places.is_empty() { "Add a step." } else { "Fix: {places.join(", ")}." }
}
