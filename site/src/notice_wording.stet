// The words of the notice to the grid operator. It's sent by itself, so it repeats what it needs
// from the rest of the document.
import fields
import ./battery { Direction }
import ./draft { Draft }
import ./notice { Period }
import ./plan { Plan }
import ./site_clock { SiteClock }
import ./timing { Timing }
import ./units
import ./wording

pub fn title(typed: Draft) -> Text {
  if typed.has_begun() {
    "Revised notice to the grid operator"
  } else {
    "Notice to the grid operator"
  }
}

pub data When { time: Text, date: Text }

// A period, ready to be shown.
pub data Line {
  step: Text,
  direction: Direction,
  from: When,
  until: When,
  power: Text,
  energy: Text,
}

pub Line is fields.Fields

pub table flow(direction: Direction) -> Str {
  :charge    => "Draw"
  :discharge => "Deliver"
}

pub fn addresses(typed: Draft) -> List<(Text, Text)> {
  [
    ("To", wording.operator(typed)),
    ("Site", wording.site_name(typed)),
    ("Connection point", typed.connection),
    ("Reference", typed.reference),
  ]
}

spec fn shows(line: Line, period: Period, clock: SiteClock) -> Bool {
  line.step == wording.step_number(period.step)
    and line.direction == period.flow.direction
    and line.from == When { time: clock.zoned_time(period.from), date: clock.date(period.from) }
    and line.until == When { time: clock.zoned_time(period.until), date: clock.date(period.until) }
    and line.power == units.power(period.flow.power)
    and line.energy == units.kilowatt_hours(period.kwh)
}

pub fn lines(current: Plan) -> List<Line> {
  // There's one row for each period, in order, and each end of it has its own date.
  claim if current.timing is some(timing) {
    periods = notice.periods(timing.schedule)
    result.size == periods.size
      and every i, period in periods { shows(result[i], period, timing.clock) }
  } else {
    result.is_empty()
  }

  timing = current.timing else return []
  notice.periods(timing.schedule).map(period => Line {
    step: wording.step_number(period.step),
    direction: period.flow.direction,
    from: when(period.from, timing),
    until: when(period.until, timing),
    power: units.power(period.flow.power),
    energy: units.kilowatt_hours(period.kwh),
  })
}

fn when(minute: Int, timing: Timing) -> When {
  When { time: timing.clock.zoned_time(minute), date: timing.clock.date(minute) }
}

pub fn opening(typed: Draft, current: Plan) -> Text {
  // Nothing is promised or replaced until every step is timed, and no power is promised only if
  // every step is a rest or is done.
  claim if current.whole_timing() is some(timing) {
    promised = promise(typed, timing.schedule.legs.any(leg => leg.action is :run(_, _)))
    if typed.has_begun() {
      result == "{revision(typed, timing)} {promised}"
    } else {
      result == promised
    }
  } else {
    result
      == "This notice is incomplete, and must not be sent. It has only the steps that could be timed."
  }

  timing = current.whole_timing()
    else return "This notice is incomplete, and must not be sent. It has only the steps that could be timed."

  text = promise(typed, not lines(current).is_empty())
  if typed.has_begun() { "{revision(typed, timing)} {text}" } else { text }
}

fn promise(typed: Draft, uses_grid: Bool) -> Text {
  claim if uses_grid {
    result.ends_with("in these periods, and at no other time.")
  } else if typed.has_begun() {
    result == "No more power will be drawn or delivered for this test."
  } else {
    result.ends_with("will neither draw nor deliver power during this test.")
  }

  if uses_grid {
    span = if typed.has_begun() { "the rest of this test" } else { "this test" }
    "During {span}, {wording.site_name(typed)} will draw power from the grid or deliver power to it in these periods, and at no other time."
  } else if typed.has_begun() {
    "No more power will be drawn or delivered for this test."
  } else {
    "{wording.site_name(typed)} will neither draw nor deliver power during this test."
  }
}

fn revision(typed: Draft, timing: Timing) -> Text {
  claim result.starts_with("{wording.last_done(typed, timing)}. From then on, this notice replaces")

  var text = "{wording.last_done(typed, timing)}. From then on, this notice replaces any earlier notice of this test."
  if typed.is_all_done() {
    text += " The test finished at {timing.clock.in_full(timing.schedule.finish.minute)}."
  }

  text
}

// The operator is never told to expect a step that's done, nor power before the last done step
// finished. And no step that's still to use the grid is kept from them.
pub proof fn tells_what_is_left(typed: Draft) {
  spec done = typed.records.size
  claim if Plan(typed) returns current {
    if current.timing is some(timing) {
      every period in notice.periods(timing.schedule) {
        period.step >= done
          and (done == 0 or period.from >= timing.schedule.legs[done - 1].finish.minute)
      }
    }
  }

  claim if Plan(typed) returns current {
    if current.whole_timing() is some(timing) {
      every step in done..typed.steps.size {
        typed.steps[step].kind is :rest | :wait_until
          or any period in notice.periods(timing.schedule) { period.step == step }
      }
    }
  }
}

spec fn stated_total(periods: [Period], direction: Direction) -> [u8] {
  peak = notice.peak_power(periods, direction) else return "nothing"
  "{units.kilowatt_hours(notice.total_kwh(periods, direction))} at up to {units.power(peak)}"
}

// An incomplete notice has no totals, since they would be too low. Nor has a revised one with no
// rows, where "nothing" would seem to be said of the whole test.
pub fn closing(typed: Draft, current: Plan) -> List<Text> {
  claim if current.whole_timing() is some(timing) {
    listed = notice.periods(timing.schedule)
    (drawn, delivered) = (stated_total(listed, :charge), stated_total(listed, :discharge))
    totals = "the site will draw " + drawn + ", and deliver " + delivered + "."
    rest = small_print(typed, timing)
    if not typed.has_begun() {
      result.size > 0 and result[0] == "In all, " + totals and result[1..] == rest
    } else if listed.is_empty() {
      result == rest
    } else {
      result.size > 0 and result[0] == "In the rest of this test, " + totals and result[1..] == rest
    }
  } else {
    result.is_empty()
  }

  timing = current.whole_timing() else return []
  periods = notice.periods(timing.schedule)
  if typed.has_begun() and periods.is_empty() { return small_print(typed, timing) }
  span = if typed.has_begun() { "In the rest of this test" } else { "In all" }
  totals: List<Text> = [
    "{span}, the site will draw {total(periods, :charge)}, and deliver {total(periods, :discharge)}.",
  ]
  totals + small_print(typed, timing)
}

fn small_print(typed: Draft, timing: Timing) -> List<Text> {
  claim result.size > 0 and result[0].starts_with(wording.clock_note(timing))

  var clauses: List<Text> = [
    "{wording.clock_note(timing)} Power may stop during a period's last minute, once its energy has been reached.",
  ]
  if contact(typed) is some(sentence) { clauses.push(sentence) }
  clauses
}

fn total(periods: [Period], direction: Direction) -> Text {
  peak = notice.peak_power(periods, direction) else return "nothing"
  "{units.kilowatt_hours(notice.total_kwh(periods, direction))} at up to {units.power(peak)}"
}

fn contact(typed: Draft) -> Text? {
  match (wording.filled_in(typed.author), wording.filled_in(typed.phone)) {
    (none, none) => none
    (some(author), none) => "During the test, contact {author}."
    (none, some(phone)) => "During the test, call {phone}."
    (some(author), some(phone)) => "During the test, contact {author} on {phone}."
  }
}

// The whole notice as plain text, for an email. Nothing would mark that as unfit once it had been
// pasted, so there's none unless the plan is fit to issue.
pub fn as_text(typed: Draft, current: Plan) -> Text? {
  claim (result is not none) == current.is_fit_to_issue()

  // Below its heading, it says just what the notice on the page does, with a sentence for each row.
  claim if result is some(text) {
    start: List<Text> = [heading(typed), opening(typed, current)]
    text == (start + lines(current).map(sentence_for) + closing(typed, current)).join("\n\n")
  }

  if not current.is_fit_to_issue() { return none }
  paragraphs: List<Text> = [heading(typed), opening(typed, current)]
  (paragraphs + lines(current).map(sentence_for) + closing(typed, current)).join("\n\n")
}

fn heading(typed: Draft) -> Text {
  known = addresses(typed).filter(((_, fact)) => not fact.is_blank())
  "{title(typed)}: {wording.title(typed)}\n\n"
    + known.map(((name, fact)) => "{name}: {fact.trim()}").join("\n")
}

fn sentence_for(line: Line) -> Text {
  spec verb = if line.direction == :charge { "Draw" } else { "Deliver" }
  claim result
    == "Step {line.step}: {verb} {line.power} from {line.from.time} on {line.from.date} until {line.until.time} on {line.until.date} ({line.energy})."

  span = "from {line.from.time} on {line.from.date} until {line.until.time} on {line.until.date}"
  "Step {line.step}: {flow(line.direction)} {line.power} {span} ({line.energy})."
}
