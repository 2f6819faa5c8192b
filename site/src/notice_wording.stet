// The words of the notice to the grid operator. It's sent by itself, so it repeats what it needs
// from the rest of the document.
import fields
import ./battery { Direction }
import ./draft { Draft }
import ./notice { Period }
import ./plan { Plan, Timing }
import ./site_clock { SiteClock }
import ./units
import ./wording

pub const title = "Notice to the grid operator"

pub data When { time: Text, date: Text }

// A period, ready to be shown.
pub data Line {
  step: Text,
  direction: Direction,
  from: When,
  until: When,
  power: Text,
  energy: Text,
}

pub Line is fields.Fields

pub table flow(direction: Direction) -> Str {
  :charge    => "Draw"
  :discharge => "Deliver"
}

pub fn addresses(typed: Draft) -> List<(Text, Text)> {
  [
    ("To", wording.operator(typed)),
    ("Site", wording.site_name(typed)),
    ("Connection point", typed.connection),
    ("Reference", typed.reference),
  ]
}

spec fn shows(line: Line, period: Period, clock: SiteClock) -> Bool {
  line.step == wording.step_number(period.step)
    and line.direction == period.flow.direction
    and line.from == When { time: clock.zoned_time(period.from), date: clock.date(period.from) }
    and line.until == When { time: clock.zoned_time(period.until), date: clock.date(period.until) }
    and line.power == units.power(period.flow.power)
    and line.energy == units.kilowatt_hours(period.kwh)
}

pub fn lines(current: Plan) -> List<Line> {
  // There's one row for each period, in order, and each end of it has its own date.
  claim if current.timing is some(timing) {
    periods = notice.periods(timing.schedule)
    result.size == periods.size
      and every i, period in periods { shows(result[i], period, timing.clock) }
  } else {
    result.is_empty()
  }

  timing = current.timing else return []
  notice.periods(timing.schedule).map(period => Line {
    step: wording.step_number(period.step),
    direction: period.flow.direction,
    from: when(period.from, timing),
    until: when(period.until, timing),
    power: units.power(period.flow.power),
    energy: units.kilowatt_hours(period.kwh),
  })
}

fn when(minute: Int, timing: Timing) -> When {
  When { time: timing.clock.zoned_time(minute), date: timing.clock.date(minute) }
}

pub fn opening(typed: Draft, current: Plan) -> Text {
  // Nothing is promised until every step is timed, and no power only if every step is a rest.
  claim if current.whole_timing() is some(timing) {
    if every leg in timing.schedule.legs { leg.action is :rest(_) } {
      result.ends_with("will neither draw nor deliver power during this test.")
    } else {
      result.ends_with("in these periods, and at no other time.")
    }
  } else {
    result.starts_with("This notice is incomplete, and must not be sent.")
  }

  if current.whole_timing() is none {
    "This notice is incomplete, and must not be sent. It has only the steps that could be timed."
  } else if lines(current).is_empty() {
    "{wording.site_name(typed)} will neither draw nor deliver power during this test."
  } else {
    "During this test, {wording.site_name(typed)} will draw power from the grid or deliver power to it in these periods, and at no other time."
  }
}

spec fn stated_total(periods: [Period], direction: Direction) -> [u8] {
  peak = notice.peak_power(periods, direction) else return "nothing"
  "{units.kilowatt_hours(notice.total_kwh(periods, direction))} at up to {units.power(peak)}"
}

// An incomplete notice has no totals, since they would be too low.
pub fn closing(typed: Draft, current: Plan) -> List<Text> {
  claim if current.whole_timing() is some(timing) {
    listed = notice.periods(timing.schedule)
    (drawn, delivered) = (stated_total(listed, :charge), stated_total(listed, :discharge))
    result.size >= 2
      and result[0] == "In all, the site will draw " + drawn + ", and deliver " + delivered + "."
      and result[1].starts_with(wording.clock_note(timing))
  } else {
    result.is_empty()
  }

  timing = current.whole_timing() else return []
  periods = notice.periods(timing.schedule)
  var clauses: List<Text> = [
    "In all, the site will draw {total(periods, :charge)}, and deliver {total(periods, :discharge)}.",
    "{wording.clock_note(timing)} Power may stop during a period's last minute, once its energy has been reached.",
  ]
  if contact(typed) is some(sentence) { clauses.push(sentence) }
  clauses
}

fn total(periods: [Period], direction: Direction) -> Text {
  peak = notice.peak_power(periods, direction) else return "nothing"
  "{units.kilowatt_hours(notice.total_kwh(periods, direction))} at up to {units.power(peak)}"
}

fn contact(typed: Draft) -> Text? {
  match (wording.filled_in(typed.author), wording.filled_in(typed.phone)) {
    (none, none) => none
    (some(author), none) => "During the test, contact {author}."
    (none, some(phone)) => "During the test, call {phone}."
    (some(author), some(phone)) => "During the test, contact {author} on {phone}."
  }
}

// The whole notice as plain text, for an email. Nothing would mark that as unfit once it had been
// pasted, so there's none unless the plan is fit to issue.
pub fn as_text(typed: Draft, current: Plan) -> Text? {
  claim (result is not none) == current.is_fit_to_issue()

  // Below its heading, it says just what the notice on the page does, with a sentence for each row.
  claim if result is some(text) {
    start: List<Text> = [heading(typed), opening(typed, current)]
    text == (start + lines(current).map(sentence_for) + closing(typed, current)).join("\n\n")
  }

  if not current.is_fit_to_issue() { return none }
  paragraphs: List<Text> = [heading(typed), opening(typed, current)]
  (paragraphs + lines(current).map(sentence_for) + closing(typed, current)).join("\n\n")
}

fn heading(typed: Draft) -> Text {
  known = addresses(typed).filter(((_, fact)) => not fact.is_blank())
  "{title}: {wording.title(typed)}\n\n"
    + known.map(((name, fact)) => "{name}: {fact.trim()}").join("\n")
}

fn sentence_for(line: Line) -> Text {
  spec verb = if line.direction == :charge { "Draw" } else { "Deliver" }
  claim result
    == "Step {line.step}: {verb} {line.power} from {line.from.time} on {line.from.date} until {line.until.time} on {line.until.date} ({line.energy})."

  span = "from {line.from.time} on {line.from.date} until {line.until.time} on {line.until.date}"
  "Step {line.step}: {flow(line.direction)} {line.power} {span} ({line.energy})."
}
