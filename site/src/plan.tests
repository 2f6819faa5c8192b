import tzdata
import ./clock_fixtures { ModelClock, Night, date_on, time_on, utc }
import ./draft { Change, StepField }
import ./fixtures { done, sample_with }
import ./reading { RecordFault }
import ./schedule { Schedule }

fn plan_with(changes: [Change]) -> Plan { Plan(sample_with(changes)) }

fn durations(changes: [Change]) -> List<Int> {
  plan_with(changes).verdicts.filter_map(it => if it is :timed(leg) { leg.minutes() } else { none })
}

test "the sample is fit to issue" {
  expect durations([]) == [79, 60, 108, 30, 105]
  expect plan_with([]).is_fit_to_issue()
}

test "an impossible step is flagged, and those after it wait" {
  made = plan_with([:step(3, :set_kind(:charge_to))])
  expect made.verdicts[2..] is [:flagged(:impossible(:level_passed, _, _)), :waiting, :waiting]
  expect made.verdicts[1] is :timed(_) and not made.is_fit_to_issue()
}

test "a typing mistake is flagged even after another flag" {
  made = plan_with([
    :step(2, :enter(:minutes, "")),
    :step(5, :enter(:level, "x")),
    :step(5, :enter(:power, "0")),
  ])
  expect made.verdicts[1] == :flagged(:unreadable([:minutes]))
  expect made.verdicts[4] == :flagged(:unreadable([:level, :power]))
}

test "a mistake in a field that the step doesn't use is ignored" {
  expect plan_with([:step(2, :enter(each(StepField.level, :until, :power), "x"))]).is_fit_to_issue()
}

test "only the optional fields may be left blank" (field: Field) {
  is_optional = field is :standby_load | :reference | :connection | :author | :phone
  made = plan_with([:enter(field, each("", " ", "\u{A0}", "\u{200B}"))])
  expect made.is_fit_to_issue() == is_optional
  expect is_optional or made.faulty_fields == [field]
}

test "a plan with no steps isn't fit to issue" {
  expect not Plan(Draft { ..sample_with([]), steps: [] }).is_fit_to_issue()
}

test "a wait absorbs a slip" {
  waiting: List<Change> = [:step(2, :set_kind(:wait_until)), :step(2, :enter(:until, "22:00"))]
  expect durations(waiting)[1] == 101
  expect durations(waiting + [Change.slip(60)])[1] == 41
}

test "neither the start nor a wait can be at a time that the clocks skip" {
  start = plan_with([:enter(:start_date, "2027-03-28"), :enter(:start_time, "01:30")])
  expect start.faulty_fields == [:start_time] and start.timing is none
  wait = plan_with([
    :enter(:start_date, "2027-03-27"),
    :step(2, :set_kind(:wait_until)),
    :step(2, :enter(:until, "01:30")),
    :step(2, :allow_long_wait(each(false, true))),
  ])
  expect wait.verdicts[1] == :flagged(:skipped_time)
}

fn wait_verdict(start: Str, until: Str) -> Verdict {
  plan_with([
    :enter(:start_time, start),
    :step(2, :set_kind(:wait_until)),
    :step(2, :enter(:until, until)),
  ]).verdicts[1]
}

test "an unticked wait may last from no time to exactly 12 hours" {
  expect wait_verdict("19:00", "08:19") is :timed(longest) and longest.minutes() == 720
  expect wait_verdict("19:00", "08:20") is :flagged(:long_wait(721, _, _))
  expect wait_verdict("19:41", "21:00") is :timed(shortest) and shortest.minutes() == 0
  expect wait_verdict("19:42", "21:00") is :flagged(:long_wait(1439, _, _))
}

fn lone_wait(date: Str, until: Str) -> Plan {
  steps: List<Step> = [Step { id: 1, kind: :wait_until, until }]
  Plan(Draft { ..sample_with([]), start_date: date, steps })
}

test "a wait's 12 hours are real ones when the clocks change" {
  expect lone_wait("2027-10-30", "07:00").verdicts is [:flagged(:long_wait(780, _, _))]
  expect lone_wait("2027-03-27", "08:00").is_fit_to_issue()
}

test "a long rest needs no tick" {
  expect plan_with([:step(2, :enter(:minutes, "1421"))]).is_fit_to_issue()
}

test "a wait below a flagged step isn't blamed for a length that's only a guess" {
  made = plan_with([
    :step(1, :enter(:level, "30")),
    :step(2, :set_kind(:wait_until)),
    :step(2, :enter(:until, "08:00")),
    :enter(:standby_load, each("", "10")),  // That would empty the battery in 10 hours.
  ])
  expect made.verdicts[1] == :waiting
}

table Button   | minutes: Int {
  hour_back    | -60
  quarter_back | -15
  quarter_on   | 15
  hour_on      | 60
}

type Presses = List<Button> where it.size <= 12
type MinutesFromChange = Int where -130 <= it <= 130

fn schedule_of(typed: Draft) -> Schedule {
  (Plan(typed).timing else panic("the start isn't a real time")).schedule
}

fn expect_real_slip(edit typed: Draft, button: Button) {
  before = schedule_of(typed)
  typed.apply(:slip(button.minutes))
  expect schedule_of(typed).start.minute - before.start.minute == button.minutes
  var back = copy typed
  back.apply(:slip(-button.minutes))
  expect schedule_of(back) == before
}

test "each slip moves the start by its real minutes, and its opposite brings the times back" (
  night: Night,
  distance: MinutesFromChange,
  presses: Presses,
) {
  clock = ModelClock(night)
  face = clock.face_at_change() + distance
  if clock.first_showing(face) is none { return }
  var typed = sample_with([
    :enter(:zone, night.zone),
    :enter(:start_date, "{date_on(face)}"),
    :enter(:start_time, time_on(face)),
  ])
  for button in presses { expect_real_slip(edit typed, button) }
}

test "in every zone, slips cross each of a year's clock changes by real minutes" {
  set_time_limit(120s)
  for name in tzdata.names() {
    clock = SiteClock.named(name) else panic("each name is a zone's")
    for change in clock.changes(utc("2027-01-01T00:00"), utc("2028-01-01T00:00")) {
      var typed = sample_with([
        :enter(:zone, name),
        :enter(:start_date, "{clock.shows(change - 135).date}"),
        :enter(:start_time, clock.time(change - 135)),
      ])
      for button in [Button.hour_on, :hour_on, :quarter_on, :hour_on, :hour_on] {
        expect_real_slip(edit typed, button)
      }
    }
  }
}

test "a done step ends as recorded, and the later ones follow from there" {
  expect durations([done(1, "20:45", "98")]) == [105, 60, 106, 30, 105]
}

test "a done step may last from no minutes to exactly a year" {
  expect durations([done(1, "19:00", "98")])[0] == 0
  expect durations([done(1, "19:00", "98", date: "2028-01-15")])[0] == 525_600
}

test "a record is flagged for each of its faults, and the later steps wait" {
  start = "19:00 GMT on Fri 15 Jan 2027"
  (date, time, level, fault) = each(
    ("2027-01-15", "18:59", "98", RecordFault.before_start(start)),
    ("0002-01-15", "20:45", "98", RecordFault.before_start(start)),
    ("0000-01-01", "00:00", "98", RecordFault.before_start(start)),
    ("2028-01-15", "19:01", "98", RecordFault.over_a_year(start)),
    ("9999-12-31", "23:59", "98", RecordFault.over_a_year(start)),
    ("2027-03-28", "01:49", "98", RecordFault.skipped),
    ("2027-01-15", "20:45", "101", RecordFault.unreadable([:level])),
    ("", "20:", "98,5", RecordFault.unreadable([:date, :time, :level])),
  )
  made = plan_with([done(1, time, level, date: date)])
  expect made.verdicts[..2]
    == [:flagged(:bad_record(fault, Record { date, time, level })), :waiting]
  expect not made.is_fit_to_issue()
}

test "a finish may be after the last year in which a test can start" {
  expect plan_with([:enter(:start_date, "2999-12-31"), done(1, "00:10", "98", date: "3000-01-01")])
    .is_fit_to_issue()
}

test "a done step isn't flagged for its goal, its power, its wait or its charge" {
  expect plan_with([
    :step(1, :enter(:power, "50")),
    :step(2, :set_kind(:wait_until)),
    :step(2, :enter(:until, "21:00")),
    done(1, "21:10", "0"),
    done(2, "10:00", "100", date: "2027-01-16"),
    :enter(:power_limit, "40"),
    :enter(:start_level, "100"),
  ]).is_fit_to_issue()
}

test "a record below a flag is flagged just for what doesn't depend on its start" {
  made = plan_with([
    done(1, "18:00", "98"),
    done(2, "17:00", "98"),
    done(3, "22:00", ""),
    done(4, "01:30", "10", date: "2027-03-28"),
  ])
  expect made.verdicts[1..4] is [
    :waiting,
    :flagged(:bad_record(:unreadable([:level]), _)),
    :flagged(:bad_record(:skipped, _)),
  ]
}
