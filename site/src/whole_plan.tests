// Compares whole plans, from typed text to the copied notice, with a model that shares none of
// their code.
import ./battery { Point }
import ./clock_fixtures { ModelClock, Night, date_on, time_on }
import ./draft { Draft, Kind, Record, Step }
import ./fixtures { sample_with }
import ./mark_done
import ./notice_wording
import ./plan { Plan }
import ./site_clock { Showing }

// These bounds keep a plan quick to run, and within the year that a Night covers.
type PowerLimit = Int where 1 <= it <= 10_000_000
type MinutesOfStorage = Int where 5 <= it <= 240
type TenthsLost = Int where 0 <= it <= 500
type ThousandthsOfLimit = Int where 200 <= it <= 1040
type StandbyThousandths = Int where 0 <= it <= 1200
type Requests = List<Request> where it.size <= 200

type TenthsFull = Int where 0 <= it <= 1000
type Length = Int where 1 <= it <= 100
type RecordedLength = Int where -5 <= it <= 100
type Outcomes = List<Outcome> where it.size <= 6
type MinutesFromChange = Int where -720 <= it < 720
type MinutesBeforeChange = Int where -90 <= it <= 400

data Site {
  limit: PowerLimit,
  storage: MinutesOfStorage,
  loss: TenthsLost,
  standby_share: StandbyThousandths? = none,
}

data Setting {
  site: Site,
  night: Night,
  lead: MinutesBeforeChange,
  level: TenthsFull,
  showing: Showing = :first,
}

data Request {
  kind: Kind,
  level: TenthsFull = 0,
  minutes: Length = 1,
  until: MinutesFromChange = 0,
  share: ThousandthsOfLimit? = none,
  allows_long_wait: Bool = false,
}

// How a done step turned out, whatever it had asked for.
data Outcome { request: Request, minutes: RecordedLength, level: TenthsFull }

fn Site.kwh(self) -> Int { (@limit * @storage).ceil_div(60) }

fn Site.kilowatts(self, request: Request) -> Int {
  min(10_000_000, (@limit * (request.share else 1000)).ceil_div(1000))
}

fn Site.standby_kilowatts(self) -> Int {
  min(10_000_000, (@limit * (@standby_share else 0)).ceil_div(1000))
}

fn thousandths(count: Int) -> Text {
  "{count / 1000}.{(count % 1000).zero_pad(3)}".without_trailing_zeros()
}

data Tally { kwh: Int = 0, peak: Int = 0 }

fn Tally.in_words(self) -> Text {
  if @peak == 0 { "nothing" } else { "{thousandths(@kwh)} MWh at up to {thousandths(@peak)} MW" }
}

// A battery that's run a minute at a time. Its charge is in watt-minutes.
data Model {
  site: Site,
  clock: ModelClock,
  minute: Int,
  charge: Int,
  drawn: Tally = Tally {},
  delivered: Tally = Tally {},
  sentences: List<Text> = [],
}

// Returns false if the step can't be done.
fn Model.run(edit self, request: Request, number: Int) -> Bool {
  match request.kind {
    :rest => @stand_by(request.minutes)
    :wait_until => {
      wait = @clock.wait(@clock.face_at_change() + request.until, @minute) else return false
      if wait > 720 and not request.allows_long_wait { return false }
      @stand_by(wait)
    }
    else => @use_grid(request, number)
  }
}

fn Model.stand_by(edit self, minutes: Int) -> Bool {
  for _ in 0..minutes {
    @charge -= @site.standby_kilowatts() * 1000
    @minute += 1
  }

  @charge >= 0
}

fn Model.use_grid(edit self, request: Request, number: Int) -> Bool {
  is_charging = request.kind is :charge_to | :charge_for
  (kilowatts, full) = (@site.kilowatts(request), @site.kwh() * 60_000)
  (sign, kept) = if is_charging { (1, 1000 - @site.loss) } else { (-1, 1000) }
  (began, had) = (@minute, @charge)
  if request.kind is :charge_to | :discharge_to {
    target = full * request.level / 1000
    while sign * (target - @charge) > 0 {
      @charge += sign * min(kilowatts * kept, (target - @charge).abs())
      @minute += 1
    }
  } else {
    for _ in 0..request.minutes {
      @charge += sign * kilowatts * kept
      @minute += 1
    }
  }

  kwh = (((@charge - had).abs() * 1000).ceil_div(kept) + 30_000) / 60_000
  edit tally = if is_charging { @drawn } else { @delivered }
  tally.kwh += kwh
  tally.peak = max(tally.peak, kilowatts)
  flow = "{if is_charging { "Draw" } else { "Deliver" }} {thousandths(kilowatts)} MW"
  span = "from {@clock.in_full(began)} until {@clock.in_full(@minute)}"
  @sentences.push("Step 3.{number}: {flow} {span} ({thousandths(kwh)} MWh).")
  @minute > began and kilowatts <= @site.limit and 0 <= @charge <= full
}

fn typed_site(setting: Setting, start: Int) -> Draft {
  Draft {
    ..sample_with([]),
    capacity: thousandths(setting.site.kwh()),
    power_limit: thousandths(setting.site.limit),
    losses: thousandths(setting.site.loss * 100),
    standby_load: if setting.site.standby_share is none {
      ""
    } else {
      thousandths(setting.site.standby_kilowatts())
    },
    start_date: "{date_on(start)}",
    start_time: time_on(start),
    start_showing: setting.showing,
    zone: setting.night.zone,
    start_level: thousandths(setting.level * 100),
    steps: [],
  }
}

fn typed_step(id: Int, request: Request, site: Site, clock: ModelClock) -> Step {
  Step {
    id,
    kind: request.kind,
    level: thousandths(request.level * 100),
    minutes: "{request.minutes}",
    until: time_on(clock.face_at_change() + request.until),
    power: if request.share is none { "" } else { thousandths(site.kilowatts(request)) },
    allows_long_wait: request.allows_long_wait,
  }
}

fn typed_record(minute: Int, level: Int, clock: ModelClock) -> Record {
  face = clock.face(minute)
  Record {
    date: "{date_on(face)}",
    time: time_on(face),
    level: thousandths(level * 100),
    showing: if clock.first_showing(face) == minute { :first } else { :second },
  }
}

// Adds each step to both, and takes it out again if it's refused. Returns the notice's periods.
fn expect_to_match_model(
  setting: Setting,
  requests: [Request],
  outcomes: List<Outcome> = [],
) -> List<Text> {
  (site, clock) = (setting.site, ModelClock(setting.night))
  start = clock.face_at_change() - setting.lead
  var typed = typed_site(setting, start)
  meant = if setting.showing == :first {
    clock.first_showing(start)
  } else {
    clock.last_showing(start)
  }

  minute = meant else {
    expect Plan(typed).faulty_fields == [:start_time]
    return []
  }

  var model = Model { site, clock, minute, charge: site.kwh() * 60 * setting.level }
  for outcome in outcomes {
    typed.steps.push(typed_step(typed.steps.size, outcome.request, site, clock))
    typed.records.push(typed_record(model.minute + outcome.minutes, outcome.level, clock))
    if outcome.minutes < 0 {
      expect Plan(typed).verdicts.last() is some(:flagged(:bad_record(:before_start(began), _)))
        and began == clock.in_full(model.minute)
      typed.records.pop()
      typed.steps.pop()
    } else {
      model.minute += outcome.minutes
      model.charge = site.kwh() * 60 * outcome.level
    }
  }

  for request in requests {
    typed.steps.push(typed_step(typed.steps.size, request, site, clock))
    made = Plan(typed)
    var next = copy model
    is_possible = next.run(request, typed.steps.size)

    // Mark done has the model's finish, even if the standby load has taken it below empty.
    if typed.steps.size == typed.records.size + 1 {
      has_run_flat = not request.kind.uses_power and next.charge < 0
      expected = Point { minute: next.minute, charge: max(0, next.charge) }
      is_offered = is_possible or has_run_flat
      expect mark_done.next_finish(typed, made) == if is_offered { expected } else { none }
      level = (expected.charge + site.kwh() * 30) / (site.kwh() * 60)
      expect mark_done.offered_record(typed, made)
        == if is_offered { typed_record(next.minute, level, clock) } else { none }
    }

    if is_possible {
      model = next
      expect made.is_fit_to_issue()
    } else {
      some(:flagged(problem)) = made.verdicts.last() else panic("the step wasn't flagged")
      expect if request.kind != :wait_until {
        problem is :impossible(_, _, _)
      } else if clock.wait(clock.face_at_change() + request.until, model.minute) is some(wait) {
        if wait > 720 and not request.allows_long_wait {
          problem == :long_wait(wait, clock.in_full(model.minute), not typed.records.is_empty())
        } else {
          problem is :impossible(:runs_flat(_), _, _)
        }
      } else {
        problem is :skipped_time
      }

      expect not made.is_fit_to_issue() and notice_wording.as_text(typed, made) is none
      typed.steps.pop()
    }

    finish = (made.timing else panic("the site can be read")).schedule.finish
    expect (finish.minute, finish.charge) == (model.minute, model.charge)
  }

  if typed.steps.is_empty() { return [] }
  copied = notice_wording.as_text(typed, Plan(typed)) else panic("the plan is fit to issue")
  totals = "draw {model.drawn.in_words()}, and deliver {model.delivered.in_words()}"
  announced = copied.lines().filter(line => line.starts_with("Step "))
  expect announced.map(line => copy line) == model.sentences
  if typed.records.is_empty() {
    expect copied.contains("In all, the site will {totals}.")
  } else if model.sentences.is_empty() {
    expect not copied.contains("the site will")
  } else {
    expect copied.contains("In the rest of this test, the site will {totals}.")
  }

  model.sentences
}

test "a plan matches a battery that's run a minute at a time" (
  setting: Setting,
  requests: Requests,
) {
  set_time_limit(120s)
  _ = expect_to_match_model(setting, requests)
}

test "the rest of a test that's under way matches the model" (
  setting: Setting,
  outcomes: Outcomes,
  requests: Requests,
) {
  set_time_limit(120s)
  _ = expect_to_match_model(setting, requests, outcomes: outcomes)
}

// A generated plan only crosses the change by chance. This one is slid across it, so that each of
// its steps does.
test "every kind of step matches the model through every change of the clocks" (night: Night) {
  set_time_limit(120s)
  site = Site { limit: 49_950, storage: 71, loss: 83, standby_share: each(none, some(3)) }
  requests = [
    Request { kind: :charge_to, level: 975 },
    Request { kind: :rest, minutes: 25 },
    Request { kind: :discharge_for, minutes: 35, share: 333 },
    Request { kind: :charge_for, minutes: 20, share: 250 },
    Request { kind: :discharge_to, level: 125 },
    // The first may be a repeated time.
    Request { kind: :wait_until, until: each(-20, 75), allows_long_wait: each(true, false) },
    Request { kind: :charge_to, level: 500 },
  ]
  for lead in 1..300 by 13 {
    expect expect_to_match_model(Setting { site, night, lead, level: 405 }, requests).size == 5
  }
}
