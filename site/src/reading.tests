// Compares whole plans, from typed text to verdicts, with a model that shares none of their code.
import ./draft { Kind }
import ./fixtures { sample_with }
import ./plan { Plan }

type Amount = Int where 1 <= it <= 100
type Megawatts = Int where 10 <= it <= 52
type Percent = Int where 0 <= it <= 40
data Request { kind: Kind, amount: Amount, power: Megawatts }

// The model starts in London at 19:00 on 27 March 2027, six hours before the clocks go from 01:00
// to 02:00. No step lasts over a day, so these plans end before they go back in October.
type Requests = List<Request> where it.size <= 200
const clocks_go_forward = 6 * 60

// The sample's battery, run a minute at a time. A minute at 1 MW is 100 units of charge.
data Model { minute_of_day: Int = 19 * 60, elapsed: Int = 0, charge: Int = 40 * one_percent }
const one_percent = 6000
const watt_minutes_per_unit = 10_000

fn Model.tick(edit self, gain: Int) {
  @minute_of_day = (@minute_of_day + 1) % 1440
  @elapsed += 1
  if @elapsed == clocks_go_forward { @minute_of_day += 60 }
  @charge += gain
}

// Returns false if the step can't be done.
fn Model.run(edit self, request: Request, loss: Int) -> Bool {
  (up, down) = (request.power * (100 - loss), request.power * 100)
  target = request.amount * one_percent
  if request.kind is not :rest and request.kind is not :wait_until and request.power > 50 {
    return false
  }

  match request.kind {
    :charge_to => {
      if @charge >= target { return false }
      while @charge < target { @tick(min(up, target - @charge)) }
    }
    :discharge_to => {
      if @charge <= target { return false }
      while @charge > target { @tick(max(-down, target - @charge)) }
    }
    :charge_for => for _ in 0..request.amount { @tick(up) }
    :discharge_for => for _ in 0..request.amount { @tick(-down) }
    :rest => for _ in 0..request.amount { @tick(0) }
    :wait_until => {
      hour = request.amount % 24
      if hour == 1 and @elapsed < clocks_go_forward { return false }
      while @minute_of_day != hour * 60 { @tick(0) }
    }
  }

  0 <= @charge <= 100 * one_percent
}

fn typed_step(id: Int, request: Request) -> Step {
  amount = "{request.amount}"
  until = "{request.amount % 24}:00"
  Step { id, kind: request.kind, level: amount, minutes: amount, until, power: "{request.power}" }
}

test "a plan matches a battery that's run a minute at a time" (requests: Requests, loss: Percent) {
  set_time_limit(120s)
  var typed = Draft { ..sample_with([]), start_date: "2027-03-27", losses: "{loss}", steps: [] }
  var model = Model {}
  for id, request in requests {
    typed.steps.push(typed_step(id, request))
    made = Plan(typed)
    var next = copy model
    if next.run(request, loss) {
      model = next
      expect made.is_fit_to_issue()
    } else {
      some(:flagged(problem)) = made.verdicts.last() else panic("the step wasn't flagged")
      expect if request.kind == :wait_until {
        problem is :skipped_time
      } else {
        problem is :impossible(_)
      }

      expect not made.is_fit_to_issue()
      typed.steps.pop()
    }

    timetable = (made.timing else panic("the sample's site can be read")).schedule
    expect timetable.finish.minute - timetable.start.minute == model.elapsed
    expect timetable.finish.charge == model.charge * watt_minutes_per_unit
  }
}
