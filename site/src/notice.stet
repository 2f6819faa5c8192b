// What the grid operator is told. It's always derived from the schedule, and never stored.
import ./battery { Direction, Flow, Leg, watt_minutes_per_kwh }
import ./schedule { Schedule }

// A time in which the site draws or delivers power. `step` is the position of the step behind it.
// The energy is rounded here, so that the totals are what the operator gets by adding up the rows.
pub data Period { step: Size, flow: Flow, from: Int, until: Int, kwh: Int }

spec fn describes(period: Period, leg: Leg) -> Bool {
  :run(flow, _) = leg.action else return false
  has_its_times = period.from == leg.start.minute and period.until == leg.finish.minute
  rounding = period.kwh * watt_minutes_per_kwh - leg.grid_energy
  has_its_energy = -watt_minutes_per_kwh < 2 * rounding <= watt_minutes_per_kwh
  has_its_times and has_its_energy and period.flow == flow
}

pub fn periods(timetable: Schedule) -> List<Period> {
  spec legs = timetable.legs

  // Each period is one of the steps, and each step that uses the grid has one period, in order.
  claim every period in result {
    period.step < legs.size and describes(period, legs[period.step])
  }

  claim every step in 0..legs.size {
    legs[step].action is :rest(_) or any period in result { period.step == step }
  }

  claim every i in 1..result.size { result[i - 1].step < result[i].step }

  // The operator is never given periods that overlap, or a power above the site's limit.
  claim every i in 1..result.size { result[i - 1].until <= result[i].from }
  claim every period in result { period.flow.power <= timetable.battery.power_limit }

  var found = List<Period>()
  for step, leg in timetable.legs {
    :run(flow, _) = leg.action else continue
    (from, until) = (leg.start.minute, leg.finish.minute)
    found.push(Period { step, flow, from, until, kwh: battery.nearest_kwh(leg.grid_energy) })
  }

  found
}

pub fn total_kwh(listed: [Period], direction: Direction) -> Int {
  listed.filter(period => period.flow.direction == direction).sum(period => period.kwh)
}

// Returns none if no period goes in this direction.
pub fn peak_power(listed: [Period], direction: Direction) -> Int? {
  listed
    .filter(period => period.flow.direction == direction)
    .map(period => Int(period.flow.power))
    .max()
}
