// What the grid operator is told. It's always derived from the schedule, and never stored.
import ./battery { Direction, Flow, Leg, watt_minutes_per_kwh }
import ./schedule { Schedule }

// A time in which the site draws or delivers power. `step` is the position of the step behind it.
// The energy is rounded here, so that the totals are what the operator gets by adding up the rows.
pub data Period { step: Size, flow: Flow, from: Int, until: Int, kwh: Int }

spec fn describes(period: Period, leg: Leg) -> Bool {
  :run(flow, _) = leg.action else return false
  has_its_times = period.from == leg.start.minute and period.until == leg.finish.minute
  rounding = period.kwh * watt_minutes_per_kwh - leg.grid_energy
  has_its_energy = -watt_minutes_per_kwh < 2 * rounding <= watt_minutes_per_kwh
  has_its_times and has_its_energy and period.flow == flow
}

pub fn periods(timetable: Schedule) -> List<Period> {
  spec legs = timetable.legs

  // Each period is one of the steps, and each step that's yet to use the grid has one period, in
  // order.
  claim every period in result {
    period.step < legs.size and describes(period, legs[period.step])
  }

  claim every step in 0..legs.size {
    legs[step].action is :rest(_) | :done(_, _) or any period in result { period.step == step }
  }

  claim every i in 1..result.size { result[i - 1].step < result[i].step }

  // The operator is never given periods that overlap, or a power above the site's limit.
  claim every i in 1..result.size { result[i - 1].until <= result[i].from }
  claim every period in result { period.flow.power <= timetable.battery.power_limit }

  // A period's power over its time, less part of the last minute, comes to its energy, give or take
  // half a kWh. A kWh is 60 kW for a minute.
  claim every period in result {
    (power, minutes) = (period.flow.power, period.until - period.from)
    power * (minutes - 1) - 30 < period.kwh * 60 <= power * minutes + 30
  }

  claim adds_up(result, legs, :charge) and adds_up(result, legs, :discharge)

  var found = List<Period>()
  for step, leg in timetable.legs {
    invariant adds_up(found, legs[..step], :charge) and adds_up(found, legs[..step], :discharge)

    :run(flow, _) = leg.action else continue
    (from, until) = (leg.start.minute, leg.finish.minute)
    found.push(Period { step, flow, from, until, kwh: battery.nearest_kwh(leg.grid_energy) })
  }

  found
}

spec fn kwh_going(direction: Direction, period: Period) -> Int {
  if period.flow.direction == direction { period.kwh } else { 0 }
}

spec fn energy_going(direction: Direction, leg: Leg) -> Int {
  if leg.action is :run(flow, _) and flow.direction == direction { leg.grid_energy } else { 0 }
}

// The periods' total is what the meter will see, to within half a kWh for each period.
spec fn adds_up(listed: [Period], legs: [Leg], direction: Direction) -> Bool {
  told = listed.sum(period => kwh_going(direction, period)) * watt_minutes_per_kwh
  metered = legs.sum(leg => energy_going(direction, leg))
  2 * (told - metered).abs() <= listed.size * watt_minutes_per_kwh
}

pub fn total_kwh(listed: [Period], direction: Direction) -> Int {
  claim result == listed.sum(period => kwh_going(direction, period))

  listed.filter(period => period.flow.direction == direction).sum(period => period.kwh)
}

// Returns none if no period goes in this direction.
pub fn peak_power(listed: [Period], direction: Direction) -> Int? {
  claim every period in listed {
    if period.flow.direction == direction { result is some(peak) and period.flow.power <= peak }
  }

  claim if result is some(peak) {
    any period in listed {
      period.flow.direction == direction and period.flow.power == peak
    }
  }

  listed
    .filter(period => period.flow.direction == direction)
    .map(period => Int(period.flow.power))
    .max()
}

// No step runs above the peak that the operator is told of.
pub proof fn peak_covers_every_step(timetable: Schedule) {
  claim every leg in timetable.legs {
    if leg.action is :run(flow, _) {
      peak_power(periods(timetable), flow.direction) is some(peak) and flow.power <= peak
    }
  }
}
