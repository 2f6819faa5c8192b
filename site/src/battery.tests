const mwh = 1000 * watt_minutes_per_kwh

// 100 MWh and 50 MW, with a fifth lost in charging.
const battery = Battery { capacity: 100_000, power_limit: 50_000, loss: 200 }
const half_full = Point { minute: 600, charge: 50 * mwh }

fn run(direction: Direction, power: Kilowatts, goal: Goal) -> Leg {
  battery.perform(:run(Flow { direction, power }, goal), half_full)
}

test "losses make a charge take longer and draw more than it stores" {
  leg = run(:charge, 50_000, :level(1000))
  expect leg.finish == Point { minute: 675, charge: 100 * mwh }
  expect leg.grid_energy == 625 * mwh / 10
}

test "a discharge delivers all that it takes" {
  leg = run(:discharge, 20_000, :level(100))
  expect leg.finish == Point { minute: 720, charge: 10 * mwh }
  expect leg.grid_energy == 40 * mwh
}

test "part of a minute counts as a whole one, and adds no energy" {
  leg = run(:discharge, 50_000, :level(490))
  expect leg.minutes() == 2 and leg.grid_energy == mwh
}

test "a timed step may reach full or empty, and go no further" {
  expect run(:charge, 50_000, :minutes(75)).finish.charge == 100 * mwh
  expect run(:charge, 50_000, :minutes(76)) fails :out_of_room(75)
  expect run(:discharge, 50_000, :minutes(60)).finish.charge == 0
  expect run(:discharge, 50_000, :minutes(61)) fails :out_of_room(60)
}

test "a level that has been reached or passed is impossible" {
  expect run(:charge, 50_000, :level(each(0, 499, 500))) fails :level_passed
  expect run(:discharge, 50_000, :level(each(500, 501, 1000))) fails :level_passed
}

expect run(:charge, 50_001, :level(1000)) fails :over_power_limit
expect run(:charge, 1, :level(1000)) fails :too_slow
expect battery.perform(:rest(45), half_full).finish == Point { minute: 645, charge: 50 * mwh }

fn rest(standby_load: StandbyKilowatts, minutes: Minutes) -> Leg {
  Battery { ..battery, standby_load }.perform(:rest(minutes), half_full)
}

test "a rest loses its standby load, with no losses or limit, and nothing passes the meter" {
  expect rest(500, 120).finish == Point { minute: 720, charge: 49 * mwh }
  expect rest(60_000, 10).finish.charge == 40 * mwh and rest(60_000, 10).grid_energy == 0
}

test "a rest may end at empty, and go no further" {
  expect rest(500, 6000).finish.charge == 0
  expect rest(500, 6001) fails :runs_flat(6000)
  expect rest(max_kilowatts, max_minutes) fails :runs_flat(0)
  expect rest(max_kilowatts, 0).finish == half_full
}

test "the standby load is ignored while charging or discharging, and by a done step" {
  flow = Flow { direction: each(Direction.all), power: 20_000 }
  action = each(Action.run(flow, :minutes(30)), :done(30, 475))
  expect Battery { ..battery, standby_load: 500 }.perform(action, half_full)
    == battery.perform(action, half_full)
}
