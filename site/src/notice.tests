import ./battery { Battery }

test "the notice leaves out rests, and adds up each direction by itself" {
  var timetable = Schedule(Battery { capacity: 100_000, power_limit: 50_000, loss: 200 }, 0, 600)
  timetable.add(:run(Flow { direction: :charge, power: 25_000 }, :level(1000)))
  timetable.add(:rest(30))
  timetable.add(:run(Flow { direction: :discharge, power: 50_000 }, :level(250)))
  timetable.add(:run(Flow { direction: :charge, power: 40_000 }, :minutes(15)))

  listed = periods(timetable)
  expect listed.map(it => (it.from, it.until)) == [(0, 120), (150, 240), (240, 255)]
  expect listed.map(it => Int(it.step)) == [0, 2, 3]
  expect total_kwh(listed, :charge) == 60_000 and total_kwh(listed, :discharge) == 75_000
  expect peak_power(listed, :charge) == 40_000 and peak_power(listed, :discharge) == 50_000
}

expect peak_power([], :charge) is none
