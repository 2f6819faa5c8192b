import ./battery { Flow }

const site = Battery { capacity: 100_000, power_limit: 50_000, loss: 200 }
const charging = Flow { direction: :charge, power: 50_000 }

test "each step carries on from the one before" {
  var timetable = Schedule(site, 1380, 500)
  timetable.add(:run(charging, :level(700)))
  timetable.add(:rest(45))
  timetable.add(:run(charging, :level(1000)))
  expect timetable.legs.map(leg => leg.finish.minute) == [1410, 1455, 1500]
  expect timetable.finish.charge == site.full()
}

test "a step is judged by the charge that the last one left" {
  var timetable = Schedule(site, 0, 500)
  timetable.add(:run(charging, :level(900)))
  expect timetable.add(:run(charging, :level(800))) fails :level_passed
  expect timetable.legs.size == 1
}
