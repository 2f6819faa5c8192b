// A test's steps, laid end to end.
import ./battery { Action, Battery, Leg, Level, Obstacle, Point }

// Other files can only add to a schedule through `add`, so these claims hold for every one.
pub type Schedule {
  pub readonly battery: Battery,
  pub readonly start: Point,
  pub readonly finish: Point,
  pub readonly legs: List<Leg>,
}
  // Every step begins at the time and charge where the previous one ended.
  claim every i in 1..@legs.size { @legs[i].start == @legs[i - 1].finish }
  claim if @legs.is_empty() {
    @finish == @start
  } else {
    @legs[0].start == @start and @legs[@legs.size - 1].finish == @finish
  }
  claim every leg in @legs { battery.does_as_asked(@battery, leg) }
  claim every leg in @legs { battery.does_no_harm(@battery, leg) }
  claim every leg in @legs { battery.is_metered_truly(@battery, leg) }
  claim 0 <= @finish.charge <= @battery.full()
  // The site is never asked to do two things at once.
  claim every later in 0..@legs.size {
    every earlier in 0..later { @legs[earlier].finish.minute <= @legs[later].start.minute }
  }
  claim every leg in @legs { leg.finish.minute <= @finish.minute }

pub fn Schedule.new(site: Battery, minute: Int, level: Level) -> Schedule {
  claim result.battery == site and result.legs.is_empty()
  claim result.start.minute == minute and result.start.charge == site.charge_at(level)

  start = Point { minute, charge: site.charge_at(level) }
  Schedule { battery: site, start, finish: start, legs: [] }
}

pub fn Schedule.add(edit self, action: Action) fails Obstacle {
  claim succeeds == battery.is_possible(@battery, old @finish.charge, action)
  claim if fails obstacle {
    battery.stands_in_way(obstacle, @battery, @finish.charge, action)
  }

  claim if fails { identical(self, old self) }
  claim if succeeds {
    @legs.size == old @legs.size + 1 and @legs[@legs.size - 1].action == action
  }

  claim every i in 0..old @legs.size { @legs[i] == (old @legs)[i] }
  claim @battery == old @battery and @start == old @start

  leg = @battery.perform(action, @finish)
  @finish = leg.finish
  @legs.push(leg)
}
