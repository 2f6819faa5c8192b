// The constant-power model: how long one step takes, and what it does to the battery's charge.
//
// Every quantity is a whole number, so no error builds up from step to step. Energy is counted in
// watt-minutes, in which any level of any battery and any minute of charging come out exactly.

// These limits are far beyond any real site or test. They catch a slip such as kW typed as MW.
pub const max_kilowatts = 10_000_000
pub const max_kilowatt_hours = 100_000_000
pub const max_minutes = 365 * 24 * 60

pub const watt_minutes_per_kwh = 60_000

pub type Kilowatts = Int where 1 <= it <= max_kilowatts
pub type StandbyKilowatts = Int where 0 <= it <= max_kilowatts
pub type KilowattHours = Int where 1 <= it <= max_kilowatt_hours
pub type Minutes = Int where 0 <= it <= max_minutes

// Levels and losses are in tenths of a percent.
pub type Level = Int where 0 <= it <= 1000
pub type Loss = Int where 0 <= it < 1000

// The standby load is taken straight from the battery while it rests, and never passes the meter.
pub data Battery {
  capacity: KilowattHours,
  power_limit: Kilowatts,
  loss: Loss,
  standby_load: StandbyKilowatts = 0,
}

pub type Direction = charge | discharge
pub type Goal = level(Level) | minutes(Minutes)

// Power is measured at the grid connection.
pub data Flow { direction: Direction, power: Kilowatts }

// Of a step that's `done`, all that's known is how long it took and the level that it ended at.
pub type Action = rest(Minutes) | run(Flow, Goal) | done(Minutes, Level)

// `minute` counts from the start of 1970 in UTC, so midnight and clock changes are nothing special.
pub data Point { minute: Int, charge: Int }

// A step that has been worked out. `grid_energy` is what's to pass the site's meter, either way.
pub data Leg { action: Action, start: Point, finish: Point, grid_energy: Int }

// Why an action is impossible. Only a rest `runs_flat`, and nothing else stops one.
pub type Obstacle =
  | over_power_limit
  | level_passed
  | out_of_room(minutes_left: Int)
  | too_slow
  | runs_flat(minutes_left: Int)

pub fn nearest_kwh(watt_minutes: Int) -> Int {
  (watt_minutes + watt_minutes_per_kwh / 2) / watt_minutes_per_kwh
}

pub fn Leg.minutes(self) -> Int { @finish.minute - @start.minute }
pub fn Leg.is_done(self) -> Bool { @action is :done(_, _) }

pub fn Battery.full(self) -> Int {
  claim result == @capacity * 1000 * 60

  @capacity * watt_minutes_per_kwh
}

pub fn Battery.charge_at(self, level: Level) -> Int {
  claim result * 1000 == @full() * level

  @capacity * 60 * level
}

// The energy that a minute of this flow adds to the battery, or takes from it.
pub fn Battery.rate(self, flow: Flow) -> Int {
  spec metered = flow.power * 1000
  spec lost = if flow.direction == :charge { metered * @loss / 1000 } else { 0 }
  claim result == metered - lost and result > 0

  match flow.direction {
    :charge => flow.power * (1000 - @loss)
    :discharge => flow.power * 1000
  }
}

// How far the charge moves in this direction. It's negative if it moves the other way.
pub fn Direction.distance(self, from: Int, to: Int) -> Int {
  if self == :charge { to - from } else { from - to }
}

pub spec fn is_possible(battery: Battery, charge: Int, action: Action) -> Bool {
  if action is :rest(minutes) { return battery.standby_load * 1000 * minutes <= charge }
  :run(flow, goal) = action else return true
  sign = if flow.direction == :charge { 1 } else { -1 }
  flow.power <= battery.power_limit and match goal {
    :level(level) =>
      0 < sign * (battery.charge_at(level) - charge) <= battery.rate(flow) * max_minutes
    :minutes(minutes) => 0 <= charge + sign * battery.rate(flow) * minutes <= battery.full()
  }
}

// A leg does what its action asks. One that runs to a level ends in the minute that it gets there.
pub spec fn does_as_asked(battery: Battery, leg: Leg) -> Bool {
  elapsed = leg.finish.minute - leg.start.minute
  gain = leg.finish.charge - leg.start.charge
  match leg.action {
    :rest(minutes) => elapsed == minutes and gain == -battery.standby_load * 1000 * minutes
    :done(minutes, level) => elapsed == minutes and leg.finish.charge == battery.charge_at(level)
    :run(flow, goal) => {
      moved = if flow.direction == :charge { gain } else { -gain }
      rate = battery.rate(flow)
      match goal {
        :minutes(minutes) => elapsed == minutes and moved == rate * minutes
        :level(level) => leg.finish.charge == battery.charge_at(level)
          and rate * (elapsed - 1) < moved <= rate * elapsed
      }
    }
  }
}

// Whatever was asked, a leg never runs time backward, overfills or overdrains the battery, exceeds
// the site's limit, moves more energy than its power could in the time, or makes energy. A done
// one may have gained any charge, and asks nothing more of the grid.
pub spec fn does_no_harm(battery: Battery, leg: Leg) -> Bool {
  elapsed = leg.finish.minute - leg.start.minute
  gain = leg.finish.charge - leg.start.charge
  elapsed >= 0 and 0 <= leg.finish.charge <= battery.full() and match leg.action {
    :rest(_) => leg.grid_energy == 0 and gain <= 0
    :done(_, _) => leg.grid_energy == 0
    :run(flow, _) => flow.power <= battery.power_limit
      and 0 <= leg.grid_energy <= flow.power * 1000 * elapsed
      and if flow.direction == :charge {
        0 <= gain <= leg.grid_energy
      } else {
        gain == -leg.grid_energy
      }
  }
}

// The meter sees the stated power in every minute but perhaps the last, and all of that energy
// reaches the battery, less the site's losses. This doesn't use `rate`, so it checks that too.
pub spec fn is_metered_truly(battery: Battery, leg: Leg) -> Bool {
  :run(flow, _) = leg.action else return true
  elapsed = leg.finish.minute - leg.start.minute
  moved = (leg.finish.charge - leg.start.charge).abs()
  kept = if flow.direction == :charge { 1000 - battery.loss } else { 1000 }
  flow.power * 1000 * (elapsed - 1) < leg.grid_energy <= flow.power * 1000 * elapsed
    and (leg.grid_energy - 1) * kept < moved * 1000 <= leg.grid_energy * kept
}

// The reason that's given for refusing an action is a true one.
pub spec fn stands_in_way(
  obstacle: Obstacle,
  battery: Battery,
  charge: Int,
  action: Action,
) -> Bool {
  if action is :rest(minutes) {
    drain = battery.standby_load * 1000
    return obstacle is :runs_flat(left)
      and 0 <= left < minutes
      and drain * left <= charge < drain * (left + 1)
  }

  :run(flow, goal) = action else return false
  sign = if flow.direction == :charge { 1 } else { -1 }
  gain = sign * battery.rate(flow)
  match obstacle {
    :over_power_limit => flow.power > battery.power_limit
    :level_passed => goal is :level(level) and sign * (battery.charge_at(level) - charge) <= 0
    :too_slow => goal is :level(level)
      and sign * (battery.charge_at(level) - charge) > battery.rate(flow) * max_minutes
    :out_of_room(left) => goal is :minutes(minutes)
      and 0 <= left < minutes
      and 0 <= charge + gain * left <= battery.full()
      and not (0 <= charge + gain * (left + 1) <= battery.full())
    :runs_flat(_) => false
  }
}

pub fn Battery.perform(self, action: Action, start: Point) -> Leg fails Obstacle {
  require 0 <= start.charge <= @full()
  claim succeeds == is_possible(self, start.charge, action)
  claim if fails obstacle { stands_in_way(obstacle, self, start.charge, action) }
  claim if succeeds { result.action == action and result.start == start }
  claim if succeeds { does_as_asked(self, result) }
  claim if succeeds { does_no_harm(self, result) }
  claim if succeeds { is_metered_truly(self, result) }
  claim if succeeds and action is :run(flow, _) and flow.direction == :charge {
    result.grid_energy == @drawn_to_store(result.finish.charge - start.charge)
  }

  match action {
    :rest(minutes) => Leg { action, start, finish: @rest_for(minutes, start), grid_energy: 0 }
    :done(minutes, level) => {
      finish = Point { minute: start.minute + minutes, charge: @charge_at(level) }
      Leg { action, start, finish, grid_energy: 0 }
    }
    :run(flow, goal) => {
      if flow.power > @power_limit { fail Obstacle.over_power_limit }
      finish = match goal {
        :level(level) => @run_to(level, flow, start)
        :minutes(minutes) => @run_for(minutes, flow, start)
      }

      moved = flow.direction.distance(start.charge, finish.charge)
      grid_energy = if flow.direction == :charge { @drawn_to_store(moved) } else { moved }
      Leg { action, start, finish, grid_energy }
    }
  }
}

// The standby load makes no difference to a charge, a discharge or a done step.
pub proof fn standby_only_affects_rests(
  site: Battery,
  other: Battery,
  action: Action,
  start: Point,
) {
  require other == Battery { ..site, standby_load: other.standby_load }
  require action is not :rest(_) and 0 <= start.charge <= site.full()
  claim is_possible(site, start.charge, action) == is_possible(other, start.charge, action)
  claim if site.perform(action, start) returns leg {
    if other.perform(action, start) returns other_leg { leg == other_leg }
  }
}

// The charge from which an action is easiest. If it can't be done from there, it never can.
pub fn Battery.best_charge_for(self, action: Action) -> Int {
  claim 0 <= result <= @full()
  claim every charge in 0..=@full() {
    if is_possible(self, charge, action) { is_possible(self, result, action) }
  }

  :run(flow, goal) = action else return @full()
  match (flow.direction, goal) {
    (:charge, :minutes(_)) => 0
    (:discharge, :minutes(_)) => @full()
    (:charge, :level(level)) => max(0, @charge_at(level) - 1)
    (:discharge, :level(level)) => min(@full(), @charge_at(level) + 1)
  }
}

fn Battery.rest_for(self, minutes: Minutes, start: Point) -> Point {
  drain = @standby_load * 1000
  if drain * minutes > start.charge { fail Obstacle.runs_flat(start.charge / drain) }
  Point { minute: start.minute + minutes, charge: start.charge - drain * minutes }
}

fn Battery.run_to(self, level: Level, flow: Flow, start: Point) -> Point {
  target = @charge_at(level)
  distance = flow.direction.distance(start.charge, target)
  if distance <= 0 { fail Obstacle.level_passed }
  minutes = distance.ceil_div(@rate(flow))
  if minutes > max_minutes { fail Obstacle.too_slow }
  Point { minute: start.minute + minutes, charge: target }
}

fn Battery.run_for(self, minutes: Minutes, flow: Flow, start: Point) -> Point {
  is_charging = flow.direction == :charge
  room = if is_charging { @full() - start.charge } else { start.charge }
  moved = @rate(flow) * minutes
  if moved > room { fail Obstacle.out_of_room(room / @rate(flow)) }
  charge = if is_charging { start.charge + moved } else { start.charge - moved }
  Point { minute: start.minute + minutes, charge }
}

// The least energy from the grid that leaves `stored` once the losses have been taken from it.
fn Battery.drawn_to_store(self, stored: Int) -> Int {
  claim (result - 1) * (1000 - @loss) < stored * 1000 <= result * (1000 - @loss)

  (stored * 1000).ceil_div(1000 - @loss)
}
