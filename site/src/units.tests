import ./battery { KilowattHours, Kilowatts, Level }
import ./entry

const site = Battery { capacity: 3000, power_limit: 1000, loss: 0 }

expect power(50_000) == "50 MW"
expect power(250) == "0.25 MW"
expect energy(0) == "0 MWh"
expect energy(90_000) == "0.002 MWh"
expect energy(89_999) == "0.001 MWh"
expect level(site.full(), site) == "100%"
expect level(site.full() * 2 / 3, site) == "66.7%"
expect [0, 59, 60, 1501].map(duration) == ["0 min", "59 min", "1 h", "25 h 1 min"]

// The claims about the notice stop at these functions, and reading a figure is proved.
test "a power or an energy is shown with all its digits" (kw: Kilowatts, kwh: KilowattHours) {
  expect entry.power(power(kw).strip_suffix(" MW") else "") == kw
  expect entry.capacity(kilowatt_hours(kwh).strip_suffix(" MWh") else "") == kwh
}

test "any battery's level is shown to the nearest tenth" (any_site: Battery, tenths: Level) {
  (exact, half) = (any_site.charge_at(tenths), any_site.charge_at(1) / 2)
  for charge in [max(0, exact - half), exact, exact + half - 1] {
    expect entry.level(level(charge, any_site)) == tenths
  }
}
