const site = Battery { capacity: 3000, power_limit: 1000, loss: 0 }

expect power(50_000) == "50 MW"
expect power(250) == "0.25 MW"
expect energy(0) == "0 MWh"
expect energy(90_000) == "0.002 MWh"
expect energy(89_999) == "0.001 MWh"
expect level(site.full(), site) == "100%"
expect level(site.full() * 2 / 3, site) == "66.7%"
expect [0, 59, 60, 1501].map(duration) == ["0 min", "59 min", "1 h", "25 h 1 min"]
