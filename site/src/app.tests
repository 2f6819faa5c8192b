import test_tabs { BrowserTab, css }
import ./fixtures { done }
import ./page_fixtures { capacity, energies, finishes, open_sample, starts }

with test_tabs

// Reads the specification's rules back from what the page shows.
fn expect_rules(tab: BrowserTab) {
  (begun, ended) = (starts(tab), finishes(tab))
  for i in 1..begun.size { expect begun[i] == ended[i - 1] }

  clauses = ".procedure-step:not(.kind-rest):not(.kind-wait_until):not(:has(.done-mark))"
  powered = "{clauses} .figures"
  expect tab.texts(css(".periods tbody tr > :nth-child(3)"))
    == tab.texts(css("{powered} > :nth-child(1) dd"))
  expect tab.texts(css(".periods tbody tr > :nth-child(4)"))
    == tab.texts(css("{powered} > :nth-child(2) dd"))

  cells = tab.texts(css(".periods tbody tr > *"))
  (numbers, orders) = (tab.texts(css("{clauses} .clause-number")), tab.texts(css("{clauses} b")))
  for row in 0..cells.size / 6 {
    (number, flow, power) = (cells[row * 6], cells[row * 6 + 1], cells[row * 6 + 4])
    expect number == numbers[row] and orders[row].ends_with(" at {power}.")
    expect flow == if orders[row].starts_with("Charge") { "Draw" } else { "Deliver" }
  }

  is_unfit = tab.count(css(".editor .problem")) > 0 or tab.count(css(".step")) == 0
  expect tab.count(css(".stamp")) == if is_unfit { 2 } else { 0 }
  expect tab.is_disabled("Copy notice") == is_unfit and tab.is_disabled("Print plan") == is_unfit
}

test "the rules hold through a random session" {
  set_time_limit(120s)
  tab = open_sample()
  expect tab.count(css(".periods tbody tr > :nth-child(3)")) == 3
  for _ in 0..15 {
    tab.run_random_steps(3)
    expect_rules(tab)
  }
}

test "the rules hold through a random session on a test that's under way" {
  set_time_limit(120s)
  tab = open_sample(changes: [done(1, "20:45", "98"), done(2, "21:45", "97.5")])
  expect tab.count(css(".periods tbody tr > :nth-child(3)")) == 2
  for _ in 0..15 {
    tab.run_random_steps(3)
    expect_rules(tab)
  }
}

test "every kind of step is worded, and agrees with the notice through a repeated hour" {
  tab = open_sample(changes: [:enter(:start_date, "2027-10-30")])
  tab.type("Level for step 3.3", "0")
  tab.type("Kind of step 3.4", "Wait until")
  tab.type("Time for step 3.4", "0145")
  tab.type("Kind of step 3.5", "Charge for")
  tab.type("Minutes for step 3.5", "30")
  expect_rules(tab)
  expect tab.texts(css("#procedure b"))[2..]
    == ["Discharge to empty at 50 MW.", "Wait until 01:45.", "Charge for 30 min at 25 MW."]
  expect tab.texts(css("#clause-5 dd"))
    == ["01:45 BST Sun 31 Oct 2027", "01:15 GMT Sun 31 Oct 2027", "30 min", "11.5% 11.5 MWh"]
}

test "the largest site, with nearly all of its charging lost, is worked out exactly" {
  tab = open_sample()
  tab.type(capacity, "100000")
  tab.type("Power limit in MW", "10000")
  tab.type("Charging losses in %", "99.9")
  expect tab.texts(css("#clause-1 dd"))[2..] == ["6000 h", "100% 100000 MWh"]
  expect energies(tab) == ["60000000 MWh", "90000 MWh"]
  expect tab.texts(css(".step .problem")) == ["That would take more than a year at this power."]
}
