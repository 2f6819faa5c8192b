import test_tabs { css, role }
import ./fixtures { done }
import ./page_fixtures { fitness, open_sample, times }

with test_tabs

test "each step shows its times and levels, with the day once that has changed" {
  tab = open_sample()
  expect times(tab)
    == ["19:00 → 20:19", "20:19 → 21:19", "21:19 → 23:07", "23:07 → 23:37", "23:37 → 01:22 16 Jan"]
  expect tab.texts(css(".step .duration"))
    == ["1 h 19 min", "1 h", "1 h 48 min", "30 min", "1 h 45 min"]
  expect tab.texts(css(".step .levels"))
    == ["40% → 100%", "100% → 100%", "100% → 10%", "10% → 10%", "10% → 50%"]
}

test "each of a step's figures is shown with its unit" {
  tab = open_sample()
  expect tab.texts(css(".instruction .input > span")).join(" ") == "% MW min % MW min % MW"
}

test "an impossible step is flagged where it stands, and keeps what was typed" {
  tab = open_sample()
  tab.type("Level for step 3.1", "30.0")
  expect tab.texts(css(".outcome"))[..2] == [
    "The battery is already at 40% here, so it can only charge to a level above that.",
    "Not timed until the problem above is fixed.",
  ]
  expect tab.value("Level for step 3.1") == "30.0" and tab.is_focused("Level for step 3.1")
  expect tab.attribute("Level for step 3.1", "aria-invalid") == "true"

  tab.type("Starting charge in %", "20")
  expect tab.count(role(:alert)) == 0 and tab.value("Level for step 3.1") == "30.0"
}

test "lowering the power limit flags only a step that names a higher power" {
  tab = open_sample()
  tab.type("Power limit in MW", "20")
  expect tab.texts(role(:alert)) == ["That's more than the site's limit of 20 MW."]
  expect tab.attribute("Power for step 3.5", "aria-invalid") == "true"
}

test "a timed step that's too long says how long it could be" {
  tab = open_sample()
  tab.type("Kind of step 3.4", "Discharge for")
  expect tab.texts(role(:alert)) == [
    "The battery would be empty before then. From 10%, it can discharge for 12 min at this power.",
  ]
  tab.type("Minutes for step 3.4", "12")
  expect tab.texts(css(".step .levels"))[3..] == ["10% → 0%", "0% → 50%"]
}

test "a timed charge of a full battery is explained" {
  tab = open_sample(changes: [:step(2, :set_kind(:charge_for))])
  expect tab.texts(role(:alert))
    == ["The battery is at 100% here, which is too full to charge for even a minute."]
  expect tab.attribute("Minutes for step 3.2", "aria-invalid") == "true"
}

test "a wait for a time that the clocks skip is explained" {
  tab = open_sample(changes: [:enter(:start_date, "2027-03-27"), :step(2, :set_kind(:wait_until))])
  tab.type("Time for step 3.2", "01:30")
  expect tab.texts(role(:alert)) == ["The clocks go forward over that time. Choose another."]
  expect tab.attribute("Time for step 3.2", "aria-invalid") == "true"
}

test "a new step gets the cursor, and moves the ones after it" {
  tab = open_sample()
  tab.click("More for step 3.3")
  tab.click("Insert a step below")
  expect tab.is_focused("Minutes for step 3.4")
  expect times(tab).last() == "00:07 → 01:52 16 Jan"
  tab.click("Add step: Wait until")
  expect tab.is_focused("Time for step 3.7")
  expect times(tab).last() == "01:52 → 06:00 16 Jan"
}

test "a duplicated discharge is flagged until one of the two is removed" {
  tab = open_sample()
  tab.click("More for step 3.3")
  tab.click("Duplicate")
  expect tab.texts(role(:alert))
    == ["The battery is already at 10% here, so it can only discharge to a level below that."]
  tab.click("More for step 3.3")
  tab.click("Remove")
  expect tab.count(role(:alert)) == 0 and tab.count(css(".step .times")) == 5
}

test "a duplicate runs at its original's power, and has its note and its unused fields" {
  tab = open_sample()
  tab.type("Kind of step 3.5", "Charge for")
  tab.type("Minutes for step 3.5", "45")
  tab.type("Note for step 3.5", "Watch the inverter.")
  tab.click("More for step 3.5")
  tab.click("Duplicate")
  expect tab.texts(css("#clause-6 p")) == ["Charge for 45 min at 25 MW. Watch the inverter."]
  tab.type("Kind of step 3.6", "Charge to")
  expect tab.value("Level for step 3.6") == "50" and tab.value("Minutes for step 3.5") == "45"
}

test "a step that's moved takes its note along, and the times follow" {
  tab = open_sample()
  tab.press_in("Move step 3.2", "space")
  tab.press("down")
  tab.press("space")
  expect tab.value("Note for step 3.3") == "Log cell voltages and temperatures."
  expect times(tab)[1..3] == ["20:19 → 22:07", "22:07 → 23:07"]
}

test "a step's gauge shows the charge that stays and the charge that moves" {
  tab = open_sample()
  expect tab.attribute(css(".kind-discharge_to .kept"), "style") == "width: 10%;"
  expect tab.attribute(css(".kind-discharge_to .moved"), "style") == "width: 90%;"
}

test "a step above the power limit is flagged, even below another flagged step" {
  tab = open_sample(changes: [:step(3, :enter(:power, "40"))])
  tab.type("Power limit in MW", "20")
  expect fitness(tab) == "Unfit to issue. Fix: step 3.3, step 3.5."
  expect tab.attribute("Power for step 3.5", "aria-invalid") == "true"
}

test "a later step is flagged just when no starting charge would allow it" {
  tab = open_sample(changes: [
    :step(1, :enter(:level, "30")),
    :step(3, :enter(:level, "100")),
    :step(4, :set_kind(:discharge_for)),
    :step(4, :enter(:minutes, "121")),
  ])
  expect tab.texts(role(:alert))[1..] == [
    "No step can charge to empty, or discharge to full.",
    "The whole battery is only enough for 120 min at this power.",
  ]
  tab.type("Level for step 3.3", "99.9")
  tab.type("Minutes for step 3.4", "120")
  expect fitness(tab) == "Unfit to issue. Fix: step 3.1."
}

test "a power that's refused for its decimals says so" {
  tab = open_sample()
  tab.type("Power for step 3.5", "16.6667")
  expect tab.has_text(role(:alert), "up to three decimals")
}

test "a slip past a wait is flagged, until it's slipped back" {
  tab = open_sample()
  tab.type("Kind of step 3.2", "Wait until")
  tab.type("Time for step 3.2", "21:00")
  expect tab.texts(css(".step .duration"))[1] == "41 min"
  expect fitness(tab) == "Fit to issue."

  tab.click("Start 1 h later")
  expect fitness(tab) == "Unfit to issue. Fix: step 3.2."
  expect tab.texts(role(:alert)) == [
    "This step would begin at 21:19 GMT on Fri 15 Jan 2027, and wait 23 h 41 min. Change its time or the start so that it waits no more than 12 h, or tick “Allow a long wait”.",
  ]
  expect tab.value("Time for step 3.2") == "21:00"
  expect tab.attribute("Time for step 3.2", "aria-invalid") == "true"
  expect times(tab) == ["20:00 → 21:19"]

  tab.click("Start 1 h earlier")
  expect fitness(tab) == "Fit to issue."
}

test "only a wait has a box to allow a long one, and it starts unticked" {
  tab = open_sample()
  expect tab.count(role(:checkbox)) == 0
  tab.click("Add step: Wait until")
  expect tab.count(role(:checkbox)) == 1 and tab.texts(css(".long-wait")) == ["Allow a long wait"]
  expect not tab.is_checked("Allow a long wait for step 3.6")
}

test "a wait's tick is kept like its typing" {
  set_time_limit(120s)
  tab = open_sample(changes: [:step(2, :set_kind(:wait_until)), :step(4, :set_kind(:wait_until))])
  box = "Allow a long wait for step 3.2"
  tab.click(box)
  tab.click("Undo")
  expect not tab.is_checked(box)
  tab.click("Redo")
  tab.type("Time for step 3.2", "21:00")
  tab.click("Start 1 h later")
  for kind in ["Rest for", "Wait until"] { tab.type("Kind of step 3.2", kind) }
  tab.press_in("Move step 3.2", "space")
  tab.press("down")
  tab.press("space")
  tab.click("More for step 3.3")
  tab.click("Duplicate")
  tab.reload()
  boxes = [3, 4, 5].map(number => "Allow a long wait for step 3.{number}")
  expect boxes.map(it => tab.is_checked(it)) == [true, true, false]
  tab.click(boxes[0])
  expect boxes.map(it => tab.is_checked(it)) == [false, true, false]
}

test "a done step's instruction is locked, and it can't be moved or removed" {
  tab = open_sample(changes: [
    :step(2, :set_kind(:wait_until)), done(1, "20:45", "98"), done(2, "21:00", "98"),
  ])
  for control in [
    "Kind of step 3.1",
    "Level for step 3.1",
    "Power for step 3.1",
    "Time for step 3.2",
    "Allow a long wait for step 3.2",
  ] {
    expect tab.is_disabled(control)
  }

  tab.type("Note for step 3.1", "Tapered early.")
  expect tab.has_text(css("#clause-1"), "Tapered early.")
    and not tab.is_disabled("Level for step 3.3")
  (step, is_done) = each(("step 3.2", true), ("step 3.3", false))
  expect tab.is_visible("Move {step}") != is_done
  tab.click("More for {step}")
  expect tab.is_visible("Remove") != is_done
}

test "neither the keys nor a drag put a step above one that's done" {
  set_time_limit(120s)
  tab = open_sample(changes: [done(1, "20:45", "98"), done(2, "21:45", "98")])
  if each(true, false) {
    tab.press_in("Move step 3.4", "space")
    for key in ["up", "up", "up", "space"] { tab.press(key) }
  } else {
    tab.resize(1440, 1400)
    tab.drag("Move step 3.4", "Note for step 3.1")
  }

  expect times(tab)[..4]
    == ["19:00 → 20:45", "20:45 → 21:45", "21:45 → 22:15", "22:15 → 00:01 16 Jan"]
}

test "while a step is done, the start can be typed but not slipped" {
  tab = open_sample(changes: [done(1, "20:45", "98")])
  expect tab.count(css(".slips button:disabled")) == 4
    and tab.has_text(css("#slip-hint"), "Add a rest instead.")
  tab.type("Time", "19:10")
  expect times(tab)[..2] == ["19:10 → 20:45", "20:45 → 21:45"]
}
