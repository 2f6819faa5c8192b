import test_tabs { BrowserTab, css }
import ./fixtures { done }
import ./page_fixtures { open_sample }

with test_tabs

fn bar(tab: BrowserTab, band: Str) -> List<Text?> {
  ["x", "width", "y", "height"].map(name => tab.attribute(css(".plot {band} rect"), name))
}

// The sample takes 382 minutes. It discharges from minute 139 to 247, and last charges from 277.
test "the chart draws each step's charge and power to scale" {
  tab = open_sample()
  expect tab.texts(css(".band-number")) == ["3.1", "3.2", "3.3", "3.4", "3.5"]
  expect tab.count(css(".plot rect")) == 3
  expect tab.attribute(css(".plot .kind-discharge polyline"), "points") == "363,0 646,900"
  expect bar(tab, ".kind-discharge") == ["36.3%", "28.3%", "152", "26"]
  expect tab.attribute(css(".plot g:last-of-type polyline"), "points") == "725,900 1000,500"
  expect bar(tab, "g:last-of-type") == ["72.5%", "27.5%", "178", "13"]
}

test "the scales are labeled where the lines and bars reach" {
  tab = open_sample()
  for (label, y) in [("100%", "24"), ("0%", "134"), ("Deliver", "156"), ("Draw", "208")] {
    expect tab.attribute(css(".scale", text: label), "y") == y
  }
}

test "the axis marks round times, and names the day at midnight" {
  tab = open_sample(changes: [:slip(15)])
  expect tab.texts(css(".tick")).join(" ") == "20:00 15 Jan 21:00 22:00 23:00 00:00 16 Jan 01:00"
  expect tab.attribute(css(".tick", text: "00:00"), "x") == "74.6%"  // That's minute 285.
}

test "a test of several weeks is marked in days" {
  tab = open_sample(changes: [:step(2, :enter(:minutes, "43200"))])
  expect tab.texts(css(".tick.day"))
    == ["16 Jan", "21 Jan", "26 Jan", "31 Jan", "5 Feb", "10 Feb", "15 Feb"]
}

test "a chart that has no length is still drawn, and says where it stops" {
  tab = open_sample(changes: [
    :step(1, :set_kind(:wait_until)),
    :step(1, :enter(:until, "19:00")),
    :step(2, :enter(:minutes, "")),
  ])
  expect tab.has_text(css("figcaption"), "It stops at the first flagged step.")
}

test "a minute's pulse in a long test still has a bar" {
  tab = open_sample(changes: [
    :step(2, :enter(:minutes, "4320")),
    :step(3, :set_kind(:discharge_for)),
    :step(3, :enter(:minutes, "1")),
    :step(5, :remove),
  ])
  expect bar(tab, ".kind-discharge")[1] == "0.3%"
}

test "every period has a bar that can be seen, however short or weak it is" {
  tab = open_sample(changes: [
    :step(2, :enter(:minutes, each("1", "525600"))),
    :step(3, :set_kind(:discharge_for)),
    :step(3, :enter(:minutes, each("1", "120"))),
    :step(3, :enter(:power, each("0.001", "50"))),
    :step(5, :remove),
  ])
  [_, some(width), _, some(height)] = bar(tab, ".kind-discharge") else panic("a bar has a size")
  expect (width.replace("%", "").to_float() else 0.0) >= 0.3 and height != "0"
}

// The first 105 of its 406 minutes are done.
test "the done part is shaded, with its recorded charge and no power" {
  expect open_sample().count(css(".done-part")) == 0
  tab = open_sample(changes: [done(1, "20:45", "98")])
  expect bar(tab, ".done-part")[..2] == ["0", "25.8%"]
    and tab.texts(css(".done-part text")) == ["Done"]
  expect tab.attribute(css(".plot .done polyline"), "points") == "0,600 258,20"
  expect tab.count(css(".plot .done rect")) == 0
    and tab.count(css(".plot g:not(.done-part) > rect")) == 2
  expect tab.has_text(css("figcaption"), "The part marked Done joins the recorded charges")
}

test "a done part is marked however short it is, since the caption refers to its mark" {
  tab = open_sample(changes: [done(1, each("19:00", "19:05"), "98")])
  expect tab.texts(css(".done-part text")) == ["Done"]
}
