import test_tabs { css }
import ./draft { Change }
import ./fixtures { done }
import ./page_fixtures { fitness, open_sample, rows }

with test_tabs

test "the notice lists each period of power, with totals that its rows add up to" {
  tab = open_sample()
  expect tab.texts(css("#notice thead th"))
    == ["Step", "Site will", "From", "Until", "Power", "Energy"]
  expect rows(tab) == [
    "3.1 | Draw | 19:00 GMT Fri 15 Jan 2027 | 20:19 GMT Fri 15 Jan 2027 | 50 MW | 65.217 MWh",
    "3.3 | Deliver | 21:19 GMT Fri 15 Jan 2027 | 23:07 GMT Fri 15 Jan 2027 | 50 MW | 90 MWh",
    "3.5 | Draw | 23:37 GMT Fri 15 Jan 2027 | 01:22 GMT Sat 16 Jan 2027 | 25 MW | 43.478 MWh",
  ]
  expect tab.texts(css("#notice p"))[1]
    == "In all, the site will draw 108.695 MWh at up to 50 MW, and deliver 90 MWh at up to 50 MW."
  expect tab.texts(css("#notice dd"))
    == ["Eastern Grid Control", "Harrow Fen Storage", "Harrow Fen 132 kV", "HF-COM-014"]
}

test "the notice follows a slip into the new year" {
  tab = open_sample()
  tab.type("Date", "2027-12-31")
  tab.click("Start 1 h later")
  expect rows(tab)[1..] == [
    "3.3 | Deliver | 22:19 GMT Fri 31 Dec 2027 | 00:07 GMT Sat 1 Jan 2028 | 50 MW | 90 MWh",
    "3.5 | Draw | 00:37 GMT Sat 1 Jan 2028 | 02:22 GMT Sat 1 Jan 2028 | 25 MW | 43.478 MWh",
  ]
}

test "the notice tells the two halves of a repeated hour apart, and warns of it" {
  tab = open_sample(changes: [:enter(:start_date, "2027-10-31"), :enter(:start_time, "00:50")])
  expect rows(tab)[0]
    == "3.1 | Draw | 00:50 BST Sun 31 Oct 2027 | 01:09 GMT Sun 31 Oct 2027 | 50 MW | 65.217 MWh"
  expect tab.texts(css("#notice p"))[2].starts_with(
    "Times are by the site's 24-hour clock (Europe/London, UTC+01:00). The clocks change during the test: from 01:00 GMT on Sun 31 Oct 2027, they are at UTC+00:00."
  )
}

test "a notice that stops at a flagged step says so, and gives no totals" {
  tab = open_sample()
  tab.type("Power for step 3.3", "60")
  expect rows(tab).size == 1 and tab.is_visible(css("#notice .stamp"))
  expect tab.texts(css("#notice p")) == [
    "This notice is incomplete, and must not be sent. It has only the steps that could be timed.",
  ]
}

test "a test that only rests says that no power will flow" {
  tab = open_sample(changes: [:step(1, :remove), :step(3, :remove), :step(5, :remove)])
  expect rows(tab).is_empty()
  expect tab.is_visible("Harrow Fen Storage will neither draw nor deliver power during this test.")
  expect tab.is_visible("In all, the site will draw nothing, and deliver nothing.")
}

test "a long notice has every period" {
  cycle: List<Change> = [:add(:discharge_to), :add(:charge_to)]
  tab = open_sample(changes: List.filled(40, cycle).flat_map(it => it))
  expect rows(tab).size == 83
}

test "no column of the notice is cut off" {
  tab = open_sample()
  for width in [1440, 1100, 1024, 700, 390] {
    tab.resize(width, 900)
    if width == 700 { tab.click(test_tabs.role(:tab, "Preview")) }
    expect not tab.overflows_horizontally(css(".periods"))
  }
}

test "the notice gives only the contact details that were filled in" {
  blank = each("", "\u{A0}", "\u{200B}")
  tab = open_sample(changes: [:enter(:author, blank)])
  expect tab.texts(css("#notice p"))[3..] == ["During the test, call 01632 960 214."]
  tab.type("Phone during the test", blank)
  expect tab.count(css("#notice p")) == 3
  tab.type("Prepared by", " Maya ")
  expect tab.texts(css("#notice p"))[3..] == ["During the test, contact Maya."]
}

test "once a step is done, the notice is a revised one, of the steps that are left" {
  tab = open_sample(changes: [done(1, "20:45", "98")])
  expect tab.texts(css("#notice h2")) == ["5 Revised notice to the grid operator"]
  expect rows(tab) == [
    "3.3 | Deliver | 21:45 GMT Fri 15 Jan 2027 | 23:31 GMT Fri 15 Jan 2027 | 50 MW | 88 MWh",
    "3.5 | Draw | 00:01 GMT Sat 16 Jan 2027 | 01:46 GMT Sat 16 Jan 2027 | 25 MW | 43.478 MWh",
  ]
  clauses = tab.texts(css("#notice p"))
  expect clauses[..2] == [
    "The last step done is step 3.1, which finished at 20:45 GMT on Fri 15 Jan 2027. From then on, this notice replaces any earlier notice of this test. During the rest of this test, Harrow Fen Storage will draw power from the grid or deliver power to it in these periods, and at no other time.",
    "In the rest of this test, the site will draw 43.478 MWh at up to 25 MW, and deliver 88 MWh at up to 50 MW.",
  ]

  tab.click("Copy notice")
  copied = tab.copied() else panic("the plan is fit to issue")
  expect copied.starts_with("Revised notice to the grid operator: Capacity acceptance test")
  expect clauses.all(clause => copied.contains(clause)) and not copied.contains("Step 3.1:")
}

test "a revised notice with only rests left says that no more power will flow" {
  tab = open_sample(changes: [
    done(1, "20:45", "98"), done(2, "21:50", "98"), :step(3, :remove), :step(5, :remove),
  ])
  expect rows(tab).is_empty() and fitness(tab) == "Fit to issue."
  expect tab.texts(css("#notice p"))[0]
    == "The last step done is step 3.2, which finished at 21:50 GMT on Fri 15 Jan 2027. From then on, this notice replaces any earlier notice of this test. No more power will be drawn or delivered for this test."
  expect tab.texts(css("#notice .clause-number")) == ["5.1", "5.2", "5.3"]
  expect tab.texts(css("#notice p"))[1].starts_with("Times are by")
}

test "a revised notice with rows in one direction still has both totals" {
  tab = open_sample(changes: [done(1, "20:45", "98"), :step(5, :remove)])
  expect tab.texts(css("#notice p"))[1]
    == "In the rest of this test, the site will draw nothing, and deliver 88 MWh at up to 50 MW."
}

test "an incomplete revised notice keeps its warning, and replaces nothing" {
  tab = open_sample(changes: [each(done(1, "18:59", "98"), done(1, "20:45", "8"))])
  expect tab.texts(css("#notice h2")) == ["5 Revised notice to the grid operator"]
  expect tab.texts(css("#notice p")) == [
    "This notice is incomplete, and must not be sent. It has only the steps that could be timed.",
  ]
}
