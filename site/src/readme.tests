// The example in README.md.
import test_tabs { open_tab }
import ./page_fixtures { finishes, fitness, record_of, times }

with test_tabs

test "the example runs as it's shown" {
  tab = open_tab("/")
  tab.type("Date", "2027-01-15")
  tab.type("Time zone", "Europe/London")
  expect times(tab)[0] == "19:00 → 20:19"

  tab.type("Level for step 3.3", "20")
  tab.click("Add step: Rest")
  expect times(tab)[2] == "21:19 → 22:55" and tab.value("Minutes for step 3.6") == "30"
  expect finishes(tab).last() == "01:14 GMT Sat 16 Jan 2027"

  tab.click("Start 1 h later")
  expect times(tab)[0] == "20:00 → 21:19" and finishes(tab).last() == "02:14 GMT Sat 16 Jan 2027"

  tab.click("Mark done")
  expect record_of(tab, "3.1") == ["2027-01-15", "21:19", "100"]
  tab.type("Finish time for step 3.1", "21:45")
  tab.type("Recorded charge for step 3.1", "98")
  expect finishes(tab).last() == "02:38 GMT Sat 16 Jan 2027" and fitness(tab) == "Fit to issue."

  tab.click("Copy notice")
  expect tab.copied() == """
    Revised notice to the grid operator: Capacity acceptance test

    To: Eastern Grid Control
    Site: Harrow Fen Storage
    Connection point: Harrow Fen 132 kV
    Reference: HF-COM-014

    The last step done is step 3.1, which finished at 21:45 GMT on Fri 15 Jan 2027. From then on, this notice replaces any earlier notice of this test. During the rest of this test, Harrow Fen Storage will draw power from the grid or deliver power to it in these periods, and at no other time.

    Step 3.3: Deliver 50 MW from 22:45 GMT on Fri 15 Jan 2027 until 00:19 GMT on Sat 16 Jan 2027 (78 MWh).

    Step 3.5: Draw 25 MW from 00:49 GMT on Sat 16 Jan 2027 until 02:08 GMT on Sat 16 Jan 2027 (32.609 MWh).

    In the rest of this test, the site will draw 32.609 MWh at up to 25 MW, and deliver 78 MWh at up to 50 MW.

    Times are by the site's 24-hour clock (Europe/London, UTC+00:00). Power may stop during a period's last minute, once its energy has been reached.

    During the test, contact Maya Okafor on 01632 960 214.
    """
}
