import test_tabs
import ./page_fixtures { open_sample }

with test_tabs

test "the copied notice stands by itself, and has the latest times" {
  tab = open_sample()
  tab.click("Start 15 min later")
  tab.click("Copy notice")
  expect tab.copied() == """
    Notice to the grid operator: Capacity acceptance test

    To: Eastern Grid Control
    Site: Harrow Fen Storage
    Connection point: Harrow Fen 132 kV
    Reference: HF-COM-014

    During this test, Harrow Fen Storage will draw power from the grid or deliver power to it in these periods, and at no other time.

    Step 3.1: Draw 50 MW from 19:15 GMT on Fri 15 Jan 2027 until 20:34 GMT on Fri 15 Jan 2027 (65.217 MWh).

    Step 3.3: Deliver 50 MW from 21:34 GMT on Fri 15 Jan 2027 until 23:22 GMT on Fri 15 Jan 2027 (90 MWh).

    Step 3.5: Draw 25 MW from 23:52 GMT on Fri 15 Jan 2027 until 01:37 GMT on Sat 16 Jan 2027 (43.478 MWh).

    In all, the site will draw 108.695 MWh at up to 50 MW, and deliver 90 MWh at up to 50 MW.

    Times are by the site's 24-hour clock (Europe/London, UTC+00:00). Power may stop during a period's last minute, once its energy has been reached.

    During the test, contact Maya Okafor on 01632 960 214.
    """
}

type FakePrinter {}

FakePrinter is Printer {
  fn print(self) {}
}

test "Print plan only prints, and Copy notice only copies" with Printer = FakePrinter {} {
  tab = open_sample()
  expect Printer.print.calls.size == 0
  tab.click("Print plan")
  expect Printer.print.calls.size == 1 and tab.copied() is none
  tab.click("Copy notice")
  expect Printer.print.calls.size == 1 and tab.copied() is not none
}

test "a plan whose start has passed can still be issued" with Printer = FakePrinter {} {
  tab = open_sample(changes: [:enter(:start_date, "2020-01-15")])
  expect tab.is_visible("This test's start has passed.")
  tab.click("Print plan")
  tab.click("Copy notice")
  expect Printer.print.calls.size == 1
  expect tab.copied() is some(text) and text.contains("15 Jan 2020") and not text.contains("passed")
}

test "an unfit plan can't be copied or printed until it's fixed" {
  tab = open_sample()
  tab.type("Level for step 3.1", "40")
  expect tab.is_disabled("Copy notice") and tab.is_disabled("Print plan")
  tab.type("Level for step 3.1", "41")
  expect not tab.is_disabled("Copy notice") and not tab.is_disabled("Print plan")
}

test "the copied notice leaves out the optional fields that are blank" {
  tab = open_sample(changes: [:enter(:connection, ""), :enter(:reference, " ")])
  tab.click("Copy notice")
  expect (tab.copied() else "").lines()[2..5]
    == ["To: Eastern Grid Control", "Site: Harrow Fen Storage", ""]
}
