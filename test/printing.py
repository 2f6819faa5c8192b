#!/usr/bin/env -S python3 -B
"""Prints plans, and reads their sheets. A page test sees neither the ink nor the breaks."""
import re
import tempfile

from support import chromium, sheets

STAMP = "UNFITTOISSUE"
WHOLE_STEP = re.compile(r"3\.(\d+)(?:Charge|Discharge|Rest).*?START.*?FINISH.*?CHARGE.*?MWh")
WHOLE_ROW = re.compile(r"3\.(\d+)(?:Draw|Deliver)(?:\d\d:\d\d.*?\d{4}){2}[\d.]+MW[\d.]+MWh")


def printed(tab, is_unfit):
    tab.type("#field-operator", " " if is_unfit else "Eastern Grid Control")
    tab.wait_for(f"document.querySelectorAll('.paper.unfit').length == {int(is_unfit)}")
    return sheets.read(tab.print_on_a4())


def check_marks(pages, is_unfit):
    [signed] = [sheet for sheet in pages if "APPROVEDBY" in sheet]
    assert (STAMP in signed) == is_unfit, f"the sheet for signing is marked wrongly: {signed}"
    marked = [STAMP in sheet for sheet in pages]
    assert marked == [is_unfit] * len(pages), f"unfit: {is_unfit}, but marked: {marked}"


def check_layout(pages, is_unfit, cycles):
    [notice_at] = [i for i, sheet in enumerate(pages) if "5Noticetothegridoperator" in sheet]
    assert "APPROVEDBY" in pages[notice_at - 1], "the notice doesn't begin a sheet"
    for sheet in [pages[0], pages[notice_at]]:
        assert sheet.count(STAMP) == (2 if is_unfit else 0), f"a stamp can't be read: {sheet}"

    # The sample has five steps, of which three use the grid.
    steps = [number for sheet in pages[:notice_at] for number in WHOLE_STEP.findall(sheet)]
    rows = [number for sheet in pages[notice_at:] for number in WHOLE_ROW.findall(sheet)]
    assert steps == [str(n + 1) for n in range(5 + 2 * cycles)], f"a step is cut: {steps}"
    assert rows == [n for n in steps if n not in ["2", "4"]], f"a period is cut: {rows}"


def check_revised(pages, cycles):
    [notice_at] = [i for i, sheet in enumerate(pages) if "5Revisednoticetothegridoperator" in sheet]
    assert "APPROVEDBY" in pages[notice_at - 1], "the notice doesn't begin a sheet"
    assert "replacesanyearliernotice" in pages[notice_at], pages[notice_at]
    whole = "".join(pages)
    assert "3.1DoneCharge" in whole and whole.count("RECORDEDCHARGE") == 1, whole
    assert "future" not in whole, "the bar's warning is printed"
    rows = [number for sheet in pages[notice_at:] for number in WHOLE_ROW.findall(sheet)]
    assert rows == ["3"] + [str(n) for n in range(5, 6 + 2 * cycles)], f"wrong periods: {rows}"


def add_cycles(tab, count):
    for kind in ["discharge_to", "charge_to"] * count:
        tab.evaluate(f"document.querySelector('#add-{kind}').click()")


with tempfile.TemporaryDirectory(ignore_cleanup_errors=True) as profile:
    with chromium.Chromium(profile) as tab:
        tab.open(chromium.serve_site())
        for cycles in [0, 12]:  # The longer plan's notice takes two sheets.
            add_cycles(tab, cycles)
            for scheme in ["light", "dark"]:
                tab.call("Emulation.setEmulatedMedia",
                         features=[{"name": "prefers-color-scheme", "value": scheme}])
                for is_unfit in [False, True]:
                    pages = printed(tab, is_unfit)
                    check_marks(pages, is_unfit)
                    check_layout(pages, is_unfit, cycles)

        tab.evaluate("document.querySelector('.mark-done').click()")
        tab.wait_for("document.querySelector('.time-warning').innerText.includes('future')")
        check_revised(printed(tab, is_unfit=False), cycles)
