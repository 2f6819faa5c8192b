#!/usr/bin/env -S python3 -B
"""Prints plans, and reads their sheets. A page test sees neither the ink nor the breaks."""
import tempfile

from support import chromium, sheets

STAMP = "UNFITTOISSUE"


def printed(tab, is_unfit):
    tab.type("#field-operator", " " if is_unfit else "Eastern Grid Control")
    tab.wait_for(f"document.querySelectorAll('.paper.unfit').length == {int(is_unfit)}")
    return sheets.read(tab.print_on_a4())


def check_marks(pages, is_unfit):
    [signed] = [sheet for sheet in pages if "APPROVEDBY" in sheet]
    assert (STAMP in signed) == is_unfit, f"the sheet for signing is marked wrongly: {signed}"
    marked = [STAMP in sheet for sheet in pages]
    assert marked == [is_unfit] * len(pages), f"unfit: {is_unfit}, but marked: {marked}"


def add_cycles(tab, count):
    for kind in ["discharge_to", "charge_to"] * count:
        tab.evaluate(f"document.querySelector('#add-{kind}').click()")


with tempfile.TemporaryDirectory(ignore_cleanup_errors=True) as profile:
    with chromium.Chromium(profile) as tab:
        tab.open(chromium.serve_site())
        for cycles in [0, 12]:  # The longer plan's notice takes two sheets.
            add_cycles(tab, cycles)
            for scheme in ["light", "dark"]:
                tab.call("Emulation.setEmulatedMedia",
                         features=[{"name": "prefers-color-scheme", "value": scheme}])
                for is_unfit in [False, True]:
                    pages = printed(tab, is_unfit)
                    check_marks(pages, is_unfit)
