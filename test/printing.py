#!/usr/bin/env -S python3 -B
"""Prints plans, and reads their sheets. A page test sees neither the ink nor the breaks."""
import tempfile

from support import chromium, sheets

STAMP = "UNFITTOISSUE"


def check_sheet_for_signing(tab):
    tab.type("#field-operator", " ")
    tab.wait_for("document.querySelector('.stamp')")
    [signed] = [sheet for sheet in sheets.read(tab.print_on_a4()) if "APPROVEDBY" in sheet]
    assert STAMP in signed, f"an unfit plan can be signed on a sheet that doesn't say so: {signed}"


with tempfile.TemporaryDirectory(ignore_cleanup_errors=True) as profile:
    with chromium.Chromium(profile) as tab:
        tab.open(chromium.serve_site())
        check_sheet_for_signing(tab)
