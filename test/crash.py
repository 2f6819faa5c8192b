#!/usr/bin/env -S python3 -B
"""Kills the browser soon after some typing, and looks for that typing when it starts again."""
import tempfile
import time

from support import chromium

address = chromium.serve_site()
with tempfile.TemporaryDirectory(ignore_cleanup_errors=True) as profile:
    with chromium.Chromium(profile) as tab:
        tab.open(address)
        # Chromium writes a page's first save to disk after five seconds, and its next in a minute.
        for name in ["Kestrel", "Kestrel Moor"]:
            tab.type("#field-site_name", name)
            time.sleep(7)

    with chromium.Chromium(profile) as tab:
        tab.open(address)
        tab.wait_for("document.querySelector('#field-site_name').value == 'Kestrel Moor'")
