#!/usr/bin/env -S python3 -B
"""Checks that the browser doesn't act on the page's shortcuts, which a page test can't see."""
import tempfile

from support import chromium

CTRL, META = 2, 4
# With a Mac's key, Caps Lock and a Russian keyboard too.
SHORTCUTS = [("s", "KeyS", CTRL), ("s", "KeyS", META), ("S", "KeyS", CTRL), ("ы", "KeyS", CTRL)]


def is_left_to_browser(tab, key):
    tab.press(*key)
    return not tab.evaluate("lastKey.defaultPrevented")


def check_keys(tab):
    for key in SHORTCUTS:
        assert not is_left_to_browser(tab, key), f"the browser acts on {key}"
    assert is_left_to_browser(tab, ("c", "KeyC", CTRL))


with tempfile.TemporaryDirectory(ignore_cleanup_errors=True) as profile:
    with chromium.Chromium(profile) as tab:
        tab.call("Page.setDownloadBehavior", behavior="deny")
        tab.open(chromium.serve_site())
        tab.evaluate("addEventListener('keydown', event => window.lastKey = event, true)")
        tab.type("#field-capacity", "120")
        check_keys(tab)

        tab.evaluate("document.querySelector('[aria-label=New]').click()")
        tab.wait_for("document.querySelector('[role=menuitem]')")
        tab.evaluate("document.querySelector('[role=menuitem]').click()")
        tab.wait_for("document.querySelector('dialog:modal')")
        check_keys(tab)
