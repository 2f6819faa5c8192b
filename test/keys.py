#!/usr/bin/env -S python3 -B
"""Checks that the browser's own Save and Undo never run, which a page test can't see."""
import tempfile

from support import chromium

CTRL, META, SHIFT = 2, 4, 8
# With a Mac's key, Caps Lock and a Russian keyboard too. Each undo is followed by a redo.
SHORTCUTS = [
    ("s", "KeyS", CTRL), ("z", "KeyZ", CTRL), ("Z", "KeyZ", CTRL | SHIFT),
    ("s", "KeyS", META), ("z", "KeyZ", META), ("z", "KeyZ", META | SHIFT),
    ("S", "KeyS", CTRL), ("Z", "KeyZ", CTRL), ("z", "KeyZ", CTRL | SHIFT),
    ("ы", "KeyS", CTRL), ("я", "KeyZ", CTRL), ("Я", "KeyZ", CTRL | SHIFT),
]


def is_left_to_browser(tab, key):
    tab.press(*key)
    return not tab.evaluate("lastKey.defaultPrevented")


def check_keys(tab):
    for key in SHORTCUTS:
        assert not is_left_to_browser(tab, key), f"the browser acts on {key}"
    assert is_left_to_browser(tab, ("c", "KeyC", CTRL))


def check_undo_from_menu(tab):
    """The browser's menus send this command, whatever the keys do."""
    tab.type("#field-losses", "9")
    tab.evaluate("document.querySelector('#add-rest').click()")
    tab.wait_for("document.activeElement.id == 'step-6-amount'")
    tab.call("Input.dispatchKeyEvent", type="rawKeyDown", commands=["undo"])
    assert tab.evaluate("document.querySelector('#field-losses').value") == "9"
    tab.wait_for("document.querySelectorAll('.step').length == 5")


with tempfile.TemporaryDirectory(ignore_cleanup_errors=True) as profile:
    with chromium.Chromium(profile) as tab:
        tab.call("Page.setDownloadBehavior", behavior="deny")
        tab.open(chromium.serve_site())
        tab.evaluate("addEventListener('keydown', event => window.lastKey = event, true)")
        tab.type("#field-capacity", "120")
        check_keys(tab)
        check_undo_from_menu(tab)

        tab.evaluate("document.querySelector('[aria-label=New]').click()")
        tab.wait_for("document.querySelector('[role=menuitem]')")
        tab.evaluate("document.querySelector('[role=menuitem]').click()")
        tab.wait_for("document.querySelector('dialog:modal')")
        check_keys(tab)
