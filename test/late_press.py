#!/usr/bin/env python3
"""A double press counts once, however late a busy page gets its second half.

A page test can't show this, since its presses reach the page as they're made.
"""
import os
import sys
import time

sys.dont_write_bytecode = True
sys.path.insert(0, "test/support")
from chromium import open_page


def press_twice(page, way, first, second=None, gap=0.15):
    """The second press is made `gap` seconds after the first, but arrives a second late."""
    point, at = page.find(first), time.time()
    page.press(way, point, at)
    time.sleep(1)
    page.rest()
    page.press(way, page.find(second) if second else point, at + gap, count=2)
    page.rest()


def expect_entries(page, added, *presses, **options):
    before = page.entries()
    press_twice(page, *presses, **options)
    assert page.entries() == before + added, (presses, options, page.entries() - before)


with open_page(os.environ["SITE"]) as page:
    page.click("Done")
    for way in ["finger", "mouse", "key"]:
        expect_entries(page, 1, way, "Done", gap=0.39)
        expect_entries(page, -1, way, "Undo")

    # The second half of a press on a dialog's button may land on the step behind it.
    page.click("Check wrench A")
    expect_entries(page, 1, "finger", "It passed", "Done")

    # Presses that really are apart both count.
    before = page.entries()
    for _ in range(2):
        page.click("Done")
    assert page.entries() == before + 2

    # So may the second half of a press on the button that opens a dialog.
    expect_entries(page, 0, "mouse", "Check wrench A", "It passed")
    page.click("Cancel")

    page.click("Add a ring")
    rows = "document.querySelectorAll('.pass, .step').length"
    for way, button in [("finger", "Remove pass 1"), ("mouse", "Remove pass 1"),
                        ("finger", "Remove step 3")]:
        before = page.run(rows)
        press_twice(page, way, button)
        assert page.run(rows) == before - 1, (way, button)
