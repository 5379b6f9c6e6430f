#!/usr/bin/env python3
"""Drags a boundary of the built page with each mouse button, in Chromium.

A page test can only hold the main button, so this sends the others by the DevTools protocol.
"""
from chromium import open_site

FIRST_PHONES = [5, 8, 8, 10, 8, 6, 9, 10, 8, 7, 6, 4]
SWEPT_PHONES = [5, 8, 10, 10, 10, 6, 9, 10, 8, 7, 6, 4]
PERSON_HEIGHT = 16


def expect_phones(tab, expected, when):
    shown = tab.on_phones()
    assert shown == expected, f"{when}, the phones have {shown} and not {expected}"


def check_buttons(tab):
    start = tab.middle("#grip-10-lower")
    raised = {**start, "y": start["y"] - 2 * PERSON_HEIGHT}
    end = {**raised, "x": tab.middle("#grip-12-lower")["x"]}

    # The main button goes last, to show that this same gesture does move the boundary.
    for button, expected in [("right", FIRST_PHONES), ("middle", FIRST_PHONES), ("left", SWEPT_PHONES)]:
        tab.move(start)
        tab.press(button, start)
        tab.move(raised)
        tab.move(end)
        expect_phones(tab, expected, f"while the {button} button is held")
        tab.release(button, end)
        tab.move(start)
        expect_phones(tab, expected, f"after a drag with the {button} button")


with open_site() as site:
    check_buttons(site)
