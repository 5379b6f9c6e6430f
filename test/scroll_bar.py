#!/usr/bin/env python3
"""Makes a move, and has a figure refused, where the page only just needs its scroll bar, in Chromium.

A page test's window has no scroll bars, so it can't show the page shifting when one goes.
"""
from chromium import open_site

CALLS = 2


def cell(row, column):
    return f"td[id$='-{row}-{column}']"


def resize(tab, height):
    # At this width the page is centered, so it would move by half of the bar.
    tab.call("Emulation.setDeviceMetricsOverride", width=1920, height=height, deviceScaleFactor=1, mobile=False)
    tab.wait_for_draw()


def overflow(tab):
    return tab.value("document.documentElement.scrollHeight - innerHeight")


def check_move(tab):
    # The board is saved, so a move away from it lists an unsaved plan, and the move back unlists it.
    resize(tab, 1400)
    tab.click(".saved-plans form button")
    tab.click("[data-hour='10'] .time")
    tab.click(".moves button:nth-of-type(1)")
    resize(tab, 600)
    resize(tab, 600 + overflow(tab) - 5)
    assert overflow(tab) == 5, overflow(tab)

    back = ".moves button:nth-of-type(3)"
    before = tab.middle(back)
    tab.click(back)
    assert overflow(tab) == 0, "the page should fit the window now"
    assert tab.middle(back) == before, f"the button went from {before} to {tab.middle(back)}"


def check_refusal(tab):
    resize(tab, 600)
    tab.click("[role=tab]:last-of-type")

    # Opening at midnight makes the forecast taller than the settings beside it.
    tab.value("""{
      const opens = document.querySelector(".opening-hours select");
      opens.value = "0";
      opens.dispatchEvent(new Event("change", { bubbles: true }));
    }""")
    tab.wait_for_draw()
    resize(tab, 600 + overflow(tab))
    before = tab.middle(cell(3, CALLS))

    tab.click(cell(0, CALLS))
    tab.call("Input.dispatchKeyEvent", type="keyDown", key="x", text="x")
    tab.wait_for_draw()
    tab.call("Input.insertText", text=" lots" * 100)
    tab.click(cell(3, CALLS))
    assert tab.value("document.querySelector('.refusal') !== null")
    assert overflow(tab) == 0, "a refusal shouldn't make the page longer"
    assert tab.middle(cell(3, CALLS)) == before, f"the cell went from {before} to {tab.middle(cell(3, CALLS))}"


with open_site() as site:
    check_move(site)
    check_refusal(site)
