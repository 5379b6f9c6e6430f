#!/usr/bin/env python3
"""Presses a forecast cell just as the page stops needing its scroll bar, in Chromium.

A page test's window has no scroll bars, so it can't show the page shifting when one goes.
"""
from chromium import open_site


def cell(row, column):
    return f"td[id$='-{row}-{column}']"


def resize(tab, height):
    # At this width the page is centered, so it would move by half of the bar.
    tab.call("Emulation.setDeviceMetricsOverride", width=1920, height=height, deviceScaleFactor=1, mobile=False)
    tab.wait_for_draw()


def click(tab, selector):
    point = tab.middle(selector)
    tab.press("left", point)
    tab.wait_for_draw()
    tab.release("left", point)
    tab.wait_for_draw()


def overflow(tab):
    return tab.value("document.documentElement.scrollHeight - innerHeight")


def check_press(tab):
    resize(tab, 600)
    click(tab, "[role=tab]:last-of-type")

    # Opening at midnight makes the forecast taller than the settings beside it.
    tab.value("""{
      const opens = document.querySelector(".opening-hours select");
      opens.value = "0";
      opens.dispatchEvent(new Event("change", { bubbles: true }));
    }""")
    tab.wait_for_draw()

    # A long refusal makes the page taller, until the next change.
    click(tab, cell(0, 0))
    tab.value("""{
      const clipboardData = new DataTransfer();
      clipboardData.setData("text/plain", "noon ".repeat(100));
      document.activeElement.dispatchEvent(new ClipboardEvent("paste", { clipboardData, bubbles: true }));
    }""")
    click(tab, cell(0, 2))
    tab.call("Input.dispatchKeyEvent", type="keyDown", key="7", text="7")
    resize(tab, 600 + overflow(tab) - 5)
    assert overflow(tab) == 5, overflow(tab)

    before = tab.middle(cell(3, 2))
    click(tab, cell(3, 2))
    assert overflow(tab) == 0, "the page should fit the window now"
    assert tab.middle(cell(3, 2)) == before, f"the cell went from {before} to {tab.middle(cell(3, 2))}"


with open_site() as site:
    check_press(site)
