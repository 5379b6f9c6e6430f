#!/usr/bin/env python3
"""Times the advice and a copy on the largest desk, and stops Keep improving there, in Chromium.

A page test's clock stands still while the page works, so it can't show any of these.
"""
import json
import statistics
import time

from chromium import open_site

# The processor is slowed by this much, so that a supervisor's older computer has time too.
SLOWDOWN = 2


def open_desk(tab, calls, emails, has_cover=False):
    """Everyone holds six chats at once, which is the slowest queue to work out."""
    target = {"percent": 100, "weight": 5}
    line = {"handling": 300, "at_once": 1, "slowdown": 0, "within": 20, "target": target}
    desk = {
        "opens": 0,
        "closes": 24,
        "forecast": [{"on_duty": 100, "calls": calls, "chats": 10, "emails": emails}] * 24,
        "phones": line,
        "chat": {**line, "at_once": 6, "slowdown": 25},
        "email": {"handling": 7200, "at_opening": 0, "within": 24, "target": target},
    }
    if has_cover:
        # These rule out few moves, so nearly all are still scored.
        desk["chat"]["avoids_overloads"] = True
        desk["email"]["minimum"] = 1
        desk["locks"] = [True] + [False] * 23

    plan = [{"phones": 0, "chat": 100, "email": 0}] * 24
    saved = json.dumps({"day": {"desk": desk, "plan": plan}, "saved": []})
    tab.value(f"localStorage.setItem('workbook', {json.dumps(saved)})")
    tab.reload()
    tab.wait_for("#grip-23-lower")


def advice(tab):
    return tab.value("document.querySelector('.suggestion').innerText")


def check_advice_time(tab, has_cover):
    # No one person helps here and no move earns full marks, so every group has to be tried.
    open_desk(tab, calls=9999, emails=9999, has_cover=has_cover)
    tab.value("document.querySelector('#grip-3-lower').focus()")
    seconds = []
    for people in range(1, 6):
        start = time.monotonic()
        tab.call("Input.dispatchKeyEvent", type="keyDown", key="ArrowUp")
        shown = tab.on_phones()
        seconds.append(time.monotonic() - start)
        assert shown[3] == people and "One person isn't enough" in advice(tab), (shown, advice(tab))

    assert tab.value("document.querySelector('.restore-cover button') !== null") == has_cover
    print("with cover," if has_cover else "without cover,", "the advice took", " ".join(f"{each:.2f}s" for each in seconds))
    assert statistics.median(seconds) < 1, "that's over a second"


def check_copy_time(tab):
    open_desk(tab, calls=9999, emails=9999)
    seconds = []
    for people in range(1, 4):
        tab.value("document.querySelector('#grip-0-lower').focus()")
        tab.call("Input.dispatchKeyEvent", type="keyDown", key="ArrowUp")
        tab.value("document.querySelector('.copy-split select').focus()")
        tab.call("Input.dispatchKeyEvent", type="keyDown", key="End", windowsVirtualKeyCode=35)
        tab.wait_for_draw()
        start = time.monotonic()
        tab.value("document.querySelector('.copy-split button').click()")
        shown = tab.on_phones()
        seconds.append(time.monotonic() - start)
        assert shown == [people] * 24, shown

    print("a copy to the whole day took", " ".join(f"{each:.2f}s" for each in seconds))
    assert statistics.median(seconds) < 1, "that's over a second"


def check_stop(tab):
    # Each hour needs a group on the phones, so every move starts the whole search again.
    open_desk(tab, calls=600, emails=0)
    button = ".suggestion button:not(.primary)"
    tab.click(button)
    while tab.on_phones()[2] == 0:
        time.sleep(0.05)

    tab.click(button)
    stopped = tab.on_phones()
    time.sleep(2)
    assert tab.on_phones() == stopped and stopped[-1] == 0, f"it wasn't stopped at {stopped}"
    assert "Keep improving" in advice(tab), advice(tab)


with open_site() as site:
    site.call("Emulation.setCPUThrottlingRate", rate=SLOWDOWN)
    check_advice_time(site, has_cover=False)
    check_advice_time(site, has_cover=True)
    check_copy_time(site)
    check_stop(site)
