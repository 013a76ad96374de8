#!/usr/bin/env python3
"""Pinches the built page in Chromium, since a page test can't see the browser magnify a page.

SITE names the built site's folder.
"""
import contextlib
import json
import sys
import time

sys.dont_write_bytecode = True
from waits import open_tab

JOURNAL = {
    "current": {
        "plan": {"seed": 187, "number": 1, "field": "tall", "edition": "second"},
        "finds": [{"perch": 0, "seen_from": {"across": 300}, "points": 10}],
    }
}


@contextlib.contextmanager
def open_game(is_phone=True):
    """Each game has a browser of its own, since emulated touch may not outlast a change of page."""
    with open_tab() as tab:
        tab.call(
            "Emulation.setDeviceMetricsOverride",
            width=390, height=800, deviceScaleFactor=1, mobile=is_phone,
        )
        tab.call("Emulation.setTouchEmulationEnabled", enabled=True, maxTouchPoints=5)
        tab.call("Page.navigate", url=tab.address + "leaf.svg")
        tab.run(f"localStorage.journal = '{json.dumps(JOURNAL)}'")
        tab.call("Page.navigate", url=tab.address)
        tab.wait_for("2 still hiding")
        yield tab


def touch(tab, kind, points=()):
    fingers = [{"id": i, "x": x, "y": y} for i, (x, y) in enumerate(points)]
    tab.call("Input.dispatchTouchEvent", type=kind, touchPoints=fingers)


def spread(tab, x, y):
    """Spreads two fingers that are either side of a point, from 60 pixels apart to 180."""
    touch(tab, "touchStart", [(x - 30, y), (x + 30, y)])
    for reach in range(40, 100, 10):
        touch(tab, "touchMove", [(x - reach, y), (x + reach, y)])
    touch(tab, "touchEnd")


def scroll_and_spread(tab, x, y):
    """The browser has already taken one finger for scrolling when the other comes down."""
    touch(tab, "touchStart", [(x - 30, y + 40)])
    for down in [20, 0]:
        touch(tab, "touchMove", [(x - 30, y + down)])
    spread(tab, x, y)


def spread_on_trackpad(tab, x, y):
    tab.call(
        "Input.synthesizePinchGesture",
        x=x, y=y, scaleFactor=1.5, relativeSpeed=2000, gestureSourceType="mouse",
    )


def press(tab, words):
    button = f"b => (b.ariaLabel ?? b.innerText) == '{words}'"
    if not tab.run(f"[...document.querySelectorAll('button')].find({button}).click(), true"):
        sys.exit(f"There's no {words!r} to press.")
    time.sleep(0.4)


def expect_whole(tab, after):
    scale = tab.run("new Promise(done => requestAnimationFrame(() => done(visualViewport.scale)))")
    if scale != 1:
        sys.exit(f"After {after}, the page is {scale:.1f} times as large.")


def expect_untouched(tab):
    said = tab.run("document.body.innerText + document.querySelector('.path-map').ariaLabel")
    for words in ["2 still hiding", "Score 10 · finds worth 10", "You are at the start"]:
        if words not in said:
            sys.exit(f"The page should say {words!r}, but says {said!r}.")


def check_dialogs():
    with open_game() as tab:
        for opener, closer, x, y in [
            ("Sketchbook", "Close", 280, 230),
            ("How to search", "Back to the thicket", 200, 330),
        ]:
            press(tab, opener)
            spread(tab, x, y)
            press(tab, closer)
            expect_whole(tab, f"a pinch in {opener!r}")
            expect_untouched(tab)


def check_everywhere(is_phone):
    """The places are on the bars, the controls, the dialogs, and the backdrops round those."""
    pinches = [spread, scroll_and_spread] + ([] if is_phone else [spread_on_trackpad])
    with open_game(is_phone) as tab:
        for opener in [None, "Sketchbook", "Start a new walk", "How to search"]:
            if opener == "How to search":
                press(tab, "Cancel")
                press(tab, "Close")
            if opener:
                press(tab, opener)
            for pinch in pinches:
                for y in [6, 76, 230, 400, 755]:
                    pinch(tab, 195, y)
                    expect_whole(tab, f"{pinch.__name__} at (195, {y}) in {opener or 'the game'!r}")


def check_scrolling():
    with open_game() as tab:
        for opener, part in [("Sketchbook", ".sketches"), ("How to search", ".help")]:
            press(tab, opener)
            touch(tab, "touchStart", [(195, 500)])
            for y in range(480, 380, -20):
                touch(tab, "touchMove", [(195, y)])
            touch(tab, "touchEnd")
            time.sleep(0.3)
            if not tab.run(f"document.querySelector('{part}').scrollTop"):
                sys.exit(f"A finger doesn't scroll {opener!r}.")
            press(tab, "Close" if opener == "Sketchbook" else "Back to the thicket")


def check_restored_zoom():
    """A phone may give a page the magnification that it had before a reload."""
    with open_game() as tab:
        tab.call("Emulation.setPageScaleFactor", pageScaleFactor=2.2)
        expect_whole(tab, "the browser restores its zoom")


if __name__ == "__main__":
    check_dialogs()
    check_everywhere(is_phone=True)
    check_everywhere(is_phone=False)
    check_scrolling()
    check_restored_zoom()
