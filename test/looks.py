#!/usr/bin/env python3
"""Looks at the built page in Chromium, since a page test can't see a style's opacity or color.

SITE names the built site's folder.
"""
import json
import sys
import time

sys.dont_write_bytecode = True
from waits import open_tab


def open_game(tab, plan, perches):
    """Opens a search in which the insects on these perches are found."""
    finds = [{"perch": perch, "seen_from": {"across": 300}, "points": 10} for perch in perches]
    journal = {"earlier": [], "current": {"plan": plan, "finds": finds}}
    tab.call(
        "Emulation.setDeviceMetricsOverride",
        width=1280, height=800, deviceScaleFactor=1, mobile=False,
    )
    tab.call("Page.navigate", url=tab.address + "leaf.svg")
    tab.run(f"localStorage.journal = '{json.dumps(journal)}'")
    tab.call("Page.navigate", url=tab.address)
    tab.wait_for("still hiding")


def style_of(tab, selector, name):
    return tab.run(f"getComputedStyle(document.querySelector('{selector}')).{name}")


def picture_of(tab, selector):
    """This leaves out the tilted edges, which Chromium smooths anew after a fade."""
    element = f"document.querySelector('{selector}')"
    box = json.loads(tab.run(f"JSON.stringify({element}.getBoundingClientRect())"))
    inset = box["width"] / 8
    clip = {"x": box["x"] + inset, "y": box["y"] + inset, "width": 6 * inset, "height": 6 * inset}
    return tab.call("Page.captureScreenshot", clip={**clip, "scale": 1})["data"]


def check_tracing(tab):
    """The pointer is never over the picture, where it would bring up the tracing too."""
    open_game(tab, {"seed": 128, "number": 1, "field": "wide", "edition": "second"}, [0])
    tab.call("Input.dispatchKeyEvent", type="keyDown", key="b", code="KeyB")
    tab.wait_for("Trace the hidden outlines")
    time.sleep(1)
    if style_of(tab, ".tracing", "opacity") != "0":
        sys.exit("The tracing shows before it's turned on.")
    untraced = picture_of(tab, ".hidden-plate")
    for is_on in [True, False]:
        tab.run("document.querySelector('.sketchbook [role=switch]').click()")
        time.sleep(1)
        is_traced = picture_of(tab, ".hidden-plate") != untraced
        if is_traced != is_on or style_of(tab, ".tracing", "opacity") != str(int(is_on)):
            sys.exit(f"The tracing doesn't follow its switch {'on' if is_on else 'off'}.")


def check_found_colors(tab):
    """This thicket has every species, and all but its last insect are found."""
    open_game(tab, {"seed": 3, "number": 5, "field": "wide", "edition": "second"}, range(5))
    time.sleep(1)
    fills = [style_of(tab, f".tally .silhouette:nth-child({n})", "fill") for n in range(1, 7)]
    if fills != [
        "rgb(255, 172, 99)", "rgb(143, 245, 212)", "rgb(255, 157, 184)", "rgb(255, 208, 77)",
        "rgb(215, 242, 92)", "rgba(251, 246, 223, 0.42)",
    ]:
        sys.exit(f"The top bar's insects have the wrong colors: {fills}")


if __name__ == "__main__":
    with open_tab() as tab:
        check_tracing(tab)
        check_found_colors(tab)
