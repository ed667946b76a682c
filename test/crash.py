#!/usr/bin/env python3
"""Checks that a finished rug is still there after the browser is killed."""
import os
import sys
import time

sys.dont_write_bytecode = True
from browser import new_profile, open_browser, serve

# In A Plain Darn, these cut off the spare corner, frame the rest, and patch the hole.
SWIPES = [((-4, 2), (-4, 4)), ((-8.5, 0.5), (0.5, 0.5)), ((-3.5, 2.5), (1.5, 2.5))]
SIDE = 5


def finish_the_darn(tab):
    frame = tab.box(".frame")
    for start, end in SWIPES:
        for event, (x, y) in [("mousePressed", start), ("mouseMoved", end), ("mouseReleased", end)]:
            tab.mouse(event, (frame["x"] + x / SIDE * frame["width"], frame["y"] + y / SIDE * frame["height"]))

        # At this pace Chromium has written localStorage to the disk once, and puts off the next time.
        time.sleep(4)
    tab.wait_for(".ticket")


def main():
    address = serve(os.environ["SITE"])
    with new_profile() as profile:
        with open_browser(address, profile) as tab:
            tab.open("", {}, ready=".piece", size=(1280, 800))
            finish_the_darn(tab)
        with open_browser(address, profile) as tab:
            tab.call("Page.navigate", url=address, until="Page.loadEventFired")
            tab.wait_for(".ticket")
            tab.click(".masthead button")
            tab.wait_for(".shelf .tag.best")


if __name__ == "__main__":
    main()
