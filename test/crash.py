#!/usr/bin/env python3
"""Checks that a finished rug is still there after the browser is killed, however the page is then used."""
import contextlib
import shutil
import sys
import time

sys.dont_write_bytecode = True
from browser import new_profile, open_browser
from checking import expect, run_checks, serve_the_site
from playing import ONE_DARN, SWIPES, WIDE, Table, cuts, open_afresh, takings, visit


@contextlib.contextmanager
def reopened(address, crashed):
    """Starts the browser on a copy of what the crash left."""
    with new_profile() as profile:
        shutil.copytree(crashed, profile, symlinks=True, dirs_exist_ok=True)
        with open_browser(address, profile) as tab:
            tab.call("Emulation.setDeviceMetricsOverride", width=WIDE[0], height=WIDE[1],
                     deviceScaleFactor=1, mobile=False)
            yield tab


def click_as_the_drawer_opens(tab, point, pause, slowed):
    tab.call("Emulation.setCPUThrottlingRate", rate=slowed)
    tab.call("Page.navigate", url=tab.address + "?remnant=drawer")
    end = time.monotonic() + 3

    # A busy machine may take all of that time to draw the table.
    while time.monotonic() < end or not cuts(tab):
        for event in ["mousePressed", "mouseReleased"]:
            tab.call("Input.dispatchMouseEvent", type=event, x=point[0], y=point[1], button="left", clickCount=1)
        time.sleep(pause)
    tab.call("Emulation.setCPUThrottlingRate", rate=1)


def a_rug_outlasts_a_crash_and_clicks_as_the_page_opens(address):
    with new_profile() as crashed:
        with open_browser(address, crashed) as tab:
            point = open_afresh(tab, "?remnant=drawer").in_window(-6, 0.5)
            visit(tab, "")

            # At this pace Chromium has written localStorage to the disk once, and puts off the next time.
            for (start, end), pause in zip(SWIPES, [8, 0, 4]):
                Table(tab).swipe(start, end)
                time.sleep(pause)
            tab.wait_for(".ticket")

        with reopened(address, crashed) as tab:
            visit(tab, "", ready=".ticket")
            tab.click("Remnants")
            tab.wait_for(".shelf .tag.best")

        for pause, slowed in [(0.03, 1), (0.2, 4)]:
            with reopened(address, crashed) as tab:
                click_as_the_drawer_opens(tab, point, pause, slowed)
                for when in ["at first", "after a reload"]:
                    shelf = takings(tab)
                    expect(shelf == ONE_DARN, f"with clicks {pause} s apart, the shelf says {shelf} {when}")
                    expect(cuts(tab), f"The Drawer has no slit {when}")
                    visit(tab, "?remnant=darn", ready=".ticket")
                    visit(tab, "?remnant=drawer")


if __name__ == "__main__":
    run_checks([a_rug_outlasts_a_crash_and_clicks_as_the_page_opens], serve_the_site())
