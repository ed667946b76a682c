#!/usr/bin/env python3
"""Checks that nothing done as the page opens costs what a crash had put at risk.

A real crash leaves a gap of a tenth of a second, which crash.py has to race for. Here the crash is
staged and the gap is held open, so that any steps at all can be made in it.
"""
import contextlib
import random
import sys

sys.dont_write_bytecode = True
from checking import expect, run_checks_in_a_tab
from playing import ONE_DARN, SWIPES, Table, cuts, finish_the_darn, open_afresh, takings, visit

# The page opens a database for each read or write, and closes it afterward.
COUNT_IN_USE = """window.in_use = 0
for (const [owner, name, change] of [[IDBFactory.prototype, "open", 1], [IDBDatabase.prototype, "close", -1]]) {
  const plain = owner[name]
  owner[name] = function (...args) { window.in_use += change; return plain.apply(this, args) }
}"""

# Until `is_released` is set, the page can read nothing from these databases.
HOLD = """names => names.forEach(name => {
  indexedDB.open(name).onsuccess = ({ target: { result: database } }) => {
    const stores = [...database.objectStoreNames]
    const store = database.transaction(stores, "readwrite").objectStore(stores[0])
    const keep_busy = () => { if (window.is_released) database.close(); else store.count().onsuccess = keep_busy }
    keep_busy()
  }
})"""

REFUSE = "() => { throw new DOMException('Refused', 'SecurityError') }"
NO_DATABASE = f"IDBFactory.prototype.open = {REFUSE}"
NO_ANSWER = "IDBFactory.prototype.open = () => new EventTarget()"
NO_STORAGE = f"{NO_DATABASE}; Object.defineProperty(window, 'localStorage', {{ get: {REFUSE} }})"


@contextlib.contextmanager
def each_page_running(tab, script):
    added = tab.call("Page.addScriptToEvaluateOnNewDocument", source=script)
    try:
        yield
    finally:
        tab.call("Page.removeScriptToEvaluateOnNewDocument", **added)


def wait_for_the_databases(tab):
    tab.run("""async () => {
      for (let quiet = 0; quiet < 5; quiet = window.in_use ? 0 : quiet + 1) await new Promise(requestAnimationFrame)
    }""")


def cloth(tab):
    return tab.run("() => [...document.querySelectorAll('.piece')].map(it => it.style.transform)"), cuts(tab)


def press(tab, keys):
    for key in keys:
        for event in ["keyDown", "keyUp"]:
            tab.call("Input.dispatchKeyEvent", type=event, key=key)
        tab.draw()


def go_by_the_shelf(tab, remnant):
    tab.click("Remnants")
    tab.wait_for(".shelf")
    tab.run("id => document.querySelector(`.shelf a[href$=${id}]`).click()", remnant)
    tab.draw()


def cut(tab):
    press(tab, "c")
    Table(tab).swipe((-6, 0), (-6, 1))


def carry(tab):
    press(tab, "m")
    Table(tab).swipe((-5.5, 0.5), (-4.5, 0.5))


STEPS = {
    "cut": cut,
    "carry": carry,
    "turn by the keys": lambda tab: press(tab, "m r "),
    "undo": lambda tab: tab.click("Undo"),
    "start over": lambda tab: tab.click("Start over"),
    "go to the Darn": lambda tab: go_by_the_shelf(tab, "darn"),
    "go to The Drawer": lambda tab: go_by_the_shelf(tab, "drawer"),
    "go to About Face": lambda tab: go_by_the_shelf(tab, "about"),
    "reload": lambda tab: visit(tab, tab.run("() => location.search")),
}


def stage_a_crash(tab, has_lost_all):
    """localStorage goes back to how it once was, as in a crash. Gives the work that has to come back."""
    table = open_afresh(tab)
    table.swipe(*SWIPES[0])
    wait_for_the_databases(tab)
    stale = {} if has_lost_all else tab.run("() => ({ ...localStorage })")
    for start, end in SWIPES[1:]:
        table.swipe(start, end)
    work = {"darn": cloth(tab)}
    go_by_the_shelf(tab, "drawer")
    Table(tab).swipe((-7, 0), (-7, 4))
    work["drawer"] = cloth(tab)
    wait_for_the_databases(tab)
    tab.call("Page.navigate", url=tab.address + "icon.svg", until="Page.loadEventFired")
    tab.run("stored => { localStorage.clear(); Object.assign(localStorage, stored) }", stale)
    return work


def expect_no_loss(tab, path, steps, has_lost_all):
    work = stage_a_crash(tab, has_lost_all)
    names = tab.run("async () => (await indexedDB.databases()).map(it => it.name)")
    with each_page_running(tab, f"({HOLD})({names})"):
        visit(tab, path)
        expect(takings(tab).startswith("0 of 20"), "the staged crash put nothing at risk")
        for step in steps:
            STEPS[step](tab)
    tab.run("() => { window.is_released = true }")
    wait_for_the_databases(tab)
    shown = cloth(tab)
    STEPS["reload"](tab)
    expect(cloth(tab) == shown, f"at /{path}, {steps} left work on the table that isn't saved")
    for remnant, wanted in work.items():
        visit(tab, f"?remnant={remnant}")
        expect(cloth(tab) == wanted, f"at /{path}, {steps} lost the work on {remnant}")
    expect(takings(tab) == ONE_DARN, f"at /{path}, {steps} lost the rug")


def no_early_step_costs_work_or_a_rug(tab):
    chance = random.Random(1)
    with each_page_running(tab, COUNT_IN_USE):
        for case, path in enumerate(["", "?remnant=darn", "?remnant=drawer", "?remnant=about"] * 2):
            steps = chance.choices(list(STEPS), k=3) + [chance.choice(["cut", "carry"])]
            expect_no_loss(tab, path, steps, has_lost_all=case >= 4)


def the_game_is_played_whatever_storage_is_refused(tab):
    for script in [NO_STORAGE, NO_ANSWER, NO_DATABASE]:
        open_afresh(tab)
        with each_page_running(tab, script):
            visit(tab, "")
            finish_the_darn(Table(tab))
            tab.wait_for(".ticket")

    # The last of those still had localStorage.
    visit(tab, "", ready=".ticket")


if __name__ == "__main__":
    run_checks_in_a_tab([the_game_is_played_whatever_storage_is_refused, no_early_step_costs_work_or_a_rug])
