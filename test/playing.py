"""Steps and questions that the scripts share. Places are in the table's own coordinates."""
import json

# In A Plain Darn, these cut off the spare corner, frame the rest, and patch the hole.
SWIPES = [((-4, 2), (-4, 4)), ((-8.5, 0.5), (0.5, 0.5)), ((-3.5, 2.5), (1.5, 2.5))]
WIDE, TALL = (1280, 800), (700, 1100)
TURNS = ["upright", "quarter", "half", "three_quarters"]
ONE_DARN = "1 of 20 rugs made · £75 earned of £2,538"


class Table:
    """The table, where it is in the window now.

    It's measured once, by the frame's box, and not by the page's own transform. So a check fails if
    the page then moves the table, or if it draws it mirrored or turned the wrong way.
    """

    def __init__(self, tab):
        self.tab, self.frame = tab, tab.box(".frame")
        self.side = int(tab.run("() => document.querySelector('.frame').getAttribute('width')"))
        self.is_tall = tab.run("() => innerHeight > innerWidth")

    def in_window(self, x, y):
        if self.is_tall:
            x, y = self.side - y, x
        return (self.frame["x"] + x / self.side * self.frame["width"],
                self.frame["y"] + y / self.side * self.frame["height"])

    def colors(self, points):
        return self.tab.colors([self.in_window(*point) for point in points])

    def mouse(self, event, x, y):
        self.tab.mouse(event, self.in_window(x, y))

    def swipe(self, start, end):
        self.mouse("mousePressed", *start)
        self.mouse("mouseMoved", *end)
        self.mouse("mouseReleased", *end)


def open_afresh(tab, path=""):
    tab.open(path, {}, ready=".piece", size=WIDE)
    return Table(tab)


def open_work(tab, remnant, lay, cuts=(), size=WIDE):
    """Opens the page on a save of just this work.

    `lay` gives each cell its quarter turns and its slide, as (quarters, x, y). A cut is the two cells
    that it parts.
    """
    def point(x, y):
        return {"x": x, "y": y}

    draft = {"lay": [[point(*cell), {"turn": TURNS[quarters], "shift": point(x, y)}]
                     for cell, (quarters, x, y) in lay.items()],
             "cuts": [{"first": point(*first), "second": point(*second)} for first, second in cuts]}
    ledger = {"last_worked": remnant, "drafts": {remnant: draft}, "rugs": {}}
    tab.open("", {"tweed-ledger": json.dumps(ledger)}, ready=".piece", size=size)
    tab.settle()
    return Table(tab)


def sketched_cells(sketch):
    """The letter of each cell, in rows that have spaces between them. A dot is no cell."""
    return {(x, y): letter for y, row in enumerate(sketch.split()) for x, letter in enumerate(row) if letter != "."}


def neighbors(cells):
    """Each cell with the one to its right, and with the one below it."""
    return [((x, y), other) for x, y in cells for other in [(x + 1, y), (x, y + 1)] if other in cells]


def finish_the_darn(table):
    for start, end in SWIPES:
        table.swipe(start, end)


def visit(tab, path, ready=".piece"):
    tab.call("Page.navigate", url=tab.address + path, until="Page.loadEventFired")
    tab.wait_for(ready)


def takings(tab):
    tab.click("Remnants")
    tab.wait_for("#takings")
    totals = tab.run("() => document.querySelector('#takings').textContent")
    tab.click("Close")
    return totals


def cuts(tab):
    return tab.run("() => [...document.querySelectorAll('.cuts')].map(it => it.getAttribute('d')).join('')")
