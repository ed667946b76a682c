#!/usr/bin/env python3
"""Checks what the player sees, in screenshots of the built site.

The cloth is compared, thread by thread, with a plain model that shares no code with the page.
"""
import json
import os
import sys
from collections import namedtuple

sys.dont_write_bytecode = True
from browser import open_site

# One-Way Cloth reads differently backward, so no wrong way round looks like the right one.
SKETCH = ["..cccc.", "bbbbbb.", "bbbbbb.", "bb..aaa", "bbbbbb.", "bbbbbb.", "b...bb."]
SIDE = 6
THREADS = "tttttttttttccttt" "cccccccccccttccc" "mmmmmmmmmmmggmmm"
YARNS = {"t": (0x7D, 0x4B, 0x86), "c": (0xF0, 0xE5, 0xCB), "m": (0x5D, 0x7A, 0x38), "g": (0xE3, 0xB2, 0x3C)}
CELLS = {(x, y): letter for y, row in enumerate(SKETCH) for x, letter in enumerate(row) if letter != "."}
TURNS = ["upright", "quarter", "half", "three_quarters"]
WIDE, TALL = (1280, 800), (700, 1100)


class Placement(namedtuple("Placement", "quarters x y")):
    """Turned clockwise about the middle of the cloth's first cell, and then slid."""

    def lay(self, x, y):
        for _ in range(self.quarters):
            x, y = 1 - y, x
        return x + self.x, y + self.y

    def turned_in_frame(self, quarters):
        if quarters == 0:
            return self
        return Placement((self.quarters + 1) % 4, SIDE - 1 - self.y, self.x).turned_in_frame(quarters - 1)


SOLVED = {"a": Placement(0, -3, 2), "b": Placement(0, 0, -1), "c": Placement(0, 0, 2)}


class Table:
    """The page, opened on saved work in which each lettered piece lies as given."""

    def __init__(self, tab, pieces, size=WIDE):
        self.tab, self.pieces, self.is_tall = tab, pieces, size == TALL
        lay = [[{"x": x, "y": y}, {"turn": TURNS[laid.quarters], "shift": {"x": laid.x, "y": laid.y}}]
               for (x, y), letter in CELLS.items() for laid in [pieces[letter]]]
        ledger = {"last_worked": "oneway", "drafts": {"oneway": {"lay": lay, "cuts": []}}, "rugs": {}}
        tab.open("", {"tweed-ledger": json.dumps(ledger)}, ready=".piece", size=size)
        self.settle()
        self.frame = tab.box(".frame")

    def settle(self):
        self.tab.show_moment(5)

    def in_window(self, x, y):
        if self.is_tall:
            x, y = SIDE - y, x
        return self.frame["x"] + x / SIDE * self.frame["width"], self.frame["y"] + y / SIDE * self.frame["height"]

    def colors(self, points):
        return self.tab.colors([self.in_window(*point) for point in points])


def distance(a, b):
    return max(abs(one - other) for one, other in zip(a, b))


def woven(column, row):
    """The color where two threads of the uncut cloth cross, or None where a float ends."""
    if (column + row) % 4 == 3:
        return YARNS[THREADS[column % len(THREADS)]]
    if (column + row) % 4 == 1:
        weft, shade = YARNS[THREADS[row % len(THREADS)]], (0x1A, 0x10, 0x08)
        return [0.76 * light + 0.24 * dark for light, dark in zip(weft, shade)]


def count_wrong_threads(table, margin):
    """Looks at every crossing of every cell, but for so many threads along each of its sides."""
    crossings = [
        (table.pieces[letter].lay((column + 0.5) / 16, (row + 0.5) / 16), woven(column, row))
        for (x, y), letter in CELLS.items()
        for column in range(16 * x + margin, 16 * x + 16 - margin)
        for row in range(16 * y + margin, 16 * y + 16 - margin)
        if woven(column, row)
    ]
    seen = table.colors([point for point, _ in crossings])
    return sum(distance(color, wanted) > 12 for color, (_, wanted) in zip(seen, crossings))


def expect(is_true, complaint):
    if not is_true:
        raise AssertionError(complaint)


def a_piece_shows_its_own_threads_face_up_at_each_turn(tab):
    for size in [WIDE, TALL]:
        for laid in [Placement(0, -9, 0), Placement(1, -3, 0), Placement(2, -3, 6), Placement(3, -9, 6)]:
            wrong = count_wrong_threads(Table(tab, dict.fromkeys("abc", laid), size), margin=2)
            expect(wrong == 0, f"{wrong} crossings are wrong for {laid}, in a window of {size}")


def a_finished_rug_is_the_players_cloth_with_no_seam_in_sight(tab):
    for quarters in range(4):
        table = Table(tab, {letter: laid.turned_in_frame(quarters) for letter, laid in SOLVED.items()})
        wrong = count_wrong_threads(table, margin=0)
        expect(wrong == 0, f"{wrong} crossings are wrong in the {TURNS[quarters]} rug")


CHECKS = [
    a_piece_shows_its_own_threads_face_up_at_each_turn,
    a_finished_rug_is_the_players_cloth_with_no_seam_in_sight,
]


def main():
    failures = 0
    with open_site(os.environ["SITE"]) as tab:
        for check in CHECKS:
            try:
                check(tab)
            except AssertionError as complaint:
                print(f"FAILED: {check.__name__.replace('_', ' ')}: {complaint}")
                failures += 1
    return 1 if failures else 0


if __name__ == "__main__":
    sys.exit(main())
