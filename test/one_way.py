"""The remnant One-Way Cloth, and ways to lay the three pieces of its solution."""
from collections import namedtuple

from playing import WIDE, open_work, sketched_cells

CELLS = sketched_cells("..cccc. bbbbbb. bbbbbb. bb..aaa bbbbbb. bbbbbb. b...bb.")
SIDE = 6


class Placement(namedtuple("Placement", "quarters x y")):
    """Turned clockwise about the middle of the cloth's first cell, and then slid."""

    def lay(self, x, y):
        for _ in range(self.quarters):
            x, y = 1 - y, x
        return x + self.x, y + self.y

    def turned_in_frame(self, quarters):
        if quarters == 0:
            return self
        return Placement((self.quarters + 1) % 4, SIDE - 1 - self.y, self.x).turned_in_frame(quarters - 1)


def whole(laid):
    return dict.fromkeys("abc", laid)


AT_HOME = whole(Placement(0, -9, 0))
EACH_WAY_ROUND = [Placement(0, -9, 0), Placement(1, -3, 0), Placement(2, -3, 6), Placement(3, -9, 6)]
SOLVED = {"a": Placement(0, -3, 2), "b": Placement(0, 0, -1), "c": Placement(0, 0, 2)}


def open_pieces(tab, pieces, size=WIDE):
    """Opens the page on saved work in which each lettered piece lies as given."""
    return open_work(tab, "oneway", {cell: pieces[letter] for cell, letter in CELLS.items()}, size=size)
