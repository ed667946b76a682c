#!/usr/bin/env python3
"""Checks that "From here" answers within a second in the built site, where it has most to do."""
import sys

sys.dont_write_bytecode = True
from browser import FIND_CONTROL
from checking import expect, run_checks_in_a_tab
from playing import neighbors, open_work, sketched_cells

# The Laird's Rug has the longest repeat. The Long Stair is as large, and has the most places to try.
LAIRD = ".ccc.aaaa. .ccccaaaaa ccc..aaaaa ccc..aaab. ccccbaaab. .bbbbbbbb. .bbbbbbbb. .bbbbbbbb."
STAIR = "bb........ bbbb...... bbbbaaaaaa bbbb..aaaa bbbbbbaaaa bbbbbbaaaa bbbbbbbbaa bbbbbbbbaa"
HOME = (-12, 0)

# Each gives the cells that are laid, and their shift.
STARTS = [
    ("laird", LAIRD, [(9, 1), (9, 2)], (-5, 0)),
    ("stair", STAIR, [(0, 0), (1, 0)], (0, 0)),
    ("stair", STAIR, [(0, 0)], (4, 4)),
]

# Whether there's a cut between a cell and the one that's a step to its right or below it.
CUTTINGS = {
    "whole": lambda x, y, is_below: False,
    "in strips": lambda x, y, is_below: is_below,
    "in pairs": lambda x, y, is_below: is_below or x % 2 == 1,
    "in single cells": lambda x, y, is_below: True,
}

TIME_A_PRESS = """async () => {
  const button = (""" + FIND_CONTROL + """)("From here"), start = performance.now()
  button.click()
  while (!document.querySelector(".picked") && performance.now() - start < 5000) {
    await new Promise(requestAnimationFrame)
  }
  return performance.now() - start
}"""


def open_start(tab, remnant, sketch, laid, shift, is_cut):
    cells = sketched_cells(sketch)
    lay = {cell: (0, *(shift if cell in laid else HOME)) for cell in cells}
    open_work(tab, remnant, lay, cuts=[((x, y), other) for (x, y), other in neighbors(cells) if is_cut(x, y, other[1] > y)])
    tab.wait_for(".needed")


def from_here_answers_within_a_second(tab):
    slowest = 0
    for start in STARTS:
        for cutting, is_cut in CUTTINGS.items():
            open_start(tab, *start, is_cut)
            taken = tab.run(TIME_A_PRESS)
            print(f"{start[0]}, {len(start[2])} laid and the rest {cutting}: {taken:.0f} ms")
            slowest = max(slowest, taken)
    expect(slowest <= 1000, f"it took {slowest:.0f} ms")


if __name__ == "__main__":
    run_checks_in_a_tab([from_here_answers_within_a_second])
