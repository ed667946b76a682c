#!/usr/bin/env python3
"""Checks that "From here" answers within a second in the built site, where it has most to do."""
import json
import sys

sys.dont_write_bytecode = True
from browser import FIND_CONTROL
from checking import expect, run_checks_in_a_tab

# The Laird's Rug has the longest repeat. The Long Stair is as large, and has the most places to try.
LAIRD = ".ccc.aaaa. .ccccaaaaa ccc..aaaaa ccc..aaab. ccccbaaab. .bbbbbbbb. .bbbbbbbb. .bbbbbbbb."
STAIR = "bb........ bbbb...... bbbbaaaaaa bbbb..aaaa bbbbbbaaaa bbbbbbaaaa bbbbbbbbaa bbbbbbbbaa"
HOME = (-12, 0)

# Each gives the cells that are laid, and their shift.
STARTS = [
    ("laird", LAIRD, [(9, 1), (9, 2)], (-5, 0)),
    ("stair", STAIR, [(0, 0), (1, 0)], (0, 0)),
    ("stair", STAIR, [(0, 0)], (4, 4)),
]

# Whether there's a cut between a cell and the one that's a step to its right or below it.
CUTTINGS = {
    "whole": lambda x, y, is_below: False,
    "in strips": lambda x, y, is_below: is_below,
    "in pairs": lambda x, y, is_below: is_below or x % 2 == 1,
    "in single cells": lambda x, y, is_below: True,
}

TIME_A_PRESS = """async () => {
  const button = (""" + FIND_CONTROL + """)("From here"), start = performance.now()
  button.click()
  while (!document.querySelector(".picked") && performance.now() - start < 5000) {
    await new Promise(requestAnimationFrame)
  }
  return performance.now() - start
}"""


def saved(remnant, sketch, laid, shift, is_cut):
    def point(x, y):
        return {"x": x, "y": y}

    cells = [(x, y) for y, row in enumerate(sketch.split()) for x, letter in enumerate(row) if letter != "."]
    lay = [[point(*cell), {"turn": "upright", "shift": point(*(shift if cell in laid else HOME))}] for cell in cells]
    cuts = [{"first": point(x, y), "second": point(*other)} for x, y in cells
            for other, is_below in [((x + 1, y), False), ((x, y + 1), True)]
            if other in cells and is_cut(x, y, is_below)]
    return json.dumps({"last_worked": remnant, "drafts": {remnant: {"lay": lay, "cuts": cuts}}, "rugs": {}})


def from_here_answers_within_a_second(tab):
    slowest = 0
    for start in STARTS:
        for cutting, is_cut in CUTTINGS.items():
            tab.open("", {"tweed-ledger": saved(*start, is_cut)}, ready=".needed", size=(1280, 800))
            tab.draw()
            taken = tab.run(TIME_A_PRESS)
            print(f"{start[0]}, {len(start[2])} laid and the rest {cutting}: {taken:.0f} ms")
            slowest = max(slowest, taken)
    expect(slowest <= 1000, f"it took {slowest:.0f} ms")


if __name__ == "__main__":
    run_checks_in_a_tab([from_here_answers_within_a_second])
