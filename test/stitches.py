#!/usr/bin/env python3
"""Checks, in screenshots of the built site, that each stitch stands out from the cloth round it."""
import json
import re
import sys

sys.dont_write_bytecode = True
from checking import expect, run_checks_in_a_tab

WINDOW = (1280, 800)

# This is what WCAG asks of a mark that has to be made out.
LEAST_CONTRAST = 3


def contrast(a, b):
    def luminance(color):
        red, green, blue = (c / 3294.6 if c <= 10 else ((c / 255 + 0.055) / 1.055) ** 2.4 for c in color)
        return 0.2126 * red + 0.7152 * green + 0.0722 * blue

    darker, lighter = sorted([luminance(a), luminance(b)])
    return (lighter + 0.05) / (darker + 0.05)


def open_work(tab, remnant, shifts, cuts=()):
    """Each cell lies upright, slid by its shift. A cut is the two cells that it parts."""
    def cell(pair):
        return {"x": pair[0], "y": pair[1]}

    draft = {"lay": [[cell(at), {"turn": "upright", "shift": cell(shift)}] for at, shift in shifts.items()],
             "cuts": [{"first": cell(first), "second": cell(second)} for first, second in cuts]}
    ledger = {"last_worked": remnant, "drafts": {remnant: draft}, "rugs": {}}
    tab.open("", {"tweed-ledger": json.dumps(ledger)}, ready=".piece", size=WINDOW)


def frame_side(tab):
    return int(tab.run("() => document.querySelector('.frame').getAttribute('width')"))


def colors_beside(tab, seams):
    """For each quarter of each seam, the colors along it, just clear of the dark line of a cut."""
    tab.show_moment(5)
    frame, side = tab.box(".frame"), frame_side(tab)
    points = {
        (((x, y), second), quarter): [
            (second[0] + along, second[1] + 0.09) if x == second[0] else (second[0] + 0.09, second[1] + along)
            for step in range(12) for along in [quarter / 4 + 0.07 + step / 100]]
        for (x, y), second in seams for quarter in range(4)}
    scale = frame["width"] / side
    seen = iter(tab.colors([(frame["x"] + x * scale, frame["y"] + y * scale) for row in points.values() for x, y in row]))
    return {stitch: [tuple(next(seen)) for _ in row] for stitch, row in points.items()}


def expect_to_stand_out(what, bare, sewn):
    """Whichever of the cloth's colors a stitch is seen against, some part of it contrasts with that."""
    def stands_out(stitch):
        drawn = {color for color, under in zip(sewn[stitch], bare[stitch]) if color != under}
        return all(any(contrast(color, yarn) >= LEAST_CONTRAST for color in drawn) for yarn in set(bare[stitch]))

    lost = [stitch for stitch in bare if not stands_out(stitch)]
    expect(bare and not lost, f"{what}: {len(lost)} of {len(bare)} stitches are lost in the cloth, such as {lost[:1]}")


def neighbors(squares):
    return [((x, y), other) for x, y in squares for other in [(x + 1, y), (x, y + 1)] if other in squares]


def the_darns_patch_is_outlined_on_all_four_sides(tab):
    squares = {(x, y) for x in range(5) for y in range(5)}
    hole = {(x, y) for x in [1, 2] for y in [2, 3]}
    open_work(tab, "darn", {**dict.fromkeys(squares - hole, (0, 0)), **{(x + 4, y): (-4, 0) for x, y in hole}})
    seams = [(a, b) for a, b in neighbors(squares) if (a in hole) != (b in hole)]
    bare = colors_beside(tab, seams)
    tab.click("Show the seams")
    expect_to_stand_out("the darn's patch", bare, colors_beside(tab, seams))


def every_cloth_shows_its_stitches(tab):
    """One remnant of each cloth on the shelf is laid over the frame, and cut into single cells."""
    tab.open("", {}, ready=".piece", size=WINDOW)
    tab.click("Remnants")
    tab.wait_for(".shelf a")
    swatches = tab.run("""() => [...document.querySelectorAll('.shelf a path')].map(path =>
      [path.getAttribute('fill'), path.closest('a').search.split('=')[1], path.getAttribute('d')])""")
    for remnant, path in {cloth: (remnant, path) for cloth, remnant, path in swatches}.values():
        shifts = {(int(x), int(y)): (0, 0) for x, y in re.findall(r"M(\d+) (\d+)", path)}
        open_work(tab, remnant, shifts)
        side = frame_side(tab)
        seams = neighbors({cell for cell in shifts if max(cell) < side})
        bare = colors_beside(tab, seams)
        open_work(tab, remnant, shifts, cuts=seams)
        expect_to_stand_out(remnant, bare, colors_beside(tab, seams))


if __name__ == "__main__":
    run_checks_in_a_tab([the_darns_patch_is_outlined_on_all_four_sides, every_cloth_shows_its_stitches])
