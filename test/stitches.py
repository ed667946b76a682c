#!/usr/bin/env python3
"""Checks, in screenshots of the built site, that each stitch stands out from the cloth round it."""
import re
import sys

sys.dont_write_bytecode = True
from checking import expect, run_checks_in_a_tab
from playing import neighbors, open_afresh, open_work

# This is what WCAG asks of a mark that has to be made out.
LEAST_CONTRAST = 3


def contrast(a, b):
    def luminance(color):
        red, green, blue = (c / 3294.6 if c <= 10 else ((c / 255 + 0.055) / 1.055) ** 2.4 for c in color)
        return 0.2126 * red + 0.7152 * green + 0.0722 * blue

    darker, lighter = sorted([luminance(a), luminance(b)])
    return (lighter + 0.05) / (darker + 0.05)


def colors_beside(table, seams):
    """For each quarter of each seam, the colors along it, just clear of the dark line of a cut."""
    points = {
        (((x, y), second), quarter): [
            (second[0] + along, second[1] + 0.09) if x == second[0] else (second[0] + 0.09, second[1] + along)
            for step in range(12) for along in [quarter / 4 + 0.07 + step / 100]]
        for (x, y), second in seams for quarter in range(4)}
    seen = iter(table.colors([point for row in points.values() for point in row]))
    return {stitch: [tuple(next(seen)) for _ in row] for stitch, row in points.items()}


def expect_to_stand_out(what, bare, sewn):
    """Whichever of the cloth's colors a stitch is seen against, some part of it contrasts with that."""
    def stands_out(stitch):
        drawn = {color for color, under in zip(sewn[stitch], bare[stitch]) if color != under}
        return all(any(contrast(color, yarn) >= LEAST_CONTRAST for color in drawn) for yarn in set(bare[stitch]))

    lost = [stitch for stitch in bare if not stands_out(stitch)]
    expect(bare and not lost, f"{what}: {len(lost)} of {len(bare)} stitches are lost in the cloth, such as {lost[:1]}")


def the_darns_patch_is_outlined_on_all_four_sides(tab):
    squares = {(x, y) for x in range(5) for y in range(5)}
    hole = {(x, y) for x in [1, 2] for y in [2, 3]}
    lay = {**dict.fromkeys(squares - hole, (0, 0, 0)), **{(x + 4, y): (0, -4, 0) for x, y in hole}}
    table = open_work(tab, "darn", lay)
    seams = [(a, b) for a, b in neighbors(squares) if (a in hole) != (b in hole)]
    bare = colors_beside(table, seams)
    tab.click("Show the seams")
    tab.settle()
    expect_to_stand_out("the darn's patch", bare, colors_beside(table, seams))


def every_cloth_shows_its_stitches(tab):
    """One remnant of each cloth on the shelf is laid over the frame, and cut into single cells."""
    open_afresh(tab)
    tab.click("Remnants")
    tab.wait_for(".shelf a")
    swatches = tab.run("""() => [...document.querySelectorAll('.shelf a path')].map(path =>
      [path.getAttribute('fill'), path.closest('a').search.split('=')[1], path.getAttribute('d')])""")
    for remnant, path in {cloth: (remnant, path) for cloth, remnant, path in swatches}.values():
        lay = {(int(x), int(y)): (0, 0, 0) for x, y in re.findall(r"M(\d+) (\d+)", path)}
        whole = open_work(tab, remnant, lay)
        seams = neighbors({cell for cell in lay if max(cell) < whole.side})
        bare = colors_beside(whole, seams)
        expect_to_stand_out(remnant, bare, colors_beside(open_work(tab, remnant, lay, cuts=seams), seams))


if __name__ == "__main__":
    run_checks_in_a_tab([the_darns_patch_is_outlined_on_all_four_sides, every_cloth_shows_its_stitches])
