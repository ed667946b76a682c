#!/usr/bin/env python3
"""Checks what the player sees, in screenshots of the built site.

The cloth is compared, thread by thread, with a plain model that shares no code with the page.
"""
import random
import sys

sys.dont_write_bytecode = True
from checking import expect, run_checks_in_a_tab
from one_way import AT_HOME, CELLS, EACH_WAY_ROUND, SIDE, SOLVED, Placement, open_pieces, whole
from playing import TALL, TURNS, WIDE

# One-Way Cloth reads differently backward, so no wrong way round looks like the right one.
THREADS = "tttttttttttccttt" "cccccccccccttccc" "mmmmmmmmmmmggmmm"
YARNS = {"t": (0x7D, 0x4B, 0x86), "c": (0xF0, 0xE5, 0xCB), "m": (0x5D, 0x7A, 0x38), "g": (0xE3, 0xB2, 0x3C)}

STITCHES, RED, BLUE = (0xFF, 0xFB, 0xE8), (0xFF, 0x6B, 0x5E), (0x6F, 0xE0, 0xFF)
TRACE, MAT, CHALK = (0xFF, 0xFF, 0xFF), (0x1D, 0x28, 0x26), (0xFF, 0xC4, 0xEC)
FRAME, TAG = (0xF3, 0xEC, 0xD9), (0xEC, 0xD7, 0xA7)


def level(y, start, end):
    return {((x, y), (x + 1, y)) for x in range(start, end)}


def upright(x, start, end):
    return {((x, y), (x, y + 1)) for y in range(start, end)}


SQUARES = {(x, y) for x in range(SIDE) for y in range(SIDE)}
LINES = {line for at in range(1, SIDE) for line in level(at, 0, SIDE) | upright(at, 0, SIDE)}
ROUND_A = level(5, 1, 4) | upright(1, 5, 6) | upright(4, 5, 6)
ROUND_C = level(2, 2, 6) | level(3, 2, 6) | upright(2, 2, 3)


def is_near(a, b, within=12):
    return all(abs(one - other) <= within for one, other in zip(a, b))


def woven(column, row):
    """The color where two threads of the uncut cloth cross, or None where a float ends."""
    if (column + row) % 4 == 3:
        return YARNS[THREADS[column % len(THREADS)]]
    if (column + row) % 4 == 1:
        weft, shade = YARNS[THREADS[row % len(THREADS)]], (0x1A, 0x10, 0x08)
        return [0.76 * light + 0.24 * dark for light, dark in zip(weft, shade)]


def crossings(pieces, margin, letters="abc"):
    """Each crossing's place and color, but for so many threads along each side of its cell."""
    return [
        (pieces[letter].lay((column + 0.5) / 16, (row + 0.5) / 16), woven(column, row))
        for (x, y), letter in CELLS.items() if letter in letters
        for column in range(16 * x + margin, 16 * x + 16 - margin)
        for row in range(16 * y + margin, 16 * y + 16 - margin)
        if woven(column, row)
    ]


def count_wrong_threads(table, pieces, margin):
    woven_here = crossings(pieces, margin)
    seen = table.colors([point for point, _ in woven_here])
    return sum(not is_near(color, wanted) for color, (_, wanted) in zip(seen, woven_here))


def count_wrong_tassels(table, pieces):
    """Every other upright thread runs on past the top and the bottom of the rug."""
    laid, threads = pieces["b"], range(1, 16 * SIDE, 2)
    numbers = [16 * laid.x + 15 - at if laid.quarters in (1, 2) else at - 16 * laid.x for at in threads]
    wanted = [YARNS[THREADS[number % len(THREADS)]] for number in numbers]
    seen = table.colors([(at / 16, y) for y in [-0.1, SIDE + 0.1] for at in threads])
    return sum(not is_near(color, yarn) for color, yarn in zip(seen, wanted * 2))


def showing(table, color, lines):
    """Those of the lines that have this color somewhere along their middles."""
    lines, steps = sorted(lines), [0.2 + step / 100 for step in range(61)]
    seen = table.colors([(ax + (bx - ax) * t, ay + (by - ay) * t) for (ax, ay), (bx, by) in lines for t in steps])
    return {lines[at // len(steps)] for at, found in enumerate(seen) if is_near(found, color)}


def expect_lines(table, what, color, wanted, among=LINES):
    seen = showing(table, color, among)
    expect(seen == wanted, f"{what}: not seen on {sorted(wanted - seen)}, and wrongly seen on {sorted(seen - wanted)}")


def a_piece_shows_its_own_threads_face_up_at_each_turn(tab):
    for size in [WIDE, TALL]:
        for laid in EACH_WAY_ROUND:
            wrong = count_wrong_threads(open_pieces(tab, whole(laid), size), whole(laid), margin=2)
            expect(wrong == 0, f"{wrong} crossings are wrong for {laid}, in a window of {size}")


def a_finished_rug_is_the_players_cloth_with_no_seam_in_sight(tab):
    for quarters in range(4):
        rug = {letter: laid.turned_in_frame(quarters) for letter, laid in SOLVED.items()}
        table = open_pieces(tab, rug)
        wrong = count_wrong_threads(table, rug, margin=0)
        expect(wrong == 0, f"{wrong} crossings are wrong in the {TURNS[quarters]} rug")
        expect(count_wrong_tassels(table, rug) == 0, f"the {TURNS[quarters]} rug hasn't its own fringe")


def each_seam_shows_its_own_mark(tab):
    # One patch is right, and the other has had a half turn.
    table = open_pieces(tab, {**SOLVED, "c": Placement(2, 7, 2)})
    expect_lines(table, "stitches", STITCHES, ROUND_A)
    expect_lines(table, "red zigzags", RED, ROUND_C)
    expect_lines(table, "blue dots", BLUE, set())

    # Now it stands on end, with one cell in the gap and three on top of the large piece.
    table = open_pieces(tab, {**SOLVED, "c": Placement(1, 2, -1)})
    expect_lines(table, "stitches", STITCHES, ROUND_A - level(5, 2, 3))
    expect_lines(table, "blue dots", BLUE, upright(2, 2, 3))
    middles = {(x, y): ((x, y + 0.375), (x + 1, y + 0.375)) for x, y in SQUARES}
    doubled = {middles[2, y] for y in [1, 3, 4]}
    expect_lines(table, "hatching", RED, doubled, among=middles.values())


def the_seams_fade_once_the_last_piece_is_let_go(tab):
    table = open_pieces(tab, {**SOLVED, "a": Placement(0, -9, 2)})
    table.mouse("mousePressed", -4.5, 5.5)
    table.mouse("mouseMoved", 1.5, 5.5)
    tab.settle()
    expect_lines(table, "stitches while it's held", STITCHES, ROUND_A | ROUND_C)

    table.mouse("mouseReleased", 1.5, 5.5)
    tab.show_moment(0.3)
    expect_lines(table, "stitches as it's let go", STITCHES, ROUND_A | ROUND_C)
    tab.show_moment(1.1)
    expect_lines(table, "stitches at full strength partway", STITCHES, set())
    expect(count_wrong_threads(table, SOLVED, margin=0) > 0, "the seams vanished, and didn't fade")
    tab.show_moment(2.5)
    expect(count_wrong_threads(table, SOLVED, margin=0) == 0, "the seams are still in sight")
    expect(count_wrong_tassels(table, SOLVED) == 0, "the fringe isn't in sight")
    tag = tab.box(".ticket .price")
    expect(is_near(tab.colors([(tag["x"] - 30, tag["y"] + 30)])[0], TAG, within=20), "the price tag isn't in sight")

    tab.click("Show the seams")
    tab.settle()
    expect_lines(table, "stitches that were asked for", STITCHES, ROUND_A | ROUND_C)


def an_unpicked_rug_shows_its_stitches_until_it_is_sewn_up(tab):
    table = open_pieces(tab, SOLVED)
    tab.click("Unpick")
    tab.settle()
    expect_lines(table, "stitches of the unpicked rug", STITCHES, ROUND_A | ROUND_C)
    tab.click("Sew it up")
    tab.settle()
    expect(count_wrong_threads(table, SOLVED, margin=0) == 0, "the seams are still in sight")


def the_frame_is_chalked_on_the_mat(tab):
    sides = level(0, 0, SIDE) | level(SIDE, 0, SIDE) | upright(0, 0, SIDE) | upright(SIDE, 0, SIDE)
    expect_lines(open_pieces(tab, AT_HOME), "the frame", FRAME, sides, sides | LINES)


def a_cut_is_seen_as_it_is_chalked_traced_and_made(tab):
    table = open_pieces(tab, AT_HOME)
    cut, untouched = upright(-7, 1, 2), upright(-5, 5, 6)
    joins = level(3, -5, -3) | level(4, -5, -3) | level(1, -7, -3)
    among = joins | cut | untouched
    for label in ["Hint", "Next hint"]:
        tab.click(label)
    expect_lines(table, "chalk", CHALK, joins, among)
    table.mouse("mousePressed", -7, 1)
    table.mouse("mouseMoved", -7, 2)
    expect_lines(table, "the trace", TRACE, cut, among)
    table.mouse("mouseReleased", -7, 2)
    expect_lines(table, "the cut", MAT, cut, among)


def a_bare_square_faintly_shows_the_threads_of_the_finished_rug(tab):
    for quarters, size in enumerate([WIDE, WIDE, WIDE, TALL]):
        rug = {letter: laid.turned_in_frame(quarters) for letter, laid in SOLVED.items()}
        needed = crossings(rug, margin=3, letters="bc")
        points = [point for point, _ in needed]
        ground = open_pieces(tab, AT_HOME, size).colors(points)
        seen = open_pieces(tab, {**AT_HOME, "a": rug["a"]}, size).colors(points)
        wrong = sum(not is_near(color, [0.3 * a + 0.7 * b for a, b in zip(yarn, under)], within=5)
                    for color, (_, yarn), under in zip(seen, needed, ground))
        expect(wrong == 0, f"{wrong} crossings are wrong round a patch that's {TURNS[quarters]}")


def from_here_is_seen_to_chalk_a_cut_on_the_frames_own_line(tab):
    # The last patch is still joined to the large piece, and hangs over the top of the frame.
    table = open_pieces(tab, {**SOLVED, "c": SOLVED["b"]})
    tab.click("From here")
    tab.settle()
    piece = level(-1, 2, 6) | level(0, 2, 6) | upright(2, -1, 0) | upright(6, -1, 0)
    place = ROUND_C | upright(6, 2, 3)
    expect_lines(table, "chalk", CHALK, piece | place, among=piece | place | LINES | level(0, 0, SIDE))
    expect_lines(table, "the frame", FRAME, set(), among=level(0, 2, 6))


def hint_is_seen_to_chalk_that_cut_too(tab):
    table = open_pieces(tab, {**SOLVED, "c": SOLVED["b"]})
    for label in ["Hint", "Next hint"]:
        tab.click(label)
    tab.settle()
    expect_lines(table, "chalk", CHALK, level(0, 2, 6), among=level(0, 0, SIDE))
    expect_lines(table, "the frame", FRAME, set(), among=level(0, 2, 6))


def the_cloth_lies_still_as_a_piece_comes_free(tab):
    table = open_pieces(tab, AT_HOME)
    table.swipe((-9, 2), (-2, 2))
    tab.show_moment(0)
    wrong = count_wrong_threads(table, AT_HOME, margin=2)
    expect(wrong == 0, f"{wrong} crossings have jumped")


def no_cut_mend_undo_or_redo_is_seen_to_move_the_cloth(tab):
    def expect_still(what, is_whole):
        boxes = "() => [...document.querySelectorAll('.cloth')].map(it => it.getBoundingClientRect().toJSON())"
        tab.show_moment(0)
        at_once = tab.run(boxes)
        tab.settle()
        expect((len(at_once) == 1) == is_whole, f"{what} along {line} did nothing to {laid}")
        expect(at_once == tab.run(boxes), f"{what} along {line} jogged {laid}")

    chance = random.Random(1)
    for laid in EACH_WAY_ROUND:
        x, y = chance.randint(-8, -4), chance.randint(1, 6)
        for line in [((x, 0), (x, 7)), ((-9, y), (-2, y))]:
            table = open_pieces(tab, whole(laid))
            table.swipe(*line)
            expect_still("a cut", is_whole=False)
            tab.click("Undo")
            expect_still("an undo", is_whole=True)
            tab.click("Redo")
            expect_still("a redo", is_whole=False)
            tab.click("Mend")
            table.swipe(*line)
            expect_still("a mend", is_whole=True)


def whatever_the_tab_key_reaches_shows_that_it_has_the_focus(tab):
    open_pieces(tab, AT_HOME)
    focused = """() => [document.activeElement].filter(it => it != document.body)
      .map(it => [it.id || it.textContent, it.getBoundingClientRect().toJSON()])"""
    is_marked = {}
    for _ in range(10):
        before = [(name, box, tab.picture(box, margin=4)) for name, box in tab.run(focused)]
        tab.press_tab()
        tab.settle()
        for name, box, picture in before:
            is_marked[name] = tab.picture(box, margin=4) != picture
    expect("table" in is_marked and all(is_marked.values()), f"which are marked: {is_marked}")


CHECKS = [
    a_piece_shows_its_own_threads_face_up_at_each_turn,
    a_finished_rug_is_the_players_cloth_with_no_seam_in_sight,
    each_seam_shows_its_own_mark,
    the_seams_fade_once_the_last_piece_is_let_go,
    an_unpicked_rug_shows_its_stitches_until_it_is_sewn_up,
    the_frame_is_chalked_on_the_mat,
    a_cut_is_seen_as_it_is_chalked_traced_and_made,
    a_bare_square_faintly_shows_the_threads_of_the_finished_rug,
    from_here_is_seen_to_chalk_a_cut_on_the_frames_own_line,
    hint_is_seen_to_chalk_that_cut_too,
    the_cloth_lies_still_as_a_piece_comes_free,
    no_cut_mend_undo_or_redo_is_seen_to_move_the_cloth,
    whatever_the_tab_key_reaches_shows_that_it_has_the_focus,
]


if __name__ == "__main__":
    run_checks_in_a_tab(CHECKS)
