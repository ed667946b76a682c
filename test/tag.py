#!/usr/bin/env python3
"""Checks when the price tag shows, and that nothing answers a pointer or a key while it's unseen.

A page test can't, since it skips each animation to its end.
"""
import sys

sys.dont_write_bytecode = True
from checking import expect, run_checks_in_a_tab
from one_way import SOLVED, Placement, open_pieces
from playing import TALL, WIDE, cuts, finish_the_darn, open_afresh

# Where that button is on the Darn's tag.
CUT_IT_AGAIN = (-6.5, 3.8)


def price_shown(tab):
    return tab.run("() => document.querySelector('.ticket .price')?.innerText")


def a_click_on_the_mat_presses_nothing_until_the_tag_shows(tab):
    table = open_afresh(tab)
    finish_the_darn(table)
    tab.show_moment(0.4)
    table.swipe(CUT_IT_AGAIN, CUT_IT_AGAIN)
    tab.show_moment(2.4)
    expect(price_shown(tab) == "£75", "the early click undid the rug")
    table.swipe(CUT_IT_AGAIN, CUT_IT_AGAIN)
    expect(not cuts(tab), "the later click missed Cut it again")


def with_less_motion_the_tag_shows_and_answers_at_once(tab):
    tab.call("Emulation.setEmulatedMedia", features=[{"name": "prefers-reduced-motion", "value": "reduce"}])
    try:
        table = open_afresh(tab)
        finish_the_darn(table)
        tab.show_moment(0.01)
        expect(price_shown(tab) == "£75", "the tag is late")
        table.swipe(CUT_IT_AGAIN, CUT_IT_AGAIN)
        expect(not cuts(tab), "the click missed Cut it again")
    finally:
        tab.call("Emulation.setEmulatedMedia", features=[])


# For each control that's on: its name, whether any of it is drawn, and whether the pointer and the
# keyboard can get at it.
CONTROLS = """() => [...document.querySelectorAll("a, :is(button, input):enabled, label, [tabindex]")].map(it => {
  const box = it.getBoundingClientRect(), field = it.control ?? it
  const under = document.elementFromPoint(box.x + box.width / 2, box.y + box.height / 2)
  field.focus()
  return [it.id || it.textContent || it.type, it.checkVisibility({ opacityProperty: true, visibilityProperty: true }),
          it.contains(under), document.activeElement == field]
})"""


def a_control_answers_just_when_it_can_be_seen(tab):
    def expect_no_unseen_control(what, has_tag=True):
        for seconds in [0, 0.3, 0.6, 0.89, 0.91, 1.2, 5]:
            tab.show_moment(seconds)
            controls = tab.run(CONTROLS)
            wrong = [name for name, is_seen, *answers in controls if answers != [is_seen, is_seen]]
            expect(not wrong, f"{seconds} s after {what}, {wrong} answer unseen, or are seen and don't")
            is_tag_seen = any(name == "Cut it again" and is_seen for name, is_seen, *_ in controls)
            expect(is_tag_seen == (has_tag and seconds > 0.9), f"{seconds} s after {what}, the tag is early or late")

    for size in [WIDE, TALL]:
        open_pieces(tab, {**SOLVED, "a": Placement(0, -9, 2)}, size).swipe((-4.5, 5.5), (1.5, 5.5))
        expect_no_unseen_control("the last piece")
        for button, has_tag in [("Unpick", False), ("Sew it up", True), ("Undo", False), ("Redo", True)]:
            tab.click(button)
            expect_no_unseen_control(button, has_tag)
        tab.open("", tab.run("() => ({ ...localStorage })"), ready=".ticket", size=size)
        expect_no_unseen_control("opening a rug")


if __name__ == "__main__":
    run_checks_in_a_tab([
        a_click_on_the_mat_presses_nothing_until_the_tag_shows,
        with_less_motion_the_tag_shows_and_answers_at_once,
        a_control_answers_just_when_it_can_be_seen,
    ])
