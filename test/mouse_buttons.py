#!/usr/bin/env python3
"""Checks that a stroke lasts just as long as the left button is held. A page test has only that one."""
import itertools

import chromium
import links
from links import DOWN, MOVE, UP

BITS = {"left": 1, "right": 2, "middle": 4}

# The middle of the stage, in the window. A pixel there is 5 of a mark's units.
MIDDLE = (800, 400)


def drawn_by(tab, steps, pointer="mouse"):
    """Each step is a button to press or let go, or a move. Gives the marks, in pixels."""
    tab.evaluate("click('Clear')")
    x, y, held = *MIDDLE, set()
    for step in steps:
        if step in BITS:
            held ^= {step}
            event = {"type": "mousePressed" if step in held else "mouseReleased", "button": step}
        else:
            x, y = x + step[0], y + step[1]
            event = {"type": "mouseMoved", "button": min(held, key=BITS.get, default="none")}
        buttons = sum(BITS[button] for button in held)
        tab.call("Input.dispatchMouseEvent", x=x, y=y, buttons=buttons, pointerType=pointer, **event)
    code = tab.evaluate("nextPaint().then(() => localStorage.kaleidoscope)")
    return [(mark.x // 5, mark.y // 5, mark.touch) for mark in links.marks_in(code)]


def expected_marks(changes):
    """A stroke begins when the left button alone goes down, and ends when that goes up."""
    lefts = [i for i, button in enumerate(changes) if button == "left"]
    marks = []
    for down, up in zip(lefts[::2], lefts[1::2]):
        is_other_held = down % 2 == 1
        if not is_other_held:
            moves = [(10 * i, 0, MOVE) for i in range(down + 1, up + 1)]
            marks += [(10 * down, 0, DOWN), *moves, (10 * up, 0, UP)]
    return marks


def find_faults(open_tab):
    tab = open_tab(script="addEventListener('contextmenu', event => event.preventDefault())")
    marks = drawn_by(tab, ["left", (20, 0), "right", "left", (0, -60), "right"])
    if marks != [(0, 0, DOWN), (20, 0, MOVE), (20, 0, UP)]:
        yield f"letting go of the left button before the right drew {marks}"

    # Two buttons go down and up in every order, with a move after each change. A pen's tip is its
    # left button, and its barrel has the right.
    for pointer, other in [("mouse", "right"), ("mouse", "middle"), ("pen", "right")]:
        for changes in sorted(set(itertools.permutations(["left"] * 4 + [other] * 2))):
            marks = drawn_by(tab, [step for button in changes for step in (button, (10, 0))], pointer)
            if marks != expected_marks(changes):
                yield f"a {pointer} with {changes} drew {marks}"


chromium.run(find_faults)
