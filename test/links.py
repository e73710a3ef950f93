"""Writes and reads the codes of links, and makes drawings to put in them, for the other scripts.

site/src/pattern_code.stet has the format. This shares nothing with it, so that each checks the other.
"""
import base64
import math
from typing import NamedTuple

VERSION = 1

TRIANGLE, SQUARE = range(2)
INKS = ROSE, EMBER, GOLD, LEAF, LAGOON, SKY, VIOLET = range(7)
BRUSHES = FINE, MEDIUM, BOLD = range(3)
TOUCHES = DOWN, MOVE, UP = range(3)


def wedge(petals):
    """A wedge's shape is written as its count of petals."""
    return petals


class Glass(NamedTuple):
    delay: int = 0
    tint: int = 0


class Kaleidoscope(NamedTuple):
    shape: int
    size: int = 100
    a: Glass = Glass()
    b: Glass = Glass()
    c: Glass = Glass()
    d: Glass = Glass()


class Mark(NamedTuple):
    """Its place is in thousandths of the triangle's side, from the middle."""
    x: int
    y: int
    frame: int
    touch: int
    ink: int
    brush: int


def link_to(kaleidoscope, marks):
    shape, size, *mirrors = kaleidoscope
    numbers = [VERSION, shape, size, *(number for glass in mirrors for number in glass), len(marks)]
    x = y = frame = 0
    for mark in marks:
        style = (mark.ink * len(BRUSHES) + mark.brush) * len(TOUCHES) + mark.touch
        numbers += [style, mark.x - x, mark.y - y, mark.frame - frame]
        x, y, frame = mark.x, mark.y, mark.frame
    return "#" + code_of(numbers)


def marks_in(code):
    # The marks come after the version, the shape, the size, four mirrors and their own count.
    numbers = numbers_in(code)[3 + 4 * 2 + 1 :]
    marks, x, y, frame = [], 0, 0, 0
    for at in range(0, len(numbers), 4):
        style, across, down, frames = numbers[at : at + 4]
        x, y, frame = x + across, y + down, frame + frames
        pen, touch = divmod(style, len(TOUCHES))
        marks.append(Mark(x, y, frame, touch, *divmod(pen, len(BRUSHES))))
    return marks


def code_of(numbers):
    code = bytearray()
    for number in numbers:
        while not -64 <= number < 64:
            code.append(number & 127 | 128)
            number >>= 7
        code.append(number & 127)
    return base64.urlsafe_b64encode(code).decode().rstrip("=")


def numbers_in(code):
    numbers, number, shift = [], 0, 0
    for byte in base64.urlsafe_b64decode(code + "=="):
        number, shift = number | (byte & 127) << shift, shift + 7
        if byte < 128:
            numbers.append(number - (1 << shift) if byte & 64 else number)
            number = shift = 0
    return numbers


def drop(x=0, y=0, frame=0, ink=GOLD):
    return [Mark(x, y, frame, touch, ink, BOLD) for touch in (DOWN, UP)]


def loops(count, last_frame, reach, brush):
    """Strokes of 100 marks in all the inks, which stay within `reach` of the middle."""
    pace = 0.1
    return [
        Mark(
            x=round(reach * math.sin(1.1 * pace * i)),
            y=round(reach * math.sin(0.731 * pace * i + 1)),
            frame=last_frame * i // (count - 1),
            touch=MOVE if i % 100 else DOWN,
            ink=INKS[i // 100 % len(INKS)],
            brush=brush,
        )
        for i in range(count)
    ]
