#!/usr/bin/env python3
"""Checks that a still pattern is repainted for a new pixel ratio, even if no event tells of it.

Chromium sends none when it emulates another screen of the same size. A page test always gets one.
"""
import time

import chromium


def find_faults(open_tab):
    tab = open_tab()
    tab.evaluate("slide('Frame', 1000), nextPaint()")
    for ratio, expected in [(2, [1920, 1600]), (1, [960, 800])]:
        tab.resize(1280, 800, ratio)
        deadline = time.monotonic() + 10
        size = None
        while size != expected and time.monotonic() < deadline:
            time.sleep(0.1)
            size = tab.evaluate("['width', 'height'].map(it => document.querySelector('canvas')[it])")
        if size != expected:
            yield f"at a ratio of {ratio}, the canvas is {size}"


chromium.run(find_faults)
