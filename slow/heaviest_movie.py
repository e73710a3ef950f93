#!/usr/bin/env python3
"""Times the heaviest movies, for README.md, and checks that they come whole.

    stet build && SITE=site/tmp/site slow/heaviest_movie.py [inside] [sweeping] [crammed]
"""
import os
import signal
import sys
import time

sys.path.insert(0, os.path.join(os.path.dirname(__file__), "..", "test"))
import chromium
import links
import movies
from links import Glass, Kaleidoscope

# It has the most cells, and with no delays they're all shining in every picture.
SMALLEST_TRIANGLE = Kaleidoscope(links.TRIANGLE, size=40, a=Glass(tint=30), b=Glass(tint=-20))

# A hand makes about one mark in a frame. Ten in a frame takes a made-up link.
DRAWINGS = {
    "inside": links.loops(count=12_000, last_frame=11_970, reach=200, brush=links.BOLD),
    "sweeping": links.loops(count=12_000, last_frame=11_970, reach=6000, brush=links.BOLD),
    "crammed": links.loops(count=12_000, last_frame=1170, reach=6000, brush=links.BOLD),
}


def find_faults(open_tab):
    signal.alarm(0)
    for name in sys.argv[1:] or DRAWINGS:
        tab = open_tab(links.link_to(SMALLEST_TRIANGLE, DRAWINGS[name]), movies.HELPERS)
        tab.evaluate("slide('Frame', 0), nextPaint()")
        start = time.monotonic()
        size, shape = tab.evaluate("make('Wide').then(async ({ file }) => [file.size, (await play(file)).shape])")
        print(f"{name}: {time.monotonic() - start:.0f} seconds, {size / 1e6:.0f} MB", flush=True)
        if shape != "1320 pictures of 1280 by 720":
            yield f"{name} has {shape}"


chromium.run(find_faults)
