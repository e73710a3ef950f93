#!/usr/bin/env python3
"""Checks what the person can do while a movie is being made.

A page test's step waits for the whole movie, so this drives the built site in Chromium.
"""
import time

import chromium
import links
import movies

HELPERS = movies.HELPERS + """
const progress = () => document.querySelector("progress")?.value
const stored = () => localStorage.getItem("kaleidoscope")

async function startPartway(format) {
  await start(format)
  await until(() => progress() >= 2)
}

async function expectTwoDrops(when, size) {
  const saved = await finish()
  expect(saved.length == 1 && !toasts().length, `${when}: ${saved.length} files, and "${toasts()}"`)
  if (saved.length) await expectDrops(when, saved[0], `1320 pictures of ${size}`, 1, [0, 19, 20, 700])
}

async function checkCancel() {
  await startPartway("Square")
  click("Cancel")
  await pause(0)
  expect(!isMaking() && progress() == undefined, "it goes on after Cancel")
  await start("Tall")
  click("Save picture")
  await until(() => files.length)
  expect(isMaking() && (await files.pop().slice(1, 4).text()) == "PNG", "no picture came meanwhile")
  click("Clear")
  await expectTwoDrops("after Cancel", "720 by 1280")
  return faults
}
"""

# A browser gives a hidden tab no frames, and may hold its timers back for a minute each.
NO_TIMERS = "setTimeout = setInterval = () => 0"


def check_changes(tab):
    tab.evaluate("startPartway('Square').then(() => click('Surprise me'))")
    surprise = links.marks_in(tab.evaluate("nextPaint().then(stored)"))
    tab.draw([(780, 400), (820, 400)])
    tab.resize(900, 700)
    tab.press("v")
    drawn = tab.evaluate("nextPaint().then(stored)")
    if not tab.evaluate("isMaking() && !document.querySelector('dialog')"):
        yield "v offered a second movie, or the first had ended"
    yield from tab.evaluate("expectTwoDrops('after changes', '720 by 720').then(() => faults)")
    if tab.evaluate("stored()") != drawn or links.marks_in(drawn)[:-3] != surprise:
        yield "the surprise and the line aren't as they were left"


def check_hidden(tab):
    tab.evaluate("start('Square')")
    tab.evaluate(NO_TIMERS)
    tab.hide()
    if not tab.evaluate("document.hidden && isMaking()"):
        yield "the tab wasn't hidden in time"
    deadline = time.monotonic() + 150
    while not tab.evaluate("files.length") and time.monotonic() < deadline:
        time.sleep(0.2)
    if tab.evaluate("files.length") != 1:
        yield "a hidden tab made no movie"


def find_faults(open_tab):
    two_drops = movies.drops(0, 1130)
    yield from check_changes(open_tab(two_drops, HELPERS))
    yield from open_tab(two_drops, HELPERS).evaluate("checkCancel()")

    # Its first picture takes several batches to paint.
    all_at_once = links.loops(count=1500, last_frame=0, reach=300, brush=links.FINE)
    yield from check_hidden(open_tab(links.link_to(movies.SLOW_SQUARE, all_at_once), HELPERS))


chromium.run(find_faults)
