#!/usr/bin/env python3
"""Checks that Copy link puts the link in the address bar when the browser refuses the clipboard.

A page test can't refuse it.
"""
import chromium

HELPERS = """
navigator.clipboard.writeText = navigator.clipboard.write = async () => {
  throw new DOMException("Write permission denied.", "NotAllowedError")
}
document.execCommand = () => false

const frame = () => document.querySelector("[aria-label=Frame]")
const hasFinished = () => document.querySelector("[aria-label=Play]") && frame().value == frame().max

async function finishedPicture() {
  slide("Frame", frame().max)
  await nextPaint()

  // A change of size and back paints it all afresh, however the ripple went.
  for (const size of [105, 100]) {
    slide("Size", size)
    await nextPaint()
  }

  return document.querySelector("canvas").toDataURL()
}
"""


def find_faults(open_tab):
    tab = open_tab(script=HELPERS)

    # The second link has to take the first one's place.
    for y in [400, 420]:
        tab.draw([(780, y), (800, y), (820, y)])
        tab.evaluate("nextPaint().then(() => until(hasFinished))")
        tab.evaluate("click('Copy link'), until(() => toasts().length).then(nextPaint)")
        (message,) = tab.evaluate("toasts()")
        link = tab.evaluate("click('Dismiss'), location.hash")
        if "it's in the address bar" not in message:
            yield f"the message is {message!r}"
        if not tab.evaluate("hasFinished()"):
            yield "the pattern replays"
        if link != "#" + tab.evaluate("localStorage.kaleidoscope"):
            yield f"the address has {link!r}, which isn't the pattern"

    other = open_tab(link, HELPERS)
    if other.evaluate("finishedPicture()") != tab.evaluate("finishedPicture()"):
        yield "the address gives another picture in a new browser"


chromium.run(find_faults)
