#!/usr/bin/env python3
"""Checks that a movie's progress is in sight, and clear of the largest mirrors and the other bars."""
import chromium
import movies

HELPERS = movies.HELPERS + """
// The mirrors are the only gold on the stage, once it's cleared.
function coversMirrors(box) {
  const canvas = document.querySelector("canvas")
  const stage = canvas.getBoundingClientRect()
  const { data } = canvas.getContext("2d").getImageData(box.x - stage.x, box.y - stage.y, box.width, box.height)
  return data.some((_, at) => at % 4 == 0 && data[at] > 200 && data[at + 2] < 150)
}

async function checkPlace(when) {
  for (const [shape, petals] of [["Triangle"], ["Square"], ["Wedge", 2], ["Wedge", 16]]) {
    click(shape)
    await pause(0)
    if (petals) slide("Petals", petals)
    await nextPaint()
    const box = document.querySelector(".movie-progress").getBoundingClientRect()
    const isInWindow = box.x >= 0 && box.y >= 0 && box.right <= innerWidth && box.bottom <= innerHeight
    expect(box.width > 200 && isInWindow, `${when}: the progress is out of sight`)
    expect(!coversMirrors(box), `${when}: the progress covers the mirrors of a ${shape}`)
    for (const name of ["aside", ".toolbar", ".transport", ".caption p"]) {
      const other = document.querySelector(name).getBoundingClientRect()
      const meets = box.x < other.right && other.x < box.right && box.y < other.bottom && other.y < box.bottom
      expect(!meets, `${when}: the progress meets ${name}`)
    }
  }

  expect(coversMirrors(document.querySelector("canvas").getBoundingClientRect()), `${when}: no mirrors`)
  return faults.splice(0)
}
"""

# The encoder is always full, so the movie stays at its start.
STALLED = "Object.defineProperty(VideoEncoder.prototype, 'encodeQueueSize', { get: () => 99 })"


def find_faults(open_tab):
    tab = open_tab(movies.drops(0), HELPERS + STALLED)
    tab.evaluate("start('Square').then(() => { click('Clear'); slide('Size', 200) })")
    tab.evaluate("[...'ABCD'].forEach(it => slide(`Delay of mirror ${it}`, 1))")
    tab.call("Emulation.setTouchEmulationEnabled", enabled=True)
    for controls in ["shown", "hidden"]:
        for width, height in [(320, 568), (390, 800), (703, 800), (704, 800), (800, 390), (1056, 800), (1280, 800)]:
            tab.resize(width, height)
            yield from tab.evaluate(f"checkPlace('{width} by {height}, controls {controls}')")
        tab.press("f")


chromium.run(find_faults)
