#!/usr/bin/env python3
"""Checks that an erased ink and its time are gone from a new movie, but not from one that's begun.

A page test can't decode a movie, so this drives the built site in Chromium.
"""
import chromium
import links
import movies

HELPERS = movies.HELPERS + """
// In a Square movie, each drop is 36 pixels from the middle of its cell.
async function expectInks(when, file, count, hasSky) {
  const movie = await play(file)
  expect(movie.shape == `${count} pictures of 720 by 720`, `${when}: it has ${movie.shape}`)
  const ending = await movie.picture(count - 1)
  for (const { x, y } of copiesOfDrop(ending)) {
    const down = Math.round(y / 129.6) % 2 ? -36 : 36
    const hasOthers = hasInk(ending, x - 36, y) && hasInk(ending, x + 36, y) && hasInk(ending, x, y - down)
    expect(hasOthers && hasInk(ending, x, y + down) == hasSky, `${when}: it's wrong at ${x}, ${y}`)
  }
}

async function check() {
  document.querySelector("[aria-label=Sky]").click()
  await start("Square")
  click("Erase this ink")
  await pause(0)
  expect(isMaking() && textOf(".counter") == "170 / 170", "Sky wasn't erased during the first movie")
  await expectInks("before erasing", (await finish())[0], 320, true)
  await expectInks("after erasing", (await make("Square")).file, 290, false)
  return faults
}
"""

FOUR_DROPS = [
    *links.drop(x=-200, frame=0, ink=links.ROSE),
    *links.drop(y=-200, frame=40, ink=links.GOLD),
    *links.drop(x=200, frame=100, ink=links.ROSE),
    *links.drop(y=200, frame=130, ink=links.SKY),
]


def find_faults(open_tab):
    yield from open_tab(links.link_to(movies.SLOW_SQUARE, FOUR_DROPS), HELPERS).evaluate("check()")


chromium.run(find_faults)
