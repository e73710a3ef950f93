#!/usr/bin/env python3
"""Makes movies, plays them, and checks their lengths and what their pictures show.

A page test can't decode a movie, so this drives the built site in Chromium.
"""
import chromium
import links
import movies
from links import Glass, Kaleidoscope

HELPERS = movies.HELPERS + """
async function checkDrop() {
  const { file, length } = await make("Square")
  expect(length == "3.2 seconds", `the drop is said to last ${length}`)
  await expectDrops("the drop", file, "190 pictures of 720 by 720", 1)
  return faults
}

async function checkPhone() {
  click("Show delays")
  slide("Frame", 25)
  await nextPaint()
  await expectDrops("on a phone", (await make("Wide")).file, "210 pictures of 1280 by 720", 1)
  expect(textOf(".counter") == "25 / 50", `the counter has gone to ${textOf(".counter")}`)
  return faults
}

// The second drop lands on the first, so it shows only by its shine, which is paler than ink.
async function checkSpedUp() {
  const { file } = await make("Square")
  await expectDrops("sped up", file, "721 pictures of 720 by 720", 2, [0, 9, 10, 19, 20])
  const movie = await play(file)
  for (const [index, shines] of [[565, false], [566, true]]) {
    const blue = (await movie.picture(index)).data[4 * (360 * 720 + 360) + 2]
    expect(blue > 150 == shines, `picture ${index} has ${blue} of blue in the middle`)
  }

  return faults
}

let strokes = 0
const stroke = CanvasRenderingContext2D.prototype.stroke
CanvasRenderingContext2D.prototype.stroke = function () {
  strokes++
  stroke.call(this)
}

async function stageAt(frame) {
  slide("Frame", frame)
  do {
    strokes = 0
    await nextPaint()
  } while (strokes)

  const canvas = document.querySelector("canvas")
  return pixelsOf(canvas, canvas.width, canvas.height)
}

// Gives the root mean square of the difference in brightness, and the worst drift of any color.
function difference(one, other) {
  const drifts = [0, 0, 0]
  let squares = 0
  for (let at = 0; at < one.data.length; at += 4) {
    const apart = drifts.map((_, i) => one.data[at + i] - other.data[at + i])
    apart.forEach((it, i) => (drifts[i] += it))
    squares += (0.2126 * apart[0] + 0.7152 * apart[1] + 0.0722 * apart[2]) ** 2
  }

  const count = one.data.length / 4
  return { blur: Math.sqrt(squares / count), drift: Math.max(...drifts.map(Math.abs)) / count }
}

// The window has the format's size. The stage paints a line in one go where the movie built it up,
// so the more lines there are, the more their edges differ.
async function checkAgainstStage(format, speed, moving, resting, mostBlur) {
  const { file } = await make(format)
  expect(file.size < 25e6, `${format} has ${file.size} bytes`)
  const movie = await play(file)
  click("Hide the controls")
  click("Show mirrors")
  await nextPaint()
  const count = Math.ceil(textOf(".counter").split("/")[1] / speed) + 120
  expect(movie.shape == `${count} pictures of ${innerWidth} by ${innerHeight}`, `it has ${movie.shape}`)
  for (const index of [...moving, ...resting, count - 1]) {
    const [picture, frame] = [await movie.picture(index), index * speed]
    const { blur, drift } = difference(picture, await stageAt(frame))
    expect(blur < mostBlur && drift < 2, `${format}'s picture ${index} has a blur of ${blur} and a drift of ${drift}`)
    for (const other of moving.includes(index) ? [frame - 1, frame + 1] : []) {
      expect(difference(picture, await stageAt(other)).blur > 2 * blur, `${format}'s picture ${index} is like frame ${other}`)
    }
  }

  return faults
}
"""

TINTED_TRIANGLE = Kaleidoscope(links.TRIANGLE, a=Glass(delay=9, tint=-40), b=Glass(delay=2, tint=25))
TINTED_WEDGE = Kaleidoscope(links.wedge(petals=7), size=150, a=Glass(delay=5, tint=30), b=Glass(delay=3))


def find_faults(open_tab):
    def check(link, window, code):
        tab = open_tab(link, HELPERS)
        tab.resize(*window)
        return tab.evaluate(f"slide('Frame', 0), nextPaint().then(() => {code})")

    yield from check(movies.drops(0), (1280, 800), "checkDrop()")
    yield from check(movies.drops(0), (390, 800, 2), "checkPhone()")
    yield from check(movies.drops(0, 1131), (1280, 800), "checkSpedUp()")

    fine_lines = links.loops(count=200, last_frame=60, reach=300, brush=links.FINE)
    for kaleidoscope, name, window in [(TINTED_TRIANGLE, "Tall", (720, 1280)), (TINTED_WEDGE, "Wide", (1280, 720))]:
        yield from check(links.link_to(kaleidoscope, fine_lines), window, f"checkAgainstStage('{name}', 1, [1, 30, 61], [], 2.5)")

    # Picture 1,140 is at 19 seconds.
    largest = links.loops(count=12_000, last_frame=10_800, reach=340, brush=links.FINE)
    yield from check(links.link_to(movies.SLOW_SQUARE, largest), (720, 720), "checkAgainstStage('Square', 10, [], [1140], 5)")


chromium.run(find_faults)
