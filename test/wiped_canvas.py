#!/usr/bin/env python3
"""Checks that the stage gets its ink back, and a saved picture never lacks any, when the browser
wipes the page's canvases.

A browser does that when its GPU is reset, as it may be on waking from sleep. A page test can't
reach the canvases that are off the screen, so this drives the built site in Chromium.
"""
import canvases
import chromium
import links
from links import Glass, Kaleidoscope, Mark

HELPERS = canvases.HELPERS + """
function inkedPixels() {
  const canvas = document.querySelector("canvas")
  const { data } = canvas.getContext("2d").getImageData(0, 0, canvas.width, canvas.height)
  let count = 0
  for (let at = 0; at < data.length; at += 4) count += data[at] + data[at + 1] + data[at + 2] > 340
  return count
}

async function seek(frame) {
  slide("Frame", frame)
  await nextPaint()
}

// Where a line was painted in two batches, a few pixels at the joint get two coats.
const hasInk = expected => Math.abs(inkedPixels() - expected) < expected / 100

async function checkStage() {
  const faults = []
  const expectInk = async (when, expected) => {
    const deadline = performance.now() + 10000
    while (!hasInk(expected) && performance.now() < deadline) await nextPaint()
    if (expected < 10000 || !hasInk(expected)) faults.push(`${when}: ${inkedPixels()} of ${expected}`)
  }

  await seek(0)
  await seek(1000)
  const finished = inkedPixels()
  wipe()
  await expectInk("wiped when finished", finished)

  await seek(100)
  const midRipple = inkedPixels()
  wipe()
  await expectInk("wiped when paused", midRipple)
  await seek(1000)
  await expectInk("painted on after a wipe", finished)

  await seek(100)
  seek(1000)
  wipe()
  wipe()
  await expectInk("wiped twice as the frame changes", finished)
  return faults
}

// Gives the checksum of each file that's saved, and each message that's shown.
async function save(disturb = () => {}) {
  disturb()
  click("Save picture")
  await nextPaint()
  await until(() => !document.querySelector("[aria-busy=true]"))
  await nextPaint()
  const outcome = toasts()
  while (toasts().length) {
    click("Dismiss")
    await nextPaint()
  }

  for (const file of files.splice(0)) {
    outcome.push(new Uint8Array(await crypto.subtle.digest("SHA-1", await file.arrayBuffer())).join(""))
  }

  return outcome.join(" and ")
}

async function checkSaves(disturbances) {
  await seek(0)
  const faults = []
  const whole = await save()
  if (!/^[0-9]+$/.test(whole)) faults.push(`an undisturbed save gave "${whole}"`)
  for (const [when, disturb] of Object.entries(disturbances)) {
    const outcome = await save(disturb)
    const isRefused = /^This browser couldn't make the picture[^0-9]*$/.test(outcome)
    if (outcome != whole && !isRefused) faults.push(`${when}: the save gave "${outcome}"`)
  }

  if ((await save()) != whole) faults.push("the next save isn't whole")
  return faults
}

const soon = { "wiped after 0.2 s": () => setTimeout(wipe, 200) }

const moments = {
  "after the first batch of ink": act => before(1, CanvasRenderingContext2D, "stroke", () => queueMicrotask(act)),
  "as the layers are put together": act => before(1, CanvasRenderingContext2D, "drawImage", act),
  "just before it's encoded": act => before(1, HTMLCanvasElement, "toBlob", act),
  "while it's encoded": act => before(1, HTMLCanvasElement, "toBlob", () => queueMicrotask(act)),
}
"""

TRIANGLE = Kaleidoscope(links.TRIANGLE, a=Glass(delay=24, tint=-40), b=Glass(tint=-10))


def zigzag(count):
    """A link to one line that goes to and fro, with a mark in each frame."""
    marks, x = [], 0
    for i in range(count):
        x += 20 if i // 10 % 2 else -20
        marks.append(Mark(x, y=i // 20 + 1, frame=i + 1, touch=links.MOVE, ink=links.GOLD, brush=links.MEDIUM))
    return links.link_to(TRIANGLE, marks)


def find_faults(open_tab):
    yield from open_tab(script=HELPERS).evaluate("checkStage()")
    yield from open_tab(zigzag(3000), HELPERS).evaluate("checkSaves(soon)")
    yield from open_tab(zigzag(400), HELPERS).evaluate("checkSaves(lossesAt(moments))")


chromium.run(find_faults)
