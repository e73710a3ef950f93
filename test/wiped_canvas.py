#!/usr/bin/env python3
"""Checks that the ink comes back after the browser has wiped the page's canvases.

A browser does that when its GPU is reset, as it may be on waking from sleep. A page test can't
reach the canvases that are off the screen, so this drives the built site in Chromium.
"""
import chromium

# `wipe` does what the HTML standard says of a lost context.
HELPERS = """
const contexts = new Set()
const getContext = HTMLCanvasElement.prototype.getContext
HTMLCanvasElement.prototype.getContext = function (...args) {
  const context = getContext.apply(this, args)
  contexts.add(context)
  return context
}

function wipe() {
  for (const context of [...contexts]) {
    context.canvas.dispatchEvent(new Event("contextlost", { cancelable: true }))
    context.reset()
    context.canvas.dispatchEvent(new Event("contextrestored"))
  }
}

function inkedPixels() {
  const canvas = document.querySelector("canvas")
  const { data } = canvas.getContext("2d").getImageData(0, 0, canvas.width, canvas.height)
  let count = 0
  for (let at = 0; at < data.length; at += 4) count += data[at] + data[at + 1] + data[at + 2] > 340
  return count
}

async function seek(frame) {
  slide("Frame", frame)
  await nextPaint()
}

// Where a line was painted in two turns, a few pixels at the joint get two coats.
const hasInk = expected => Math.abs(inkedPixels() - expected) < expected / 100

async function check() {
  const faults = []
  const expectInk = async (when, expected) => {
    const deadline = performance.now() + 10000
    while (!hasInk(expected) && performance.now() < deadline) await nextPaint()
    if (expected < 10000 || !hasInk(expected)) faults.push(`${when}: ${inkedPixels()} of ${expected}`)
  }

  await seek(0)
  await seek(1000)
  const finished = inkedPixels()
  wipe()
  await expectInk("wiped when finished", finished)

  await seek(100)
  const midRipple = inkedPixels()
  wipe()
  await expectInk("wiped when paused", midRipple)
  await seek(1000)
  await expectInk("painted on after a wipe", finished)

  await seek(100)
  seek(1000)
  wipe()
  wipe()
  await expectInk("wiped twice as the frame changes", finished)
  return faults
}
"""


def find_faults(open_tab):
    return open_tab(script=HELPERS).evaluate("check()")


chromium.run(find_faults)
