#!/usr/bin/env python3
"""Checks that a movie is whole, or else there's a message and no file, whatever fails on the way.

A page test can't reach the encoder or the canvases that are off the screen.
"""
import canvases
import chromium
import movies

HELPERS = movies.HELPERS + canvases.HELPERS + """
const afterPicture = (count, act) => before(count, VideoEncoder, "encode", act)

// The ripple has 70 pictures before it rests.
const moments = {
  "after the first picture": act => afterPicture(1, act),
  "as the layers are put together": act => afterPicture(25, () => before(2, CanvasRenderingContext2D, "drawImage", act)),
  "as the last frame is read": act => afterPicture(70, () => before(1, CanvasRenderingContext2D, "getImageData", act)),
}

let tellError
VideoEncoder = class extends VideoEncoder {
  constructor(init) {
    super(init)
    tellError = () => init.error(new DOMException("It broke.", "EncodingError"))
  }
}

const refuse = () => { throw new DOMException("It broke.", "InvalidStateError") }
const breakDown = encoder => (encoder.close(), setTimeout(tellError))
const disturbances = {
  ...lossesAt(moments),
  "the settings are refused": () => insteadOf(1, VideoEncoder, "configure", refuse),
  "the encoder breaks down": () => insteadOf(30, VideoEncoder, "encode", breakDown),
  "it breaks down at the end": () => insteadOf(190, VideoEncoder, "encode", breakDown),
  "it breaks down when it's full": () => insteadOf(30, VideoEncoder, "encode", encoder => {
    Object.defineProperty(encoder, "encodeQueueSize", { value: 99 })
    setTimeout(tellError, 300)
  }),
  "a picture is dropped": () => insteadOf(30, VideoEncoder, "encode", () => {}),
  "the last picture is dropped": () => insteadOf(190, VideoEncoder, "encode", () => {}),
  "the pixels can't be read": () => insteadOf(30, CanvasRenderingContext2D, "getImageData", refuse),
  "a chunk can't be read": () => insteadOf(30, EncodedVideoChunk, "copyTo", refuse),
}

async function checkFailures() {
  slide("Frame", 0)
  for (const [when, disturb] of Object.entries(disturbances)) {
    disturb()
    await start("Square")
    const saved = await finish()
    const isRefused = !saved.length && toasts().length == 1 && /couldn't make the movie/.test(toasts())
    if (saved.length == 1 && !toasts().length) await expectDrops(when, saved[0], "190 pictures of 720 by 720", 1)
    else expect(isRefused, `${when}: ${saved.length} files, and "${toasts()}"`)
  }

  // Each message goes when the next movie starts, and `make` allows none.
  await expectDrops("the next movie", (await make("Square")).file, "190 pictures of 720 by 720", 1)
  disturbances["the settings are refused"]()
  await start("Square")
  await finish()
  click("Try again")
  await until(() => document.querySelector("dialog"))
  return faults
}

async function checkStill() {
  click("Save movie")
  const hasDrop = () => hasInk(pixelsOf(document.querySelector("dialog canvas"), 360, 360), -129.6, 0)
  await nextPaint()
  await until(hasDrop)
  wipe()
  await until(hasDrop)
}

async function checkRefusal(when) {
  click("Save movie")
  await until(() => document.querySelector("dialog [role=alert]"))
  expect(/can't make/.test(textOf("dialog [role=alert]")), `${when}: it doesn't say so`)
  const dialog = document.querySelector("dialog")
  expect(dialog.scrollHeight <= dialog.clientHeight, `${when}: the dialog scrolls`)
  click("Make movie")
  expect(!(await finish()).length && dialog.open, `${when}: it tried anyway`)
  click("Close")
  await nextPaint()
  click("Save picture")
  await until(() => files.length)
  expect((await files[0].slice(1, 4).text()) == "PNG", `${when}: there's no picture`)
  return faults
}
"""

UNABLE = {
    "with no encoder": "delete window.VideoEncoder",
    "with no H.264": "VideoEncoder.isConfigSupported = async () => ({ supported: false })",
    "with no answer": "VideoEncoder.isConfigSupported = async () => refuse()",
}


def find_faults(open_tab):
    drop = movies.drops(0)
    yield from open_tab(drop, HELPERS).evaluate("checkStill().then(() => click('Close')).then(checkFailures)")
    for when, script in UNABLE.items():
        tab = open_tab(drop, f"{HELPERS};{script}")
        tab.resize(390, 800)
        yield from tab.evaluate(f"checkRefusal('{when}')")


chromium.run(find_faults)
