#!/usr/bin/env python3
"""Checks that a movie is whole, or else there's a message and no file, whatever fails on the way.

A page test can't reach the encoder or the canvases that are off the screen.
"""
import chromium
import movies

HELPERS = movies.HELPERS + """
const contexts = new Set()
const getContext = HTMLCanvasElement.prototype.getContext
HTMLCanvasElement.prototype.getContext = function (...args) {
  const context = getContext.apply(this, args)
  contexts.add(context)
  return context
}

function wipe(wiped) {
  wiped.forEach(it => it.reset())
  wiped.forEach(it => it.canvas.dispatchEvent(new Event("contextrestored")))
}

// Runs `act` in place of one later call of a method. It's given that call, and the receiver.
function at(count, type, method, act) {
  const original = type.prototype[method]
  type.prototype[method] = function (...args) {
    const call = () => original.apply(this, args)
    if (--count) return call()
    type.prototype[method] = original
    return act(call, this)
  }
}

const before = (count, type, method) => act => at(count, type, method, call => (act(), call()))
const afterPicture = (count, act) => before(count, VideoEncoder, "encode")(act)

// The ripple has 70 pictures before it rests.
const moments = {
  "after the first picture": act => afterPicture(1, act),
  "as the layers are put together": act => afterPicture(25, () => before(2, CanvasRenderingContext2D, "drawImage")(act)),
  "as the last frame is read": act => afterPicture(70, () => before(1, CanvasRenderingContext2D, "getImageData")(act)),
}

// A movie makes three canvases, and a browser may lose only those that were on the GPU.
const newest = back => [...contexts].at(-back)
const losses = {
  "all wiped": () => wipe([...contexts]),
  "lost for good": () => [1, 2, 3].map(newest).forEach(it => (it.reset(), (it.isContextLost = () => true))),
  ...Object.fromEntries([1, 2, 3].map(back => [`canvas ${back} wiped`, () => wipe([newest(back)])])),
}

let tellError
VideoEncoder = class extends VideoEncoder {
  constructor(init) {
    super(init)
    tellError = () => init.error(new DOMException("It broke.", "EncodingError"))
  }
}

const refuse = () => { throw new DOMException("It broke.", "InvalidStateError") }
const breakDown = (call, encoder) => (encoder.close(), setTimeout(tellError))
const disturbances = {
  ...Object.fromEntries(
    Object.entries(moments).flatMap(([when, at]) =>
      Object.entries(losses).map(([what, act]) => [`${what} ${when}`, () => at(act)])
    )
  ),
  "the settings are refused": () => at(1, VideoEncoder, "configure", refuse),
  "the encoder breaks down": () => at(30, VideoEncoder, "encode", breakDown),
  "it breaks down at the end": () => at(190, VideoEncoder, "encode", breakDown),
  "it breaks down when it's full": () => at(30, VideoEncoder, "encode", (call, encoder) => {
    Object.defineProperty(encoder, "encodeQueueSize", { value: 99 })
    setTimeout(tellError, 300)
  }),
  "a picture is dropped": () => at(30, VideoEncoder, "encode", () => {}),
  "the last picture is dropped": () => at(190, VideoEncoder, "encode", () => {}),
  "the pixels can't be read": () => at(30, CanvasRenderingContext2D, "getImageData", refuse),
  "a chunk can't be read": () => at(30, EncodedVideoChunk, "copyTo", refuse),
}

async function checkFailures() {
  slide("Frame", 0)
  for (const [when, disturb] of Object.entries(disturbances)) {
    disturb()
    await start("Square")
    const saved = await finish()
    const isRefused = !saved.length && toasts().length == 1 && /couldn't make the movie/.test(toasts())
    if (saved.length == 1 && !toasts().length) await expectDrops(when, saved[0], "190 pictures of 720 by 720", 1)
    else expect(isRefused, `${when}: ${saved.length} files, and "${toasts()}"`)
  }

  // Each message goes when the next movie starts, and `make` allows none.
  await expectDrops("the next movie", (await make("Square")).file, "190 pictures of 720 by 720", 1)
  disturbances["the settings are refused"]()
  await start("Square")
  await finish()
  click("Try again")
  await until(() => document.querySelector("dialog"))
  return faults
}

async function checkStill() {
  click("Save movie")
  const hasDrop = () => hasInk(pixelsOf(document.querySelector("dialog canvas"), 360, 360), -129.6, 0)
  await nextPaint()
  await until(hasDrop)
  wipe([...contexts])
  await until(hasDrop)
}

async function checkRefusal(when) {
  click("Save movie")
  await until(() => document.querySelector("dialog [role=alert]"))
  expect(/can't make/.test(textOf("dialog [role=alert]")), `${when}: it doesn't say so`)
  const dialog = document.querySelector("dialog")
  expect(dialog.scrollHeight <= dialog.clientHeight, `${when}: the dialog scrolls`)
  click("Make movie")
  expect(!(await finish()).length && dialog.open, `${when}: it tried anyway`)
  click("Close")
  await nextPaint()
  click("Save picture")
  await until(() => files.length)
  expect((await files[0].slice(1, 4).text()) == "PNG", `${when}: there's no picture`)
  return faults
}
"""

UNABLE = {
    "with no encoder": "delete window.VideoEncoder",
    "with no H.264": "VideoEncoder.isConfigSupported = async () => ({ supported: false })",
    "with no answer": "VideoEncoder.isConfigSupported = async () => refuse()",
}


def find_faults(open_tab):
    drop = movies.drops(0)
    yield from open_tab(drop, HELPERS).evaluate("checkStill().then(() => click('Close')).then(checkFailures)")
    for when, script in UNABLE.items():
        tab = open_tab(drop, f"{HELPERS};{script}")
        tab.resize(390, 800)
        yield from tab.evaluate(f"checkRefusal('{when}')")


chromium.run(find_faults)
