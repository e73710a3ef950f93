#!/usr/bin/env python3
"""Checks that nothing hides the mirrors' letters or a wedge's numbers, and that letters hide none.

A page test can't read text from a canvas, so this notes each label as the built site paints it.
"""
import chromium

HELPERS = """
let labels = []
let disc

function watch(method, note) {
  const original = CanvasRenderingContext2D.prototype[method]
  CanvasRenderingContext2D.prototype[method] = function (...args) {
    if (this.canvas.isConnected) note(this.getTransform(), ...args)
    return original.apply(this, args)
  }
}

watch("clearRect", () => (labels = []))
watch("arc", (transform, x, y, radius) => {
  const center = transform.transformPoint({ x, y })
  disc = { x: center.x, y: center.y, radius: radius * transform.a }
})
watch("fillText", (_, text) => labels.push({ text, ...disc }))

const painted = () => new Promise(done => requestAnimationFrame(() => setTimeout(done)))
const box = selector => document.querySelector(selector).getBoundingClientRect()

// Gives a fault for each letter, or each of a wedge's numbers, that isn't wholly in the clear.
async function check(when, letters, petals) {
  await painted()
  const stage = box("canvas")
  const numbers = labels.filter(it => /[0-9]/.test(it.text))
  const named = labels.filter(it => !numbers.includes(it))
  if (named.map(it => it.text).join("") != letters || (petals && numbers.length != 2 * petals)) {
    return [`${when}: the labels are ${labels.map(it => it.text)}`]
  }

  return (petals ? labels : named).flatMap(label => {
    const { x, y, radius } = label
    const touches = it => it != label && Math.hypot(it.x - x, it.y - y) < it.radius + radius
    const clashes = labels.filter(touches).map(it => it.text)
    if (y - radius < box(".toolbar").bottom) clashes.push("the toolbar")
    if (y + radius > box(".caption").top) clashes.push("the caption")
    if (x - radius < 0 || x + radius > stage.width) clashes.push("the edge")
    return clashes.length ? [`${when}: ${label.text} meets ${clashes.join(" and ")}`] : []
  })
}

async function choose(shape, slider, value) {
  click(shape)
  await painted()
  slide(slider, value)
}

async function checkSizes(when) {
  const faults = []
  for (const [shape, letters] of [["Triangle", "ABC"], ["Square", "ABCD"]]) {
    for (let size = 40; size <= 200; size += size < 100 ? 5 : 20) {
      await choose(shape, "Size", size)
      faults.push(...(await check(`${when}, ${shape} at ${size}%`, letters)))
    }
  }

  return faults
}

// The cell at the bottom has the longest route, and so the tallest caption.
async function checkPetals(when) {
  const faults = []
  for (let petals = 2; petals <= 16; petals++) {
    await choose("Wedge", "Petals", petals)
    slide("Size", petals % 2 ? 40 : 200)
    const { x, y, width, height } = box("canvas")
    const spot = { clientX: x + width / 2, clientY: y + height / 2 + 50, bubbles: true }
    document.querySelector("canvas").dispatchEvent(new PointerEvent("pointermove", spot))
    faults.push(...(await check(`${when}, ${petals} petals`, "AB", petals)))
  }

  const caption = document.querySelector(".caption").textContent
  return caption.includes("960 frames late") ? faults : [`${when}: the caption is ${caption}`]
}
"""

# The controls are under the stage up to a width of 703, and beside it from there.
WINDOWS = [
    (390, 800), (390, 2400), (600, 1000), (703, 800), (704, 800), (1024, 800), (1280, 800), (5120, 800),
]


def open_with_delays(open_tab, width, height):
    tab = open_tab(script=HELPERS)
    tab.resize(width, height)
    tab.evaluate("click('Clear'), click('Show delays'), nextPaint()")
    return tab


def find_faults(open_tab):
    tab = open_with_delays(open_tab, 1280, 800)
    yield from tab.evaluate("slide('Size', 40), check('a triangle at 40%', 'ABC')")
    tab = open_with_delays(open_tab, 390, 800)
    yield from tab.evaluate("choose('Wedge', 'Petals', 16).then(() => check('16 petals', 'AB', 16))")

    # A touch screen has the largest buttons, and these mirrors give the longest numbers.
    tab.call("Emulation.setTouchEmulationEnabled", enabled=True)
    for mirror in "AB":
        tab.evaluate(f"slide('Delay of mirror {mirror}', 60), slide('Tint of mirror {mirror}', -90)")
    for width, height in WINDOWS:
        tab.resize(width, height)
        tab.evaluate("nextPaint()")
        yield from tab.evaluate(f"checkSizes('{width} by {height}')")
        yield from tab.evaluate(f"checkPetals('{width} by {height}')")


chromium.run(find_faults)
