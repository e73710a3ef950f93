#!/usr/bin/env python3
"""Checks that the pen, and what's chosen, can be seen in a high-contrast theme, dark or light.

A page test can't force colors, or read a pixel that isn't on a canvas.
"""
import math

import chromium

INKS = ["Rose", "Ember", "Gold", "Leaf", "Lagoon", "Sky", "Violet"]
BRUSHES = ["Fine", "Medium", "Bold"]

# A picture of a control has this many pixels around it, for its rings.
MARGIN = 8

HELPERS = """
// Every control that can be chosen or not, leaving out any that's behind a dialog.
const choices = () => [...(document.querySelector("dialog") ?? document)
  .querySelectorAll("[type=radio], [type=checkbox], [aria-pressed]")]

const nameOf = it => it.ariaLabel ?? (it.closest("label") ?? it).textContent.trim()
const control = name => choices().find(it => nameOf(it) == name)
const isChosen = it => it.checked ?? it.ariaPressed == "true"

// A switch is turned off by a click, and one of a group by choosing another.
async function setChosen(name, wanted) {
  const it = control(name)
  const group = it.closest("[role=radiogroup]") ?? it.parentElement
  if (isChosen(it) != wanted) it.click()
  await nextPaint()
  if (isChosen(it) != wanted) choices().find(other => other != it && group.contains(other)).click()
  await nextPaint()
  document.activeElement.blur()
}

const settle = () => nextPaint().then(() => Promise.allSettled(
  document.getAnimations().map(it => it.finished)))

async function decode(png) {
  const bytes = Uint8Array.from(atob(png), it => it.charCodeAt(0))
  const image = await createImageBitmap(new Blob([bytes]))
  const context = new OffscreenCanvas(image.width, image.height).getContext("2d")
  context.drawImage(image, 0, 0)
  return [image.width, [...context.getImageData(0, 0, image.width, image.height).data]]
}
"""


def picture_of(tab, name):
    """Maps each pixel's place, counted from the control's middle, to its color."""
    box = tab.evaluate(f"settle().then(() => control('{name}').getBoundingClientRect().toJSON())")
    left, top = round(box["x"]) - MARGIN, round(box["y"]) - MARGIN
    width, height = round(box["width"]) + 2 * MARGIN, round(box["height"]) + 2 * MARGIN
    png = tab.call("Page.captureScreenshot", clip=dict(x=left, y=top, width=width, height=height, scale=1))
    width, data = tab.evaluate(f"decode('{png['data']}')")
    return {
        (at % width - width // 2, at // width - height // 2): tuple(data[4 * at : 4 * at + 3])
        for at in range(width * height)
    }


def luminance(color):
    return sum(share * (level / 255) ** 2.2 for share, level in zip([0.2126, 0.7152, 0.0722], color))


def stands_out(one, other):
    """WCAG asks this much contrast of a control's state."""
    darker, lighter = sorted([luminance(one), luminance(other)])
    return lighter + 0.05 >= 3 * (darker + 0.05)


def differ_clearly(one, other):
    return sum(stands_out(color, other[place]) for place, color in one.items()) >= 40


def has_ring(picture):
    """A swatch reaches 15 pixels from its middle, and the corner shows what's behind it."""
    behind = picture[min(picture)]
    ring = [color for place, color in picture.items() if 16 <= math.hypot(*place) <= 20]
    return sum(stands_out(color, behind) for color in ring) >= 60


def inner_part(picture):
    """Leaves out the edges, where a neighbor may show that it's chosen."""
    left, top = min(picture)
    return {
        (x, y): color for (x, y), color in picture.items()
        if abs(x) <= -left - MARGIN / 2 and abs(y) <= -top - MARGIN / 2
    }


def upper_half(picture):
    """A tooltip may cover the lower one."""
    return {place: color for place, color in picture.items() if place[1] < 0}


def force_colors(tab, scheme):
    features = {"forced-colors": "active", "prefers-color-scheme": scheme}
    tab.call("Emulation.setEmulatedMedia", features=[dict(name=n, value=v) for n, v in features.items()])


def press_right(tab):
    for kind in ["keyDown", "keyUp"]:
        tab.call("Input.dispatchKeyEvent", type=kind, key="ArrowRight", windowsVirtualKeyCode=39)


def find_pen_faults(tab, scheme):
    tab.evaluate("control('Sky').click(), control('Bold').click()")
    own_colors = {ink: picture_of(tab, ink)[0, 0] for ink in INKS}
    force_colors(tab, scheme)

    pictures = {name: picture_of(tab, name) for name in INKS + BRUSHES}
    colors = {ink: pictures[ink][0, 0] for ink in INKS}
    if colors != own_colors or len(set(colors.values())) != 7:
        yield f"the inks are {colors}"
    sizes = [list(pictures[brush].values()).count(own_colors["Sky"]) for brush in BRUSHES]
    if not 0 < sizes[0] < sizes[1] < sizes[2]:
        yield f"the brushes have {sizes} pixels of ink"
    marked = [name for name, picture in pictures.items() if has_ring(picture)]
    if marked != ["Sky", "Bold"]:
        yield f"with Sky and Bold chosen, {marked} are marked"

    # The arrow goes on to Violet, and then round to Rose.
    tab.evaluate("control('Sky').focus()")
    press_right(tab)
    press_right(tab)
    with_focus = picture_of(tab, "Rose")
    tab.evaluate("document.activeElement.blur()")
    marked = [ink for ink in INKS if has_ring(picture_of(tab, ink))]
    if marked != ["Rose"]:
        yield f"with Rose chosen, {marked} are marked"
    if not differ_clearly(upper_half(with_focus), picture_of(tab, "Rose")):
        yield "the focus doesn't show on Rose"


def find_choice_faults(tab):
    for name in tab.evaluate("choices().map(nameOf)"):
        pictures = []
        for wanted in ["false", "true"]:
            tab.evaluate(f"setChosen('{name}', {wanted})")
            pictures.append(inner_part(picture_of(tab, name)))
        unchosen, chosen = pictures
        if not differ_clearly(unchosen, chosen):
            yield f"{name} looks much the same whether it's chosen or not"
        if not differ_clearly(chosen, dict.fromkeys(chosen, chosen[min(chosen)])):
            yield f"{name} is too faint when it's chosen"


def find_faults(open_tab):
    for scheme in ["dark", "light"]:
        tab = open_tab(script=HELPERS)
        tab.call("Emulation.setFocusEmulationEnabled", enabled=True)
        tab.evaluate("click('Clear')")
        faults = [*find_pen_faults(tab, scheme), *find_choice_faults(tab)]
        tab.evaluate("click('Surprise me'), nextPaint()")
        tab.evaluate("click('Save movie'), until(() => document.querySelector('dialog')).then(settle)")
        faults += find_choice_faults(tab)
        yield from (f"{scheme}: {fault}" for fault in faults)


chromium.run(find_faults)
