"""Ways for a browser to lose the page's canvases, for the scripts that check what the page does then."""

HELPERS = """
const contexts = new Set()
const getContext = HTMLCanvasElement.prototype.getContext
HTMLCanvasElement.prototype.getContext = function (...args) {
  const context = getContext.apply(this, args)
  contexts.add(context)
  return context
}

// A browser sends its event a little after the loss, so the page can't count on that.
function loseUnheard(context) {
  context.isContextLost = () => true
  context.reset()
}

// These two do what the HTML standard says.
function lose(context) {
  loseUnheard(context)
  context.canvas.dispatchEvent(new Event("contextlost", { cancelable: true }))
}

function restore(context) {
  delete context.isContextLost
  context.canvas.dispatchEvent(new Event("contextrestored"))
}

function wipe(wiped = [...contexts]) {
  wiped.forEach(lose)
  wiped.forEach(restore)
}

// A picture or a movie makes three canvases, and a browser may lose only those that were on the GPU.
const newest = back => [...contexts].at(-back)
const losses = {
  "all wiped": () => wipe(),
  "lost for good": () => [1, 2, 3].map(newest).forEach(lose),
  "lost with no event": () => [1, 2, 3].map(newest).forEach(loseUnheard),
  ...Object.fromEntries([1, 2, 3].map(back => [`canvas ${back} wiped`, () => wipe([newest(back)])])),
}

// Each moment is a function that has its argument run then. This gives a disturbance, by name, for
// each loss at each of them.
const lossesAt = moments => Object.fromEntries(
  Object.entries(moments).flatMap(([when, at]) =>
    Object.entries(losses).map(([what, act]) => [`${what} ${when}`, () => at(act)])
  )
)

// Runs `act` in place of a method's next call, or of a later one if `count` is over 1. It's given
// the receiver, and that call.
function insteadOf(count, type, method, act) {
  const original = type.prototype[method]
  type.prototype[method] = function (...args) {
    const call = () => original.apply(this, args)
    if (--count) return call()
    type.prototype[method] = original
    return act(this, call)
  }
}

const before = (count, type, method, act) => insteadOf(count, type, method, (_, call) => (act(), call()))
"""
