"""A pattern to film, and the steps that make a movie and read it back, for the movies' scripts."""
import links

HELPERS = """
const faults = []
const expect = (isSo, fault) => isSo || faults.push(fault)
const pause = ms => new Promise(done => setTimeout(done, ms))
const textOf = selector => document.querySelector(selector)?.textContent
const isMaking = () => [...document.querySelectorAll("[aria-busy=true]")].some(it => /movie/.test(it.textContent))

// Gives the length that the dialog said.
async function start(format) {
  click("Save movie")
  await until(() => document.querySelector("dialog"))
  const choices = [...document.querySelectorAll("dialog label")]
  choices.find(it => it.textContent.startsWith(format)).click()
  await nextPaint()
  const length = textOf("dialog [role=status]")
  click("Make movie")
  await pause(0)
  return length
}

async function finish() {
  while (isMaking()) await pause(50)
  await pause(200)
  return files.splice(0)
}

async function make(format) {
  const length = await start(format)
  const saved = await finish()
  if (saved.length != 1 || toasts().length) throw Error(`${saved.length} files, and "${toasts()}"`)
  return { file: saved[0], length }
}

function pixelsOf(image, width, height) {
  const context = new OffscreenCanvas(width, height).getContext("2d", { willReadFrequently: true })
  context.drawImage(image, 0, 0)
  return context.getImageData(0, 0, width, height)
}

// The spot is in pixels from the middle.
function hasInk({ data, width, height }, x, y) {
  const at = 4 * (Math.floor(height / 2 + y) * width + Math.floor(width / 2 + x))
  return data[at] + data[at + 1] + data[at + 2] > 340
}

// Gives nothing unless the player has that very picture.
function pixelsIfAt(video, index) {
  let frame
  try {
    frame = new VideoFrame(video)
  } catch {
    return
  }

  const isRight = Math.round(frame.timestamp * 60 / 1e6) == index
  const pixels = isRight && pixelsOf(frame, video.videoWidth, video.videoHeight)
  frame.close()
  return pixels
}

// Opens a file in the browser's own player, which shares nothing with the page's code.
async function play(file) {
  const video = document.createElement("video")
  const next = name => new Promise((done, fail) => {
    video.addEventListener(name, done, { once: true })
    video.onerror = () => fail(Error(video.error.message))
  })

  video.src = createObjectURL(file)
  await next("loadeddata")
  const { videoWidth: width, videoHeight: height } = video
  return {
    shape: `${Math.round(video.duration * 6000) / 100} pictures of ${width} by ${height}`,
    async picture(index) {
      video.currentTime = (index + 0.5) / 60
      await next("seeked")

      // On a busy machine, Chromium fires that event a moment before it has the picture.
      let pixels
      await until(() => (pixels = pixelsIfAt(video, index)))
      return pixels
    },
  }
}

// Each copy of a drop in the middle of the square, whose mirror A is 20 frames slow.
function copiesOfDrop({ width, height }) {
  const [across, down] = [width, height].map(it => Math.floor(it / 2 / 129.6))
  const copies = []
  for (let column = -across; column <= across; column++) {
    const delay = 20 * (column < 0 ? Math.ceil(-column / 2) : Math.floor(column / 2))
    for (let row = -down; row <= down; row++) copies.push({ x: 129.6 * column, y: 129.6 * row, delay })
  }

  return copies
}

// Checks a movie of drops in those pictures in which a copy is about to come, or has just come.
async function expectDrops(when, file, shape, speed, pictures = [0, 19, 20, 39, 40, 59, 60]) {
  const movie = await play(file)
  if (movie.shape != shape) return faults.push(`${when}: it has ${movie.shape}`)
  for (const index of [...pictures, parseInt(shape) - 1]) {
    const picture = await movie.picture(index)
    for (const { x, y, delay } of copiesOfDrop(picture)) {
      const isRight = hasInk(picture, x, y) == delay <= index * speed && !hasInk(picture, x, y + 40)
      expect(isRight, `${when}: picture ${index} is wrong at ${x}, ${y}`)
    }
  }
}
"""

# It's the kaleidoscope that `copiesOfDrop` describes.
SLOW_SQUARE = links.Kaleidoscope(links.SQUARE, a=links.Glass(delay=20))


def drops(*frames):
    """A link to that square, with a drop in its middle at each of the frames."""
    return links.link_to(SLOW_SQUARE, [mark for frame in frames for mark in links.drop(frame=frame)])
