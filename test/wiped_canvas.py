#!/usr/bin/env python3
"""Checks that the ink comes back after the browser has wiped the page's canvases.

A browser does that when its GPU is reset, as it may be on waking from sleep. A page test can't
reach the canvases that are off the screen, so this drives the built site in Chromium.
"""
import fcntl
import functools
import http.server
import json
import os
import shutil
import signal
import subprocess
import sys
import tempfile
import threading

# This runs before the page does. `wipe` does what the HTML standard says of a lost context.
HELPERS = """
const contexts = new Set()
const getContext = HTMLCanvasElement.prototype.getContext
HTMLCanvasElement.prototype.getContext = function (...args) {
  const context = getContext.apply(this, args)
  contexts.add(context)
  return context
}

function wipe() {
  for (const context of [...contexts]) {
    context.canvas.dispatchEvent(new Event("contextlost", { cancelable: true }))
    context.reset()
    context.canvas.dispatchEvent(new Event("contextrestored"))
  }
}

function inkedPixels() {
  const canvas = document.querySelector("canvas")
  const { data } = canvas.getContext("2d").getImageData(0, 0, canvas.width, canvas.height)
  let count = 0
  for (let at = 0; at < data.length; at += 4) count += data[at] + data[at + 1] + data[at + 2] > 340
  return count
}

const nextPaint = () => new Promise(done => requestAnimationFrame(() => setTimeout(done, 100)))

async function seek(frame) {
  const slider = document.querySelector("[aria-label=Frame]")
  slider.value = frame
  slider.dispatchEvent(new Event("input", { bubbles: true }))
  await nextPaint()
}

// Where a line was painted in two turns, a few pixels at the joint get two coats.
const hasInk = expected => Math.abs(inkedPixels() - expected) < expected / 100

async function check() {
  while (!document.querySelector("canvas")) await nextPaint()
  const faults = []
  const expectInk = async (when, expected) => {
    const deadline = performance.now() + 10000
    while (!hasInk(expected) && performance.now() < deadline) await nextPaint()
    if (expected < 10000 || !hasInk(expected)) faults.push(`${when}: ${inkedPixels()} of ${expected}`)
  }

  await seek(0)
  await seek(1000)
  const finished = inkedPixels()
  wipe()
  await expectInk("wiped when finished", finished)

  await seek(100)
  const midRipple = inkedPixels()
  wipe()
  await expectInk("wiped when paused", midRipple)
  await seek(1000)
  await expectInk("painted on after a wipe", finished)

  await seek(100)
  seek(1000)
  wipe()
  wipe()
  await expectInk("wiped twice as the frame changes", finished)
  return faults
}
"""


class QuietHandler(http.server.SimpleHTTPRequestHandler):
    def log_message(self, *_):
        pass


class Chromium:
    """Chromium reads commands from file 3 and answers on file 4, as JSON that ends with a NUL."""

    def __init__(self, program, profile):
        its_input, commands = os.pipe()
        answers, its_output = os.pipe()
        self.commands, self.answers = open(commands, "wb"), open(answers, "rb")

        def connect():
            ends = [fcntl.fcntl(end, fcntl.F_DUPFD, 10) for end in (its_input, its_output)]
            os.dup2(ends[0], 3)
            os.dup2(ends[1], 4)

        # It has no sandbox, since it can't as root, and it opens only this site.
        flags = ["--headless", "--no-sandbox", "--disable-gpu", "--remote-debugging-pipe"]
        self.process = subprocess.Popen(
            [program, *flags, f"--user-data-dir={profile}"],
            preexec_fn=connect,
            close_fds=False,
            stderr=subprocess.DEVNULL,
            start_new_session=True,
        )
        os.close(its_input)
        os.close(its_output)

    def call(self, method, session=None, **params):
        command = {"id": 1, "method": method, "params": params}
        if session:
            command["sessionId"] = session
        self.commands.write(json.dumps(command).encode() + b"\0")
        self.commands.flush()
        while True:
            text = b"".join(iter(lambda: self.answers.read(1) or b"\0", b"\0"))
            answer = json.loads(text)
            if "id" in answer:
                return answer["result"]

    def stop(self):
        os.killpg(self.process.pid, signal.SIGKILL)
        self.process.wait()


def find_faults(chromium):
    handler = functools.partial(QuietHandler, directory=os.environ["SITE"])
    server = http.server.ThreadingHTTPServer(("127.0.0.1", 0), handler)
    threading.Thread(target=server.serve_forever, daemon=True).start()

    target = chromium.call("Target.createTarget", url="about:blank")["targetId"]
    tab = chromium.call("Target.attachToTarget", targetId=target, flatten=True)["sessionId"]
    chromium.call("Page.enable", tab)
    chromium.call("Page.addScriptToEvaluateOnNewDocument", tab, source=HELPERS)
    chromium.call("Page.navigate", tab, url=f"http://127.0.0.1:{server.server_port}/")
    answer = chromium.call(
        "Runtime.evaluate", tab, expression="check()", awaitPromise=True, returnByValue=True
    )
    return [answer["exceptionDetails"]] if "exceptionDetails" in answer else answer["result"]["value"]


def main():
    program = os.environ.get("CHROME_PATH") or shutil.which("chromium")
    if not program:
        with open(os.environ["SKIP_FILE"], "w") as reason:
            reason.write("there's no Chromium")
        return

    signal.signal(signal.SIGALRM, lambda *_: sys.exit("it took over two minutes"))
    signal.alarm(120)
    with tempfile.TemporaryDirectory(ignore_cleanup_errors=True) as profile:
        chromium = Chromium(program, profile)
        try:
            faults = find_faults(chromium)
        finally:
            chromium.stop()
    if faults:
        sys.exit(f"the ink didn't come back: {faults}")


main()
