"""Drives the built site in Chromium, for the scripts that do what a page test can't."""
import fcntl
import functools
import http.server
import json
import os
import shutil
import signal
import subprocess
import sys
import tempfile
import threading

HELPERS = """
const nextPaint = () => new Promise(done => requestAnimationFrame(() => setTimeout(done, 100)))

async function until(condition) {
  while (!condition()) await nextPaint()
}

function slide(name, value) {
  const slider = document.querySelector(`[aria-label="${name}"]`)
  slider.value = value
  slider.dispatchEvent(new Event("input", { bubbles: true }))
}

function click(name) {
  const controls = [...document.querySelectorAll("button, label")]
  controls.find(it => (it.ariaLabel ?? it.textContent.trim()) == name).click()
}

const toasts = () => [...document.querySelectorAll(".toast")].map(it => it.textContent)

// Each file that the page has saved.
const files = []
const createObjectURL = URL.createObjectURL
URL.createObjectURL = file => (files.push(file), createObjectURL(file))
"""


class QuietHandler(http.server.SimpleHTTPRequestHandler):
    def log_message(self, *_):
        pass


class Chromium:
    """Chromium reads commands from file 3 and answers on file 4, as JSON that ends with a NUL."""

    def __init__(self, program, profile):
        its_input, commands = os.pipe()
        answers, its_output = os.pipe()
        self.commands, self.answers = open(commands, "wb"), open(answers, "rb")

        def connect():
            ends = [fcntl.fcntl(end, fcntl.F_DUPFD, 10) for end in (its_input, its_output)]
            os.dup2(ends[0], 3)
            os.dup2(ends[1], 4)

        # It has no sandbox, since it can't as root, and it opens only this site.
        flags = ["--headless", "--no-sandbox", "--disable-gpu", "--remote-debugging-pipe"]
        self.process = subprocess.Popen(
            [program, *flags, f"--user-data-dir={profile}"],
            preexec_fn=connect,
            close_fds=False,
            stderr=subprocess.DEVNULL,
            start_new_session=True,
        )
        os.close(its_input)
        os.close(its_output)

    def call(self, method, session=None, **params):
        command = {"id": 1, "method": method, "params": params}
        if session:
            command["sessionId"] = session
        self.commands.write(json.dumps(command).encode() + b"\0")
        self.commands.flush()
        while True:
            text = b"".join(iter(lambda: self.answers.read(1) or b"\0", b"\0"))
            answer = json.loads(text)
            if "error" in answer:
                sys.exit(f"{method}: {answer['error']}")
            if "id" in answer:
                return answer["result"]

    def stop(self):
        os.killpg(self.process.pid, signal.SIGKILL)
        self.process.wait()


class Tab:
    """The page in a browser with nothing stored. `script` runs before the page does."""

    def __init__(self, chromium, address, script=""):
        self.chromium = chromium
        profile = chromium.call("Target.createBrowserContext")["browserContextId"]
        chromium.call("Browser.setDownloadBehavior", behavior="deny", browserContextId=profile)
        target = chromium.call("Target.createTarget", url="about:blank", browserContextId=profile)
        self.session = chromium.call("Target.attachToTarget", **target, flatten=True)["sessionId"]
        self.profile = profile
        self.call("Page.enable")
        self.call("Page.addScriptToEvaluateOnNewDocument", source=HELPERS + script)
        self.resize(1280, 800)
        self.call("Page.navigate", url=address)
        self.evaluate("until(() => document.querySelector('canvas')).then(nextPaint)")

    def call(self, method, **params):
        return self.chromium.call(method, self.session, **params)

    def evaluate(self, code):
        answer = self.call("Runtime.evaluate", expression=code, awaitPromise=True, returnByValue=True)
        if "exceptionDetails" in answer:
            sys.exit(f"{code}: {answer['exceptionDetails']}")
        return answer["result"].get("value")

    def press(self, key):
        for kind in ["keyDown", "keyUp"]:
            self.call("Input.dispatchKeyEvent", type=kind, key=key)

    def draw(self, points):
        """Draws a line with the mouse, through points that are in the window's pixels."""
        first, *rest = points
        events = [("mousePressed", first), *(("mouseMoved", it) for it in rest), ("mouseReleased", points[-1])]
        for kind, (x, y) in events:
            self.call("Input.dispatchMouseEvent", type=kind, x=x, y=y, button="left", buttons=int(kind != "mouseReleased"))

    def hide(self):
        """Opens another tab in front of this one."""
        self.chromium.call("Target.createTarget", url="about:blank", browserContextId=self.profile)

    def resize(self, width, height, pixel_ratio=1):
        self.call(
            "Emulation.setDeviceMetricsOverride",
            width=width, height=height, deviceScaleFactor=pixel_ratio, mobile=False,
        )


def run(find_faults):
    """Fails if `find_faults` yields any. It's given a function that opens the site in a new Tab."""
    program = os.environ.get("CHROME_PATH") or shutil.which("chromium")
    if not program:
        with open(os.environ["SKIP_FILE"], "w") as reason:
            reason.write("there's no Chromium")
        return

    handler = functools.partial(QuietHandler, directory=os.environ["SITE"])
    server = http.server.ThreadingHTTPServer(("127.0.0.1", 0), handler)
    threading.Thread(target=server.serve_forever, daemon=True).start()
    site = f"http://127.0.0.1:{server.server_port}/"

    signal.signal(signal.SIGALRM, lambda *_: sys.exit("it took over five minutes"))
    signal.alarm(300)
    with tempfile.TemporaryDirectory(ignore_cleanup_errors=True) as profile:
        chromium = Chromium(program, profile)
        try:
            faults = list(find_faults(lambda link="", script="": Tab(chromium, site + link, script)))
        finally:
            chromium.stop()
    if faults:
        sys.exit("\n".join([f"{len(faults)} faults:", *faults[:20]]))
