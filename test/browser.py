"""Opens the built site in Chromium, and reads the colors that reach the screen.

A page test can't: it counts a shape as visible whatever its opacity, and has no pixels for an SVG.
"""
import contextlib
import functools
import http.server
import json
import os
import shutil
import signal
import subprocess
import sys
import tempfile
import threading

# Each pixel of the window is drawn as two by two, so that a thread is several pixels wide.
PIXEL_RATIO = 2

READ_PIXELS = """async (png, points) => {
  const bytes = Uint8Array.from(atob(png), letter => letter.charCodeAt(0))
  const picture = await createImageBitmap(new Blob([bytes]))
  const canvas = new OffscreenCanvas(picture.width, picture.height)
  const context = canvas.getContext("2d", { willReadFrequently: true })
  context.drawImage(picture, 0, 0)
  return points.map(([x, y]) => [...context.getImageData(x, y, 1, 1).data.slice(0, 3)])
}"""

FIND_CONTROL = """label => {
  const found = [...document.querySelectorAll("button, a, label")]
    .filter(it => (it.getAttribute("aria-label") ?? it.textContent) == label)
  if (found.length != 1) throw Error(`${found.length} controls are labeled ${label}`)
  return found[0]
}"""


class Tab:
    """Its animations stand still unless they're moved on, so nothing depends on the machine's speed."""

    def __init__(self, chromium, address):
        self.chromium, self.address = chromium, address
        self.session, self.last_id, self.unread = None, 0, b""
        target = self.call("Target.createTarget", url="about:blank")["targetId"]
        self.session = self.call("Target.attachToTarget", targetId=target, flatten=True)["sessionId"]
        self.call("Page.enable")

    def receive(self):
        while b"\0" not in self.unread:
            more = self.chromium.stdout.read1(1 << 20)
            if not more:
                raise RuntimeError("Chromium has stopped")
            self.unread += more
        message, self.unread = self.unread.split(b"\0", 1)
        return json.loads(message)

    def call(self, method, until=None, **params):
        """Waits for the reply, and for the event `until` if there is one."""
        self.last_id += 1
        request = {"id": self.last_id, "method": method, "params": params}
        if self.session:
            request["sessionId"] = self.session
        self.chromium.stdin.write(json.dumps(request).encode() + b"\0")
        self.chromium.stdin.flush()
        reply = None
        while reply is None or until:
            message = self.receive()
            if message.get("id") == self.last_id:
                if "error" in message:
                    raise RuntimeError(f"{method}: {message['error']}")
                reply = message["result"]
            elif message.get("method") == until:
                until = None
        return reply

    def run(self, function, *args):
        """Calls a JavaScript function in the page."""
        expression = f"({function})(...{json.dumps(args)})"
        reply = self.call("Runtime.evaluate", expression=expression, awaitPromise=True, returnByValue=True)
        if "exceptionDetails" in reply:
            raise RuntimeError(reply["exceptionDetails"]["exception"].get("description"))
        return reply["result"].get("value")

    def open(self, path, stored, ready, size):
        """Opens the page with just this in its storage, and waits until it has drawn `ready`."""
        self.call("Emulation.setDeviceMetricsOverride", width=size[0], height=size[1],
                  deviceScaleFactor=PIXEL_RATIO, mobile=False)
        self.call("Page.navigate", url=self.address + "icon.svg", until="Page.loadEventFired")
        self.call("Storage.clearDataForOrigin", origin=self.address.rstrip("/"), storageTypes="indexeddb")
        self.run("stored => { localStorage.clear(); Object.assign(localStorage, stored) }", stored)
        self.call("Page.navigate", url=self.address + path, until="Page.loadEventFired")
        self.call("Animation.enable")
        self.call("Animation.setPlaybackRate", playbackRate=0)
        self.wait_for(ready)

    def wait_for(self, selector):
        self.run("""async selector => {
          for (let frame = 0; !document.querySelector(selector); frame++) {
            if (frame > 1200) throw Error(`${selector} was never drawn`)
            await new Promise(requestAnimationFrame)
          }
        }""", selector)

    def draw(self):
        self.run("async () => { for (let n = 0; n < 2; n++) await new Promise(requestAnimationFrame) }")

    def show_moment(self, seconds):
        """Shows the running animations as they'd be this long after they began."""
        self.draw()
        self.run("ms => document.getAnimations().forEach(it => { it.currentTime = ms })", seconds * 1000)

    def settle(self):
        """Shows the page as it is once every animation has ended."""
        self.show_moment(5)

    def box(self, selector):
        return self.run("selector => document.querySelector(selector).getBoundingClientRect().toJSON()", selector)

    def mouse(self, event, point):
        self.call("Input.dispatchMouseEvent", type=event, x=point[0], y=point[1], button="left", clickCount=1)
        self.draw()

    def click(self, label):
        box = self.run(f"label => ({FIND_CONTROL})(label).getBoundingClientRect().toJSON()", label)
        for event in ["mousePressed", "mouseReleased"]:
            self.mouse(event, (box["x"] + box["width"] / 2, box["y"] + box["height"] / 2))

    def press_tab(self):
        for event in ["rawKeyDown", "keyUp"]:
            self.call("Input.dispatchKeyEvent", type=event, key="Tab", windowsVirtualKeyCode=9)

    def picture(self, box, margin):
        clip = {"x": box["x"] - margin, "y": box["y"] - margin, "scale": 1 / PIXEL_RATIO,
                "width": box["width"] + 2 * margin, "height": box["height"] + 2 * margin}
        return self.call("Page.captureScreenshot", clip=clip, optimizeForSpeed=True)["data"]

    def colors(self, points):
        """The red, green and blue at each of these points of the window."""
        png = self.call("Page.captureScreenshot", optimizeForSpeed=True)["data"]
        return self.run(READ_PIXELS, png, [(int(x * PIXEL_RATIO), int(y * PIXEL_RATIO)) for x, y in points])


class QuietHandler(http.server.SimpleHTTPRequestHandler):
    def log_message(self, *_):
        pass


def find_chromium():
    names = [os.environ.get("CHROME_PATH"), os.environ.get("CHROME"),
             "chrome-headless-shell", "chromium", "chromium-browser", "google-chrome"]
    for name in names:
        if name and shutil.which(name):
            return name
    sys.exit("Chromium isn't on PATH, and CHROME_PATH doesn't name it.")


def serve(folder, time_limit=300):
    """Returns the site's address. It's served until the script ends, which it must within the limit."""
    signal.signal(signal.SIGALRM, lambda *_: sys.exit(f"This took over {time_limit} seconds."))
    signal.alarm(time_limit)
    server = http.server.ThreadingHTTPServer(("127.0.0.1", 0), functools.partial(QuietHandler, directory=folder))
    threading.Thread(target=server.serve_forever, daemon=True).start()
    return f"http://127.0.0.1:{server.server_port}/"


def new_profile():
    return tempfile.TemporaryDirectory(ignore_cleanup_errors=True)


@contextlib.contextmanager
def open_browser(address, profile):
    """Afterward all of its processes are killed, with no chance to save anything, as in a crash."""
    # Chromium is driven through descriptors 3 and 4, and ends when they close. It's only shown
    # our own site, and its sandbox won't start in a container.
    command = ["sh", "-c", 'exec "$@" 3<&0 4>&1 >/dev/null 2>&1', "sh", find_chromium(),
               "--headless", "--remote-debugging-pipe", "--no-sandbox", "--disable-gpu",
               "--disable-dev-shm-usage", "--disable-background-networking", "--no-first-run",
               "--force-color-profile=srgb", f"--user-data-dir={profile}"]
    with subprocess.Popen(command, stdin=subprocess.PIPE, stdout=subprocess.PIPE, start_new_session=True) as chromium:
        try:
            yield Tab(chromium, address)
        finally:
            os.killpg(chromium.pid, signal.SIGKILL)
