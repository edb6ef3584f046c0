#!/usr/bin/env python3
"""Times the longest freeze of the built page in Chromium, under the longest strokes.

    stet build && slow/long_strokes.py

This goes by the real clock, so run it on a machine that's otherwise idle. Draws are left
out, since a GPU that works in software would hide the page's own time.
"""
import functools, http.server, json, os, subprocess, sys, tempfile, threading, time

SITE = os.environ.get("SITE", "site/tmp/site")
LONGEST_FREEZE_MS = 250

# The page answers once in each frame, so a freeze is the gap between two.
WATCH = """
GPURenderPassEncoder.prototype.draw = GPURenderPassEncoder.prototype.drawIndexed = () => {};
window.freeze = 0;
let last = performance.now();
(function beat() {
  const now = performance.now();
  freeze = Math.max(freeze, now - last);
  last = now;
  requestAnimationFrame(beat);
})();
"""


class QuietFiles(http.server.SimpleHTTPRequestHandler):
    def log_message(self, *_):
        pass


class Page:
    def __init__(self, profile):
        theirs_in, ours_out = os.pipe()
        ours_in, theirs_out = os.pipe()
        # Chromium takes commands on descriptor 3, and answers on 4.
        self.browser = subprocess.Popen(
            ["bash", "-c", f'exec "$@" 3<&{theirs_in} 4>&{theirs_out}', "bash",
             os.environ.get("CHROME_PATH", "chromium"), "--headless", "--no-sandbox",
             "--remote-debugging-pipe", f"--user-data-dir={profile}", "--enable-unsafe-webgpu",
             "--use-webgpu-adapter=swiftshader", "--use-angle=swiftshader",
             "--enable-features=Vulkan", "--use-vulkan=swiftshader"],
            pass_fds=[theirs_in, theirs_out], stderr=subprocess.DEVNULL)
        os.close(theirs_in)
        os.close(theirs_out)
        self.pipes, self.unread, self.sent, self.session = (ours_in, ours_out), b"", 0, {}
        target = self.call("Target.createTarget", url="about:blank")
        self.session = self.call("Target.attachToTarget", flatten=True, **target)
        self.call("Page.enable")
        self.call("Page.addScriptToEvaluateOnNewDocument", source=WATCH)
        self.call("Emulation.setDeviceMetricsOverride",
                  width=1280, height=800, deviceScaleFactor=1, mobile=False)

    def call(self, method, **params):
        self.sent += 1
        message = {"id": self.sent, "method": method, "params": params, **self.session}
        os.write(self.pipes[1], json.dumps(message).encode() + b"\0")
        while True:
            while b"\0" not in self.unread:
                self.unread += os.read(self.pipes[0], 1 << 16) or sys.exit("Chromium has gone")
            line, self.unread = self.unread.split(b"\0", 1)
            reply = json.loads(line)
            if reply.get("id") == self.sent:
                return reply["result"]

    def run(self, code):
        return self.call("Runtime.evaluate", expression=code)["result"].get("value")

    def wait_for(self, condition):
        deadline = time.time() + 60
        while not self.run(condition):
            assert time.time() < deadline, condition
            time.sleep(0.02)

    def press(self, label):
        """Clicks a button that stays pressed, and waits until the page shows that it is."""
        button = f"[...document.querySelectorAll('button')].find(b => b.innerText == '{label}')"
        self.run(f"{button}.click()")
        self.wait_for(f"{button}.ariaPressed == 'true'")

    def mouse(self, kind, x, y, **more):
        self.call("Input.dispatchMouseEvent", type=f"mouse{kind}", x=x, y=y, **more)

    def use(self, tool, first, *rest):
        """Returns the longest freeze, and how long it was until the page had caught up, in ms."""
        self.press(tool)
        self.run("freeze = 0")
        began = time.time()
        self.mouse("Pressed", *first, button="left", clickCount=1)
        for point in rest:
            self.mouse("Moved", *point, button="left")
        self.mouse("Released", *(first, *rest)[-1], button="left", clickCount=1)
        self.press("Look")
        return self.run("freeze"), (time.time() - began) * 1000

    def census(self):
        return self.run("document.querySelector('#census').innerText")

    def choose_bare_floor(self):
        self.wait_for("document.querySelector('#census')?.innerText.includes('1,025')")
        self.run("""const list = document.querySelector('select');
                    list.value = 'blank';
                    list.dispatchEvent(new Event('change', { bubbles: true }))""")
        self.wait_for("document.querySelector('#census').innerText.includes(' 0 rooms')")

    def open_bare_floor(self):
        """Zooms right out, to four pixels a pace."""
        self.choose_bare_floor()
        for _ in range(20):
            self.mouse("Wheel", MIDDLE, ROW, deltaX=0, deltaY=500)
        # Chromium drops frames for its first few seconds, whatever the page does.
        time.sleep(5)


LEFT, MIDDLE, RIGHT, ROW = 276, 776, 1276, 400


def zigzag(left, right, lines):
    ends = [(left, right), (right, left)]
    return [(x, ROW + 12 * (k - lines // 2)) for k in range(lines) for x in ends[k % 2]]


ACROSS = [(LEFT, ROW), (RIGHT, ROW)]
SQUARE = zigzag(MIDDLE - 124, MIDDLE + 124, 22)
STRIP = zigzag(LEFT, RIGHT, 6)

# What's woven first, whether 200,000 walkers are poured into it, and the stroke that's timed.
TRIALS = {
    "Erase across a square": (SQUARE, False, "Erase", ACROSS),
    "Erase along a strip": (STRIP, False, "Erase", ACROSS),
    "Erase along a crowded strip": (STRIP, True, "Erase", ACROSS),
    "One way along a crowded strip": (STRIP, True, "One way", ACROSS),
    "Draw over a strip": (STRIP, False, "Draw", STRIP),
    "Weave a strip": (None, False, "Weave", STRIP),
}


def time_stroke(address, woven, is_crowded, tool, points):
    with tempfile.TemporaryDirectory(ignore_cleanup_errors=True) as profile:
        page = Page(profile)
        try:
            page.call("Page.navigate", url=address)
            page.open_bare_floor()
            if woven:
                page.use("Weave", *woven)
                assert page.census() == "0 walkers in 4,000 rooms", page.census()
            if is_crowded:
                page.press("Pour")
                page.press("100,000")
                for _ in range(2):
                    page.use("Pour", (MIDDLE, ROW))
                page.wait_for("document.querySelector('#steps').innerText > 'Step 1'")
            return *page.use(tool, *points), page.census()
        finally:
            page.browser.terminate()
            page.browser.wait()


def main():
    files = functools.partial(QuietFiles, directory=SITE)
    server = http.server.ThreadingHTTPServer(("127.0.0.1", 0), files)
    threading.Thread(target=server.serve_forever, daemon=True).start()
    worst = 0
    for name, trial in TRIALS.items():
        freeze, whole, census = time_stroke(f"http://127.0.0.1:{server.server_port}/", *trial)
        print(f"{name}: froze for {freeze:.0f} ms, took {whole:.0f} ms, left {census}")
        worst = max(worst, freeze)
    sys.exit(f"A freeze was over {LONGEST_FREEZE_MS} ms." if worst > LONGEST_FREEZE_MS else 0)


if __name__ == "__main__":
    main()
