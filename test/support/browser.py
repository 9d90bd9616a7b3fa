"""Drives a tab of Chromium, whose time passes only when it's told to play a tick."""
import contextlib
import json
import os
import shutil
import subprocess
import tempfile

# Time only passes in tick(), for CSS animations too, so a slow machine sees the same pictures.
PAGE_HELPERS = """{
  let now = 0, lastId = 0;
  const timers = new Map(), frames = new Map(), starts = new WeakMap();
  const realTimeout = setTimeout.bind(window);
  const settle = () => new Promise(done => realTimeout(done));
  performance.now = () => now;
  window.setTimeout = (run, wait = 0) => (timers.set(++lastId, [run, now + wait]), lastId);
  window.clearTimeout = id => timers.delete(id);
  window.requestAnimationFrame = run => (frames.set(++lastId, run), lastId);
  window.cancelAnimationFrame = id => frames.delete(id);

  const holdAnimations = () => {
    for (const animation of document.getAnimations()) {
      if (!starts.has(animation)) starts.set(animation, now);
      animation.pause();
      animation.currentTime = now - starts.get(animation);
    }
  };

  window.tick = async () => {
    await settle();
    holdAnimations();
    now += 1000 / 60;
    for (const [id, [run, due]] of [...timers]) if (due <= now && timers.delete(id)) run();
    for (const [id, run] of [...frames]) if (frames.delete(id)) run(now);
    await settle();
    holdAnimations();
  };

  const pixelsOf = async png => {
    const bytes = Uint8Array.from(atob(png), letter => letter.charCodeAt(0));
    const picture = await createImageBitmap(new Blob([bytes]));
    const pen = new OffscreenCanvas(picture.width, picture.height).getContext("2d");
    pen.drawImage(picture, 0, 0);
    return pen.getImageData(0, 0, picture.width, picture.height).data;
  };

  // A pixel plainly differs if its red, green or blue does by a third of the scale.
  window.shareThatDiffers = async (first, second) => {
    const [a, b] = [await pixelsOf(first), await pixelsOf(second)];
    let count = 0;
    for (let i = 0; i < a.length; i += 4) {
      if ([i, i + 1, i + 2].some(at => Math.abs(a[at] - b[at]) > 85)) count += 1;
    }
    return count / (a.length / 4);
  };
}"""


class Tab:
    """A tab that's driven by Chromium's DevTools protocol, over a pipe."""

    def __init__(self, chromium):
        self.chromium, self.session, self.last_id, self.unread = chromium, {}, 0, b""
        target = self.call("Target.createTarget", url="about:blank")
        self.session = self.call("Target.attachToTarget", flatten=True, **target)
        self.call("Page.enable")
        self.run_in_each_page(PAGE_HELPERS)

    def call(self, method, **params):
        self.last_id += 1
        request = {"id": self.last_id, "method": method, "params": params, **self.session}
        self.chromium.stdin.write(json.dumps(request).encode() + b"\0")
        self.chromium.stdin.flush()
        while True:
            while b"\0" not in self.unread:
                more = self.chromium.stdout.read1()
                assert more, "Chromium has stopped"
                self.unread += more
            message, self.unread = self.unread.split(b"\0", 1)
            reply = json.loads(message)
            if reply.get("id") == self.last_id:
                assert "error" not in reply, reply
                return reply["result"]

    def run(self, code):
        reply = self.call(
            "Runtime.evaluate", expression=code, awaitPromise=True, returnByValue=True
        )
        assert "exceptionDetails" not in reply, reply
        return reply["result"].get("value")

    def run_in_each_page(self, code):
        self.call("Page.addScriptToEvaluateOnNewDocument", source=code)

    def ask(self, selector, member):
        return self.run(f"document.querySelector({json.dumps(selector)})?.{member}")

    def play_until(self, condition):
        for _ in range(2000):
            if condition():
                return
            self.play(1)
        raise AssertionError("the page never got there")

    def play(self, ticks):
        self.run(f"(async () => {{ for (let i = 0; i < {ticks}; i++) await tick() }})()")

    def key_down(self, key, code):
        self.call("Input.dispatchKeyEvent", type="keyDown", key=key, code=code)

    def key_up(self, key, code):
        self.call("Input.dispatchKeyEvent", type="keyUp", key=key, code=code)

    def resize(self, width, height):
        self.call(
            "Emulation.setDeviceMetricsOverride",
            width=width, height=height, deviceScaleFactor=1, mobile=False,
        )

    def has(self, selector):
        return bool(self.ask(selector, "isConnected"))

    def share_changed(self, area, selector, style, value):
        """The share of the area's pixels that plainly change while an element is given a style."""
        box = self.ask(area, "getBoundingClientRect().toJSON()")
        if not box or not box["width"] or not box["height"]:
            return 0
        clip = {"scale": 1, **{side: box[side] for side in ["x", "y", "width", "height"]}}
        before = self.call("Page.captureScreenshot", clip=clip)["data"]
        self.ask(selector, f"style.setProperty('{style}', '{value}', 'important')")
        after = self.call("Page.captureScreenshot", clip=clip)["data"]
        self.ask(selector, f"style.removeProperty('{style}')")
        return self.run(f"shareThatDiffers('{before}', '{after}')")


@contextlib.contextmanager
def open_tab():
    names = [os.environ.get("CHROME_PATH", ""), "chromium", "chromium-browser", "google-chrome"]
    program = next(filter(None, map(shutil.which, names)), None)
    assert program, "this needs Chromium on the PATH, or in CHROME_PATH"
    with tempfile.TemporaryDirectory(ignore_cleanup_errors=True) as profile:
        command = [program, "--headless", "--remote-debugging-pipe", "--window-size=1280,800"]
        command += ["--disable-background-networking", f"--user-data-dir={profile}"]
        if os.geteuid() == 0:
            command.append("--no-sandbox")  # Chromium has none for root.

        # Chromium reads the protocol from descriptor 3, and writes it to 4.
        with subprocess.Popen(
            ["sh", "-c", 'exec "$@" 3<&0 4>&1 >/dev/null 2>&1', "sh", *command],
            stdin=subprocess.PIPE,
            stdout=subprocess.PIPE,
        ) as chromium:
            try:
                yield Tab(chromium)
            finally:
                chromium.terminate()
