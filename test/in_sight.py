#!/usr/bin/env python3
"""Checks, by the built page's pixels in Chromium, that his shoes and the warning can be seen, in
a show and in a retake's count-in, and that the notes leave the replay its size.

Stet's test tabs can't read the screen, and they skip to the end of every CSS animation.
"""
import contextlib
import functools
import http.server
import json
import os
import shutil
import subprocess
import tempfile
import threading

# Time only passes in tick(), for CSS animations too, so a slow machine sees the same pictures.
PAGE_HELPERS = """{
  let now = 0, lastId = 0;
  const timers = new Map(), frames = new Map(), starts = new WeakMap();
  const realTimeout = setTimeout.bind(window);
  const settle = () => new Promise(done => realTimeout(done));
  performance.now = () => now;
  window.setTimeout = (run, wait = 0) => (timers.set(++lastId, [run, now + wait]), lastId);
  window.clearTimeout = id => timers.delete(id);
  window.requestAnimationFrame = run => (frames.set(++lastId, run), lastId);
  window.cancelAnimationFrame = id => frames.delete(id);

  const holdAnimations = () => {
    for (const animation of document.getAnimations()) {
      if (!starts.has(animation)) starts.set(animation, now);
      animation.pause();
      animation.currentTime = now - starts.get(animation);
    }
  };

  window.tick = async () => {
    await settle();
    holdAnimations();
    now += 1000 / 60;
    for (const [id, [run, due]] of [...timers]) if (due <= now && timers.delete(id)) run();
    for (const [id, run] of [...frames]) if (frames.delete(id)) run(now);
    await settle();
    holdAnimations();
  };

  const pixelsOf = async png => {
    const bytes = Uint8Array.from(atob(png), letter => letter.charCodeAt(0));
    const picture = await createImageBitmap(new Blob([bytes]));
    const pen = new OffscreenCanvas(picture.width, picture.height).getContext("2d");
    pen.drawImage(picture, 0, 0);
    return pen.getImageData(0, 0, picture.width, picture.height).data;
  };

  // A pixel plainly differs if its red, green or blue does by a third of the scale.
  window.shareThatDiffers = async (first, second) => {
    const [a, b] = [await pixelsOf(first), await pixelsOf(second)];
    let count = 0;
    for (let i = 0; i < a.length; i += 4) {
      if ([i, i + 1, i + 2].some(at => Math.abs(a[at] - b[at]) > 85)) count += 1;
    }
    return count / (a.length / 4);
  };
}"""


class Tab:
    """A tab that's driven by Chromium's DevTools protocol, over a pipe."""

    def __init__(self, chromium):
        self.chromium, self.session, self.last_id, self.unread = chromium, {}, 0, b""
        target = self.call("Target.createTarget", url="about:blank")
        self.session = self.call("Target.attachToTarget", flatten=True, **target)
        self.call("Page.enable")
        self.call("Page.addScriptToEvaluateOnNewDocument", source=PAGE_HELPERS)

    def call(self, method, **params):
        self.last_id += 1
        request = {"id": self.last_id, "method": method, "params": params, **self.session}
        self.chromium.stdin.write(json.dumps(request).encode() + b"\0")
        self.chromium.stdin.flush()
        while True:
            while b"\0" not in self.unread:
                more = self.chromium.stdout.read1()
                assert more, "Chromium has stopped"
                self.unread += more
            message, self.unread = self.unread.split(b"\0", 1)
            reply = json.loads(message)
            if reply.get("id") == self.last_id:
                assert "error" not in reply, reply
                return reply["result"]

    def run(self, code):
        reply = self.call(
            "Runtime.evaluate", expression=code, awaitPromise=True, returnByValue=True
        )
        assert "exceptionDetails" not in reply, reply
        return reply["result"].get("value")

    def ask(self, selector, member):
        return self.run(f"document.querySelector({json.dumps(selector)})?.{member}")

    def play_until(self, condition):
        for _ in range(2000):
            if condition():
                return
            self.run("tick()")
        raise AssertionError("the page never got there")

    def start(self, address, title):
        self.call("Page.navigate", url=address)
        button = f'[aria-label="Play the {title}"]'
        self.play_until(lambda: self.ask(button, "isConnected"))
        self.ask(button, "click()")
        self.play_until(lambda: self.ask(".stage", "isConnected"))

    def share_changed(self, area, selector, style, value):
        """The share of the area's pixels that plainly change while an element is given a style."""
        box = self.ask(area, "getBoundingClientRect().toJSON()")
        if not box or not box["width"] or not box["height"]:
            return 0
        clip = {"scale": 1, **{side: box[side] for side in ["x", "y", "width", "height"]}}
        before = self.call("Page.captureScreenshot", clip=clip)["data"]
        self.ask(selector, f"style.setProperty('{style}', '{value}', 'important')")
        after = self.call("Page.captureScreenshot", clip=clip)["data"]
        self.ask(selector, f"style.removeProperty('{style}')")
        return self.run(f"shareThatDiffers('{before}', '{after}')")


def check_shoes_at_first_tick(tab, address):
    tab.start(address, "Gala Night")
    tab.play_until(lambda: tab.ask(".routine .level", "style.width") != "0%")
    for shoe in [".partner .left-leg .upper", ".partner .right-leg .upper"]:
        covered = tab.share_changed(shoe, ".curtain", "visibility", "hidden")
        assert covered == 0, "the curtain hides a shoe at the first tick"
        seen = tab.share_changed(shoe, ".partner", "visibility", "hidden")
        assert seen > 0.2, "a shoe can't be made out at the first tick"


def check_warning_before_first_stitch(tab, address):
    tab.start(address, "Matinée")
    tab.call("Input.dispatchKeyEvent", type="keyDown", key="ArrowLeft", code="ArrowLeft")
    banner = ".strain-warning"
    tab.play_until(lambda: tab.ask(banner, "isConnected"))
    for tick in range(45):
        assert not tab.ask(".loose-thread", "isConnected"), f"a stitch went after {tick} ticks"
        lettering = tab.share_changed(banner, banner, "color", "transparent")
        assert lettering > 0.05, f"the warning can't be read at its tick {tick}"
        tab.run("tick()")
    assert tab.ask(".loose-thread", "isConnected"), "no stitch went after those ticks"


def idle_to_the_notes(tab, address):
    """Holds nothing through the rehearsal's first three routines, and then tears the costume."""
    tab.start(address, "Dress Rehearsal")
    tab.run("(async () => { for (let i = 0; i < 900; i++) await tick() })()")
    tab.call("Input.dispatchKeyEvent", type="keyDown", key="ArrowLeft", code="ArrowLeft")
    tab.play_until(lambda: tab.ask(".notepad", "isConnected"))
    tab.call("Input.dispatchKeyEvent", type="keyUp", key="ArrowLeft", code="ArrowLeft")


def check_picture_beside_scroll_bar(tab):
    """Stet's test tabs have no scroll bars. The picture was this wide before there were notes."""
    assert tab.run("innerWidth") == 1280 > tab.ask("html", "clientWidth"), "there's no scroll bar"
    assert tab.ask(".screen", "offsetWidth") == 888, "the scroll bar has shrunk the picture"
    assert tab.ask("html", "scrollWidth") == tab.ask("html", "clientWidth"), "it runs off the side"


def check_count_in(tab):
    tab.ask(".notepad li:nth-child(2) .again", "click()")
    tab.play_until(lambda: tab.ask(".stage", "isConnected"))
    banner = ".strain-warning"
    for tick in range(120):
        assert not tab.ask(".loose-thread", "isConnected"), f"a stitch went after {tick} ticks"
        if tick in [0, 10, 60, 119]:
            for shoe in [".partner .left-leg .upper", ".partner .right-leg .upper"]:
                seen = tab.share_changed(shoe, ".partner", "visibility", "hidden")
                assert seen > 0.2, f"a shoe can't be made out at the count's tick {tick}"
            lettering = tab.share_changed(banner, banner, "color", "transparent")
            assert lettering > 0.05, f"the warning can't be read at the count's tick {tick}"
        tab.run("tick()")
    tab.play_until(lambda: tab.ask(".loose-thread", "isConnected"))


class QuietHandler(http.server.SimpleHTTPRequestHandler):
    def log_message(self, *_):
        pass


def serve(folder):
    handler = functools.partial(QuietHandler, directory=folder)
    server = http.server.ThreadingHTTPServer(("127.0.0.1", 0), handler)
    threading.Thread(target=server.serve_forever, daemon=True).start()
    return f"http://127.0.0.1:{server.server_port}/"


@contextlib.contextmanager
def open_tab():
    names = [os.environ.get("CHROME_PATH", ""), "chromium", "chromium-browser", "google-chrome"]
    program = next(filter(None, map(shutil.which, names)), None)
    assert program, "this needs Chromium on the PATH, or in CHROME_PATH"
    with tempfile.TemporaryDirectory(ignore_cleanup_errors=True) as profile:
        command = [program, "--headless", "--remote-debugging-pipe", "--window-size=1280,800"]
        command += ["--disable-background-networking", f"--user-data-dir={profile}"]
        if os.geteuid() == 0:
            command.append("--no-sandbox")  # Chromium has none for root.

        # Chromium reads the protocol from descriptor 3, and writes it to 4.
        with subprocess.Popen(
            ["sh", "-c", 'exec "$@" 3<&0 4>&1 >/dev/null 2>&1', "sh", *command],
            stdin=subprocess.PIPE,
            stdout=subprocess.PIPE,
        ) as chromium:
            try:
                yield Tab(chromium)
            finally:
                chromium.terminate()


if __name__ == "__main__":
    address = serve(os.environ["SITE"])
    with open_tab() as tab:
        check_shoes_at_first_tick(tab, address)
        check_warning_before_first_stitch(tab, address)
        idle_to_the_notes(tab, address)
        tab.call(
            "Emulation.setDeviceMetricsOverride",
            width=1280, height=800, deviceScaleFactor=1, mobile=False,
        )
        check_picture_beside_scroll_bar(tab)
        check_count_in(tab)
