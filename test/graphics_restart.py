#!/usr/bin/env python3
"""Every canvas comes back when the browser's graphics process restarts: in a running tank, in a
pause and in a replay.

Stet's page tests can't restart that process, so this drives Chromium through DevTools.
"""
import functools
import http.server
import json
import os
import shutil
import subprocess
import tempfile
import threading
import time

# These have canvases drawn by the graphics process, even on a machine with no GPU. Without the
# last, Chromium would change to another renderer at the third restart.
GPU_FLAGS = [
    "--enable-gpu", "--enable-gpu-rasterization", "--ignore-gpu-blocklist",
    "--use-angle=swiftshader", "--enable-unsafe-swiftshader", "--disable-gpu-process-crash-limit",
]

HELPERS = """
window.press = name => [...document.querySelectorAll("button")]
  .find(button => (button.ariaLabel ?? button.textContent) == name).click();
window.frames_pass = async count => { while (count--) await new Promise(requestAnimationFrame) };
window.comes_to = async words => {
  while (document.querySelector("footer h2").textContent != words) await frames_pass(1);
};

// A canvas at 24 by 24 pixels. Reading the canvas itself would take it off the GPU.
window.thumbnail = canvas => {
  const pen = new OffscreenCanvas(24, 24).getContext("2d", { willReadFrequently: true });
  pen.imageSmoothingQuality = "high";
  pen.drawImage(canvas, 0, 0, 24, 24);
  return [...pen.getImageData(0, 0, 24, 24).data];
};

window.picture = () => Object.fromEntries([...document.querySelectorAll("canvas:not([hidden])")]
  .map(canvas => [canvas.id, thumbnail(canvas)]));
window.restored = () => Promise.all([...document.querySelectorAll("canvas:not([hidden])")]
  .map(canvas => new Promise(done => canvas.addEventListener("contextrestored", done))));
"""


class QuietHandler(http.server.SimpleHTTPRequestHandler):
    def log_message(self, *_):
        pass


class Page:
    def __init__(self, chromium, url):
        self.chromium, self.url = chromium, url

    def __enter__(self):
        self.profile = tempfile.mkdtemp()
        flags = ["--no-sandbox"] if os.environ.get("STET_NO_BROWSER_SANDBOX") else []

        # DevTools reads its commands from descriptor 3, and answers on 4.
        self.process = subprocess.Popen(
            ["sh", "-c", 'exec "$@" 3<&0 4>&1 >/dev/null 2>&1', "sh", self.chromium, "--headless",
             "--remote-debugging-pipe", f"--user-data-dir={self.profile}", *GPU_FLAGS, *flags],
            stdin=subprocess.PIPE, stdout=subprocess.PIPE, bufsize=0,
        )
        self.watchdog = threading.Timer(300, self.process.kill)
        self.watchdog.start()
        self.unread, self.calls, self.session = b"", 0, {}
        target = self.call("Target.createTarget", url="about:blank")
        self.session = self.call("Target.attachToTarget", flatten=True, **target)
        self.call("Emulation.setDeviceMetricsOverride",
                  width=900, height=600, deviceScaleFactor=1, mobile=False)
        self.call("Page.navigate", url=self.url)
        while not self.run("document.querySelector('#tank') != null"):
            time.sleep(0.1)
        self.run(HELPERS)
        return self

    def __exit__(self, *_):
        self.watchdog.cancel()
        self.process.terminate()
        self.process.wait()
        shutil.rmtree(self.profile, ignore_errors=True)

    def call(self, method, **params):
        self.calls += 1
        command = {"id": self.calls, "method": method, "params": params}
        if not method.startswith("Browser."):
            command.update(self.session)
        self.process.stdin.write(json.dumps(command).encode() + b"\0")
        while True:
            while b"\0" not in self.unread:
                more = self.process.stdout.read(1 << 16)
                assert more, f"Chromium ended, or took too long, during {command}"
                self.unread += more
            message, self.unread = self.unread.split(b"\0", 1)
            answer = json.loads(message)
            if answer.get("id") == self.calls:
                assert "error" not in answer, answer
                return answer["result"]

    def run(self, script):
        answer = self.call("Runtime.evaluate", expression=script, returnByValue=True, replMode=True)
        assert "exceptionDetails" not in answer, answer
        return answer["result"].get("value")

    def restart_graphics(self):
        """Returns three frames after the browser has recovered, which is well within a second."""
        self.run("void (window.recovery = restored())")
        self.call("Browser.crashGpuProcess")
        self.run("await recovery; await frames_pass(3)")


def expect_alike(name, before, after):
    assert any(before), f"#{name} was blank to begin with"
    assert after == before, f"#{name} isn't as it was before the restart"


def expect_still_picture_comes_back(page):
    words, before = page.run("await frames_pass(3); [document.body.innerText, picture()]")
    assert "close-up" in before
    page.restart_graphics()
    words_after, after = page.run("[document.body.innerText, picture()]")
    assert words_after == words and after.keys() == before.keys()
    assert page.run("document.querySelector('[aria-label=Pause]').ariaPressed") == "true"
    for name in before:
        expect_alike(name, before[name], after[name])


def expect_moving_picture_comes_back(page):
    before = page.run("await frames_pass(3); picture()")
    page.restart_graphics()
    after = page.run("picture()")
    expect_alike("scenery", before["scenery"], after["scenery"])
    assert all(any(colors) for colors in after.values()), "a canvas is blank after the restart"
    assert page.run("await frames_pass(10); picture()")["tank"] != after["tank"]


def main():
    chromium = os.environ.get("CHROME_PATH") or os.environ.get("CHROME") or shutil.which("chromium")
    if not chromium:
        with open(os.environ["SKIP_FILE"], "w") as reason:
            reason.write("Chromium wasn't found")
        return

    handler = functools.partial(QuietHandler, directory=os.environ["SITE"])
    server = http.server.ThreadingHTTPServer(("127.0.0.1", 0), handler)
    threading.Thread(target=server.serve_forever, daemon=True).start()
    with Page(chromium, f"http://127.0.0.1:{server.server_port}/") as page:
        expect_moving_picture_comes_back(page)
        page.run("press('Hold its head'); await comes_to('Sliding the knot along'); press('Pause')")
        expect_still_picture_comes_back(page)
        page.run("press('Watch again'); await frames_pass(1); press('Next'); press('Next')")
        expect_still_picture_comes_back(page)


main()
