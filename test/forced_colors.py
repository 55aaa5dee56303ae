#!/usr/bin/env python3
"""Looks at the built page with high-contrast colors forced on, which a test's tab can't do."""
import functools
import http.server
import json
import os
import shutil
import subprocess
import sys
import tempfile
import threading
import time
from pathlib import Path


class Chromium:
    """One tab, driven through the DevTools protocol."""

    def __init__(self, program, profile):
        flags = [
            "--headless",
            "--remote-debugging-pipe",
            f"--user-data-dir={profile}",
            "--enable-unsafe-webgpu",
            "--use-webgpu-adapter=swiftshader",
            "--enable-features=Vulkan",
            "--use-vulkan=swiftshader",
            "--use-angle=swiftshader",
        ]
        if os.geteuid() == 0:
            flags.append("--no-sandbox")  # Chromium won't start as root with one.

        # It reads from descriptor 3 and writes to 4.
        self.process = subprocess.Popen(
            ["sh", "-c", 'exec "$@" 3<&0 4>&1 >/dev/null 2>&1', "sh", program, *flags],
            stdin=subprocess.PIPE,
            stdout=subprocess.PIPE,
        )
        self.unread, self.last_id, self.session = b"", 0, {}
        target = self.call("Target.createTarget", url="about:blank")
        self.session = self.call("Target.attachToTarget", flatten=True, **target)

    def call(self, method, **params):
        self.last_id += 1
        message = {"id": self.last_id, "method": method, "params": params, **self.session}
        self.process.stdin.write(json.dumps(message).encode() + b"\0")
        self.process.stdin.flush()
        while True:
            while b"\0" not in self.unread:
                self.unread += self.process.stdout.read1() or sys.exit("Chromium has stopped")
            text, self.unread = self.unread.split(b"\0", 1)
            reply = json.loads(text)
            if reply.get("id") == self.last_id:
                assert "result" in reply, reply
                return reply["result"]

    def run(self, script):
        reply = self.call("Runtime.evaluate", expression=script, awaitPromise=True, returnByValue=True)
        assert "exceptionDetails" not in reply, reply
        return reply["result"].get("value")

    def wait_for(self, condition):
        deadline = time.monotonic() + 120
        while not self.run(f"Boolean({condition})"):
            assert time.monotonic() < deadline, f"gave up waiting for {condition}"
            time.sleep(0.05)

    def press(self, key):
        for kind in ["keyDown", "keyUp"]:
            self.call("Input.dispatchKeyEvent", type=kind, key=key)

    def photograph(self, name):
        png = self.call("Page.captureScreenshot", optimizeForSpeed=True)["data"]
        self.run(f"keepPicture('{name}', '{png}')")

    def close(self):
        self.process.stdin.close()
        self.process.wait()


def set_the_scene(tab, address):
    """Leaves the page paused at 10×, with both kinds of mark on its graphs and a spider's card."""
    tab.call("Page.enable")
    tab.call("Emulation.setDeviceMetricsOverride", width=1280, height=720, deviceScaleFactor=1, mobile=False)
    tab.call("Page.addScriptToEvaluateOnNewDocument", source=(Path(__file__).parent / "pixels.js").read_text())
    tab.call("Page.navigate", url=address)
    tab.wait_for("document.querySelector('.census')")
    for key in "3nb":
        tab.press(key)
    tab.wait_for("document.querySelector('.balloon-mark')")
    tab.press("b")
    tab.wait_for("readingCount() > 8")
    tab.run("all('[role=switch]')[1].click()")
    tab.wait_for("readingCount() > 14")
    for key in "pf":
        tab.press(key)
    tab.wait_for("document.querySelector('.followed meter')")
    tab.run("frames(60)")


def find_faults(tab):
    """Every word has to be legible, every choice has to stand out, and every shape has to show."""
    tab.photograph("plain")
    faults = tab.run("faintWords()")

    tab.run("dropChoices()")
    tab.photograph("changed")
    tab.run("restoreChoices()")
    faults += tab.run("faintChoices()")

    # Shapes are shown one kind at a time, since a graph's two lines may lie on each other.
    tab.run("showShapes(() => false)")
    tab.photograph("plain")
    for kind in tab.run("shapeKinds()"):
        tab.run(f"showShapes(kind => kind == '{kind}')")
        tab.photograph("changed")
        faults += tab.run(f"faintShapes('{kind}')")

    tab.run("showShapes(() => true)")
    return faults


def main():
    program = os.environ.get("CHROME_PATH") or shutil.which("chromium") or sys.exit("this needs Chromium")
    files = functools.partial(http.server.SimpleHTTPRequestHandler, directory=os.environ["SITE"])
    http.server.SimpleHTTPRequestHandler.log_message = lambda *_: None
    server = http.server.ThreadingHTTPServer(("127.0.0.1", 0), files)
    threading.Thread(target=server.serve_forever, daemon=True).start()

    faults = set()
    with tempfile.TemporaryDirectory(ignore_cleanup_errors=True) as profile:
        tab = Chromium(program, profile)
        try:
            set_the_scene(tab, f"http://127.0.0.1:{server.server_port}/")
            for theme in ["light", "dark"]:
                features = {"forced-colors": "active", "prefers-color-scheme": theme}
                tab.call("Emulation.setEmulatedMedia", features=[{"name": k, "value": v} for k, v in features.items()])
                tab.run("settle()")
                faults.update(f"{theme}: {fault}" for fault in find_faults(tab))
        finally:
            tab.close()

    sys.exit("\n".join(sorted(faults)) or None)


if __name__ == "__main__":
    main()
