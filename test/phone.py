"""A Chromium with a touch screen of 390×844."""
import json
import time

from chromium import Browser
from saves import save

SOLVED = ["short_wait", "thin_slice", "deep_slice"]


class Phone(Browser):
    def open(self, url, tests, named=None):
        """Opens the page on egg no. 5, which is Bone Chimes, in hail."""
        self.call("Emulation.setDeviceMetricsOverride",
                  width=390, height=844, deviceScaleFactor=1, mobile=True)
        self.call("Emulation.setTouchEmulationEnabled", enabled=True)
        self.visit_with(url, save(egg_number=5, weather="hail", tests=tests, named=named))
        self.expect("Egg no. 5")

    def slow_down(self, times):
        self.call("Emulation.setCPUThrottlingRate", rate=times)

    def box(self, selector):
        element = f"document.querySelector({json.dumps(selector)})"
        return json.loads(self.run(f"JSON.stringify({element}.getBoundingClientRect())"))

    def middle(self, selector):
        box = self.box(selector)
        return box["x"] + box["width"] / 2, box["y"] + box["height"] / 2

    def tap(self, x, y):
        """Doesn't wait for the page to answer."""
        self.send("Input.dispatchTouchEvent", type="touchStart", touchPoints=[{"x": x, "y": y}])
        time.sleep(0.04)
        self.send("Input.dispatchTouchEvent", type="touchEnd", touchPoints=[])

    def tap_twice(self, x, y, apart=0.2):
        self.run("window.tapped = []; onmouseup = event => tapped.push(event.target)")
        self.tap(x, y)
        time.sleep(apart - 0.04)
        self.tap(x, y)
        self.wait_for("tapped.length == 2")
        self.run("requestAnimationFrame(() => setTimeout(() => window.isShown = true))")
        self.wait_for("window.isShown")
