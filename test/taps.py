#!/usr/bin/env python3
"""Taps twice on a phone that's slow to answer, which no page test can be."""
import json
import time

from chromium import Browser, run_checks


def hailed_egg(tests, named=None):
    return json.dumps({
        "round": {"species": "ossea", "specimen": {"tests": tests, "weather": "hail"}, "named": named},
        "egg_number": 5,
        "collection": [],
    })


class Phone(Browser):
    def open(self, url, save):
        self.call("Emulation.setDeviceMetricsOverride",
                  width=390, height=844, deviceScaleFactor=1, mobile=True)
        self.call("Emulation.setTouchEmulationEnabled", enabled=True)
        self.visit_with(url, save)
        self.expect("Egg no. 5")

    def slow_down(self, times):
        self.call("Emulation.setCPUThrottlingRate", rate=times)

    def box(self, selector):
        return json.loads(self.run(
            f"JSON.stringify(document.querySelector({json.dumps(selector)}).getBoundingClientRect())"))

    def middle(self, selector):
        box = self.box(selector)
        return box["x"] + box["width"] / 2, box["y"] + box["height"] / 2

    def tap(self, x, y):
        """Doesn't wait for the page to answer."""
        self.send("Input.dispatchTouchEvent", type="touchStart", touchPoints=[{"x": x, "y": y}])
        time.sleep(0.04)
        self.send("Input.dispatchTouchEvent", type="touchEnd", touchPoints=[])

    def tap_twice(self, x, y):
        self.run("window.lifts = 0; onmouseup = () => lifts++")
        self.tap(x, y)
        time.sleep(0.16)
        self.tap(x, y)
        self.wait_for("lifts == 2")

    def egg(self):
        return json.loads(self.run("localStorage.journal"))["round"]


def the_next_egg_is_whole(url, folder):
    for times in [4, 6, 15]:
        with Phone(f"{folder}/{times}") as phone:
            phone.open(url, hailed_egg(["short_wait", "thin_slice", "deep_slice"], named="ossea"))
            phone.slow_down(times)
            button = phone.box(".verdict button")
            phone.tap_twice(button["x"] + button["width"] / 4, button["y"] + button["height"] / 2)
            phone.expect("Egg no. 6")
            assert phone.egg()["specimen"]["tests"] == [], f"a test was run, {times} times slower"
            phone.expect("5 portions to spare", "40 of 40 still possible")

            card = phone.middle("#short_wait")
            time.sleep(1)
            phone.tap(*card)
            phone.expect("4 portions to spare")


run_checks(the_next_egg_is_whole)
