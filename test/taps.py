#!/usr/bin/env python3
"""Taps twice on a phone that's slow to answer, which no page test can be."""
import json
import time

from chromium import Browser, run_checks


def hailed_egg(tests, named=None):
    return json.dumps({
        "round": {"species": "ossea", "specimen": {"tests": tests, "weather": "hail"}, "named": named},
        "egg_number": 5,
        "collection": [],
    })


class Phone(Browser):
    def open(self, url, save):
        self.call("Emulation.setDeviceMetricsOverride",
                  width=390, height=844, deviceScaleFactor=1, mobile=True)
        self.call("Emulation.setTouchEmulationEnabled", enabled=True)
        self.visit_with(url, save)
        self.expect("Egg no. 5")

    def slow_down(self, times):
        self.call("Emulation.setCPUThrottlingRate", rate=times)

    def box(self, selector):
        return json.loads(self.run(
            f"JSON.stringify(document.querySelector({json.dumps(selector)}).getBoundingClientRect())"))

    def middle(self, selector):
        box = self.box(selector)
        return box["x"] + box["width"] / 2, box["y"] + box["height"] / 2

    def tap(self, x, y):
        """Doesn't wait for the page to answer."""
        self.send("Input.dispatchTouchEvent", type="touchStart", touchPoints=[{"x": x, "y": y}])
        time.sleep(0.04)
        self.send("Input.dispatchTouchEvent", type="touchEnd", touchPoints=[])

    def tap_twice(self, x, y, apart=0.2):
        self.run("window.tapped = []; onmouseup = event => tapped.push(event.target)")
        self.tap(x, y)
        time.sleep(apart - 0.04)
        self.tap(x, y)
        self.wait_for("tapped.length == 2")

    def line_up(self, in_dialog, on_page):
        """Scrolls one of the page's controls under one of the dialog's, and gives a point in both."""
        box = self.box(in_dialog) if in_dialog else {"left": 0, "right": 390, "top": 0, "bottom": 8}
        return json.loads(self.run(f"""{{
            const box = {json.dumps(box)}, y = (box.top + box.bottom) / 2
            JSON.stringify([...document.querySelectorAll({json.dumps(on_page)})].reduce((point, control) => {{
                if (point) return point
                scrollBy(0, control.getBoundingClientRect().top + 20 - y)
                const under = control.getBoundingClientRect()
                const left = Math.max(box.left, under.left), right = Math.min(box.right, under.right)
                return left + 10 < right && under.top < y && y < under.bottom && [(left + right) / 2, y]
            }}, false))
        }}"""))


def the_next_egg_is_whole(url, folder):
    for times in [4, 6, 15]:
        with Phone(f"{folder}/{times}") as phone:
            phone.open(url, hailed_egg(SOLVED, named="ossea"))
            phone.slow_down(times)
            button = phone.box(".verdict button")
            phone.tap_twice(button["x"] + button["width"] / 4, button["y"] + button["height"] / 2)
            phone.expect("Egg no. 6")
            left = phone.run("document.querySelector('.portions strong').innerText")
            assert left == "5 portions to spare", f"a test was run, {times} times slower"
            phone.expect("40 of 40 still possible")

            card = phone.middle("#short_wait")
            time.sleep(1)
            phone.tap(*card)
            phone.expect("4 portions to spare")


ENTRY, CARD, NAME_IT = ".possible .entry", ".test[aria-disabled=false]", ".commit"
COLLECTION, HOW_TO_PLAY = ".mark-total", ".buttons > :last-child"
CLOSE, COMMIT, BACKDROP = "dialog button", "dialog .primary", None
SOLVED = ["short_wait", "thin_slice", "deep_slice"]

# The tests so far, what opens the dialog, the controls that the two taps land on, and the seconds
# between them.
OVERLAPS = [
    ([], ENTRY, ENTRY, COMMIT, 0.2),
    ([], ENTRY, ENTRY, COMMIT, 0.8),
    ([], ENTRY, CLOSE, CARD, 0.2),
    ([], ENTRY, BACKDROP, CARD, 0.8),
    ([], COLLECTION, CLOSE, CARD, 0.8),
    ([], HOW_TO_PLAY, CLOSE, CARD, 0.2),
    (SOLVED, ENTRY, CLOSE, NAME_IT, 0.2),
]


def no_second_tap_makes_a_move(url, folder):
    for index, (tests, opener, first, second, apart) in enumerate(OVERLAPS):
        with Phone(f"{folder}/{index}") as phone:
            phone.open(url, hailed_egg(tests))
            save = phone.run("localStorage.journal")
            phone.run(f"document.querySelector({json.dumps(opener)}).click()")
            time.sleep(0.5)
            if first == ENTRY:
                point = phone.line_up(second, first)
                phone.press("Close")
            else:
                point = phone.line_up(first, second)
            time.sleep(0.6)

            # The page is stuck for a second on the first tap, so even a late one is made unseen.
            phone.run("""addEventListener("click", () => {
                for (const end = performance.now() + 1000; performance.now() < end;);
            }, { once: true })""")
            phone.tap_twice(*point, apart)
            assert phone.run("localStorage.journal") == save, f"{second} was pressed, in row {index}"
            assert phone.run(f"!!tapped[1].closest({json.dumps(second)})"), f"row {index} missed"

            time.sleep(1)
            phone.tap(*point)
            phone.wait_for(f"localStorage.journal != {json.dumps(save)}")


run_checks(the_next_egg_is_whole, no_second_tap_makes_a_move)
