#!/usr/bin/env python3
"""Taps "Find another egg" twice with the processor slowed, which no page test can do."""
import time

from chromium import run_checks
from phone import SOLVED, Phone


def the_next_egg_is_whole(url, folder):
    for times in [4, 6, 15]:
        with Phone(f"{folder}/{times}") as phone:
            phone.open(url, SOLVED, named="ossea")
            phone.slow_down(times)
            button = phone.box(".verdict button")
            phone.tap_twice(button["x"] + button["width"] / 4, button["y"] + button["height"] / 2)
            phone.expect("Egg no. 6")
            left = phone.run("document.querySelector('.portions strong').innerText")
            assert left == "5 portions to spare", f"a test was run, {times} times slower"
            phone.expect("40 of 40 still possible")

            card = phone.middle("#short_wait")
            time.sleep(1)
            phone.tap(*card)
            phone.expect("4 portions to spare")


run_checks(the_next_egg_is_whole)
