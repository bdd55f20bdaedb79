#!/usr/bin/env python3
"""Tries double taps on a phone that's slow to answer, which no page test can do."""
import json
import time

from chromium import run_checks
from phone import SOLVED, Phone

ENTRY, CARD, NAME_IT = ".possible .entry", ".test[aria-disabled=false]", ".commit"
COLLECTION, HOW_TO_PLAY = ".mark-total", ".buttons > :last-child"
CLOSE, COMMIT, BACKDROP = "dialog button", "dialog .primary", "::backdrop"

# The tests so far, what opens the dialog, the controls that the two taps land on, and the seconds
# between them.
OVERLAPS = [
    ([], ENTRY, ENTRY, COMMIT, 0.2),
    ([], ENTRY, ENTRY, COMMIT, 0.8),
    ([], ENTRY, CLOSE, CARD, 0.2),
    ([], ENTRY, BACKDROP, CARD, 0.8),
    ([], COLLECTION, CLOSE, CARD, 0.8),
    ([], HOW_TO_PLAY, CLOSE, CARD, 0.2),
    (SOLVED, ENTRY, CLOSE, NAME_IT, 0.2),
]


def line_up(phone, in_dialog, on_page):
    """Scrolls one of the page's controls under one of the dialog's, and gives a point in both."""
    top_edge = {"left": 0, "right": 390, "top": 0, "bottom": 8}
    box = top_edge if in_dialog == BACKDROP else phone.box(in_dialog)
    return json.loads(phone.run(f"""(box => {{
        const y = (box.top + box.bottom) / 2
        for (const control of document.querySelectorAll({json.dumps(on_page)})) {{
            scrollBy(0, control.getBoundingClientRect().top + 20 - y)
            const under = control.getBoundingClientRect()
            const left = Math.max(box.left, under.left), right = Math.min(box.right, under.right)
            if (left + 10 < right && under.top < y && y < under.bottom)
                return JSON.stringify([(left + right) / 2, y])
        }}
    }})({json.dumps(box)})"""))


def no_second_tap_makes_a_move(url, folder):
    """Makes a second tap on whatever the first uncovers, while the page is stuck on the first."""
    for index, (tests, opener, first, second, apart) in enumerate(OVERLAPS):
        with Phone(f"{folder}/{index}") as phone:
            phone.open(url, tests)
            save = phone.run("localStorage.journal")
            phone.run(f"document.querySelector({json.dumps(opener)}).click()")
            time.sleep(0.5)
            if first == ENTRY:
                point = line_up(phone, second, first)
                phone.press("Close")
            else:
                point = line_up(phone, first, second)
            time.sleep(0.6)

            # The page is stuck for a second on the first tap, so even a late one is made unseen.
            phone.run("""addEventListener("click", () => {
                for (const end = performance.now() + 1000; performance.now() < end;);
            }, { once: true })""")
            phone.tap_twice(*point, apart)
            assert phone.run("localStorage.journal") == save, f"{second} was pressed in row {index}"
            assert phone.run(f"!!tapped[1].closest({json.dumps(second)})"), f"row {index} missed"

            time.sleep(1)
            phone.tap(*point)
            phone.wait_for(f"localStorage.journal != {json.dumps(save)}")


def the_next_egg_is_whole(url, folder):
    """Taps "Find another egg" twice, with the processor slowed."""
    for times in [4, 6, 15]:
        with Phone(f"{folder}/{times}") as phone:
            phone.open(url, SOLVED, named="ossea")
            phone.slow_down(times)
            button = phone.box(".verdict button")
            phone.tap_twice(button["x"] + button["width"] / 4, button["y"] + button["height"] / 2)
            phone.expect("Egg no. 6")
            left = phone.run("document.querySelector('.portions strong').innerText")
            assert left == "5 portions to spare", f"a test was run, {times} times slower"
            phone.expect("40 of 40 still possible")

            card = phone.middle("#short_wait")
            time.sleep(1)
            phone.tap(*card)
            phone.expect("4 portions to spare")


# One after the other, they'd take a minute, and the first spends most of its time asleep.
run_checks(no_second_tap_makes_a_move, the_next_egg_is_whole, at_once=2)
