#!/usr/bin/env python3
"""Tries what no page test can: killing Chromium, and the moment before the backup is read."""
import json
import time

from chromium import Browser, pressing, run_checks

# A page from before there were backups wrote this, so it's exact text, and isn't made by saves.py.
OLDER_SAVE = ('{"round": {"species": "submersa", "specimen": {"tests": ["thin_slice"]}}, '
              '"egg_number": 7, "collection": ["ossea"]}')


def a_crash_loses_nothing(url, profile):
    with Browser(profile) as browser:
        browser.visit(url)
        browser.expect("Egg no. 1")
        browser.run(f"localStorage.journal = {json.dumps(OLDER_SAVE)}; location.reload()")
        browser.expect("Egg no. 7", "ivory", "Collected: 1")

        # Chromium writes out its first change after five seconds, and then waits a minute.
        time.sleep(7)
        browser.press("Slice deeply")
        browser.press("Name it Drowned Bride")
        time.sleep(5)

    with Browser(profile) as browser:
        # This presses in the very moment that the page draws the button, if it ever does.
        browser.visit(url, first=f"""
            new MutationObserver(() => window.wasPressed ||= {pressing("Stain it")})
                .observe(document, {{ childList: true, subtree: true }})""")
        browser.expect("Egg no. 7", "Identified beyond doubt!", "Collected: 2")
        assert not browser.run("window.wasPressed"), "the older egg was offered for testing"

        browser.press("Find another egg")
        browser.expect("Egg no. 8", "Spoiled by the")
        weather = browser.run("document.querySelector('.weather').textContent")
        time.sleep(3)

    with Browser(profile) as browser:
        browser.visit(url)
        browser.expect("Egg no. 8", weather, "Weather marks: 2 of 192")


def tabs_that_press_at_once_keep_one_game(url, profile):
    with Browser(profile) as browser:
        browser.visit(url)
        browser.press("Wait till dark")
        browser.run("window.other = open(location.href)")
        browser.wait_for("other.document.body.innerText.includes('4 portions to spare')")
        time.sleep(7)
        browser.run(pressing("Stain it") + ";" + pressing("Slice deeply", window="other"))
        time.sleep(5)
        assert browser.run("other.document.body.innerText.includes('3 portions to spare')")

    with Browser(profile) as browser:
        browser.visit(url)
        browser.expect("3 portions to spare", "Spoiled by the dye")


def play_goes_on_without_a_backup(url, profile):
    with Browser(profile) as browser:
        browser.visit(url, first="indexedDB.open = () => { throw new DOMException('refused') }")
        browser.press("Warm it")
        browser.expect("4 portions to spare", "Your game couldn't be backed up")


def a_reload_keeps_its_place(url, profile):
    with Browser(profile) as browser:
        browser.visit(url)
        browser.expect("Egg no. 1")
        browser.run("scrollTo(0, 500); window.isOld = true")
        time.sleep(1)
        browser.call("Page.reload")
        browser.wait_for("!window.isOld && document.querySelector('main') && scrollY == 500")


run_checks(a_crash_loses_nothing, tabs_that_press_at_once_keep_one_game,
           play_goes_on_without_a_backup, a_reload_keeps_its_place)
