#!/usr/bin/env python3
"""Damages the backup's own files on disk, which no page test can do."""
import os
import shutil
import time
from pathlib import Path

from chromium import Browser, run_checks
from saves import save

BACKUP, SECOND_COPY = -1, -2

NINTH_EGG = save(egg_number=9, tests=["short_wait"],
                 marked=[("avari", ["sun"]), ("lugens", ["hail"])])


def file_of(profile, copy):
    """Chromium numbers its files in hex as they're written, and the backup is written last."""
    files = Path(profile).glob("Default/IndexedDB/*.blob/*/*/*")
    return sorted(files, key=lambda path: int(path.name, 16))[copy]


def empty(path):
    os.truncate(path, 0)


def cut_short(path):
    os.truncate(path, 40)


def zero(path):
    path.write_bytes(bytes(path.stat().st_size))


def expect_game(browser, species_left):
    browser.expect("Egg no. 9", "Collected: 2", f"{species_left} of 40 still possible")
    assert not browser.run("document.querySelector('.notice')?.innerText"), "there's a notice"


def expect_stain(browser):
    expect_game(browser, 7)
    browser.press("Slice thinly")
    browser.expect("Spoiled by the dye", "3 portions to spare")


def stain_and_crash(browser):
    # Chromium writes out its first change after five seconds, and then waits a minute.
    time.sleep(7)
    browser.press("Stain it")
    time.sleep(5)


def back_up(url, profile):
    with Browser(profile) as browser:
        browser.visit_with(url, NINTH_EGG)
        browser.expect("Egg no. 9")
        browser.close()


def an_empty_backup_is_made_again(url, profile):
    back_up(url, profile)
    empty(file_of(profile, BACKUP))
    with Browser(profile) as browser:
        browser.visit(url)
        expect_game(browser, 14)
        stain_and_crash(browser)

    with Browser(profile) as browser:
        browser.visit(url)
        expect_stain(browser)


def any_damaged_file_is_made_again(url, folder):
    back_up(url, f"{folder}/sound")
    sound = file_of(f"{folder}/sound", BACKUP).read_bytes()
    for damage in [empty, cut_short, zero, os.remove]:
        for copy in [BACKUP, SECOND_COPY]:
            profile = shutil.copytree(f"{folder}/sound", f"{folder}/{damage.__name__}{copy}")
            damage(file_of(profile, copy))
            with Browser(profile) as browser:
                browser.visit(url)
                expect_game(browser, 14)
            for remade in [BACKUP, SECOND_COPY]:
                assert file_of(profile, remade).read_bytes() == sound, f"not remade in {profile}"


def a_cut_second_copy_hides_no_stain(url, profile):
    with Browser(profile) as browser:
        browser.visit_with(url, NINTH_EGG)
        expect_game(browser, 14)
        stain_and_crash(browser)

    cut_short(file_of(profile, SECOND_COPY))
    with Browser(profile) as browser:
        browser.visit(url)
        expect_stain(browser)


def any_one_copy_is_enough(url, folder):
    back_up(url, f"{folder}/sound")
    for index, cut in enumerate([[BACKUP], [SECOND_COPY], [BACKUP, SECOND_COPY]]):
        profile = shutil.copytree(f"{folder}/sound", f"{folder}/{index}")
        for copy in cut:
            cut_short(file_of(profile, copy))
        with Browser(profile) as browser:
            browser.visit_with(url, NINTH_EGG if len(cut) == 2 else NINTH_EGG[:40])
            expect_game(browser, 14)


run_checks(an_empty_backup_is_made_again, any_damaged_file_is_made_again,
           a_cut_second_copy_hides_no_stain, any_one_copy_is_enough)
