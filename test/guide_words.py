#!/usr/bin/env python3
"""Measures each word in the guide, with font sizes that no page test can set."""
import json

from chromium import Browser, run_checks
from saves import save

# A word is at fault if it's broken across lines, or sticks out of its entry or the guide.
STRAY_WORDS = """JSON.stringify([...document.querySelectorAll(".guide :is(li, td, th)")].flatMap(entry => {
    const boxes = [entry, entry.closest("table, .guide")].map(box => box.getBoundingClientRect())
    const texts = document.createTreeWalker(entry, NodeFilter.SHOW_TEXT), strays = []
    while (texts.nextNode()) {
        for (const word of texts.currentNode.data.matchAll(/[^\\s-]+/g)) {
            const range = new Range()
            range.setStart(texts.currentNode, word.index)
            range.setEnd(texts.currentNode, word.index + word[0].length)
            const [line, another] = range.getClientRects()
            const sticksOut = box => line.left < box.left - 1 || line.right > box.right + 1
            if (another || boxes.some(sticksOut)) strays.push(word[0])
        }
    }
    return strays
}))"""


def open_egg(browser, url, species, tests):
    browser.visit_with(url, save(species=species, tests=tests))
    browser.expect("still possible")


def expect_whole_words(browser, width, font_size):
    browser.call("Emulation.setDeviceMetricsOverride",
                 width=width, height=768, deviceScaleFactor=1, mobile=False)
    browser.call("Page.setFontSizes", fontSizes={"standard": font_size})
    browser.wait_for(f"innerWidth == {width}")
    browser.wait_for(f"getComputedStyle(document.documentElement).fontSize == '{font_size}px'")
    strays = json.loads(browser.run(STRAY_WORDS))
    assert not strays, f"at {width} wide, with a font size of {font_size}: {strays}"


def ten_species_keep_their_traits_apart(url, profile):
    with Browser(profile) as browser:
        open_egg(browser, url, "fulminea", ["thin_slice"])
        browser.expect("10 of 40 still possible")
        for width, font_size in [(320, 16), (360, 16), (1366, 24)]:
            expect_whole_words(browser, width, font_size)


# Between them, these show each size of entry, and each trait's longest word.
EGGS = [
    ("fulminea", []),
    ("fulminea", ["thin_slice"]),
    ("fulminea", ["warm"]),
    ("sepulcralis", ["thin_slice"]),
    ("sepulcralis", ["warm", "thin_slice"]),
    ("lucerna", ["thin_slice", "stain"]),
    ("sepulcralis", ["thin_slice", "deep_slice"]),
]


def every_word_stays_in_its_entry(url, folder):
    for index, (species, tests) in enumerate(EGGS):
        with Browser(f"{folder}/{index}") as browser:
            open_egg(browser, url, species, tests)
            for layout in ["Plates", "Table"] if not tests else ["Plates"]:
                browser.press(layout)
                for font_size in [16, 24, 32]:
                    for width in [320, 360, 414, 640, 768, 1001, 1200, 1366, 1920]:
                        expect_whole_words(browser, width, font_size)


run_checks(ten_species_keep_their_traits_apart, every_word_stays_in_its_entry)
