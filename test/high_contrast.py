#!/usr/bin/env python3
"""In dark and light high contrast, the page can still be read and played."""
import pathlib
import sys

sys.dont_write_bytecode = True
from chromium import open_browser

PIXELS = pathlib.Path(__file__).with_name("pixels.js").read_text()
faults = []


def look(tab):
    """Takes a picture, and returns a function that asks pixels.js about it."""
    png = tab.call("Page.captureScreenshot")["data"]
    tab.run(f"{PIXELS}; look('{png}').then(answers => window.seen = answers)")
    return lambda question, selector: tab.run(f"seen.{question}(`{selector}`)")


def expect(what, seen, wanted):
    if seen != wanted:
        faults.append(f"{scheme}: {what}: {seen!r}, and not {wanted!r}")


def line(phrase):
    return f'.line[aria-label*="{phrase}"]'


def expect_sentence(ask, selector, words, marked):
    expect(f"{selector} reads", ask("legible", selector), words)
    expect(f"{selector} marks", ask("marked", f"{selector} mark"), marked)


def temper_shown(ask, giant):
    """The step with the largest dot, if every step shows."""
    dots = ask("inks", f".of-{giant} .temper i")
    return dots.index(max(dots)) - len(dots) // 2 if min(dots) > 0 else None


def play_a_day(tab):
    tab.resize(1366, 1200, pixel_ratio=2)
    tab.visit("/?telling=grandmother")
    words = "I could lift you with the tip of my trunk"
    expect_sentence(look(tab), line("my trunk"), words, ["I", "you", "my"])
    tab.click(line("foolish"))
    expect_sentence(look(tab), ".reply .strip", "You are a very foolish animal", ["You"])
    tab.click(".actions .primary")
    expect_sentence(look(tab), ".strip", "You are a very foolish animal", ["You"])
    tab.click(".night .primary")
    ask = look(tab)
    expect("the calendar marks", [day[:3] for day in ask("marked", ".calendar li")], ["Tue"])
    # Both begin this telling a step toward cross.
    expect("the tempers are", [temper_shown(ask, giant) for giant in ["elephant", "hippo"]], [1, 2])
    tab.visit("/?telling=tortoise")
    words = "I might fit you in in three days"
    expect_sentence(look(tab), line("might fit"), words, ["I", "you", "in three days"])


def expect_all_shown(tab, screen):
    """Whatever is on this screen, no word, mark or sign in it is lost."""
    ask = look(tab)
    expect(f"{screen} has words", ask("legible", "main, dialog") != "", True)
    expect(f"{screen} hides", ask("illegible", "#top, dialog"), "")
    expect(f"{screen} leaves unmarked", ask("unmarked", "mark, [aria-current=date]"), 0)
    # The scissors are faint on purpose, until they're pointed at.
    signs = ask("inks", ".scale > *, .sortable-handle, button svg:not(.scissors)")
    expect(f"{screen} has blank signs", signs.count(0), 0)


# A win, a week with a doubt and a clipping pasted, and damage for a notice to report.
SAVE = """{"weeks":[["grandmother",{"posted":[[4,6,0,2],[13,14,16,8,11],[9]]}],["tortoise",1],
  [{"weaverbird":"008-008"},{"posted":[[0,1,2,4,5]],"draft":[3]}]],
  "found":[{"telling":"grandmother","ending":"tug_of_war","is_spotless":true}]}"""

NO_8 = "/?telling=weaverbird&number=8"
NEXT_HINT = "dialog footer button"

# Each screen's address, and what to press there.
SCREENS = {
    "the cover": ("/", []),
    "the ending": ("/?telling=grandmother", []),
    "the desk": (NO_8, []),
    "the reading": (NO_8, [".line.sent"]),
    "what a giant knows": (NO_8, [".of-hippo header button"]),
    "the hints": (NO_8, ["[aria-label=Hints]", NEXT_HINT, NEXT_HINT, ".solution button"]),
    "the rules": (NO_8, ["[aria-label='How to play']"]),
    "the link": (NO_8, ["[aria-label=Share]"]),
    "the question": (NO_8, ["[aria-label='Start over']"]),
}


def tour_the_screens(tab):
    tab.run(f"localStorage['hare-handles-the-mail'] = `{SAVE}`")
    # Each window is tall enough to show a whole screen.
    for width, height in [(1366, 1500), (390, 3200)]:
        tab.resize(width, height, pixel_ratio=2)
        for name, (address, presses) in SCREENS.items():
            tab.visit(address)
            for selector in presses:
                tab.click(selector)
            expect_all_shown(tab, f"{name}, {width} wide,")


with open_browser() as browser:
    for scheme in ["dark", "light"]:
        media = {
            "forced-colors": "active",
            "prefers-color-scheme": scheme,
            "prefers-reduced-motion": "reduce",
        }
        features = [{"name": name, "value": value} for name, value in media.items()]
        with browser.blank_tabs(1) as [tab]:
            tab.call("Emulation.setEmulatedMedia", features=features)
            play_a_day(tab)
            tour_the_screens(tab)

sys.exit("\n".join(faults) or None)
