#!/usr/bin/env python3
"""In dark and light high contrast, the page can still be read and played."""
import pathlib
import sys

sys.dont_write_bytecode = True
from chromium import open_browser

PIXELS = pathlib.Path(__file__).with_name("pixels.js").read_text()
faults = []


def look(tab):
    """Takes a picture, and returns a function that asks pixels.js about it."""
    png = tab.call("Page.captureScreenshot")["data"]
    tab.run(f"{PIXELS}; look('{png}').then(answers => window.seen = answers)")
    return lambda question, selector: tab.run(f"seen.{question}(`{selector}`)")


def expect(what, seen, wanted):
    if seen != wanted:
        faults.append(f"{scheme}: {what}: {seen!r}, and not {wanted!r}")


def line(phrase):
    return f'.line[aria-label*="{phrase}"]'


def expect_sentence(ask, selector, words, marked):
    expect(f"{selector} reads", ask("legible", selector), words)
    expect(f"{selector} marks", ask("marked", f"{selector} mark"), marked)


def temper_shown(ask, giant):
    """The step with the largest dot, if every step shows."""
    dots = ask("inks", f".of-{giant} .temper i")
    return dots.index(max(dots)) - len(dots) // 2 if min(dots) > 0 else None


def play_a_day(tab):
    tab.resize(1366, 1200, pixel_ratio=2)
    tab.visit("/?telling=grandmother")
    words = "I could lift you with the tip of my trunk"
    expect_sentence(look(tab), line("my trunk"), words, ["I", "you", "my"])
    tab.click(line("foolish"))
    expect_sentence(look(tab), ".reply .strip", "You are a very foolish animal", ["You"])
    tab.click(".actions .primary")
    expect_sentence(look(tab), ".strip", "You are a very foolish animal", ["You"])
    tab.click(".night .primary")
    ask = look(tab)
    expect("the calendar marks", [day[:3] for day in ask("marked", ".calendar li")], ["Tue"])
    expect("the tempers are", [temper_shown(ask, giant) for giant in ["elephant", "hippo"]], [0, 1])
    tab.visit("/?telling=tortoise")
    words = "I might fit you in in three days"
    expect_sentence(look(tab), line("might fit"), words, ["I", "you", "in three days"])


with open_browser() as browser:
    for scheme in ["dark", "light"]:
        media = {
            "forced-colors": "active",
            "prefers-color-scheme": scheme,
            "prefers-reduced-motion": "reduce",
        }
        features = [{"name": name, "value": value} for name, value in media.items()]
        with browser.blank_tabs(1) as [tab]:
            tab.call("Emulation.setEmulatedMedia", features=features)
            play_a_day(tab)

sys.exit("\n".join(faults) or None)
