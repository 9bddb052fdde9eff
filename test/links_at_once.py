#!/usr/bin/env python3
"""Links that are opened together, as by "Open all", each keep their week."""
import sys

sys.dont_write_bytecode = True
from chromium import open_browser

# In Weaverbird's Nos. 1 to 5, each has one clipping posted on Monday.
CODES = ["00ff7c9ce9b5z", "00ff6e29465bz", "00ffd695213ez", "00ff4b421987z", "00fff3fe7ee2z"]
TUESDAY = "Post Tuesday’s letters"
TRIES = 5


def open_together(tabs):
    addresses = [f"/?telling=weaverbird&number={i + 1}" for i in range(len(tabs))]
    for tab, address, code in zip(tabs, addresses, CODES):
        tab.start_loading(f"{address}&week={code}")
    for tab in tabs:
        assert tab.becomes_true("document.querySelector('main') && !location.search.includes('week=')")
    for tab, address in zip(tabs, addresses):
        saved = f"JSON.parse(localStorage['hare-handles-the-mail']).weeks.length == {len(tabs)}"
        assert tab.becomes_true(saved), f"of {len(tabs)} links, not every week was saved"
        assert tab.shows(TUESDAY), f"{address} isn't on Tuesday"
    for tab, address in zip(tabs, addresses):
        tab.visit(address)
        assert tab.shows(TUESDAY), f"{address} isn't on Tuesday after a reload"
    tabs[0].visit("/")
    begun = tabs[0].run("[...document.querySelectorAll('.begun a')].map(link => link.textContent)")
    assert begun == [f"No. {i + 1}" for i in range(len(tabs))], begun


with open_browser() as browser:
    for count in [2, 5] * TRIES:
        with browser.blank_tabs(count) as tabs:
            open_together(tabs)
