#!/usr/bin/env python3
"""Start over's question has gone from a page that the browser keeps for Back and Forward."""
import os
import pathlib
import sys

sys.dont_write_bytecode = True
from chromium import open_browser

with open_browser() as browser, browser.blank_tabs(1) as [tab]:
    tab.visit("/")
    tab.visit("/?telling=grandmother")
    tab.click("[aria-label='Start over']")
    assert tab.shows("Go back to Monday?")
    tab.run("window.wasKept = true; history.back()")
    assert tab.shows("Endings found")
    tab.run("history.forward()")
    assert tab.shows("Post Monday’s letters")
    if not tab.run("window.wasKept"):
        pathlib.Path(os.environ["SKIP_FILE"]).write_text("this Chromium didn't keep the page")
    assert tab.becomes_true("!document.querySelector('dialog, [role=alert]')"), "it's still asking"
