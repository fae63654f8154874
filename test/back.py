#!/usr/bin/env -S python3 -B
"""A page that Back brings out of the browser's cache shows the route that was saved meanwhile."""
import time

from support.chromium import QUICKEST, Tab, open_browser, spot

MINUTE = ".tally dd"

with open_browser() as browser:
    tab = Tab(browser)
    tab.visit("first-ford", "1. First Ford")
    tab.ask("window.is_first_visit = true")
    tab.visit("7", "Uncharted stream 7")
    tab.tap("nav button")
    tab.tap(".cards a")
    tab.expect_text("#map-title", "1. First Ford")
    time.sleep(1)
    for minute, number in enumerate(QUICKEST, 1):
        tab.tap(spot(number))
        tab.expect_text(MINUTE, str(minute))
    tab.tap("dialog .close")

    tab.ask("history.back()")
    tab.expect_text("#map-title", "Uncharted stream 7")
    tab.ask("history.back()")

    # This would be gone if the page had been loaded afresh.
    tab.expect("window.is_first_visit", True)
    tab.expect_text(MINUTE, "12")
    tab.expect("document.querySelectorAll('#map-title .earned').length", 3)
    time.sleep(1)
    tab.expect("document.querySelectorAll('dialog').length", 0)

    tab.tap(spot(16))
    tab.expect_text("#message", "She’s already home. Undo, or start over to try for a quicker trip.")
    tab.ask("window.is_first_visit = false; location.reload()")
    tab.expect("window.is_first_visit", None)
    tab.expect_text(MINUTE, "12")
