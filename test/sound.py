#!/usr/bin/env -S python3 -B
"""A note is played when it's due, or never."""
import time

from support.chromium import QUICKEST, Tab, open_browser, spot

MINUTE = ".tally dd"
HOP = [392]

# `heard` gets a note's pitch once its context's clock has passed its start.
LISTENER = """
  localStorage.setItem("sound", "true")
  const notes = []
  const start = OscillatorNode.prototype.start
  OscillatorNode.prototype.start = function (when) {
    window.audio = this.context
    notes.push([this, when])
    start.call(this, when)
  }
  window.heard = () => notes
    .filter(([tone, when]) => tone.context.currentTime > when)
    .map(([tone]) => Math.round(tone.frequency.value))
"""


def open_first_ford(browser):
    tab = Tab(browser, script=LISTENER)
    tab.visit("first-ford", "1. First Ford")
    return tab


def drag(tab, numbers):
    tab.touch("touchStart", spot(15))
    for minute, number in enumerate(numbers, 1):
        tab.touch("touchMove", spot(number))
        tab.expect_text(MINUTE, str(minute))
    tab.touch("touchEnd")


def expect_heard(tab, pitches):
    tab.expect("heard()", pitches)
    time.sleep(1)
    tab.expect("heard()", pitches)


with open_browser() as browser:
    tab = open_first_ford(browser)
    drag(tab, QUICKEST[:10])
    tab.tap(spot(21))
    expect_heard(tab, HOP)
