#!/usr/bin/env -S python3 -B
"""A note is played when it's due, or never."""
import time

from support.chromium import QUICKEST, Tab, open_browser, spot

MINUTE = ".tally dd"
HOP, MARKER, GATE, REFUSAL = [392], [659, 880], [196, 131], [147]

# `heard` gets a note's pitch once its context's clock has passed its start.
LISTENER = """
  localStorage.clear()
  localStorage.setItem("sound", "true")
  const notes = []
  const start = OscillatorNode.prototype.start
  OscillatorNode.prototype.start = function (when) {
    window.audio = this.context
    notes.push([this, when])
    start.call(this, when)
  }
  window.heard = () => notes
    .filter(([tone, when]) => tone.context.currentTime > when)
    .map(([tone]) => Math.round(tone.frequency.value))

  // As in a phone call, the sound stops, and the page can't start it until `release`.
  window.interrupt = () => {
    audio.suspend()
    const ended = new Promise(resolve => { window.release = resolve })
      .then(() => AudioContext.prototype.resume.call(audio))
    audio.resume = () => ended
  }
"""


def open_first_ford(browser):
    tab = Tab(browser, script=LISTENER)
    tab.visit("first-ford", "1. First Ford")
    return tab


def drag(tab, start, end):
    """Drags her along the quickest trip, from one minute to another."""
    tab.touch("touchStart", spot(([15] + QUICKEST)[start]))
    for minute, number in enumerate(QUICKEST[start:end], start + 1):
        tab.touch("touchMove", spot(number))
        tab.expect_text(MINUTE, str(minute))
    tab.touch("touchEnd")


def expect_heard(tab, pitches):
    tab.expect("heard()", pitches)
    time.sleep(1)
    tab.expect("heard()", pitches)


with open_browser() as browser:
    # However many notes a new tab has kept silent, and whatever they were, a tap plays its own.
    for hops, tapped, notes in [(10, 21, HOP), (0, 16, HOP), (1, 7, MARKER), (2, 11, GATE), (3, 21, REFUSAL)]:
        tab = open_first_ford(browser)
        if hops:
            drag(tab, 0, hops)
        tab.tap(spot(tapped))
        expect_heard(tab, notes)
        tab.call("Page.close")

    # Once the browser allows sound, a drag has all of its notes.
    tab = open_first_ford(browser)
    tab.tap(spot(16))
    expect_heard(tab, HOP)
    drag(tab, 1, 3)
    expect_heard(tab, HOP + MARKER + GATE)

    # The notes that are due during an interruption don't come after it.
    tab.ask("interrupt()")
    tab.expect("audio.state", "suspended")
    drag(tab, 3, 5)
    time.sleep(1)
    tab.ask("release()")
    tab.expect("audio.state", "running")
    expect_heard(tab, HOP + MARKER + GATE)
    tab.tap(spot(12))
    expect_heard(tab, HOP + MARKER + GATE + HOP)
