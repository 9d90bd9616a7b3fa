#!/usr/bin/env python3
"""Checks, by counting the built page's notes in Chromium, that M in a pause stops and starts the band.

Stet's test tabs can't tell whether anything is played.
"""
import os

from support.browser import open_tab
from support.server import serve
from support.steps import start

COUNT_NOTES = """{
  window.notes = 0;
  const start = OscillatorNode.prototype.start;
  OscillatorNode.prototype.start = function (...times) {
    window.notes += 1;
    start.apply(this, times);
  };
}"""


def press(tab, letter):
    code = f"Key{letter.upper()}"
    tab.key_down(letter, code)
    tab.key_up(letter, code)
    tab.play(1)


def plays_after_pause(tab, presses_of_m):
    press(tab, "p")
    for _ in range(presses_of_m):
        press(tab, "m")
    assert tab.ask("dialog", "open"), "the game isn't paused"
    tab.ask("dialog .primary", "click()")
    tab.run("notes = 0")
    tab.play(120)
    return tab.run("notes > 0")


if __name__ == "__main__":
    address = serve(os.environ["SITE"])
    with open_tab() as tab:
        tab.run_in_each_page(COUNT_NOTES)
        start(tab, address, "Matinée")
        assert plays_after_pause(tab, 2), "the band is silent after M was pressed twice"
        assert not plays_after_pause(tab, 1), "the band plays on after M"

        # The setting outlasts a reload, so this show begins with the sound off.
        start(tab, address, "Matinée")
        assert not plays_after_pause(tab, 0), "the band plays with the sound off"
        assert plays_after_pause(tab, 1), "the band is silent after M turned the sound on"
