#!/usr/bin/env python3
"""Checks, by counting the built page's notes in Chromium, that M in a pause stops and starts the band.

Stet's test tabs can't tell whether anything is played.
"""
import os
import sys

sys.dont_write_bytecode = True
from in_sight import open_tab, serve

COUNT_NOTES = """{
  window.notes = 0;
  const start = OscillatorNode.prototype.start;
  OscillatorNode.prototype.start = function (...times) {
    window.notes += 1;
    start.apply(this, times);
  };
}"""


def press(tab, letter):
    for kind in ["keyDown", "keyUp"]:
        tab.call("Input.dispatchKeyEvent", type=kind, key=letter, code=f"Key{letter.upper()}")
    tab.run("tick()")


def plays_after_pause(tab, presses_of_m):
    press(tab, "p")
    for _ in range(presses_of_m):
        press(tab, "m")
    assert tab.ask("dialog", "open"), "the game isn't paused"
    tab.ask("dialog .primary", "click()")
    tab.run("(async () => { notes = 0; for (let i = 0; i < 120; i++) await tick() })()")
    return tab.run("notes > 0")


if __name__ == "__main__":
    address = serve(os.environ["SITE"])
    with open_tab() as tab:
        tab.call("Page.addScriptToEvaluateOnNewDocument", source=COUNT_NOTES)
        tab.start(address, "Matinée")
        assert plays_after_pause(tab, 2), "the band is silent after M was pressed twice"
        assert not plays_after_pause(tab, 1), "the band plays on after M"

        # The setting outlasts a reload, so this show begins with the sound off.
        tab.start(address, "Matinée")
        assert not plays_after_pause(tab, 0), "the band plays with the sound off"
        assert plays_after_pause(tab, 1), "the band is silent after M turned the sound on"
