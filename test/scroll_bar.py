#!/usr/bin/env python3
"""Checks, in Chromium, that the replay's picture keeps its full width beside a scroll bar.

Stet's test tabs have no scroll bars.
"""
import os

from support.browser import open_tab
from support.server import serve
from support.steps import start, tear_the_costume

if __name__ == "__main__":
    address = serve(os.environ["SITE"])
    with open_tab() as tab:
        # The notes on the rehearsal's first three routines help to make the page long.
        start(tab, address, "Dress Rehearsal")
        tab.play(900)
        tear_the_costume(tab)
        tab.resize(1280, 800)

        page_width = tab.ask("html", "clientWidth")
        assert tab.run("innerWidth") == 1280 > page_width, "there's no scroll bar"
        assert tab.ask(".screen", "offsetWidth") == 888, "the scroll bar has shrunk the picture"
        assert tab.ask("html", "scrollWidth") == page_width, "it runs off the side"
