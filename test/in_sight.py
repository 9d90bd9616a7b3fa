#!/usr/bin/env python3
"""Checks, by the built page's pixels in Chromium, that his shoes and the warning can be seen, in
a show and in a retake's count-in.

Stet's test tabs can't read the screen, and they skip to the end of every CSS animation.
"""
import os

from support.browser import open_tab
from support.server import serve
from support.steps import start, tear_the_costume

SHOES = [".partner .left-leg .upper", ".partner .right-leg .upper"]
BANNER = ".strain-warning"


def can_see_shoes(tab):
    return all(tab.share_changed(shoe, ".partner", "visibility", "hidden") > 0.2 for shoe in SHOES)


def can_read_banner(tab):
    return tab.share_changed(BANNER, BANNER, "color", "transparent") > 0.05


def has_lost_a_stitch(tab):
    return tab.has(".loose-thread")


def check_shoes_at_first_tick(tab, address):
    start(tab, address, "Gala Night")
    tab.play_until(lambda: tab.ask(".routine .level", "style.width") != "0%")
    for shoe in SHOES:
        covered = tab.share_changed(shoe, ".curtain", "visibility", "hidden")
        assert covered == 0, "the curtain hides a shoe at the first tick"
    assert can_see_shoes(tab), "a shoe can't be made out at the first tick"


def check_warning_before_first_stitch(tab, address):
    start(tab, address, "Matinée")
    tab.key_down("ArrowLeft", "ArrowLeft")
    tab.play_until(lambda: tab.has(BANNER))
    for tick in range(45):
        assert not has_lost_a_stitch(tab), f"a stitch went after {tick} ticks"
        assert can_read_banner(tab), f"the warning can't be read at its tick {tick}"
        tab.play(1)
    assert has_lost_a_stitch(tab), "no stitch went after those ticks"


def check_count_in(tab, address):
    # A player who's dragged through the rehearsal's trot begins its second step under the warning.
    tab.resize(1280, 800)
    start(tab, address, "Dress Rehearsal")
    tab.play_until(lambda: has_lost_a_stitch(tab))
    tear_the_costume(tab)
    tab.ask(".notepad li:nth-child(2) .again", "click()")
    tab.play_until(lambda: tab.has(".stage"))
    for tick in range(120):
        assert not has_lost_a_stitch(tab), f"a stitch went after {tick} ticks"
        if tick in [0, 10, 60, 119]:
            assert can_see_shoes(tab), f"a shoe can't be made out at the count's tick {tick}"
            assert can_read_banner(tab), f"the warning can't be read at the count's tick {tick}"
        tab.play(1)
    tab.play_until(lambda: has_lost_a_stitch(tab))


if __name__ == "__main__":
    address = serve(os.environ["SITE"])
    for check in [check_shoes_at_first_tick, check_warning_before_first_stitch, check_count_in]:
        with open_tab() as tab:
            check(tab, address)
