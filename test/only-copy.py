#!/usr/bin/env python3
"""A finished quilt stays saved until the chest has it, while the next is played.

Real storage that's full still takes a shorter text, such as a new game's. A page test's takes none.
"""
import sys

sys.dont_write_bytecode = True
from chromium import FILL, open_tab

FAIRWEATHER = {"seed": 11, "touches": [3, 4, 5, 1, 7, 0, 9, 2], "has_gone_on": True, "friends": []}


def begin_another_with_no_room(tab):
    tab.run("() => localStorage.clear()")
    tab.load_saved({"game": {**FAIRWEATHER, "has_gone_on": False}})
    tab.run(FILL)
    tab.press("button", "See the keepsake")
    tab.press("button", "Dismiss")
    tab.press("button", "Begin a new quilt")
    tab.wait_for("Three to remember")
    tab.wait_for("be saved")


def guess(tab):
    tab.press("button", "Welcome the next baby")
    tab.wait_for("is born")
    tab.press(".spot[aria-disabled=false]", "")
    tab.wait_for("Welcome the next baby")


with open_tab() as tab:
    begin_another_with_no_room(tab)
    guess(tab)
    assert tab.saved("game") == FAIRWEATHER, f"it was saved over by {tab.saved('game')}"
    tab.run("() => localStorage.removeItem('filler')")
    tab.load()
    tab.wait_for("The Fairweather Family Quilt")
    tab.press("button", "Begin a new quilt")
    tab.wait_for("Three to remember")
    assert tab.saved("chest")["quilts"] == [FAIRWEATHER]

    begin_another_with_no_room(tab)
    tab.run("() => localStorage.removeItem('filler')")
    guess(tab)
    assert tab.saved("chest")["quilts"] == [FAIRWEATHER] and len(tab.saved("game")["touches"]) == 1
