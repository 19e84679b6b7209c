#!/usr/bin/env python3
"""Tabs that save at the same moment lose no friend or gift.

A page test's tabs take turns. Real ones each have a copy of the storage, which is a little behind.
"""
import sys
import time

sys.dont_write_bytecode = True
from chromium import finished, open_tab

FRIENDS = {"Bo": "3-0-5-6-7-8-9-10-4-6", "Cy": "3-4-1-6-7-8-1-4", "Dee": "0-0-0"}
FAIRWEATHER = {"seed": 11, "touches": [3, 4, 5, 1, 7, 0, 9, 2], "has_gone_on": True}

# The tab hears nothing while it spins, so it saves without knowing what the others have.
SAY_YES_AT = """when => setTimeout(() => {
  while (Date.now() < when) {}
  const buttons = [...document.querySelectorAll("dialog button")]
  buttons.find(it => it.textContent == "Give it away").click()
})"""


def open_links_together(tab):
    others = [tab.another() for _ in FRIENDS]
    for other, (name, guesses) in zip(others, FRIENDS.items()):
        other.send("Page.navigate", url=f"{tab.address}#quilt=11&from={name}&guesses={guesses}")
    return others


def wait_for_friends(tabs, record):
    for tab in tabs:
        tab.wait_until(f"location.protocol == 'http:' && {record}.friends?.length == 3")


for _ in range(3):
    with open_tab() as tab:
        game = {"seed": 2027, "touches": [3, 4], "has_gone_on": True}
        tab.load_saved({"game": game, "chest": {"quilts": [FAIRWEATHER]}})
        others = open_links_together(tab)
        for other in others:
            other.wait_for("You came 2nd of 4.")
        wait_for_friends([tab, *others], "JSON.parse(localStorage.chest).quilts[0]")
        for other in others:
            other.close()
        tab.load()
        tab.press("header button", "Cedar chest")
        tab.wait_for("2nd of 4")

        tab.load_saved({"game": {**game, "seed": 11}, "chest": {}})
        others = open_links_together(tab)
        wait_for_friends([tab, *others], "JSON.parse(localStorage.game)")
        for other in others:
            other.wait_until("document.querySelectorAll('.tally dd')[2]?.textContent == 7")
            other.close()

        tab.load_saved({"chest": {"quilts": [finished(100, 0), finished(101, 0)]}})
        other = tab.another()
        other.load()
        for giver, surname in [(tab, "Bellamy"), (other, "Alder")]:
            giver.press("header button", "Cedar chest")
            giver.press("dialog li button", surname)
            giver.press(".keepsake button", "Give it away")
            giver.wait_for("Keep it")
        when = time.time() * 1000 + 700
        for giver in (tab, other):
            giver.run(SAY_YES_AT, when)
        for giver in (tab, other):
            giver.wait_until("JSON.parse(localStorage.chest).gifts?.length == 2")
        tab.load()
        assert tab.saved("chest")["quilts"] == []
