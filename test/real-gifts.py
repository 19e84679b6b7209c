#!/usr/bin/env python3
"""A keepsake can be given away when storage has no room left, and stays away after a reload."""
import json
import sys

sys.dont_write_bytecode = True
from chromium import FILL, finished, open_tab


def give_away(tab, words):
    """The page has these words afterward, and after a reload. Returns the seeds in the chest."""
    tab.run(FILL)
    tab.press(".keepsake button", "Give it away")
    tab.press("dialog button", "Give it away")
    for _ in range(2):
        tab.wait_for(words)
        assert not tab.run("() => document.body.innerText.includes('be saved')"), "a save failed"
        tab.load()
    tab.run("() => localStorage.removeItem('filler')")
    return tab.run("() => JSON.parse(localStorage.chest).quilts.map(it => it.seed)")


with open_tab() as tab:
    # The chest is written as it was before there were gifts, with no room to spare in its text.
    seeds = list(range(100, 5100))
    chest = {"quilts": [{**finished(seed, 0), "friends": []} for seed in seeds]}
    tab.load_saved({"game": finished(100, 0)})
    tab.run("text => { localStorage.chest = text }", json.dumps(chest, separators=(",", ":")))
    tab.load()

    tab.press("header button", "Cedar chest")
    tab.press("dialog li button", "Ibarra")
    seeds.remove(103)
    assert give_away(tab, "The Bellamy Family Quilt") == seeds

    seeds.remove(100)
    assert give_away(tab, "Three to remember") == seeds
