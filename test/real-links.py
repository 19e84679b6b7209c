#!/usr/bin/env python3
"""Links open within a second however long they are, and cost no keepsake when storage is tight."""
import json
import sys
import time

sys.dont_write_bytecode = True
from chromium import open_tab

TAKE = """() => [...document.querySelectorAll("dialog button")]
  .find(it => it.textContent == "Take the challenge").click()"""

# Leaves room for the game's record to be replaced, but not for the chest to gain one.
FILL = """() => {
  let filler = ""
  for (let step = 1 << 23; step >= 1; step >>= 1) {
    try {
      localStorage.setItem("filler", filler + "x".repeat(step))
      filler += "x".repeat(step)
    } catch {}
  }
}"""


def finished(seed, found):
    return {"seed": seed, "touches": [*range(3, 3 + found), 0, 0, 0], "has_gone_on": True}


def open_link(tab, seed, touches, words, is_new_tab):
    """Returns the seconds until the page has these words."""
    if is_new_tab:
        tab.call("Page.navigate", url="about:blank")
    guesses = "-".join(map(str, touches))
    start = time.monotonic()
    tab.call("Page.navigate", url=f"{tab.address}#quilt={seed}&from=Eve&guesses={guesses}")
    tab.wait_until(f"document.body?.innerText.includes({json.dumps(words)})")
    return time.monotonic() - start


def time_to_open(tab, seed, touches, words, is_new_tab):
    tab.load()
    tab.load_saved({
        "game": {"seed": 2027, "touches": [3, 4], "has_gone_on": True},
        "chest": {"quilts": [finished(100 + i, 24) for i in range(500)]},
    })
    return open_link(tab, seed, touches, words, is_new_tab)


with open_tab() as tab:
    every_newcomer = list(range(3, 1944))
    for is_new_tab in (True, False):
        for link in [
            (11, finished(11, 900)["touches"], "Eve found 900 newcomers"),
            (2027, every_newcomer, "1941"),
            (599, every_newcomer, "You came 2nd of 2."),
        ]:
            # The other scripts share the machine, so it has several tries.
            times = (time_to_open(tab, *link, is_new_tab) for _ in range(8))
            assert any(it < 1 for it in times), f"{link[2]!r} took over a second to appear"

with open_tab() as tab:
    game = finished(2027, 40)
    tab.load_saved({"game": game})
    tab.run(FILL)
    open_link(tab, 11, [0, 0, 0], "Eve found 0 newcomers", False)
    tab.run(TAKE)
    tab.wait_until("document.querySelector('#headline').textContent == 'Three to remember'")
    saved = tab.run("() => ['game', 'chest'].map(key => JSON.parse(localStorage.getItem(key)))")
    assert saved == [game, None], f"the only copy of a keepsake was saved over: {saved}"
