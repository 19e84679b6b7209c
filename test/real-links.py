#!/usr/bin/env python3
"""Links open within a second however long they are, and cost no keepsake when storage is tight."""
import sys
import time

sys.dont_write_bytecode = True
from chromium import FILL, finished, open_tab


def go_to(tab, url):
    """Chromium may never answer a navigation that begins before the last has loaded."""
    tab.send("Page.navigate", url=url)
    tab.receive(lambda message: message.get("method") == "Page.loadEventFired")


def open_link(tab, seed, touches, words, is_new_tab):
    """Returns the seconds until the page has these words."""
    link = f"{tab.address}#quilt={seed}&from=Eve&guesses={'-'.join(map(str, touches))}"
    if is_new_tab:
        go_to(tab, "about:blank")
    start = time.monotonic()
    if is_new_tab:
        go_to(tab, link)
    else:
        tab.run("link => { location.href = link }", link)
    tab.wait_for(words)
    return time.monotonic() - start


def time_to_open(tab, seed, touches, words, is_new_tab):
    tab.load()
    tab.load_saved({
        "game": {"seed": 2027, "touches": [3, 4], "has_gone_on": True},
        "chest": {"quilts": [finished(100 + i, 24) for i in range(500)]},
    })
    return open_link(tab, seed, touches, words, is_new_tab)


with open_tab() as tab:
    every_newcomer = list(range(3, 1944))
    for is_new_tab in (True, False):
        for link in [
            (11, finished(11, 900)["touches"], "Eve found 900 newcomers"),
            (2027, every_newcomer, "1941"),
            (599, every_newcomer, "You came 2nd of 2."),
        ]:
            # The other scripts share the machine, so it may try until they've had time to end.
            deadline = time.monotonic() + 120
            while (seconds := time_to_open(tab, *link, is_new_tab)) >= 1:
                assert time.monotonic() < deadline, f"{link[2]!r} took {seconds:.1f} s to appear"

with open_tab() as tab:
    game = finished(2027, 40)
    tab.load_saved({"game": game})
    tab.run(FILL)
    for seed in (11, 12):
        open_link(tab, seed, [0, 0, 0], "Eve found 0 newcomers", False)
        tab.press("dialog button", "Take the challenge")
        tab.wait_until("!location.hash && document.body.innerText.includes('Three to remember')")
        saved = [tab.saved("game"), tab.saved("chest")]
        assert saved == [game, None], f"seed {seed} was saved over a keepsake's only copy: {saved}"
