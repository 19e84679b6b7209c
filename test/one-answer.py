#!/usr/bin/env python3
"""A burst of clicks or taps only answers, whatever the browser says of their count.

A page test can't choose that count. A mouse's may stop at three, a touch screen's may start again
or stay at one, and a person can set their system to count clicks that are far apart.
"""
import sys
import time

sys.dont_write_bytecode = True
from chromium import flawless, open_tab

MIDDLE = """() => {
  const { x, y, width, height } = document.querySelector("#place-15").getBoundingClientRect()
  return { x: x + width / 2, y: y + height / 2 }
}"""

HEADLINE = "document.querySelector('#headline').textContent"


def click(tab, point, count, when):
    """The click is stamped with its time, so a busy machine can't stretch a burst."""
    time.sleep(max(0, when - time.time()))
    for kind in ("mousePressed", "mouseReleased"):
        tab.call(
            "Input.dispatchMouseEvent",
            type=kind, button="left", clickCount=count, timestamp=when, **point,
        )


with open_tab() as tab:
    for counts, gap in [
        ([1, 2, 3], 0.1), ([1, 2, 3, 4], 0.1), ([1, 2, 3, 3, 3], 0.1), ([1, 2, 3] * 3, 0.2),
        ([1, 1, 1], 0.2), ([1, 2, 3], 0.7),
    ]:
        tab.load_saved({"game": flawless(11, 14, True)})
        point, start = tab.run(MIDDLE), time.time()
        for i, count in enumerate(counts):
            click(tab, point, count, start + i * gap)

        time.sleep(1)
        headline = tab.run(f"() => {HEADLINE}")
        assert headline == "Yes, that’s Jamal’s", f"clicks counted {counts} led to {headline}"
        click(tab, point, 1, time.time())
        tab.wait_until(f"{HEADLINE} == 'Zoe is born'")
