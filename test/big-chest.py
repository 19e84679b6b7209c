#!/usr/bin/env python3
"""A chest of 500 keepsakes opens within a second, and so does one of ten times as many."""
import sys

sys.dont_write_bytecode = True
from chromium import open_tab

# Returns the milliseconds from the click until the chest has been painted.
OPEN = """async () => {
  const nextFrame = () => new Promise(requestAnimationFrame), start = performance.now()
  document.querySelector("[aria-label='Cedar chest']").click()
  while (document.querySelectorAll("dialog li").length < 12) await nextFrame()
  await nextFrame()
  await nextFrame()
  return performance.now() - start
}"""


def time_to_open(tab, count):
    touches = [*range(3, 27), 0, 0, 0]
    quilts = [{"seed": 1 + i, "touches": touches, "has_gone_on": True} for i in range(count)]
    tab.load_saved({"chest": {"quilts": quilts}})
    return tab.run(OPEN)


with open_tab() as tab:
    for count in (500, 5000):
        # The other scripts share the machine, so this takes the best of several fresh loads.
        best = min(time_to_open(tab, count) for _ in range(5))
        assert best < 1000, f"a chest of {count} took {best:.0f} ms to open"
