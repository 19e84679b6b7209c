#!/usr/bin/env python3
"""The tally fills one box for each mistake, even where a theme replaces the page's colors."""
import sys

sys.dont_write_bytecode = True
from chromium import open_tab

MIDDLES = """() => {
  for (const it of document.getAnimations()) it.finish()
  return [...document.querySelectorAll(".cross")].map(it => it.getBoundingClientRect())
    .map(({ x, y, width, height }) => ({ x: x + width / 2 - 3, y: y + height / 2 - 3 }))
}"""


def photograph_boxes(tab, mistakes):
    """The middle of each box."""
    tab.load_saved({"game": {"seed": 1, "touches": [0] * mistakes}})
    return [
        tab.call("Page.captureScreenshot", clip={**corner, "width": 6, "height": 6, "scale": 1})
        for corner in tab.run(MIDDLES)
    ]


with open_tab() as tab:
    for scheme in ("light", "dark"):
        tab.call("Emulation.setEmulatedMedia", features=[
            {"name": "forced-colors", "value": "active"},
            {"name": "prefers-color-scheme", "value": scheme},
        ])
        # The theme's background is plain, so this is what an empty box has in it.
        blank = tab.call(
            "Page.captureScreenshot", clip={"x": 0, "y": 0, "width": 6, "height": 6, "scale": 1}
        )
        for mistakes in range(4):
            filled = [box != blank for box in photograph_boxes(tab, mistakes)]
            expected = [True] * mistakes + [False] * (3 - mistakes)
            assert filled == expected, f"{mistakes} mistakes fill {filled} in a {scheme} theme"
