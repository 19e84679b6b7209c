#!/usr/bin/env python3
"""On the screen, no two patches look the same at any turn, and each looks as it did last round.

The proofs end at the shapes and the colors' codes. This compares the pixels that the player sees.
"""
import itertools
import re
import sys

sys.dont_write_bytecode = True
from chromium import flawless, open_tab

SIZE = 100

# These are percents of a patch's pixels.
MOST_FOR_THE_SAME = 1
LEAST_FOR_ANOTHER = 4

# Hangs the quilt so that each patch is just 120 pixels across, and returns their corners.
PIN_UP = """() => {
  const quilt = document.querySelector("#quilt")
  const { width } = quilt.querySelector("svg").viewBox.baseVal
  for (const it of document.getAnimations()) it.finish()
  quilt.style.cssText = `position: fixed; left: 0; top: 0; z-index: 9; width: ${width}px`
  return [...quilt.querySelectorAll(".spot")].map(it => it.getBoundingClientRect())
    .map(({ x, y }) => [Math.round(x), Math.round(y)])
}"""

# For each pair of a patch in one photo and a patch in another, the percent of their pixels that
# plainly differ, at the turn that matches best. It stops counting at `enough`. The weave and the
# shading don't turn with a patch, so a channel has to be off by more than they could make it.
COMPARE = """async (photos, enough) => {
  const [firsts, seconds] = await Promise.all(photos.map(async ({ png, corners }) => {
    const bytes = Uint8Array.from(atob(png), it => it.charCodeAt())
    const picture = await createImageBitmap(new Blob([bytes]))
    const pen = new OffscreenCanvas(120, 120).getContext("2d", { willReadFrequently: true })
    return corners.map(([x, y]) => [0, 90, 180, 270].map(degrees => {
      pen.setTransform(new DOMMatrix().translate(60, 60).rotate(degrees))
      pen.drawImage(picture, x, y, 120, 120, -60, -60, 120, 120)
      return pen.getImageData(0, 0, 120, 120).data
    }))
  }))
  const difference = (a, b) => {
    let count = 0
    for (let i = 0; i < a.length && count < enough * 144; i += 4) {
      const gap = channel => Math.abs(a[i + channel] - b[i + channel])
      if (Math.max(gap(0), gap(1), gap(2)) > 36) count++
    }
    return count / 144
  }
  return firsts.map(([a]) => seconds.map(turns => Math.min(...turns.map(b => difference(a, b)))))
}"""


def photograph(tab, seed, size):
    """The quilt while its newest patch is being sought."""
    tab.load_saved({"game": flawless(seed, size - 4, True)})
    corners = tab.run(PIN_UP)
    assert len(corners) == size
    png = tab.call("Page.captureScreenshot", optimizeForSpeed=True)["data"]
    return {"labels": tab.labels(), "corners": corners, "png": png}


def features(label):
    """The block, dye, print and accent."""
    return re.fullmatch(r"(.+) in (\w+) (\w+) with (\w+)", label).groups()


# The pairs of dyes, prints and accents that have been the only difference between two patches.
tried = set()

with open_tab() as tab:
    for seed in (1, 2, 3):
        before, after = photograph(tab, seed, SIZE - 1), photograph(tab, seed, SIZE)
        assert set(before["labels"]) < set(after["labels"])
        percents = tab.run(COMPARE, [before, after], LEAST_FOR_ANOTHER)
        pairs = itertools.product(enumerate(before["labels"]), enumerate(after["labels"]))
        for (i, a), (j, b) in pairs:
            if a == b:
                assert percents[i][j] <= MOST_FOR_THE_SAME, f"{a} changed by {percents[i][j]:.1f}%"
                continue

            assert percents[i][j] >= LEAST_FOR_ANOTHER, f"{a} is {percents[i][j]:.1f}% from {b}"
            differences = [(x, y) for x, y in zip(features(a), features(b)) if x != y]
            if len(differences) == 1 and features(a)[0] == features(b)[0]:
                tried.add(frozenset(differences[0]))

assert len(tried) == 3 * 15, f"choose other seeds, as only {len(tried)} pairs of fabrics were tried"
