#!/usr/bin/env python3
"""On the screen, no two patches look the same at any turn, and each looks as it did last round.

The proofs end at the shapes and the colors' codes. This compares the pixels that the player sees,
with full color vision, with protanopia and with deuteranopia.
"""
import itertools
import re
import sys

sys.dont_write_bytecode = True
from chromium import flawless, open_tab

SIZE = 100

# These are percents of a patch's pixels.
MOST_FOR_THE_SAME = 1
LEAST_FOR_ANOTHER = 4

# What each kind of color blindness makes of linear RGB (Machado, Oliveira and Fernandes, 2009).
VISIONS = {
    "full color vision": None,
    "protanopia": [
        (0.152286, 1.052583, -0.204868), (0.114503, 0.786281, 0.099216),
        (-0.003882, -0.048116, 1.051998),
    ],
    "deuteranopia": [
        (0.367322, 0.860646, -0.227968), (0.280085, 0.672501, 0.047413),
        (-0.011820, 0.042940, 0.968881),
    ],
}

# Hangs the quilt so that each patch is just 120 pixels across, and returns their corners.
PIN_UP = """() => {
  const quilt = document.querySelector("#quilt")
  const { width } = quilt.querySelector("svg").viewBox.baseVal
  for (const it of document.getAnimations()) it.finish()
  quilt.style.cssText = `position: fixed; left: 0; top: 0; z-index: 9; width: ${width}px`
  return [...quilt.querySelectorAll(".spot")].map(it => it.getBoundingClientRect())
    .map(({ x, y }) => [Math.round(x), Math.round(y)])
}"""

STRAIGHTEN = """() => {
  for (const it of document.querySelectorAll(".piecing")) it.removeAttribute("transform")
}"""

# For each pair of a patch in one photo and a patch in another, the percent of their pixels that
# plainly differ, at the turn that matches best. It stops counting at `enough`. The weave and the
# shading don't turn with a patch, so a pixel has to be off by more than they could make it. Given
# the `rows` of a kind of color blindness, it measures that in Oklab, over squares of 3 by 3 pixels.
COMPARE = """async (photos, enough, rows) => {
  const linear = Array.from({ length: 256 }, (_, byte) => byte / 255)
    .map(it => it <= 0.04045 ? it / 12.92 : ((it + 0.055) / 1.055) ** 2.4)
  const times = (matrix, [a, b, c]) => matrix.map(row => row[0] * a + row[1] * b + row[2] * c)
  const oklab = light => times([
    [0.21045, 0.79362, -0.00407], [1.97800, -2.42859, 0.45059], [0.02590, 0.78277, -0.80868],
  ], times([
    [0.41222, 0.53633, 0.05145], [0.21190, 0.68070, 0.10740], [0.08830, 0.28172, 0.62998],
  ], light).map(Math.cbrt))
  const seen = pixels => {
    const light = Array.from({ length: 40 * 40 }, () => [0, 0, 0])
    for (let y = 0; y < 120; y++) for (let x = 0; x < 120; x++) for (const channel of [0, 1, 2]) {
      const square = light[40 * Math.floor(y / 3) + Math.floor(x / 3)]
      square[channel] += linear[pixels[4 * (120 * y + x) + channel]] / 9
    }
    const clamped = it => Math.min(Math.max(it, 0), 1)
    return Float32Array.from(light.flatMap(it => [...oklab(times(rows, it).map(clamped)), 0]))
  }
  const plainlyDiffer = rows
    ? (x, y, z) => x * x + y * y + z * z > 0.06 ** 2
    : (x, y, z) => Math.max(Math.abs(x), Math.abs(y), Math.abs(z)) > 36

  const [firsts, seconds] = await Promise.all(photos.map(async ({ png, corners }) => {
    const bytes = Uint8Array.from(atob(png), it => it.charCodeAt())
    const picture = await createImageBitmap(new Blob([bytes]))
    const pen = new OffscreenCanvas(120, 120).getContext("2d", { willReadFrequently: true })
    return corners.map(([x, y]) => [0, 90, 180, 270].map(degrees => {
      pen.setTransform(new DOMMatrix().translate(60, 60).rotate(degrees))
      pen.drawImage(picture, x, y, 120, 120, -60, -60, 120, 120)
      const pixels = pen.getImageData(0, 0, 120, 120).data
      return rows ? seen(pixels) : pixels
    }))
  }))
  const difference = (a, b) => {
    const percent = a.length / 400
    let count = 0
    for (let i = 0; i < a.length && count < enough * percent; i += 4) {
      if (plainlyDiffer(a[i] - b[i], a[i + 1] - b[i + 1], a[i + 2] - b[i + 2])) count++
    }
    return count / percent
  }
  return firsts.map(([a]) => seconds.map(turns => Math.min(...turns.map(b => difference(a, b)))))
}"""


def photograph(tab, seed, size, is_upright):
    """The quilt while its newest patch is being sought."""
    tab.load_saved({"game": flawless(seed, size - 4, True)})
    if is_upright:
        tab.run(STRAIGHTEN)
    corners = tab.run(PIN_UP)
    assert len(corners) == size
    png = tab.call("Page.captureScreenshot", optimizeForSpeed=True)["data"]
    return {"labels": tab.labels(), "corners": corners, "png": png}


def features(label):
    """The block, dye, print and accent."""
    return re.fullmatch(r"(.+) in (\w+) (\w+) with (\w+)", label).groups()


def compare(tab, before, after, vision):
    """Returns the pairs of fabrics that were the only difference between two patches."""
    tried = set()
    percents = tab.run(COMPARE, [before, after], LEAST_FOR_ANOTHER, VISIONS[vision])
    pairs = itertools.product(enumerate(before["labels"]), enumerate(after["labels"]))
    for (i, a), (j, b) in pairs:
        percent = percents[i][j]
        if a == b:
            assert percent <= MOST_FOR_THE_SAME, f"with {vision}, {a} changed by {percent:.1f}%"
            continue

        assert percent >= LEAST_FOR_ANOTHER, f"with {vision}, {a} is {percent:.1f}% from {b}"
        differences = [(x, y) for x, y in zip(features(a), features(b)) if x != y]
        if len(differences) == 1 and features(a)[0] == features(b)[0]:
            tried.add(frozenset(differences[0]))
    return tried


tried = set()

with open_tab() as tab:
    for seed, is_upright in itertools.product((1, 2, 3), (False, True)):
        # The shading in a turned patch's corners would pass for a color-blind player's small gap
        # between two colors. So their patches are photographed upright, where it falls alike.
        before, after = [photograph(tab, seed, size, is_upright) for size in (SIZE - 1, SIZE)]
        assert set(before["labels"]) < set(after["labels"])
        for vision in ["protanopia", "deuteranopia"] if is_upright else ["full color vision"]:
            tried |= compare(tab, before, after, vision)

assert len(tried) == 3 * 15, f"choose other seeds, as only {len(tried)} pairs of fabrics were tried"
