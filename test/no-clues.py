#!/usr/bin/env python3
"""While the player is looking, nothing on the page tells which patch is the newest.

This plays the same round in several games, whose newest patches are in different places. Once the
designs and the names are blanked out, the markup, the animations and the focus have to be the same.
And however long the player then looks, nothing more may happen.
"""
import difflib
import sys

sys.dont_write_bytecode = True
from chromium import flawless, open_tab

# Page tests read back everything that this blanks out of a patch.
GO_ON = """async () => {
  const all = (selector, root = document) => [...root.querySelectorAll(selector)]
  const snapshot = () => {
    const page = document.body.cloneNode(true), elements = all("body, body *")
    for (const [selector, attribute] of [
      [".piecing", "transform"], [".dye, .print, .accent", "d"], [".dye, .print, .accent", "fill"],
      [".spot", "aria-label"],
    ]) for (const it of all(selector, page)) it.removeAttribute(attribute)
    for (const it of all(".eyebrow, #headline, .color-names", page)) it.textContent = ""
    return [...page.outerHTML.split(/(?=<)/), `focus: ${elements.indexOf(document.activeElement)}`]
  }
  const animations = element => element.getAnimations({ subtree: true }).map(it => JSON.stringify([
    it.effect.target.getAttribute("class"), it.effect.getTiming(), it.effect.getKeyframes(),
  ]))
  const atFirst = (condition, look) => new Promise(resolve => {
    new MutationObserver((_, observer) => {
      if (condition()) { observer.disconnect(); resolve(look()) }
    }).observe(document.body, { subtree: true, childList: true, attributes: true })
  })

  const before = all(".patch, .spot"), size = all(".patch").length + 1
  const hasGrown = () => all(".patch").length == size && all(".spot").length == size
  const arriving = atFirst(hasGrown, () => ({
    page: [...snapshot(), ...animations(document.querySelector(".board"))],
    kept: before.filter(it => it.isConnected).length,
    moving: all(".patch").filter(it => animations(it).length > 0).length,
  }))
  const settled = atFirst(() => hasGrown() && !all(".spot[aria-disabled=true]").length, snapshot)
  document.querySelector("button.primary").click()
  return { arriving: await arriving, settled: await settled }
}"""

# Keeps a list of every later change to the markup or the focus, and of every later animation.
WATCH = """() => {
  window.changes = []
  const note = it => changes.push(`${it.type} at ${it.target.id || it.target.nodeName}`)
  new MutationObserver(records => records.forEach(note))
    .observe(document, { subtree: true, childList: true, attributes: true, characterData: true })
  for (const name of ["focusin", "scroll"]) addEventListener(name, note, true)
  const animate = Element.prototype.animate
  Element.prototype.animate = function (...args) {
    note({ type: "animate", target: this })
    return animate.apply(this, args)
  }
}"""


def play_round(tab, seed, size, has_color_names):
    """Returns the place of the newest patch, and all that the page says apart from the designs."""
    tab.load_saved({"game": flawless(seed, size - 4, False), "color names": has_color_names})
    before = tab.labels()
    seen = tab.run(GO_ON)
    [place] = [place for place, label in enumerate(tab.labels()) if label not in before]
    assert seen["arriving"]["kept"] == 0, "part of the last round's board was carried over"
    assert seen["arriving"]["moving"] == size, "not every patch is spread out from the pile"
    assert sum("color-names" in line for line in seen["settled"]) == size * has_color_names
    return place, seen["arriving"]["page"] + seen["settled"]


def changes_in_an_hour(tab):
    """Runs the page's clock ahead, and leaves it stopped."""
    tab.run(WATCH)
    tab.send("Emulation.setVirtualTimePolicy", policy="advance", budget=60 * 60 * 1000)
    tab.receive(lambda message: message.get("method") == "Emulation.virtualTimeBudgetExpired")
    return tab.run("() => changes")


# There's a size from each generation.
for size, has_color_names in [(4, False), (8, True), (11, False), (16, True)]:
    with open_tab() as tab:
        places, pages = zip(*[play_round(tab, seed, size, has_color_names) for seed in (1, 2, 3)])
        assert len(set(places)) > 1, f"choose other seeds, as the newest of {size} is in one place"
        for page in pages[1:]:
            clues = list(difflib.unified_diff(pages[0], page, n=0, lineterm=""))
            assert not clues, f"two quilts of {size} differ:\n" + "\n".join(clues[2:14])

        changes = changes_in_an_hour(tab)
        assert not changes, f"a quilt of {size} changed as it was looked at: {changes[:5]}"
