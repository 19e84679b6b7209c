#!/usr/bin/env python3
"""The page says so when the browser won't copy a link, or has no clipboard to offer."""
import sys

sys.dont_write_bytecode = True
from chromium import open_tab

NOTICE = "document.querySelector('dialog [role=status]').textContent"

with open_tab() as tab:
    for clipboard in ["{ writeText: () => Promise.reject(new Error('refused')) }", "undefined"]:
        game = {"seed": 11, "touches": [0, 0, 0], "has_gone_on": True}
        tab.load_saved({"game": game, "name": "Dee"})
        tab.run(f"() => {{ Object.defineProperty(navigator, 'clipboard', {{ value: {clipboard} }}) }}")
        tab.press(".keepsake button", "Challenge a friend")
        tab.wait_until("document.querySelector('dialog textarea')")
        tab.press("dialog button", "Copy")
        tab.wait_until(NOTICE)
        notice = tab.run(f"() => {NOTICE}")
        assert notice.startswith("Couldn’t copy it."), f"with {clipboard}, it said {notice}"
