#!/usr/bin/env python3
"""Plays the built page with forced colors, light and dark, and checks what can be seen.

Stet's page tests can't turn those colors on, or read the window's pixels. The pictures are left in
tmp/screenshots.
"""
import base64
import json
import os
import pathlib
import sys

sys.dont_write_bytecode = True
from support.chromium import find_chromium, open_tab

SIGHT = (pathlib.Path(__file__).parent / "support/sight.js").read_text()
PICTURES = pathlib.Path("tmp/screenshots")


class Keeper:
    def __init__(self, tab, theme):
        self.tab, self.theme, self.faults = tab, theme, []
        media = {"forced-colors": "active", "prefers-color-scheme": theme, "prefers-reduced-motion": "reduce"}
        tab.call("Emulation.setEmulatedMedia", features=[{"name": k, "value": v} for k, v in media.items()])
        tab.call("Emulation.setDeviceMetricsOverride", width=1280, height=900, deviceScaleFactor=1, mobile=False)
        tab.visit()
        tab.wait_until("document.activeElement?.matches('h1')")
        tab.run(SIGHT)

    def find(self, label):
        found = f"shown('button, input').find(it => (it.ariaLabel ?? (it.labels[0] ?? it).textContent).trim() == {json.dumps(label)})"
        self.tab.wait_until(found)
        return found

    def press(self, *labels):
        for label in labels:
            self.tab.run(f"{self.find(label)}.click(); settle()")

    def type(self, label, text):
        self.tab.run(f"""{{
            const field = {self.find(label)};
            field.value = {json.dumps(text)};
            field.dispatchEvent(new Event("input", {{ bubbles: true }}));
            settle();
        }}""")

    def look(self, scene, *checks):
        png = self.tab.call("Page.captureScreenshot")["data"]
        (PICTURES / f"{self.theme}-{scene}.png").write_bytes(base64.b64decode(png))
        faults = self.tab.run(f"faultsIn({json.dumps(png)}, {json.dumps(checks)})")
        self.faults += [f"{self.theme}, {scene}: {fault}" for fault in faults]


def play(keeper):
    keeper.type("Reign number", "7")
    keeper.press("Take up your post", "Anthony van Tyke", "Commission Van Tyke")
    keeper.look("unveiling", ("slider", "[type=range]"), ("bar", ".heir .bar"), ("words", "[role=tab]"))
    keeper.press("Send it to the courts", "Dumpling", "Send for Dumpling", "On to the puppies", "Rollo")
    keeper.look("litter", ("words", ".chosen .choose"))
    keeper.press("Keep Rollo")

    for _ in range(6 * 5 + 3):
        keeper.tab.run("shown('.choose')[1]?.click(); settle()")
        keeper.tab.run("shown('.onward button')[0].click(); settle()")
    keeper.tab.run("shown('.choose')[0].click(); settle()")
    keeper.look("wagers", ("words", ".choice:has(.taken) .choose"))


def main():
    chromium = find_chromium()
    if chromium is None:
        pathlib.Path(os.environ["SKIP_FILE"]).write_text("It needs Chromium.")
        return

    PICTURES.mkdir(parents=True, exist_ok=True)
    faults = []
    for theme in ["light", "dark"]:
        with open_tab(chromium, os.environ["SITE"]) as tab:
            keeper = Keeper(tab, theme)
            play(keeper)
            faults += keeper.faults
    if faults:
        sys.exit("\n".join(faults))


main()
