#!/usr/bin/env python3
"""Plays a reign with forced colors, light and dark, and checks that every scene and room can be seen.

Stet's page tests can't turn those colors on, or read the window's pixels. The pictures are left in
tmp/screenshots.
"""
import base64
import itertools
import json
import os
import pathlib
import sys

sys.dont_write_bytecode = True
from support.chromium import find_chromium, open_tab

SIGHT = (pathlib.Path(__file__).parent / "support/sight.js").read_text()
PICTURES = pathlib.Path("tmp/screenshots")


class Keeper:
    def __init__(self, tab, theme, width):
        self.tab, self.theme, self.width, self.faults = tab, theme, width, []
        media = {"forced-colors": "active", "prefers-color-scheme": theme, "prefers-reduced-motion": "reduce"}
        tab.call("Emulation.setEmulatedMedia", features=[{"name": k, "value": v} for k, v in media.items()])
        tab.visit()
        tab.wait_until("document.activeElement?.matches('h1')")
        tab.run(SIGHT)

    def find(self, label):
        found = f"shown('button, input').find(it => (it.ariaLabel ?? (it.labels[0] ?? it).textContent).trim() == {json.dumps(label)})"
        self.tab.wait_until(found)
        return found

    def press(self, *labels):
        for label in labels:
            self.tab.run(f"{self.find(label)}.click(); settle()")

    def type(self, label, text):
        self.tab.run(f"""{{
            const field = {self.find(label)};
            field.value = {json.dumps(text)};
            field.dispatchEvent(new Event("input", {{ bubbles: true }}));
            settle();
        }}""")

    def choose(self, card):
        self.tab.run(f"shown('.choose')[{card}]?.click(); settle()")

    def go_on(self):
        self.tab.run("shown('.onward button')[0].click(); settle()")

    def resize(self, height):
        self.tab.call("Emulation.setDeviceMetricsOverride", width=self.width, height=height, deviceScaleFactor=1, mobile=False)
        self.tab.run("settle()")

    def look(self, scene, *musts):
        """Checks all that the scene shows, which has to include a match for each of `musts`."""
        self.resize(900)
        self.resize(self.tab.run("heightOfAll()"))
        png = self.tab.call("Page.captureScreenshot")["data"]
        name = f"{self.theme}-{self.width}-{scene}"
        (PICTURES / f"{name}.png").write_bytes(base64.b64decode(png))
        faults = self.tab.run(f"faultsIn({json.dumps(png)}, {json.dumps(musts)})")
        self.faults += [f"{name}: {fault}" for fault in faults]


def play_first_year(keeper):
    keeper.look("welcome", ".letter")
    keeper.type("Reign number", "7")
    keeper.press("Take up your post", "Anthony van Tyke")
    keeper.look("commission", ".chosen", ".heir .bar")
    keeper.press("Commission Van Tyke")
    keeper.look("unveiling", "[type=range]")
    for slider, steps in [("Ears", "-5"), ("Eyes", "-4"), ("Brow", "-3")]:
        keeper.type(slider, steps)
    keeper.press("Ask the kennel boy", "Never paints an underbite")
    keeper.look("marks", ".marked", "[type=range]:disabled", "q")
    keeper.press("Send it to the courts", "Dumpling")
    keeper.look("offers", ".chosen", ".unknown")
    keeper.press("Look closer at Dumpling")
    keeper.look("dossier", ".errand")
    keeper.press("Close", "Send for Dumpling")
    keeper.look("arrival", ".shelf")
    keeper.press("On to the puppies", "Rollo")
    keeper.look("litter", ".chosen", ".naming")
    keeper.press("Keep Rollo")


def play_the_rest(keeper):
    for _ in range(6 * 5):
        keeper.choose(1)
        keeper.go_on()
    keeper.press("Notebook")
    keeper.look("notebook", ".shelf", "[type=range]")
    keeper.press("Pedigrees")
    keeper.look("pedigrees", ".entry", ".ancestor")
    keeper.press("Kennel")
    keeper.choose(7)
    keeper.look("entering", ".chosen")
    keeper.go_on()
    keeper.choose(1)
    keeper.look("entry-painter", ".chosen")
    keeper.go_on()
    keeper.look("entry-unveiling", "[type=range]")
    keeper.go_on()
    keeper.press("Go in to the judging with no wagers")
    keeper.look("question", "button")
    keeper.press("Cancel")
    keeper.choose(0)
    keeper.look("wagers", ".chosen .taken")
    keeper.go_on()
    keeper.look("jubilee", ".ranking .ours")


def main():
    chromium = find_chromium()
    if chromium is None:
        pathlib.Path(os.environ["SKIP_FILE"]).write_text("It needs Chromium.")
        return

    PICTURES.mkdir(parents=True, exist_ok=True)
    faults = []
    for theme, width in itertools.product(["light", "dark"], [1280, 390]):
        with open_tab(chromium, os.environ["SITE"]) as tab:
            keeper = Keeper(tab, theme, width)
            play_first_year(keeper)
            play_the_rest(keeper)
            faults += keeper.faults
    if faults:
        sys.exit("\n".join(faults))


main()
