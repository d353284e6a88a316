#!/usr/bin/env python3
"""Plays a reign with forced colors, light and dark, and checks that every scene and room can be seen.

Stet's page tests can't turn those colors on, or read the window's pixels. The pictures are left in
tmp/screenshots.
"""
import base64
import itertools
import json
import pathlib
import sys

sys.dont_write_bytecode = True
from support.chromium import open_tab
from support.keeper import Keeper

PICTURES = pathlib.Path("tmp/screenshots")


class HighContrastKeeper(Keeper):
    def __init__(self, tab, theme, width):
        super().__init__(tab, width, {"forced-colors": "active", "prefers-color-scheme": theme})
        self.theme, self.faults = theme, []

    def look(self, scene, *musts):
        """Checks all that the scene shows, which has to include a match for each of `musts`."""
        self.resize(900)
        self.resize(self.tab.run("heightOfAll()"))
        png = self.tab.call("Page.captureScreenshot")["data"]
        name = f"{self.theme}-{self.width}-{scene}"
        (PICTURES / f"{name}.png").write_bytes(base64.b64decode(png))
        faults = self.tab.run(f"faultsIn({json.dumps(png)}, {json.dumps(musts)})")
        self.faults += [f"{name}: {fault}" for fault in faults]


def play_first_year(keeper):
    keeper.look("welcome", ".letter")
    keeper.type("Reign number", "7")
    keeper.press("Take up your post", "Anthony van Tyke")
    keeper.look("commission", ".chosen", ".heir .bar")
    keeper.press("Commission Van Tyke")
    keeper.look("unveiling", "[type=range]")
    for slider, steps in [("Ears", "-5"), ("Eyes", "-4"), ("Brow", "-3")]:
        keeper.type(slider, steps)
    keeper.press("Ask the kennel boy", "Never paints an underbite")
    keeper.look("marks", ".marked", "[type=range]:disabled", "q")
    keeper.press("Send it to the courts", "Dumpling")
    keeper.look("offers", ".chosen", ".unknown")
    keeper.press("Look closer at Dumpling")
    keeper.look("dossier", ".errand")
    keeper.press("Close", "Send for Dumpling")
    keeper.look("arrival", ".shelf")
    keeper.press("On to the puppies", "Rollo")
    keeper.look("litter", ".chosen", ".naming")
    keeper.press("Keep Rollo")


def play_the_rest(keeper):
    for _ in range(6 * 5):
        keeper.choose(1)
        keeper.go_on()
    keeper.press("Notebook")
    keeper.look("notebook", ".shelf", "[type=range]")
    keeper.press("Pedigrees")
    keeper.look("pedigrees", ".entry", ".ancestor")
    keeper.press("Kennel")
    keeper.choose(7)
    keeper.look("entering", ".chosen")
    keeper.go_on()
    keeper.choose(1)
    keeper.look("entry-painter", ".chosen")
    keeper.go_on()
    keeper.look("entry-unveiling", "[type=range]")
    keeper.go_on()
    keeper.press("Go in to the judging with no wagers")
    keeper.look("question", "button")
    keeper.press("Cancel")
    keeper.choose(0)
    keeper.look("wagers", ".chosen .taken")
    keeper.go_on()
    keeper.look("jubilee", ".ranking .ours")


def main():
    PICTURES.mkdir(parents=True, exist_ok=True)
    faults = []
    for theme, width in itertools.product(["light", "dark"], [1280, 390]):
        with open_tab() as tab:
            keeper = HighContrastKeeper(tab, theme, width)
            play_first_year(keeper)
            play_the_rest(keeper)
            faults += keeper.faults
    if faults:
        sys.exit("\n".join(faults))


main()
