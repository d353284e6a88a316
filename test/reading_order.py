#!/usr/bin/env python3
"""Plays a reign whose puppies have right-to-left names, and checks that every line still reads from
left to right. Stet's page tests can't tell where a word is drawn.
"""
import sys

sys.dont_write_bytecode = True
from support.chromium import open_tab
from support.keeper import Keeper

NAMES = ["שלום", "نجمة", "כוכב", "\u202eButton", "قمر", "דבש", "وردة"]


def main():
    faults = set()
    with open_tab() as tab:
        keeper = Keeper(tab, 1280)

        def look():
            faults.update(tab.run("wordsOutOfOrder()"))

        def take_step(card=None):
            for closer in range(tab.run("shown('.closer').length")):
                tab.run(f"shown('.closer')[{closer}].click(); settle()")
                look()
                keeper.press("Close")
            if card is not None:
                keeper.choose(card)
            look()
            keeper.go_on()

        # Two courts in turn make matches of kin, and entering a dog has it sit twice for Van Tyke.
        keeper.type("Reign number", "4242")
        keeper.press("Take up your post")
        for year, name in enumerate(NAMES):
            for card in [1, None, 1 - year % 2, None]:
                take_step(card)
            keeper.choose(1)
            keeper.type("Name", name)
            take_step()
        for card in [6, 1, None, 0]:
            take_step(card)

        tab.wait_until("shown('.ranking').length")
        for room in ["Kennel", "Notebook", "Pedigrees"]:
            keeper.press(room)
            look()
        tab.wait_until("shown('.kin').length")
    if faults:
        sys.exit("\n".join(sorted(faults)))


main()
