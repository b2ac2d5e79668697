#!/usr/bin/env python3
"""Taps with a fingertip that has a width, which Chromium hands to a control that's near it."""
import os
import sys

sys.dont_write_bytecode = True
import chromium

KILNS = {"long-fire": (26, 13)}


def point_in(tab, job, across, up):
    """Where a point that's this many units across the kiln and up it is in the window."""
    (columns, rows), box = KILNS[job], tab.box("#chamber")
    return box["left"] + across / columns * box["width"], box["bottom"] - up / rows * box["height"]


def text(tab, selector):
    return " ".join(tab.each(selector, "it.textContent"))


def loaded(tab):
    return tab.each(".piece", "it.ariaLabel")


def expect(found, wanted, when):
    if found != wanted:
        sys.exit(f"{when}:\n   found: {found}\n  wanted: {wanted}")


def a_cup_is_placed_from_under_the_damper(tab):
    for fingertip in [24, 40]:
        when = f"a cup under the damper, with a fingertip of {fingertip}"
        tab.open(390, 800, "long-fire", [(0, 13, 8)])
        cup = '''.lot[aria-label="Noor's cobalt cup"]'''
        tab.each(cup, "it.scrollIntoView({block: 'nearest', inline: 'center'})")
        tab.touch([tab.middle(cup)], fingertip)
        tab.touch([point_in(tab, "long-fire", 20.5, 12.5)], fingertip)
        expect(text(tab, ".damper"), "Damper open", when)
        expect(loaded(tab)[0], "Noor's cobalt cup, 19 across and 9 up", when)
        expect(text(tab, ".facts p"), "The heat here is 1168°, which is right for it.", when)

        tab.touch([tab.middle(".damper")], fingertip)
        expect(text(tab, ".damper"), "Damper closed", when)
        expect(text(tab, ".facts p"), "The heat here is 1175°, which is right for it.", when)


if not chromium.find():
    with open(os.environ["SKIP_FILE"], "w") as reason:
        reason.write("there's no Chromium")
    sys.exit()

with chromium.Tab(os.environ["SITE"]) as tab:
    a_cup_is_placed_from_under_the_damper(tab)
