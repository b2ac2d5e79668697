#!/usr/bin/env python3
"""Taps with a fingertip that has a width, which Chromium hands to a control that's near it."""
import os
import sys

sys.dont_write_bytecode = True
import chromium

KILNS = {
    "bowl-night": (15, 11), "open-house": (22, 15), "tall-order": (17, 19), "long-fire": (26, 13),
}

# At 320 by 400, the sign that leads down to the rack lies over the kiln.
WINDOWS = [(390, 800), (320, 640), (320, 400), (740, 330), (1024, 768)]


def point_in(tab, job, across, up):
    """Where a point that's this many units across the kiln and up it is in the window."""
    (columns, rows), box = KILNS[job], tab.box("#chamber")
    return box["left"] + across / columns * box["width"], box["bottom"] - up / rows * box["height"]


def text(tab, selector):
    return " ".join(tab.each(selector, "it.textContent"))


def loaded(tab):
    return tab.each(".piece", "it.ariaLabel")


def expect(found, wanted, when):
    if found != wanted:
        sys.exit(f"{when}:\n   found: {found}\n  wanted: {wanted}")


def a_cup_is_placed_from_under_the_damper(tab):
    for fingertip in [24, 40]:
        when = f"a cup under the damper, with a fingertip of {fingertip}"
        tab.open(390, 800, "long-fire", [(0, 13, 8)])
        cup = '''.lot[aria-label="Noor's cobalt cup"]'''
        tab.each(cup, "it.scrollIntoView({block: 'nearest', inline: 'center'})")
        tab.touch([tab.middle(cup)], fingertip)
        tab.touch([point_in(tab, "long-fire", 20.5, 12.5)], fingertip)
        expect(text(tab, ".damper"), "Damper open", when)
        expect(loaded(tab)[0], "Noor's cobalt cup, 19 across and 9 up", when)
        expect(text(tab, ".facts p"), "The heat here is 1168°, which is right for it.", when)

        tab.touch([tab.middle(".damper")], fingertip)
        expect(text(tab, ".damper"), "Damper closed", when)
        expect(text(tab, ".facts p"), "The heat here is 1175°, which is right for it.", when)


def distance_to(box, x, y):
    return max(box["left"] - x, x - box["right"], box["top"] - y, y - box["bottom"])


def a_tap_near_a_button_reads_its_own_square(tab, job, window):
    tab.open(*window, job)
    buttons = tab.each("button", "it.getBoundingClientRect().toJSON()")
    (columns, rows), taps = KILNS[job], 0
    for column in range(columns):
        for row in range(rows):
            # This is near a corner of the square, and each of the four has its turn.
            x, y = point_in(tab, job, column + 0.1 + column % 2 * 0.8, row + 0.9 - row % 2 * 0.8)
            if y < window[1] and 1 < min(distance_to(button, x, y) for button in buttons) < 24:
                fingertip = [24, 40, 40][column % 3]
                tab.touch([(x, y)], fingertip)
                expect(
                    (text(tab, ".damper"), tab.each(".probed", "it.getAttribute('transform')")),
                    ("Damper open", [f"translate({10 * column + 5} {-10 * row - 5})"]),
                    f"{job} at {window}, a fingertip of {fingertip} on ({column}, {row})",
                )
                taps += 1

    return taps


def a_tap_anywhere_on_the_damper_moves_it(tab, job, window):
    tab.open(*window, job)
    box = tab.box(".damper")
    places = [(box["left"] + 6, box["bottom"] - 2), (box["right"] - 6, box["bottom"] - 2)]
    for i, place in enumerate(places + [tab.middle(".damper")]):
        tab.touch([place], 40)
        label = "Damper open" if i % 2 else "Damper closed"
        expect(text(tab, ".damper"), label, f"{job} at {window}, a tap at {place}")


def a_pot_is_dragged_from_under_the_damper(tab):
    tab.open(390, 800, "long-fire", [(0, 13, 10), (17, 20, 11)])
    tab.touch([point_in(tab, "long-fire", 20.5 - i / 2, 12.5) for i in range(9)], 40)
    expect(
        (text(tab, ".damper"), loaded(tab)[0]),
        ("Damper open", "Noor's cobalt cup, 16 across and 11 up"),
        "a cup that's dragged from under the damper",
    )


def a_canceled_drag_from_under_the_damper_changes_nothing(tab):
    when = "a canceled drag from under the damper"
    tab.open(390, 800, "long-fire", [(0, 13, 10), (17, 20, 11)])
    tab.slide([point_in(tab, "long-fire", 20.5 - i / 2, 12.5) for i in range(9)], 40)
    tab.settle()
    expect(loaded(tab)[0], "Noor's cobalt cup, 16 across and 11 up", when)
    tab.end_touch("touchCancel")
    expect(loaded(tab)[0], "Noor's cobalt cup, 20 across and 11 up", when)
    expect(text(tab, ".damper"), "Damper open", when)
    expect(tab.each("[aria-label=Undo]", "it.disabled"), [True], when)

    tab.press_enter(".damper")
    expect(text(tab, ".damper"), "Damper closed", f"Enter after {when}")
    tab.touch([tab.middle(".damper")], 40)
    expect(text(tab, ".damper"), "Damper open", f"a tap after {when}")


def a_second_finger_leaves_a_drag_from_under_the_damper_alone(tab):
    tab.open(390, 800, "long-fire", [(0, 13, 10), (17, 20, 11)])
    path = [point_in(tab, "long-fire", 20.5 - i / 2, 12.5) for i in range(9)]
    tab.slide(path, 40)
    tab.tap_with_second_finger(path[-1], point_in(tab, "long-fire", 3.5, 3.5))
    tab.tap_with_second_finger(path[-1], tab.middle(".damper"))
    tab.end_touch()
    expect(
        (text(tab, ".damper"), loaded(tab)[0], tab.each("[aria-label=Undo]", "it.disabled")),
        ("Damper open", "Noor's cobalt cup, 16 across and 11 up", [False]),
        "a drag from under the damper, while a second finger taps",
    )


def a_tap_in_the_opened_kiln_inspects_its_own_pot(tab):
    # Each pot has a name, and the squares where it shows.
    pots = [
        ((4, 9, 7), "Bo's bare soup bowl", range(9, 14), [7, 8]),
        ((8, 10, 8), "Noor's bare rice bowl", range(10, 13), [9]),
        ((14, 10, 9), "Tomas's celadon rice bowl", range(10, 13), [10]),
        ((18, 7, 7), "Wren's turquoise cup", range(7, 9), [7, 8]),
    ]
    tab.open(390, 800, "bowl-night", [(0, 2, 6)] + [pot[0] for pot in pots])
    for _ in ["Fire the kiln", "Skip the wait"]:
        tab.each(".buttons > button:last-child", "it.click()")
        tab.settle()

    squares = [(x, y, name) for _, name, columns, rows in pots for x in columns for y in rows]
    for column, row, name in sorted(squares):
        for up in [0.2, 0.8]:
            tab.touch([point_in(tab, "bowl-night", column + 0.5, row + up)], 40)
            expect(text(tab, ".facts h3").split(" needs")[0], name, f"fired, ({column}, {row + up})")


if not chromium.find():
    with open(os.environ["SKIP_FILE"], "w") as reason:
        reason.write("there's no Chromium")
    sys.exit()

with chromium.Tab(os.environ["SITE"]) as tab:
    a_cup_is_placed_from_under_the_damper(tab)
    a_pot_is_dragged_from_under_the_damper(tab)
    a_canceled_drag_from_under_the_damper_changes_nothing(tab)
    a_tap_in_the_opened_kiln_inspects_its_own_pot(tab)
    for window in WINDOWS:
        taps = sum(a_tap_near_a_button_reads_its_own_square(tab, job, window) for job in KILNS)
        expect(taps > 0, True, f"at {window}, some square is near a button")
        a_tap_anywhere_on_the_damper_moves_it(tab, "long-fire", window)

    # This is last, since after two fingers Chromium sends the next page no pointer events.
    a_second_finger_leaves_a_drag_from_under_the_damper_alone(tab)
