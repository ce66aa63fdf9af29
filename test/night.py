#!/usr/bin/env python3
"""Checks that the night reaches every part of the page, by the pixels of screenshots.

A page test can't read a color. The look's own backgrounds are warm grays, so wherever one shows
through, there's a patch that's gray where it should be blue.
"""
import sys
from itertools import groupby

sys.dont_write_bytecode = True
import pictures

# Each scene is a window's size, and the steps to take before the picture.
SCENES = {
    "example": ((1280, 800), ['tab.hover("Edit Nora Quinn")']),
    "empty": ((1280, 800), ['tab.click("Start your own")']),
    "empty-dark-device": ((1280, 800), ["tab.set_dark_mode(true)", 'tab.click("Start your own")']),
    "wide": ((1920, 2200), ['tab.click("More")']),
    "dialog": ((1280, 800), ['tab.click("Add dates for Aunt Bea")']),
    "phone": ((390, 800), []),
    "empty-phone": ((390, 1000), ['tab.click("Start your own")']),
}

# Gold light over the blue is gray too, but the example's gold beam is under 60 pixels wide.
PATCH_WIDTH = 60


def take_pictures():
    lines = []
    for name, ((width, height), steps) in SCENES.items():
        opening = ['tab = open_tab("/")', "tab.set_frame_rate(2)", f"tab.resize({width}, {height})"]
        closing = ["wait(1s)", f'tab.screenshot("night-{name}", whole_page: true)']
        lines.append("; ".join(opening + steps + closing))

    pictures.take(lines, [f"night-{name}" for name in SCENES])


def is_gray(color):
    """Black and white count. The ticket's cream paper is just too yellow to."""
    return max(color) - min(color) < 10


def first_gray_patch(path):
    for y, row in enumerate(pictures.read_rows(path)):
        x = 0
        for color, run in groupby(row):
            length = len(list(run))
            if length >= PATCH_WIDTH and is_gray(color):
                return f"{path} has {length} pixels of #{bytes(color).hex()} from ({x}, {y})."
            x += length
    return None


take_pictures()
patches = [patch for name in SCENES if (patch := first_gray_patch(pictures.path_of(f"night-{name}")))]
if patches:
    sys.exit("The night stops short.\n" + "\n".join(patches))
print(f"It's night all over, in {len(SCENES)} scenes.")
