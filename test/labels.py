#!/usr/bin/env python3
"""Checks that the dotted line and the parcel leave Ben's label alone, by the pixels of screenshots.

Each scene is pictured before the parcel sets out, and again later. Between the two, the letters
have to stay the same while the rows round them change, which shows that something did cross there.
"""
import re
import sys
from itertools import islice

sys.dont_write_bytecode = True
import pictures

# Each scene is the steps to take first, and the parcel's progress in the second picture.
SCENES = {
    "dates": ([], 60),
    "name": (["pick_year(tab, 1, 1915)"], 60),
    "parcel": ([], 30),
    "by-age": (["pick_year(tab, 1, 1915)", 'tab.type(line_up_slider, "100")'], 60),
}


def picture_of(scene, progress):
    return pictures.path_of(f"label-{scene}-{progress}")


def line_for(scene, steps, progress):
    line = ["tab = open_between(ada, dot, Family([ada, ben, dot]))", "tab.set_frame_rate(2)"]
    line += ["tab.resize(1280, 1200)", *steps, "wait(1s)"]
    for notch in (0, progress):
        line += [f'tab.type(progress_slider, "{notch}")', f'tab.screenshot("label-{scene}-{notch}")']
    line.append('tab.bounding_box(css(".track:nth-child(2) .nameplate > span"))')
    return "; ".join(line)


def take_pictures():
    """Returns where the label is in each scene."""
    lines = [line_for(scene, steps, progress) for scene, (steps, progress) in SCENES.items()]
    names = [f"label-{scene}-{notch}" for scene, (_, progress) in SCENES.items() for notch in (0, progress)]
    printed = pictures.take(lines, names)
    boxes = re.findall(r"BoundingBox \{ x: (.+?), y: (.+?), width: (.+?), height: (.+?) \}", printed)
    if len(boxes) != len(SCENES):
        sys.exit(f"The label couldn't be found.\n{printed}")
    return [[round(float(number)) for number in box] for box in boxes]


def patch(path, left, right, top, bottom):
    return [list(row)[left:right] for row in islice(pictures.read_rows(path), top, bottom)]


for (scene, (_, progress)), (x, y, width, height) in zip(SCENES.items(), take_pictures()):
    before, after = (
        patch(picture_of(scene, notch), x, x + width, y - 8, y + height) for notch in (0, progress)
    )

    # The letters leave 4 rows free at the top of the label's box, and 3 at the bottom.
    if before[12:-3] != after[12:-3]:
        sys.exit(f"Something cuts through Ben's label in {picture_of(scene, progress)}.")
    if before[:12] + before[-3:] == after[:12] + after[-3:]:
        sys.exit(f"Nothing comes near Ben's label in {picture_of(scene, progress)}.")
print(f"The label is left alone, in {len(SCENES)} scenes.")
