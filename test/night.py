#!/usr/bin/env python3
"""Checks that the night reaches every part of the page, by the pixels of screenshots.

A page test can't read a color. The look's own backgrounds are warm grays, so wherever one shows
through, there's a patch that's gray where it should be blue.
"""
import struct
import subprocess
import sys
import zlib
from itertools import groupby
from pathlib import Path

# Each scene is a window's size, and the steps to take before the picture.
SCENES = {
    "example": ((1280, 800), ['tab.hover("Edit Nora Quinn")']),
    "empty": ((1280, 800), ['tab.click("Start your own")']),
    "empty-dark-device": ((1280, 800), ["tab.set_dark_mode(true)", 'tab.click("Start your own")']),
    "wide": ((1920, 2200), ['tab.click("More")']),
    "dialog": ((1280, 800), ['tab.click("Add dates for Aunt Bea")']),
    "phone": ((390, 800), []),
    "empty-phone": ((390, 1000), ['tab.click("Start your own")']),
}

# Gold light over the blue is gray too, but the example's gold beam is under 60 pixels wide.
PATCH_WIDTH = 60


def take_pictures():
    lines = []
    for name, ((width, height), steps) in SCENES.items():
        picture_of(name).unlink(missing_ok=True)
        opening = ['tab = open_tab("/")', "tab.set_frame_rate(2)", f"tab.resize({width}, {height})"]
        closing = ["wait(1s)", f'tab.screenshot("night-{name}", whole_page: true)']
        lines.append("; ".join(opening + steps + closing))

    command = ["stet", "eval", "site/src/app.stet"]
    run = subprocess.run(command, input="\n".join(lines), text=True, capture_output=True, timeout=300)
    if run.returncode != 0 or not all(picture_of(name).exists() for name in SCENES):
        sys.exit(f"The pictures couldn't be taken.\n{run.stdout}{run.stderr}")


def picture_of(scene):
    return Path(f"tmp/screenshots/night-{scene}.png")


def read_rows(path):
    """Yields each row of a PNG, as its (red, green, blue) pixels."""
    png = path.read_bytes()
    width, height, depth, kind, _, _, interlaced = struct.unpack(">IIBBBBB", png[16:29])
    assert depth == 8 and not interlaced
    step = {2: 3, 6: 4}[kind]
    chunks, at = [], 8
    while at < len(png):
        size, name = struct.unpack(">I4s", png[at:at + 8])
        if name == b"IDAT":
            chunks.append(png[at + 8:at + 8 + size])
        at += size + 12

    data = zlib.decompress(b"".join(chunks))
    stride = width * step + 1
    row = bytearray(stride - 1)
    for y in range(height):
        row = unfilter(data[y * stride], bytearray(data[y * stride + 1:(y + 1) * stride]), row, step)
        yield zip(row[0::step], row[1::step], row[2::step])


def unfilter(method, row, above, step):
    if method == 2:  # Chromium uses this one for nearly every row, so it has a quicker loop.
        return bytearray((byte + up) & 255 for byte, up in zip(row, above))

    for i, up in enumerate(above):
        left, corner = (row[i - step], above[i - step]) if i >= step else (0, 0)
        nearest = min((left, up, corner), key=lambda guess: abs(left + up - corner - guess))
        row[i] = (row[i] + (0, left, up, (left + up) // 2, nearest)[method]) & 255
    return row


def is_gray(color):
    """Black and white count. The ticket's cream paper is just too yellow to."""
    return max(color) - min(color) < 10


def first_gray_patch(path):
    for y, row in enumerate(read_rows(path)):
        x = 0
        for color, run in groupby(row):
            length = len(list(run))
            if length >= PATCH_WIDTH and is_gray(color):
                return f"{path} has {length} pixels of #{bytes(color).hex()} from ({x}, {y})."
            x += length
    return None


if __name__ == "__main__":
    take_pictures()
    patches = [patch for name in SCENES if (patch := first_gray_patch(picture_of(name)))]
    if patches:
        sys.exit("The night stops short.\n" + "\n".join(patches))
    print(f"It's night all over, in {len(SCENES)} scenes.")
