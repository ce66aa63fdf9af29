"""Takes screenshots of the page, and reads their pixels. night.py and labels.py share this."""
import struct
import subprocess
import sys
import zlib
from pathlib import Path


def path_of(name):
    return Path(f"tmp/screenshots/{name}.png")


def take(lines, names):
    """Runs lines of test steps, which may use helpers.tests and have to take the named screenshots.

    Returns what they printed.
    """
    for name in names:
        path_of(name).unlink(missing_ok=True)
    command = ["stet", "eval", "site/src/helpers.tests"]
    run = subprocess.run(command, input="\n".join(lines), text=True, capture_output=True, timeout=300)
    if run.returncode != 0 or not all(path_of(name).exists() for name in names):
        sys.exit(f"The pictures couldn't be taken.\n{run.stdout}{run.stderr}")
    return run.stdout


def read_rows(path):
    """Yields each row of a PNG, as its (red, green, blue) pixels."""
    png = path.read_bytes()
    width, height, depth, kind, _, _, interlaced = struct.unpack(">IIBBBBB", png[16:29])
    assert depth == 8 and not interlaced
    step = {2: 3, 6: 4}[kind]
    chunks, at = [], 8
    while at < len(png):
        size, name = struct.unpack(">I4s", png[at:at + 8])
        if name == b"IDAT":
            chunks.append(png[at + 8:at + 8 + size])
        at += size + 12

    data = zlib.decompress(b"".join(chunks))
    stride = width * step + 1
    row = bytearray(stride - 1)
    for y in range(height):
        row = unfilter(data[y * stride], bytearray(data[y * stride + 1:(y + 1) * stride]), row, step)
        yield zip(row[0::step], row[1::step], row[2::step])


def unfilter(method, row, above, step):
    if method == 2:  # Chromium uses this one for nearly every row, so it has a quicker loop.
        return bytearray((byte + up) & 255 for byte, up in zip(row, above))

    for i, up in enumerate(above):
        left, corner = (row[i - step], above[i - step]) if i >= step else (0, 0)
        nearest = min((left, up, corner), key=lambda guess: abs(left + up - corner - guess))
        row[i] = (row[i] + (0, left, up, (left + up) // 2, nearest)[method]) & 255
    return row
