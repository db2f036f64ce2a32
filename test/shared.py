#!/usr/bin/env python3
"""Times the built program on a large background, chosen by a field and then written out."""
import os
import random
import subprocess
from pathlib import Path

from png_files import save_rgb


def save_background(name, width=4048, height=2552):
    noise = random.Random(name).randbytes(3 * width + height)
    save_rgb(name, [noise[y:y + 3 * width] for y in range(height)], level=1)


def cpu_seconds(picture, out):
    """Other work on the machine changes this far less than it does the time on the clock."""
    Path("layout").write_text(f"picture 0 0 253 159 {picture}\n")
    before = os.times().children_user
    command = [os.environ["PROGRAM"], "layout", "riders", "--pictures", ".", "--out", out]
    subprocess.run(command, check=True, stdout=subprocess.DEVNULL)
    return os.times().children_user - before


FARES = ["adult", "youth", "senior"]
Path("riders").write_text("fare\n" + "".join(f"{fare}\n" for fare in FARES) * 100)
for fare in FARES:
    save_background(f"{fare}.png")

written_out = max(cpu_seconds(f"{fare}.png", fare) for fare in FARES)
by_field = cpu_seconds("{fare}.png", "mixed")
assert by_field < 3 * written_out, f"{by_field:.1f} s by a field, and {written_out:.1f} s written out"
for card in range(300):
    for file in Path(f"{FARES[card % 3]}/{card + 1:04}").iterdir():
        assert Path("mixed", *file.parts[1:]).read_bytes() == file.read_bytes(), file
