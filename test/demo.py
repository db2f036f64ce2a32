#!/usr/bin/env python3
"""Checks the spec's rules on the files that the built program writes, using another zlib than ours."""
import csv
import os
import random
import subprocess
from pathlib import Path

from png_files import read_rows, save_rgb

DEMO = Path(__file__).resolve().parent.parent / "demo"
DYES = ["yellow", "magenta", "cyan"]


def run(*arguments):
    done = subprocess.run([os.environ["PROGRAM"], *arguments], capture_output=True, text=True)
    assert (done.returncode, done.stderr) == (0, ""), done
    return done.stdout


def check_demo_card(report):
    folder, start, length = f"cards/{report['card']}", int(report["color_start"]), int(report["color_length"])
    planes = {name: read_rows(f"{folder}/{name}.png") for name in DYES + ["black", "coat"]}
    assert sum(len(rows[0]) for rows in planes.values()) == int(report["ribbon_dots"])
    for name in DYES:
        planes[name] = [bytes(start) + row + bytes(1012 - start - length) for row in planes[name]]

    colored, preview = set(), read_rows(f"{folder}/preview.png")
    for y in range(638):
        for x, (yellow, magenta, cyan, black, coat) in enumerate(zip(*(rows[y] for rows in planes.values()))):
            shown = tuple(preview[y][3 * x:3 * x + 3])
            if 100 <= x < 252 and 212 <= y < 354:
                assert (yellow, magenta, cyan, black, coat) == (0, 0, 0, 0, 0) and shown == (208, 208, 208)
            elif black:
                assert (yellow, magenta, cyan, black, coat) == (0, 0, 0, 255, 255) and shown == (0, 0, 0)
            else:
                assert coat == 255 and shown == (255 - cyan, 255 - magenta, 255 - yellow)
            if yellow or magenta or cyan:
                colored.add(x)

    assert max(colored) == 1011 and (report["panels"] == "short") == (1012 - min(colored) <= 506)

    # The name, the code and the number are on the black plane alone.
    for top, bottom in [(384, 462), (478, 562), (568, 612)]:
        assert any(any(row[:600]) for row in planes["black"][top:bottom])
        assert not any(any(row[:600]) for name in DYES for row in planes[name][top:bottom])


def check_demo():
    printed = run(DEMO / "pass.layout", DEMO / "riders.csv", "--pictures", DEMO / "pictures", "--out", "cards")
    assert printed.startswith("4 cards: 3 on short color panels, 1 on full ones\n"), printed
    for report in csv.DictReader(Path("cards/ribbon.csv").read_text().splitlines()):
        check_demo_card(report)


def uncoated(folder):
    return {(x, y) for y, row in enumerate(read_rows(f"{folder}/coat.png")) for x, coat in enumerate(row) if not coat}


def check_two_sided_demo():
    printed = run(DEMO / "two-sided.layout", DEMO / "riders.csv", "--pictures", DEMO / "pictures", "--out", "both")
    assert printed == (
        "4 cards, 8 sides: 4 on short color panels, 0 on full ones, 4 on none\n"
        "Ribbon used: 1885.0 mm, which is 1542.3 mm less than all full\n"
    ), printed
    slot = {(x, y) for x in range(40, 200) for y in range(30, 66)}
    stripe = {(x, y) for x in range(1012) for y in range(90, 240)}
    assert uncoated("both/0002") == slot
    assert uncoated("both/0002/back") == stripe | {(1011 - x, y) for x, y in slot}
    assert sorted(os.listdir("both/0002/back")) == ["black.png", "coat.png", "preview.png"]
    assert set(b"".join(read_rows("both/0002/back/preview.png")[638:])) == {64}

    # The back isn't mirrored, and is this rider's: it's what the same lines print on a front.
    Path("back.layout").write_text((DEMO / "two-sided.layout").read_text().split("\nback\n")[1])
    run("back.layout", DEMO / "riders.csv", "--out", "alone")
    for card in ["0001", "0002", "0003", "0004"]:
        assert Path(f"both/{card}/back/black.png").read_bytes() == Path(f"alone/{card}/black.png").read_bytes()


def whole_planes(folder, report):
    """Returns each of a side's planes, widened to the card."""
    start = int(report["color_start"])
    planes = {name: read_rows(f"{folder}/{name}.png") for name in ["black", "coat"]}
    for name in DYES if report["panels"] != "none" else []:
        planes[name] = [(bytes(start) + row).ljust(1012, b"\0") for row in read_rows(f"{folder}/{name}.png")]
    return planes


def check_margin():
    """The margin is blank but coated, and all else is as it is without the option."""
    Path("edge.layout").write_text((DEMO / "two-sided.layout").read_text() + "box 0 600 1012 38 black\n")
    sides = []
    for out, options in [("plain", []), ("framed", ["--margin", "12"])]:
        run("edge.layout", DEMO / "riders.csv", "--pictures", DEMO / "pictures", "--out", out, *options)
        front, back = list(csv.DictReader(Path(f"{out}/ribbon.csv").read_text().splitlines()))[:2]
        sides.append([whole_planes(f"{out}/0001", front), whole_planes(f"{out}/0001/back", back)])
    for plain, framed in zip(*sides):
        assert plain != framed and plain.keys() == framed.keys() and plain.pop("coat") == framed["coat"]
        for name, rows in plain.items():
            inside = [bytes(12) + row[12:-12] + bytes(12) for row in rows[12:-12]]
            assert framed[name] == [bytes(1012)] * 12 + inside + [bytes(1012)] * 12


def check_picture_survives():
    """A picture that zlib compressed, with far matches and several blocks, comes out pixel for pixel."""
    rng = random.Random(1)
    pieces = [rng.randbytes(3 * rng.randrange(1, 100)) for _ in range(300)]
    rows = [b"".join(rng.choices(pieces, k=40))[:900].ljust(900) for _ in range(400)]
    save_rgb("noise.png", rows, level=9)
    Path("layout").write_text("card 300 400\npicture 0 0 300 400 {photo}\n")
    Path("riders").write_text("photo\nnoise.png\n")
    run("layout", "riders", "--pictures", ".", "--out", "noise")
    assert read_rows("noise/0001/preview.png")[:400] == rows


check_demo()
check_two_sided_demo()
check_margin()
check_picture_survives()
