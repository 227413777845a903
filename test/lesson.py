#!/usr/bin/env python3
"""Runs the built program, $PROGRAM, in an empty folder, and checks the files that it saves."""
import filecmp
import os
import re
import subprocess
from pathlib import Path
from xml.etree import ElementTree

ROCK = """name,proportion,order,birefringence,twins,shape,grain_mm
Garnet,15,1,0,,,0.4
Olivine,25,1,0.036,,,
Albite,40,2,0.009,striped,lath,
Calcite,20,3,0.172,simple,irregular,0.3
"""


def run(*arguments):
    subprocess.run([os.environ["PROGRAM"], "rock.csv", *arguments], check=True)


def frames(folder):
    return sorted(Path(folder).iterdir())


def read_ppm(path, side):
    header = f"P6\n{side} {side}\n255\n".encode()
    data = path.read_bytes()
    assert data.startswith(header) and len(data) == len(header) + 3 * side * side, path
    return data[len(header):]


def color(pixels, side, x, y):
    return pixels[3 * (y * side + x):3 * (y * side + x + 1)]


def mapped_pixels(folder):
    """Returns the pixels that the key's map gives to each mineral."""
    areas = {}
    for path in ElementTree.parse(f"{folder}/key.svg").iterfind(".//{*}path[{*}title]"):
        runs = [map(int, run) for run in re.findall(r"M(\d+) (\d+)h(\d+)", path.get("d"))]
        name = path[0].text.split(":")[0]
        areas[name] = [(x + i, y) for x, y, width in runs for i in range(width)]
    return areas


def check_usual_lesson():
    side = 600
    run("--out", "usual")
    loop = [read_ppm(path, side) for path in frames("usual/loop")]
    assert len(loop) == 72 and len(set(loop)) == 72

    # The key's counts are the map's areas, which cover the round field once.
    areas = mapped_pixels("usual")
    field = [(x, y) for y in range(side) for x in range(side)
             if (x - 299.5) ** 2 + (y - 299.5) ** 2 <= 270 ** 2]
    assert sorted(sum(areas.values(), [])) == sorted(field)
    key = Path("usual/key.txt").read_text(encoding="utf-8")
    for name, area in areas.items():
        assert re.search(rf"^{name} +{len(area):,} +{100 * len(area) / len(field):.1f}%", key, re.M)

    assert all(color(loop[0], side, x, y) == bytes(3) for x, y in areas["Garnet"])
    for number in [0, 7, 30, 53, 71]:
        before, after = loop[number], loop[(number + 18) % 72]
        assert all(color(before, side, x, y) == color(after, side, side - 1 - y, x) for x, y in field)

    quiz = [hash(read_ppm(path, side)) for path in frames("usual/quiz")]
    assert [quiz.count(frame) for frame in set(quiz) if quiz.count(frame) > 1] == [24] * 5


def check_runs_repeat():
    for folder in ["one", "two"]:
        run("--out", folder, "--size", "201", "--step", "15")
    for path in Path("one").rglob("*.*"):
        assert filecmp.cmp(path, Path("two") / path.relative_to("one"), shallow=False), path


def check_largest_picture():
    run("--out", "large", "--size", "2160", "--step", "30", "--questions", "1", "--pause", "1")
    assert len([read_ppm(path, 2160) for path in frames("large/loop")]) == 12


Path("rock.csv").write_text(ROCK)
check_usual_lesson()
check_runs_repeat()
check_largest_picture()
