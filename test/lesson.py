#!/usr/bin/env python3
"""Runs the built program, $PROGRAM, and checks the files that it saves.

Each check starts in a folder of its own, which holds only the TABLES.
"""
import filecmp
import hashlib
import os
import re
import shutil
import subprocess
import tempfile
from pathlib import Path
from xml.etree import ElementTree

ROCK = """name,proportion,order,birefringence,twins,shape,grain_mm
Garnet,15,1,0,,,0.4
Olivine,25,1,0.036,,,
Albite,40,2,0.009,striped,lath,
Calcite,20,3,0.172,simple,irregular,0.3
"""

SCHIST = """name,proportion,order,birefringence,twins,shape,grain_mm
Garnet,10,1,0,none,blocky,0.9
Magnetite,3,1,0,none,blocky,0.2
Biotite,15,2,0.045,none,lath,0.3
Muscovite,25,2,0.040,none,lath,0.3
Plagioclase,12,3,0.009,striped,blocky,0.3
Quartz,35,4,0.009,none,irregular,0.25
"""

COLORED_SCHIST = """name,proportion,order,birefringence,twins,shape,grain_mm,color,color_across
Garnet,10,1,0,none,blocky,0.9,#f0c8c0,
Magnetite,3,1,0,none,blocky,0.2,#000000,
Biotite,15,2,0.045,none,lath,0.3,#6b4423,#e8d8a0
Muscovite,25,2,0.040,none,lath,0.3,,
Plagioclase,12,3,0.009,striped,blocky,0.3,,
Quartz,35,4,0.009,none,irregular,0.25,,
"""

TABLES = {"rock.csv": ROCK, "schist.csv": SCHIST, "colored.csv": COLORED_SCHIST}
SAMPLES = Path(__file__).resolve().parent.parent / "rocks"

# The known lesson is the schist's with these options, and this is the digest of its loop.
KNOWN_OPTIONS = ["--size", "400", "--step", "30", "--pause", "1", "--questions", "12"]
KNOWN_LOOP = "1aab24a45bdfba0d"


def run(*arguments, table="rock.csv"):
    command = [os.environ["PROGRAM"], table, *arguments]
    return subprocess.run(command, check=True, stdout=subprocess.PIPE, text=True).stdout


def frames(folder):
    return sorted(Path(folder).iterdir())


def read_ppm(path, side):
    header = f"P6\n{side} {side}\n255\n".encode()
    data = path.read_bytes()
    assert data.startswith(header) and len(data) == len(header) + 3 * side * side, path
    return data[len(header):]


def color(pixels, side, x, y):
    return pixels[3 * (y * side + x):3 * (y * side + x + 1)]


def mapped_pixels(folder):
    """Returns the pixels that the key's map gives to each mineral."""
    areas = {}
    for path in ElementTree.parse(f"{folder}/key.svg").iterfind(".//{*}path[{*}title]"):
        runs = [map(int, run) for run in re.findall(r"M(\d+) (\d+)h(\d+)", path.get("d"))]
        name = path[0].text.split(":")[0]
        areas[name] = [(x + i, y) for x, y, width in runs for i in range(width)]
    return areas


def check_usual_lesson():
    side = 600
    run("--out", "usual")
    loop = [read_ppm(path, side) for path in frames("usual/loop")]
    assert len(loop) == 72 and len(set(loop)) == 72

    # The key's counts are the map's areas, which cover the round field once.
    areas = mapped_pixels("usual")
    field = [(x, y) for y in range(side) for x in range(side)
             if (x - 299.5) ** 2 + (y - 299.5) ** 2 <= 270 ** 2]
    assert sorted(sum(areas.values(), [])) == sorted(field)
    key = Path("usual/key.txt").read_text(encoding="utf-8")
    for name, area in areas.items():
        assert re.search(rf"^{name} +{len(area):,} +{100 * len(area) / len(field):.1f}%", key, re.M)

    assert all(color(loop[0], side, x, y) == bytes(3) for x, y in areas["Garnet"])
    for number in [0, 7, 30, 53, 71]:
        before, after = loop[number], loop[(number + 18) % 72]
        assert all(color(before, side, x, y) == color(after, side, side - 1 - y, x) for x, y in field)

    quiz = [hash(read_ppm(path, side)) for path in frames("usual/quiz")]
    assert [quiz.count(frame) for frame in set(quiz) if quiz.count(frame) > 1] == [24] * 5


def check_runs_repeat():
    for folder in ["one", "two"]:
        run("--out", folder, "--size", "201", "--step", "15")
    for path in Path("one").rglob("*.*"):
        assert filecmp.cmp(path, Path("two") / path.relative_to("one"), shallow=False), path


def digest(paths):
    return hashlib.sha256(b"".join(path.read_bytes() for path in paths)).hexdigest()[:16]


def check_known_lesson():
    """An instructor may make a lesson again, and use it with frames or a map that she already has."""
    run("--out", "known", *KNOWN_OPTIONS, table="schist.csv")
    assert digest(frames("known/loop")) == KNOWN_LOOP
    assert digest(frames("known/quiz")) == "107fb1c73801a836"
    assert digest([Path("known/key.svg")]) == "209d7318edc6a038"
    key = Path("known/key.txt").read_text(encoding="utf-8")
    assert re.findall(r"^\w+ +([\d,]+) +([\d.]+)%", key, re.M) == [
        ("10,292", "10.1"), ("3,055", "3.0"), ("15,238", "15.0"),
        ("25,579", "25.1"), ("12,075", "11.9"), ("35,541", "34.9"),
    ]


def check_colors_change_nothing():
    """Without --plain, the colored schist makes the known lesson, file for file."""
    run("--out", "known", *KNOWN_OPTIONS, table="schist.csv")
    run("--out", "colored", *KNOWN_OPTIONS, table="colored.csv")
    known, colored = (sorted(Path(folder).rglob("*")) for folder in ["known", "colored"])
    assert [path.parts[1:] for path in known] == [path.parts[1:] for path in colored]
    assert digest(filter(Path.is_file, known)) == digest(filter(Path.is_file, colored))


def check_plain_lesson():
    side = 400
    printed = run("--out", "plain", "--size", "400", "--step", "15", "--pause", "2", "--questions", "12",
                  "--plain", table="colored.csv")
    assert printed == ("Grew 196 grains.\nThe loop has 24 frames.\nThe plain loop has 24 frames.\n"
                       "The quiz has 12 questions in 410 frames.\n")
    assert digest(frames("plain/loop")[::2]) == KNOWN_LOOP
    assert len(frames("plain/quiz")) == 410

    # The map tells each pixel's mineral in plain light too.
    loop = [read_ppm(path, side) for path in frames("plain/plain")]
    areas = mapped_pixels("plain")
    seen = {name: {color(loop[0], side, x, y) for x, y in area} for name, area in areas.items()}
    assert seen["Magnetite"] == {bytes(3)}
    assert max(seen["Garnet"]) == bytes.fromhex("f0c8c0")
    assert all(red == green == blue for red, green, blue in seen["Plagioclase"])
    assert all(red > green > blue for red, green, blue in seen["Biotite"])

    # Only biotite has two colors, so only it changes in a quarter turn.
    for name, area in areas.items():
        assert all(color(loop[0], side, x, y) == color(loop[12], side, side - 1 - x, side - 1 - y)
                   for x, y in area)
        assert (name == "Biotite") == any(
            color(loop[0], side, x, y) != color(loop[6], side, side - 1 - y, x) for x, y in area)

    assert [text.text for text in ElementTree.parse("plain/colors.svg").iterfind("{*}text")] == [
        "Length level", "Length upright", *sorted(areas),
    ]


def check_sample_rocks():
    for name in ["gabbro", "granite"]:
        table = SAMPLES / f"{name}.csv"
        run("--out", name, "--size", "200", "--step", "30", "--plain", table=table)
        swatches = ElementTree.parse(f"{name}/colors.svg").iterfind("{*}rect[@stroke]")
        assert len({swatch.get("fill") for swatch in swatches}) >= 4


def read_key(folder):
    """Returns the cells of each answer, and the text about the shares."""
    answers, shares = Path(folder, "key.txt").read_text(encoding="utf-8").split("Mineral shares")
    return [re.split("  +", row.strip()) for row in answers.strip().splitlines()[3:]], shares


def frames_before_last_question(folder):
    """Each pause has to be two frames long."""
    quiz = [digest([path]) for path in frames(f"{folder}/quiz")]
    pause_ends = [at + 1 for at in range(1, len(quiz)) if quiz[at] == quiz[at - 1]]
    return quiz[:pause_ends[-2]]


def check_ask_changes_only_the_last_question():
    changed = 0
    for seed in range(1, 9):
        options = ["--seed", str(seed), "--size", "300", "--step", "30", "--pause", "2", "--plain"]
        run("--out", "before", *options, table=SAMPLES / "granite.csv")
        warning = subprocess.run(
            [os.environ["PROGRAM"], SAMPLES / "granite.csv", "--out", "after", *options, "--ask", "hornblende"],
            check=True, capture_output=True, text=True).stderr

        (before, old_shares), (after, new_shares) = read_key("before"), read_key("after")
        was_asked, is_asked = (any(row[1] == "Hornblende" for row in rows) for rows in [before, after])
        assert ("doesn't ask about Hornblende" in warning) != is_asked, seed
        assert before[:-1] == after[:-1] and old_shares == new_shares, seed
        assert frames_before_last_question("before") == frames_before_last_question("after"), seed

        same = ["loop/*", "plain/*", "quiz.txt", "colors.svg"]
        if is_asked and not was_asked:
            changed += 1
        else:
            same += ["quiz/*", "key.txt", "key.svg"]
        for names in same:
            assert digest(sorted(Path("before").glob(names))) == digest(sorted(Path("after").glob(names))), seed

        shutil.rmtree("before")
        shutil.rmtree("after")
    assert 0 < changed < 8


def check_largest_picture():
    run("--out", "large", "--size", "2160", "--step", "30", "--questions", "1", "--pause", "1")
    assert len([read_ppm(path, 2160) for path in frames("large/loop")]) == 12

    run("--out", "large_plain", "--size", "2160", "--step", "30", "--questions", "1", "--pause", "1",
        "--plain")
    assert len([read_ppm(path, 2160) for path in frames("large_plain/plain")]) == 12
    assert digest(frames("large_plain/quiz")[12:]) == digest(frames("large/quiz"))

    run("--out", "large_ask", "--size", "2160", "--step", "30", "--questions", "1", "--pause", "1",
        "--ask", "Calcite")
    assert read_key("large")[0][0][1] != "Calcite" and read_key("large_ask")[0][0][1] == "Calcite"


def run_alone(check):
    start = Path.cwd()
    with tempfile.TemporaryDirectory(dir=start) as folder:
        os.chdir(folder)
        for name, table in TABLES.items():
            Path(name).write_text(table)
        check()
        os.chdir(start)


run_alone(check_usual_lesson)
run_alone(check_runs_repeat)
run_alone(check_known_lesson)
run_alone(check_colors_change_nothing)
run_alone(check_plain_lesson)
run_alone(check_sample_rocks)
run_alone(check_ask_changes_only_the_last_question)
run_alone(check_largest_picture)
