#!/usr/bin/env python3
"""Runs the built program, and reads every stitch back from the words, the chart and the picture.

The three have to agree with each other and with the collection, and to lead from the chest to the
neck. A round is a string with a letter for each stitch that it makes: M for the main color, D for a
decrease, and one of CONTRASTS for each contrast yarn. Which color a letter stands for is read from
the words alone.
"""
import itertools
import math
import os
import random
import re
import subprocess
from xml.etree import ElementTree

SVG = "{http://www.w3.org/2000/svg}"
CELL = 20
CHAR_WIDTH = 7
CONTRASTS = [chr(0x100 + at) for at in range(250)]
DEFAULT_YARNS = ["cream (#f4ecdc)", "navy (#1f3a5f)", "rust (#b0452b)"]
MORE_BANDS = "\nYour counts would fit with more bands: put --band ... around and between yours.\n"
SPELLINGS = {
    **dict.fromkeys(["navy", "NAVY", "#000080", "rgb(0 0 128)"], "#000080"),
    **dict.fromkeys(["red", "#F00", "#ff0000ff", "hsl(0, 100%, 50%)"], "#ff0000"),
    **dict.fromkeys(["gold", "#FFD700"], "#ffd700"),
    "#000081": "#000081",
}


def color_of(yarn):
    return SPELLINGS.get(yarn) or re.search(r"#\w{6}", yarn)[0]


def from_words(words, letters):
    work, _, note = words.partition("; ")
    repeat = re.fullmatch(r"\((.*)\) (\d+) times", work)
    steps, times = (repeat[1], int(repeat[2])) if repeat else (work, 1)
    stitches = ""
    for step in steps.split(", "):
        if step == "k2tog":
            stitches += "D"
        else:
            count, yarn = re.fullmatch(r"k(\d+)(?: (\w+))?", step).groups()
            stitches += (letters[yarn] if yarn else "M") * int(count)
    assert note == (f"{len(stitches) * times} sts remain" if "D" in stitches else "")
    return stitches * times


def written_yarns(pattern):
    """Returns the name and the color of each yarn that the pattern lists."""
    return [tuple(line.split(": ")) for line in pattern.split("\n\n")[0].splitlines()[2:]]


def written_rounds(pattern, letters):
    """Returns the rounds, and each band's label with the numbers of its rounds."""
    rounds, bands = [], []
    for paragraph in re.sub(r"\n +", " ", pattern).split("\n\n")[1:]:
        lines = [line for line in paragraph.splitlines() if not line.startswith("Catch ")]
        if heading := re.fullmatch(rf"Band {len(bands) + 1}, (.*)", lines[0]):
            del lines[0]
            bands.append((heading[1], range(len(rounds) + 1, len(rounds) + len(lines) + 1)))
        for line in lines:
            words = re.fullmatch(rf"Round {len(rounds) + 1}: +(.*)", line)[1]
            rounds.append(from_words(words, letters))
    return rounds, bands


def round_groups(svg):
    groups = [group for group in svg.iter(SVG + "g") if group.get("id", "").startswith("round-")]
    return sorted(groups, key=lambda group: int(group.get("id")[len("round-"):]))


def charted_rounds(svg, letters):
    """Places each square by where it's drawn, from the bottom up and from right to left."""
    text = " ".join(element.text for element in svg.iter(SVG + "text"))
    times = int(re.search(r"Work each row of the chart (\d+) times", text)[1])
    notes = dict(re.findall(r"Round (\d+), once around: (.*?)\.", text))
    groups = round_groups(svg)
    right = int(groups[0][0].get("x")) + int(groups[0][0].get("width"))
    bottom = int(groups[0][0].get("y")) + CELL
    rounds = []
    for number, group in enumerate(groups, 1):
        assert group.find(SVG + "text").text == str(number)
        assert {int(rect.get("y")) for rect in group.iter(SVG + "rect")} == {bottom - number * CELL}
        if str(number) in notes:
            assert number in (1, len(groups))
            rounds.append(from_words(notes[str(number)], {}))
            continue

        squares, dotted = {}, set()
        for element in group:
            if element.tag == SVG + "rect":
                squares[(right - int(element.get("x"))) // CELL] = letters[element.get("fill")]
            elif element.tag == SVG + "circle":
                dotted.add((right - int(element.get("cx"))) // CELL + 1)
            elif element.tag == SVG + "path":
                at = (right - int(re.match(r"M(\d+)", element.get("d"))[1])) // CELL + 1
                assert squares[at] == "M"
                squares[at] = "D"
        assert dotted == {at for at, letter in squares.items() if letter not in "MD"}
        rounds.append("".join(squares[at + 1] for at in range(len(squares))) * times)
    return rounds


def charted_bands(svg):
    """Returns each band's label, with the rounds and the stitches that its box surrounds."""
    first = round_groups(svg)[0][0]
    right, bottom = int(first.get("x")) + int(first.get("width")), int(first.get("y")) + CELL
    boxes = [rect for rect in svg.findall(SVG + "rect") if rect.get("fill") == "none"][:-1]
    labels = [label.text for label in svg.findall(f"{SVG}g[@font-weight]/{SVG}text")]
    bands = []
    for label, box in zip(labels, boxes, strict=True):
        x, y, width, height = (int(box.get(name)) for name in ("x", "y", "width", "height"))
        assert x + width == right and f" repeats of {width // CELL} = " in label
        bands.append((label, range((bottom - y - height) // CELL + 1, (bottom - y) // CELL + 1)))
    return bands


def extent(element):
    """Returns the left, top, right and bottom of a square or a line of text."""
    x, y = int(element.get("x")), int(element.get("y"))
    if element.tag == SVG + "rect":
        return x, y, x + CELL, y + CELL
    return x, y - 13, x + CHAR_WIDTH * len(element.text), y + 4


def check_key(svg, listed):
    """Each yarn has one square, left of its meaning. All is on the page, and nothing overlaps."""
    page = svg.getroot()
    elements = [element for element in page if element.tag in (SVG + "rect", SVG + "text")]
    start = elements.index(svg.find(f"{SVG}rect[@stroke='#999']"))
    grid_bottom = extent(elements[start - 1])[3]
    key_and_notes = elements[start:]
    meanings = []
    for square, words in itertools.pairwise(key_and_notes):
        if square.tag == SVG + "rect":
            _, top, right, bottom = extent(square)
            assert right < int(words.get("x")) < right + CELL and top < int(words.get("y")) < bottom
            meanings.append((square.get("fill"), words.text))
    knits = [(color_of(yarn), f"knit in {name}") for name, yarn in listed]
    assert meanings == [*knits, (knits[0][0], "k2tog in MC"), ("none", "one repeat")], meanings

    boxes = [extent(element) for element in key_and_notes]
    for left, top, right, bottom in boxes:
        assert 0 <= left and right <= int(page.get("width"))
        assert grid_bottom <= top and bottom <= int(page.get("height"))
    for a, b in itertools.combinations(boxes, 2):
        assert a[2] <= b[0] or b[2] <= a[0] or a[3] <= b[1] or b[3] <= a[1], (a, b)


def pictured_rounds(svg, letters):
    """Places each stitch by its angle, clockwise from the top. Decreases aren't marked here."""
    turns = [0] + [float(use.get("transform")[len("rotate("):-1]) for use in svg.iter(SVG + "use")]
    in_wedge = set(svg.find(f".//{SVG}g[@id='wedge']"))
    rounds, outer = [], math.inf
    for group in round_groups(svg):
        placed, radii = [], []
        for path in group:
            for x, y in re.findall(r"M(\S+) ([^C]+)", path.get("d")):
                angle = math.degrees(math.atan2(float(x), -float(y)))
                radii.append(math.hypot(float(x), float(y)))
                for turn in turns if group in in_wedge else [0]:
                    placed.append(((angle + turn) % 360, letters[path.get("fill")]))
        placed.sort()
        assert [int(angle / 360 * len(placed)) for angle, _ in placed] == list(range(len(placed)))
        assert max(radii) - min(radii) < 0.2 and max(radii) < outer - 8
        outer = min(radii)
        rounds.append("".join(letter for _, letter in placed))
    return rounds


def check_band(label, rounds, motifs, wedges):
    """Looked at from the front, the band has to be its motif's chart, over and over."""
    name, *counts = re.fullmatch(r"(.*): (\d+) repeats of (\d+) = (\d+) sts", label).groups()
    repeats, width, stitches = map(int, counts)
    assert repeats * width == stitches and repeats % wedges == 0
    fabric = [re.sub("[^MD]", "#", row[::-1]).replace("M", ".") for row in reversed(rounds)]
    assert fabric == [row[:width] * repeats for row in fabric]
    if motifs:
        turns = [[row[at:] + row[:at] for row in motifs[name]] for at in range(width)]
        assert [row[:width] for row in fabric] in turns


def check_yarns(listed, given, rounds, bands):
    """The bands take the contrasts in turn, and each yarn that's knitted is listed once."""
    main, *contrasts = given
    first_typed = {}
    for at, (_, numbers) in enumerate(bands):
        yarn = contrasts[at % len(contrasts)]
        first_typed.setdefault(color_of(yarn), yarn)
        letter = CONTRASTS[list(first_typed).index(color_of(yarn))]
        assert set("".join(rounds[number - 1] for number in numbers)) == {"M", letter}
    names = ["CC"] if len(first_typed) == 1 else [f"CC{at + 1}" for at in range(len(first_typed))]
    assert listed == [("MC", main), *zip(names, first_typed.values())], listed


def needed_catches(rounds, bands, letters, max_run):
    """Returns the sentence for each float from one round into a later one that's too long."""
    catches = []
    for (_, numbers), (name, letter) in itertools.product(bands, letters.items()):
        knitted = [number for number in numbers if letter in rounds[number - 1]]
        for earlier, later in itertools.pairwise(knitted):
            if rounds[earlier - 1][::-1].index(letter) + rounds[later - 1].index(letter) > max_run:
                catches.append((later, f"Catch {name} behind the first stitch of round {later}."))
    return sorted(catches)


def check_catches(pattern, chart, catches):
    """Each is just above its round in the words, and the chart's notes have the same in order."""
    written = re.findall(r"^(Catch .*)\nRound (\d+):", pattern, re.MULTILINE)
    assert [(int(number), sentence) for sentence, number in written] == catches
    assert pattern.count("Catch ") == len(catches)
    notes = [element.text for element in chart.iter(SVG + "text") if "Catch " in element.text]
    assert notes == [sentence for _, sentence in catches]


def check_order(pattern, bands, without):
    """The bands are the listed ones, with others only in the open places, and none is ruled out."""
    names = re.findall(r"^Band \d+, (.*): ", pattern, re.MULTILINE)
    places = {".": ".*\n", "...": "(.*\n)*"}
    listed = "".join(places.get(band) or re.escape(f"{band}\n") for band in bands)
    assert re.fullmatch(listed, "\n".join(names) + "\n") and not set(names) & set(without), names


def redrawn(motifs, spaces):
    """Returns the collection with each space drawn in, at the left edge of its motif's chart."""
    spaced = {name: ["." * space + row for row in motifs[name]] for name, space in spaces}
    return motifs and motifs | spaced


def check(counts, motifs=None, yarns=None, variation=1, bands=(), without=(), spaces=()):
    """Checks the yoke, or if nothing fits then each one that's offered, and says which it was."""
    chest, neck, depth, max_run = counts
    options = f"--chest {chest} --neck {neck} --depth {depth} --max-run {max_run}".split()
    options += ["--variation", str(variation)]
    options += [f"--band={band}" for band in bands] + [f"--without={name}" for name in without]
    options += [f"--space={name}={space}" for name, space in spaces]
    if yarns:
        options += ["--main", yarns[0], *(f"--contrast={yarn}" for yarn in yarns[1:])]
    if motifs:
        with open("mine.txt", "w", encoding="utf-8") as collection:
            collection.write("\n\n".join("\n".join([name, *rows]) for name, rows in motifs.items()))
        options.append("mine.txt")

    run = subprocess.run([os.environ["PROGRAM"], *options], capture_output=True, encoding="utf-8")
    if run.returncode == 1:
        offers = re.findall(r"^  --chest.*", run.stderr, re.MULTILINE)
        for offer in offers:
            offered = tuple(map(int, offer.split()[1::2]))
            assert check(offered, motifs, yarns, variation, bands, without, spaces) == "made"
        more = ["...", *(word for band in bands if band != "..." for word in (band, "..."))]
        is_looser = bool(bands) and more != bands
        with_more = is_looser and check(counts, motifs, yarns, variation, more, without, spaces)
        assert run.stderr.endswith(MORE_BANDS) == (with_more == "made"), options
        return "offered" if offers else "refused"

    try:
        assert run.returncode == 0, run.stderr
        check_outputs(run.stdout, counts, redrawn(motifs, spaces), yarns or DEFAULT_YARNS)
        check_order(run.stdout, bands or ["..."], without)
    except Exception:
        print("The job was", *options, motifs)
        raise
    return "made"


def check_outputs(pattern, counts, motifs, yarns):
    chest, neck, depth, max_run = counts
    summary = rf"Round yoke: ({chest} to {neck} sts in {depth} rounds, in (\d+) wedges)\n"
    title, wedges = re.match(summary, pattern).groups()
    listed = written_yarns(pattern)
    assert listed[0][0] == "MC", "the pattern doesn't list its yarns"
    by_name = {name: letter for (name, _), letter in zip(listed, ["M", *CONTRASTS])}
    rounds, bands = written_rounds(pattern, by_name)
    check_yarns(listed, yarns, rounds, bands)
    assert max(map(len, pattern.splitlines())) <= 80

    needle = chest
    for stitches in rounds:
        assert len(stitches) + stitches.count("D") == needle
        needle = len(stitches)
        if re.search("[^MD]", stitches) and "M" in stitches:
            assert "D" not in stitches
            assert max(map(len, re.findall("[^M]+|M+", stitches * 2))) <= max_run
    assert (len(rounds), needle) == (depth, neck)
    for label, numbers in bands:
        check_band(label, [rounds[number - 1] for number in numbers], motifs, int(wedges))

    letters = {color_of(yarn): by_name[name] for name, yarn in listed}
    chart, picture = ElementTree.parse("chart.svg"), ElementTree.parse("yoke.svg")
    assert charted_rounds(chart, letters) == rounds
    for charted, (label, numbers) in zip(charted_bands(chart), bands, strict=True):
        knitted = "".join(rounds[number - 1] for number in numbers)
        [name] = [name for name, _ in listed[1:] if by_name[name] in knitted]
        assert charted == (label if name == "CC" else f"{label}, in {name}", numbers)
    check_catches(pattern, chart, needed_catches(rounds, bands, by_name, max_run))
    check_key(chart, listed)
    assert pictured_rounds(picture, letters) == [stitches.replace("D", "M") for stitches in rounds]
    for svg in chart, picture:
        assert title in [element.text for element in svg.iter(SVG + "text")]


def random_motif(rng):
    width, height = rng.randint(2, 14), rng.randint(1, 10)
    rows = ["".join(rng.choices(".#", k=width)) for _ in range(height)]
    if rng.random() < 0.5:
        line = rng.randrange(width)
        rows = ["".join(row[min(at, (line - at) % width)] for at in range(width)) for row in rows]
    return rows if len(set("".join(rows))) == 2 else random_motif(rng)


def check_random(rng):
    neck = rng.randint(8, 160)
    chest = neck + rng.randint(0, rng.choice([10, neck, 2 * neck]))
    counts = (chest, neck, rng.randint(3, 80), rng.randint(2, 9))
    motifs = {f"motif {at}": random_motif(rng) for at in range(rng.randint(0, 5))}
    yarns = [f"#{color:06x}" for color in rng.sample(range(1 << 24), rng.randint(2, 5))]
    return check(counts, motifs, rng.choice([yarns, yarns, None]), rng.randint(1, 99))


def check_random_bands(rng):
    neck = rng.randint(16, 120)
    counts = (neck + rng.randint(0, 2 * neck), neck, rng.randint(10, 60), rng.randint(4, 12))
    motifs = {f"motif {at}": random_motif(rng) for at in range(rng.randint(3, 8))}
    without = rng.sample(list(motifs), rng.randint(0, 2))
    names = [name for name in motifs if name not in without]
    bands = [rng.choice([".", "...", rng.choice(names)]) for _ in range(rng.randint(0, 6))]
    return check(counts, motifs, None, rng.randint(1, 99), bands, without)


def check_random_spaces(rng):
    neck = rng.randint(16, 160)
    counts = (neck + rng.randint(0, 2 * neck), neck, rng.randint(5, 50), rng.randint(2, 20))
    motifs = {f"motif={at}": random_motif(rng) for at in range(rng.randint(2, 5))}
    names = list(motifs)
    spaces = [(name, rng.randint(0, 12)) for name in rng.sample(names, len(names) - 1)]
    bands = rng.choice([[], ["...", rng.choice(names), "..."]])
    return check(counts, motifs, None, rng.randint(1, 99), bands, spaces=spaces)


def check_spellings(rng):
    """The same few yarns recur under several spellings, often more of them than there are bands."""
    yarns = ["#fffff0", *rng.choices(list(SPELLINGS), k=rng.randint(1, 7))]
    return check((48, 48, rng.randint(3, 40), 3), yarns=yarns)


ONE_CONTRAST = ["#f4ecdc", "#000080"]
assert check((288, 96, 56, 5)) == "made"
assert check((401, 131, 78, 7), yarns=ONE_CONTRAST, variation=4) == "made"

# No repeat divides a prime count, and a tube has no stitches to spare. The offers have to work.
assert check((97, 97, 20, 2)) == "offered"

AWKWARD = {"<hooks> & 'éyes'": ["##...", "#..#."], "spot": ["...#..."]}
assert check((251, 90, 48, 3), AWKWARD) == "made"

# With ten contrast colors, the key takes several rows.
assert check((96, 48, 150, 2), yarns=[f"#0000{blue:02x}" for blue in range(11)]) == "made"

# A deep tube of one-row bands has the most yarns.
MANY_YARNS = [f"#0000{blue:02x}" for blue in range(251)]
assert check((24, 24, 500, 1), {"seeds": ["#."]}, MANY_YARNS) == "made"
assert "knit in CC151" in ElementTree.parse("chart.svg").getroot().itertext()

# The largest yoke that the command takes.
assert check((2000, 100, 500, 5)) == "made"
assert check((2000, 100, 500, 5), bands=["pines", "...", "hearts", "..."]) == "made"
assert check((2000, 100, 500, 18), AWKWARD, bands=["spot", "..."], spaces=[("spot", 12)]) == "made"

outcomes = [check_random(random.Random(seed)) for seed in range(200)]
assert outcomes.count("made") >= 100 and outcomes.count("offered") >= 20, outcomes
assert all(check_spellings(random.Random(seed)) == "made" for seed in range(100))

outcomes = [check_random_bands(random.Random(seed)) for seed in range(100)]
assert outcomes.count("made") >= 30 and outcomes.count("offered") >= 30, outcomes

outcomes = [check_random_spaces(random.Random(seed)) for seed in range(100)]
assert outcomes.count("made") >= 30 and outcomes.count("offered") >= 30, outcomes
