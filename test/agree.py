#!/usr/bin/env python3
"""Runs the built program, and reads every stitch back from the words, the chart and the picture.

The three have to agree, and to lead from the chest to the neck. A round is a string with a letter
for each stitch that it makes: M for the main color, C for the contrast and D for a decrease.
"""
import math
import os
import re
import subprocess
from xml.etree import ElementTree

SVG = "{http://www.w3.org/2000/svg}"
CONTRAST = "#000080"


def from_words(words):
    work = words.split(";")[0]
    repeat = re.fullmatch(r"\((.*)\) (\d+) times", work)
    steps, times = (repeat[1], int(repeat[2])) if repeat else (work, 1)
    stitches = ""
    for step in steps.split(", "):
        if step == "k2tog":
            stitches += "D"
        else:
            count, yarn = re.fullmatch(r"k(\d+) ?(MC|CC|)", step).groups()
            stitches += ("C" if yarn == "CC" else "M") * int(count)
    return stitches * times


def written_rounds(pattern):
    lines = re.findall(r"^Round \d+: +(.*)$", re.sub(r"\n +", " ", pattern), re.MULTILINE)
    return [from_words(words) for words in lines]


def round_groups(svg):
    groups = [group for group in svg.iter(SVG + "g") if group.get("id", "").startswith("round-")]
    return sorted(groups, key=lambda group: int(group.get("id")[len("round-"):]))


def charted_rounds(svg):
    text = " ".join(element.text for element in svg.iter(SVG + "text"))
    times = int(re.search(r"Work each row of the chart (\d+) times", text)[1])
    notes = dict(re.findall(r"Round (\d+), once around: (.*?)\.", text))
    rounds = []
    for number, group in enumerate(round_groups(svg), 1):
        squares = {}
        for element in group:
            if element.tag == SVG + "rect":
                x = int(element.get("x"))
                squares[x] = "C" if element.get("fill") == CONTRAST else "M"
            elif element.tag == SVG + "path":
                squares[x] = "D"
        row = "".join(squares[x] for x in sorted(squares, reverse=True))
        rounds.append(from_words(notes[str(number)]) if str(number) in notes else row * times)
    return rounds


def pictured_rounds(svg):
    """Places each stitch by its angle, clockwise from the top. Decreases aren't marked here."""
    turns = [0] + [float(use.get("transform")[len("rotate("):-1]) for use in svg.iter(SVG + "use")]
    in_wedge = set(svg.find(f".//{SVG}g[@id='wedge']"))
    rounds = []
    for group in round_groups(svg):
        placed = []
        for path in group:
            letter = "C" if path.get("fill") == CONTRAST else "M"
            for x, y in re.findall(r"M(\S+) ([^C]+)", path.get("d")):
                angle = math.degrees(math.atan2(float(x), -float(y)))
                for turn in turns if group in in_wedge else [0]:
                    placed.append(((angle + turn) % 360, letter))
        placed.sort()
        assert [int(angle / 360 * len(placed)) for angle, _ in placed] == list(range(len(placed)))
        rounds.append("".join(letter for _, letter in placed))
    return rounds


def check(chest, neck, depth, max_run, *more):
    options = f"--chest {chest} --neck {neck} --depth {depth} --max-run {max_run} --contrast navy"
    command = [os.environ["PROGRAM"], *options.split(), *more]
    pattern = subprocess.run(command, check=True, stdout=subprocess.PIPE, text=True).stdout
    rounds = written_rounds(pattern)

    needle = chest
    for stitches in rounds:
        assert len(stitches) + stitches.count("D") == needle
        needle = len(stitches)
        if "C" in stitches and "M" in stitches:
            assert "D" not in stitches
            assert max(map(len, re.findall("C+|M+", stitches * 2))) <= max_run
    assert (len(rounds), needle) == (depth, neck)

    assert charted_rounds(ElementTree.parse("chart.svg")) == rounds
    colors = [stitches.replace("D", "M") for stitches in rounds]
    assert pictured_rounds(ElementTree.parse("yoke.svg")) == colors


check(288, 96, 56, 5)
check(401, 131, 78, 7, "--variation", "4")

# No repeat divides a prime count, and a tube has no stitches to spare. The offers have to work.
options = "--chest 97 --neck 97 --depth 20 --max-run 2".split()
refusal = subprocess.run([os.environ["PROGRAM"], *options], capture_output=True, text=True)
offers = re.findall(r"^  --chest.*", refusal.stderr, re.MULTILINE)
assert refusal.returncode == 1 and offers
for offer in offers:
    check(*map(int, offer.split()[1::2]))

with open("mine.txt", "w", encoding="utf-8") as collection:
    collection.write("<hooks> & 'éyes'\n##...\n#..#.\n\nspot\n...#...\n")
check(251, 90, 48, 3, "mine.txt")

# The largest yoke that the command takes.
check(2000, 100, 500, 5)
