#!/usr/bin/env python3
"""Has Chromium lay out the chart, and looks at where each character of each band's label is drawn.

Whatever the name's script, a label shows the name, the colon and then the counts, from left to
right. The name itself reads in the direction of its first letter.
"""
import html
import json
import os
import random
import re
import subprocess
import sys
import unicodedata
from pathlib import Path

MEASURE = """<pre></pre><script>
const labels = [...document.querySelectorAll("g[font-weight] text")].map(label => {
  let at = 0;
  return [...label.textContent].map(char => {
    const box = label.getExtentOfChar(at);
    at += char.length;
    return [char, box.x + box.width / 2];
  });
});
document.querySelector("pre").textContent = JSON.stringify(labels);
</script>"""


def is_right_to_left(char):
    return unicodedata.bidirectional(char) in ("R", "AL")


def drawn_labels(names):
    """Returns each band's visible characters, with how far to the right each is drawn."""
    Path("mine.txt").write_text("\n".join(f"{name}\n#.\n" for name in names), "utf-8")
    job = f"mine.txt --chest 24 --neck 24 --depth {2 * len(names) + 1} --max-run 1".split()
    bands = [f"--band={name}" for name in names]
    subprocess.run([os.environ["PROGRAM"], *job, *bands], check=True, capture_output=True)

    chart = Path("chart.svg").read_text("utf-8")
    Path("page.html").write_text(f"<!doctype html><meta charset=utf-8>{chart}{MEASURE}", "utf-8")
    browser = ["chromium", "--headless", "--no-sandbox", "--user-data-dir=profile", "--dump-dom"]
    dom = subprocess.check_output(
        [*browser, os.path.abspath("page.html")],
        stderr=subprocess.DEVNULL,
        encoding="utf-8",
        timeout=120,
    )
    labels = json.loads(html.unescape(re.search("<pre>(.*)</pre>", dom)[1]))
    return [[pair for pair in label if unicodedata.category(pair[0]) != "Cf"] for label in labels]


def check(name, label):
    text, places = "".join(char for char, _ in label), [place for _, place in label]
    assert re.fullmatch(rf"{re.escape(name)}: 12 repeats of 2 = 24 sts, in CC\d", text), text
    in_name, after = places[:len(name)], places[len(name):]
    assert max(in_name) < after[0] and after == sorted(after), f"{name!r} muddles its label"
    first_letter = next(char for char in name if char.isalpha())
    assert (in_name[0] > in_name[-1]) == is_right_to_left(first_letter), f"{name!r} is backward"


def random_names(rng):
    """Takes letters from every script that's written from right to left, and mixes in others."""
    scripts = {}
    for char in map(chr, range(sys.maxunicode + 1)):
        if char.isalpha() and is_right_to_left(char):
            script_and_block = (unicodedata.name(char).split()[0], ord(char) // 256)
            scripts.setdefault(script_and_block, []).append(char)
    shapes = ["{}", "{} 2", "3 {}", "{}!", "{} (٢)", "{} stars", "stars {}"]
    return [
        shape.format("".join(rng.choices(letters, k=3)))
        for letters in scripts.values()
        for shape in rng.sample(shapes, 3)
    ]


NAMES = ["כוכב", "نجمة", "stars", "étoiles 2", "雪花", "<b> & co", *random_names(random.Random(1))]
for name, label in zip(NAMES, drawn_labels(NAMES), strict=True):
    check(name, label)
