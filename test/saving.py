#!/usr/bin/env python3
"""Saves on a real disk and under package.stet's limits, among links and with runs side by side."""
import os
import re
import subprocess
from pathlib import Path

DRAWINGS = ["yoke.svg", "chart.svg"]


def start(chest, options):
    counts = f"--chest {chest} --neck {chest} --depth 3 --max-run 9".split()
    quiet = subprocess.DEVNULL
    return subprocess.Popen([os.environ["PROGRAM"], *counts, *options], stdout=quiet, stderr=quiet)


def other_files(folder):
    paths = set(Path().rglob("*")) - {folder / name for name in DRAWINGS}
    return {path: (path.lstat().st_mode, path.is_file() and path.read_bytes()) for path in paths}


def check(folder, options):
    mine, chart = folder / "pattern.txt", folder / "chart.svg"
    mine.write_text("mine")
    (folder / ".yoke-turn").write_text("mine too")
    before = other_files(folder)

    chart.symlink_to(mine.name)
    assert start(24, options).wait() == 3 and chart.is_symlink()
    assert other_files(folder) == before
    chart.unlink()

    collection = Path("motifs.txt")
    collection.write_text("seeds\n#.\n")
    chart.symlink_to(os.path.relpath(collection, folder))
    assert start(24, [collection.name, *options]).wait() == 2 and chart.read_text() == "seeds\n#.\n"
    collection.unlink()
    assert other_files(folder) == before
    chart.unlink()

    chart.mkdir()
    assert start(24, options).wait() == 3 and chart.is_dir()
    assert other_files(folder) == before
    chart.rmdir()

    os.link(mine, chart)
    for _ in range(25):
        runs = [start(chest, options) for chest in (24, 32, 40, 48)]
        assert [run.wait() for run in runs] == [0] * len(runs)
        assert len({re.search(r"\d+ to", (folder / name).read_text())[0] for name in DRAWINGS}) == 1
        assert other_files(folder) == before


os.mkdir("there")
check(Path(), [])
check(Path("there"), ["--out", "there"])
