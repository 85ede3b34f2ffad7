#!/usr/bin/env python3
"""With up to 460 stitches, 85 rounds and twelve --bands, the answer comes within ten seconds.

Most of these jobs were the slowest that a random search found, for this design or an earlier one.
The time is the program's own processor time, since other scripts run beside this one.
"""
import os
import random
import re
import shlex
import subprocess
from typing import NamedTuple

MADE, REFUSED = 0, 1


class Job(NamedTuple):
    exit_code: int
    counts: tuple  # The chest, the neck, the depth and the longest run.
    bands: str
    without: str = ""
    spaces: str = ""
    seconds: int = 10


# Spacing gives the motifs more sizes and more lengths of run, and the offers try each of those.
SPACES = """
    seeds=8 checks=6 ladder=1 pickets=11 crosses=7 zigzag=12 chain=12 teeth=8 buds=12 hearts=12
    lozenges=11 peaks=8 tulips=4 birds=10 diamonds=9 pines=7 feathers=10 snowflakes=10 roses=8
"""

# No run has an offer for these bands, and the spaces make many runs to try.
MANY_RUNS = Job(
    REFUSED,
    (431, 192, 38, 2),
    "key tulips hearts birds waves ... feathers 'noughts and crosses' ... ladder ... .",
    spaces="""
        seeds=4 checks=5 ladder=1 pickets=10 crosses=2 chain=7 teeth=4 buds=6 waves=9 hearts=1
        lozenges=11 tulips=5 birds=3 key=11 diamonds=10 pines=8 feathers=8 snowflakes=12 roses=10
        stars=5 'noughts and crosses=7'
    """,
    seconds=5,
)

JOBS = [
    Job(MADE, (460, 140, 85, 7), "... pines ... hearts ... snowflakes ... birds ... stars ... ."),
    Job(MADE, (460, 140, 85, 7), ". . . . . . . . . . . ."),
    Job(REFUSED, (460, 140, 85, 1), "... pines ... hearts ... key ... birds ... stars ... ."),
    Job(REFUSED, (460, 460, 85, 1), "stars roses snowflakes birds buds pines " * 2),
    Job(
        REFUSED,
        (460, 16, 75, 3),
        "... hearts ... feathers ... key ... tulips ... stars ... diamonds",
    ),
    Job(REFUSED, (460, 79, 65, 5), "... peaks ... chain ... zigzag ... zigzag ... pines ... stars"),
    Job(REFUSED, (460, 66, 85, 4), "pines . . ... key snowflakes ... . . . ladder roses"),
    Job(REFUSED, (460, 286, 18, 5), ". snowflakes . . . . ... . . . . ."),
    Job(REFUSED, (455, 78, 27, 2), "waves buds lozenges lozenges key . pines . . ... . ."),
    Job(
        REFUSED,
        (453, 69, 49, 2),
        "tulips tulips diamonds . tulips snowflakes . pines tulips ... . .",
    ),
    # With only a few large motifs for the open places, many counts nearly fit.
    Job(
        REFUSED,
        (460, 14, 17, 6),
        "... . . lozenges . ... . ... . .",
        without="""
            seeds checks ladder pickets crosses zigzag chain teeth buds waves hearts peaks birds
        """,
    ),
    Job(REFUSED, (459, 24, 62, 1), ". . .", spaces=SPACES),
    Job(
        REFUSED,
        (453, 158, 24, 30),
        "... crosses . checks ... roses tulips . ... .",
        spaces=SPACES,
    ),
    MANY_RUNS,
    # These bands aren't too tall, so no count is ruled out quickly.
    Job(
        REFUSED,
        (460, 252, 74, 1),
        "pines tulips key zigzag teeth ... pickets . . ... . .",
        without="crosses peaks hearts snowflakes stars",
        spaces="""
            seeds=2 checks=1 ladder=11 pickets=3 zigzag=5 chain=8 teeth=9 waves=10 lozenges=9
            tulips=10 birds=4 key=10 diamonds=5 pines=4 feathers=11 roses=2
        """,
    ),
]


def another_like(job, rng):
    """Takes other counts, some other spaces and more open places. Some of these get offers."""
    counts = (rng.randint(380, 460), rng.randint(120, 260), rng.randint(25, 70), rng.randint(1, 4))
    bands = [rng.choice([band] * 6 + [".", "..."]) for band in shlex.split(job.bands)]
    spaces = [
        re.sub(r"\d+", str(rng.randint(0, 12)), space) if rng.random() < 0.2 else space
        for space in shlex.split(job.spaces)
    ]
    return job._replace(counts=counts, bands=shlex.join(bands), spaces=shlex.join(spaces))


def seconds_used():
    return os.times().children_user + os.times().children_system


def run(job, counts):
    options = [*counts.split(), *(f"--band={band}" for band in shlex.split(job.bands))]
    options += [f"--without={name}" for name in job.without.split()]
    options += [f"--space={space}" for space in shlex.split(job.spaces)]
    before = seconds_used()
    outcome = subprocess.run([os.environ["PROGRAM"], *options], capture_output=True, text=True)
    assert seconds_used() - before < job.seconds, options
    return outcome


def check(job):
    outcome = run(job, "--chest {} --neck {} --depth {} --max-run {}".format(*job.counts))
    assert outcome.returncode == job.exit_code, job
    for offer in re.findall(r"^  --chest.*", outcome.stderr, re.MULTILINE):
        assert run(job, offer).returncode == MADE, (offer, job)


for job in JOBS + [another_like(MANY_RUNS, random.Random(seed)) for seed in range(100)]:
    check(job)
