#!/usr/bin/env python3
"""Runs $PROGRAM on one molecule of thousands of lines. Each run takes a few seconds at most."""
import random

from harness import HIGH_MHZ, LOW_MHZ, ONE_BAND, run, shifted

LIMIT_SECONDS = 60


def scattered(rng, count, highest, decades):
    """Returns lines or peaks at random frequencies, with levels that span so many powers of ten."""
    return [
        (rng.uniform(LOW_MHZ, HIGH_MHZ), highest * 10 ** -rng.uniform(0, decades))
        for _ in range(count)
    ]


def judge(name, peaks, lines, bands=ONE_BAND, options=()):
    """Returns the molecule's verdict, and its velocity and counts if it has any."""
    peak_rows = [(f"{at:.6f}", f"{it:.4g}") for at, it in peaks]
    rows = [("A", f"{at:.4f}", f"{it:.4g}") for at, it in lines]
    ranking = run(name, peak_rows, rows, bands, options, limit_seconds=LIMIT_SECONDS)
    return ranking.get("A", ["unmatched"])


def check_absent():
    rng = random.Random(1)
    row = judge("absent", scattered(rng, 10000, 3, 2), scattered(rng, 10000, 1, 4))
    assert row[0] != "accepted", row


def check_pairs():
    rng = random.Random(1)
    lines = scattered(rng, 3000, 3, 2)
    peaks = [(at + rng.gauss(0, 0.05), level) for at, level in lines]
    row = judge("pairs", peaks, lines * 2)
    assert row[:5] == ["tentative", "-0.002", "2531", "2531", "0"], row


def check_kinds(seed):
    """Absent molecules of many shapes, in many kinds of spectrum."""
    rng = random.Random(seed)
    peaks, lines = scattered(rng, 6000, 3, 2), scattered(rng, 5000, 1, 4)
    triplets = [(at + gap, level) for at, level in lines[:1700] for gap in (-0.04, 0, 0.03)]
    bands = [(low, low + 324, rng.uniform(0.005, 0.02)) for low in range(LOW_MHZ, HIGH_MHZ, 360)]
    for name, *case in [
        ("equal lines", peaks, scattered(rng, 5000, 1, 0)),
        ("a few main lines", peaks, scattered(rng, 5000, 1, 40)),
        ("triplets", peaks, triplets),
        ("peaks below the noise", scattered(rng, 6000, 3, 3), lines),
        ("no detectable peak", peaks, lines, [(LOW_MHZ, HIGH_MHZ, 10)]),
        ("uneven bands", peaks, lines, bands),
        ("a wide tolerance", peaks, lines, ONE_BAND, ["--tolerance", "3"]),
        ("pairs that nothing rejects", peaks, lines[:2500] * 2, ONE_BAND, ["--max-absent", "100"]),
    ]:
        row = judge(name, *case)
        assert row[0] != "accepted", row


def check_hidden(seed):
    """Only a few m/s hold the three lines that are detectable, among thousands that aren't."""
    rng = random.Random(seed)
    velocity = rng.uniform(-90, 90)
    main = [(90000, -0.998), (100000, 0), (110000, 0.998)]
    peaks = [(shifted(rest, velocity + off), 0.05) for rest, off in main]
    lines = [(rest, 1) for rest, _ in main] + scattered(rng, 5000, 0.5, 4)
    # A stranger's peak that's nearer to one of the three would bury it.
    strangers = scattered(rng, 6000, 30, 2)
    others = [it for it in strangers if all(abs(it[0] - at) > 1 for at, _ in peaks)]
    row = judge("hidden", peaks + others, lines)
    assert row[0] == "accepted" and abs(float(row[1]) - velocity) < 0.004, row


check_absent()
check_pairs()
check_kinds(seed=1)
for seed in range(3):
    check_hidden(seed)
