#!/usr/bin/env python3
"""Runs $PROGRAM on one molecule of thousands of lines. Each run takes a few seconds at most."""
import os
import random
import subprocess
import time

LIMIT_SECONDS = 60
LOW_MHZ, HIGH_MHZ = 80000, 116000
ONE_BAND = [(LOW_MHZ, HIGH_MHZ, 0.01)]


def scattered(rng, count, highest, decades):
    """Returns lines or peaks at random frequencies, with levels that span so many powers of ten."""
    return [
        (rng.uniform(LOW_MHZ, HIGH_MHZ), highest * 10 ** -rng.uniform(0, decades))
        for _ in range(count)
    ]


def judge(name, peaks, lines, bands=ONE_BAND, options=()):
    """Returns the molecule's verdict, and its velocity and counts if it has any."""
    files = {
        "peaks.csv": ["frequency_mhz,intensity"] + [f"{at:.6f},{it:.4g}" for at, it in peaks],
        "catalog.csv": ["molecule,frequency_mhz,strength"]
        + [f"A,{at:.4f},{it:.4g}" for at, it in lines],
        "bands.csv": ["low_mhz,high_mhz,noise"] + [",".join(map(str, band)) for band in bands],
    }
    for path, rows in files.items():
        with open(path, "w") as file:
            file.write("\n".join(rows))

    start = time.monotonic()
    command = [os.environ["PROGRAM"], *files, *options]
    report = subprocess.check_output(command, text=True, timeout=LIMIT_SECONDS)
    print(f"{name}: {time.monotonic() - start:.1f} s", flush=True)
    rows = [row.split() for row in report.splitlines()]
    return next((row[2:] for row in rows if row[:2] == ["1", "A"]), ["unmatched"])


def check_absent():
    rng = random.Random(1)
    row = judge("absent", scattered(rng, 10000, 3, 2), scattered(rng, 10000, 1, 4))
    assert row[0] != "accepted", row


def check_pairs():
    rng = random.Random(1)
    lines = scattered(rng, 3000, 3, 2)
    peaks = [(at + rng.gauss(0, 0.05), level) for at, level in lines]
    row = judge("pairs", peaks, lines * 2)
    assert row[:5] == ["tentative", "-0.002", "2531", "2531", "0"], row


check_absent()
check_pairs()
