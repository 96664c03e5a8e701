#!/usr/bin/env python3
"""Runs $PROGRAM on large files. Each run takes about a second, unless its time is quadratic."""
import math

from harness import ENERGIES, HIGH_MHZ, LOW_MHZ, STRENGTHS, run

LIMIT_SECONDS = 20
LARGE = 400_000
OWN_PEAKS = [(90000, 1), (100000, 1), (110000, 1)]


def check(name, bands=1, peaks=0, lines=0, molecules=0, energies=False, hyperfine=False):
    """Finds one molecule in this many bands, among other peaks, lines and molecules."""
    width = (HIGH_MHZ - LOW_MHZ) / bands
    band_rows = [
        (LOW_MHZ + i * width, LOW_MHZ + (i + 1) * width, (1 + i % 3) / 100) for i in range(bands)
    ]
    peak_rows = OWN_PEAKS + [(81000 + i / 100, 1) for i in range(peaks)]
    rows = (
        [("A", *peak) for peak in OWN_PEAKS]
        + [("A", 111000 + i / 50, 0.001) for i in range(lines)]
        + [(f"M{i}", 111000 + i / 50, 1) for i in range(molecules)]
    )
    options = ["--hyperfine", "1"] if hyperfine else []
    if energies:
        # Each strength becomes the logarithm of an intensity, and the lines share one energy.
        rows = [(molecule, rest, math.log10(strength), 50) for molecule, rest, strength in rows]
        options += ["--temperature", "50"]

    expect_accepted(name, peak_rows, rows, band_rows, options, ENERGIES if energies else STRENGTHS)


def check_components():
    """Finds a molecule whose four lines have very many detectable components. One is missing."""
    rows = [
        ("A", rest + (i % 21 - 10) / 1000, strength)
        for rest, strength in [(90000, 1), (95000, 0.1), (100000, 1), (110000, 1)]
        for i in range(LARGE // 4)
    ]
    bands = [(LOW_MHZ, HIGH_MHZ, 1e-9)]
    row = expect_accepted("components", OWN_PEAKS, rows, bands, ["--hyperfine", "0.001"])
    assert row[2:] == ["2", "3", "3", "1", "3.2%"], row


def expect_accepted(name, *case):
    """Expects A to come first, accepted and at rest, and returns its row."""
    ranking = run(name, *case, limit_seconds=LIMIT_SECONDS)
    first, row = next(iter(ranking.items()), (None, []))
    assert [first, *row[:2]] == ["A", "accepted", "0.000"], (first, row)
    return row


check("peaks, lines and molecules", peaks=LARGE, lines=LARGE, molecules=LARGE)
check("a band for each channel", bands=LARGE)
check("bands, peaks and molecules", bands=LARGE, peaks=LARGE, molecules=LARGE)
check("bands and lines", bands=LARGE // 10, lines=LARGE)
check("lines and molecules with energies", lines=LARGE, molecules=LARGE, energies=True)
check("a chain of lines, and molecules", lines=LARGE, molecules=LARGE, hyperfine=True)
check_components()
