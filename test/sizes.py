#!/usr/bin/env python3
"""Runs $PROGRAM on large files. Each run takes about a second, unless its time is quadratic."""
import math
import os
import subprocess

LIMIT_SECONDS = 20
LOW_MHZ, HIGH_MHZ = 80000, 116000
LARGE = 400_000


def check(name, bands=1, peaks=0, lines=0, molecules=0, energies=False, hyperfine=False):
    """Finds one molecule in this many bands, among other peaks, lines and molecules."""
    width = (HIGH_MHZ - LOW_MHZ) / bands
    files = {
        "peaks.csv": ["frequency_mhz,intensity", "90000,1", "100000,1", "110000,1"]
        + [f"{81000 + i / 100},1" for i in range(peaks)],
        "catalog.csv": ["molecule,frequency_mhz,strength", "A,90000,1", "A,100000,1", "A,110000,1"]
        + [f"A,{111000 + i / 50},0.001" for i in range(lines)]
        + [f"M{i},{111000 + i / 50},1" for i in range(molecules)],
        "bands.csv": ["low_mhz,high_mhz,noise"]
        + [f"{LOW_MHZ + i * width},{LOW_MHZ + (i + 1) * width},0.0{1 + i % 3}" for i in range(bands)],
    }
    if energies:
        # Each strength becomes the logarithm of an intensity, and the lines share one energy.
        rows = [row.rsplit(",", 1) for row in files["catalog.csv"][1:]]
        files["catalog.csv"] = ["molecule,frequency_mhz,log_intensity,lower_energy_cm"] + [
            f"{start},{math.log10(float(strength))},50" for start, strength in rows
        ]

    options = ["--temperature", "50"] if energies else []
    expect_accepted(name, files, options + (["--hyperfine", "1"] if hyperfine else []))


def check_components():
    """Finds a molecule whose four lines have very many detectable components. One is missing."""
    files = {
        "peaks.csv": ["frequency_mhz,intensity", "90000,1", "100000,1", "110000,1"],
        "catalog.csv": ["molecule,frequency_mhz,strength"]
        + [
            f"A,{rest + (i % 21 - 10) / 1000},{strength}"
            for rest, strength in [(90000, 1), (95000, 0.1), (100000, 1), (110000, 1)]
            for i in range(LARGE // 4)
        ],
        "bands.csv": ["low_mhz,high_mhz,noise", f"{LOW_MHZ},{HIGH_MHZ},1e-9"],
    }
    row = expect_accepted("components", files, ["--hyperfine", "0.001"])
    assert row[4:] == ["2", "3", "3", "1", "3.2%"], row


def expect_accepted(name, files, options):
    """Returns the molecule's row."""
    for path, rows in files.items():
        with open(path, "w") as file:
            file.write("\n".join(rows))

    print(name, flush=True)
    command = [os.environ["PROGRAM"], *files, *options]
    report = subprocess.check_output(command, text=True, timeout=LIMIT_SECONDS)
    row = report.splitlines()[2].split()
    assert row[:4] == ["1", "A", "accepted", "0.000"], report[:500]
    return row


check("peaks, lines and molecules", peaks=LARGE, lines=LARGE, molecules=LARGE)
check("a band for each channel", bands=LARGE)
check("bands, peaks and molecules", bands=LARGE, peaks=LARGE, molecules=LARGE)
check("bands and lines", bands=LARGE // 10, lines=LARGE)
check("lines and molecules with energies", lines=LARGE, molecules=LARGE, energies=True)
check("a chain of lines, and molecules", lines=LARGE, molecules=LARGE, hyperfine=True)
check_components()
