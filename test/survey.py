#!/usr/bin/env python3
"""Hides some molecules of a large made-up catalog in a noisy survey, and has $PROGRAM find them.

usage: survey.py [MOLECULES [LINES_EACH [BANDS]]]
"""
import os
import random
import subprocess
import sys
import time

SPEED_OF_LIGHT = 299792.458
LOW_MHZ, HIGH_MHZ = 80000, 116000
NOISE = 0.01
PRESENT = 40
UNKNOWN_PEAKS = 300

sizes = [int(word) for word in sys.argv[1:]]
molecule_count, lines_each, band_count = sizes + [300, 400, 100][len(sizes):]
rng = random.Random(1)


def write_csv(path, header, rows):
    with open(path, "w") as file:
        print(header, file=file)
        for row in rows:
            print(*row, sep=",", file=file)


# The bands cover nine tenths of the survey, and half of the catalog lies beyond it.
width = (HIGH_MHZ - LOW_MHZ) / band_count
bands = [(LOW_MHZ + i * width, LOW_MHZ + (i + 0.9) * width, NOISE) for i in range(band_count)]


def is_observed(frequency):
    return LOW_MHZ <= frequency < HIGH_MHZ and (frequency - LOW_MHZ) % width <= 0.9 * width


# As in real catalogs, most lines are weak. About 100 of a molecule's are within 100 times its
# strongest.
decades = lines_each / 50
catalog = {
    f"M{i}": [
        (round(rng.uniform(62000, 134000), 4), 10 ** -min(rng.uniform(0, decades), 12))
        for _ in range(lines_each)
    ]
    for i in range(molecule_count)
}
velocities = {name: rng.uniform(-60, 60) for name in list(catalog)[:PRESENT]}

emission = [(rng.uniform(LOW_MHZ, HIGH_MHZ), rng.uniform(0.04, 1)) for _ in range(UNKNOWN_PEAKS)]
for name, velocity in velocities.items():
    scale = 10 ** rng.uniform(-0.5, 1)
    for rest, strength in catalog[name]:
        intensity = scale * strength * rng.lognormvariate(0, 0.2)
        if intensity > NOISE / 10:
            shift = (velocity + rng.gauss(0, 0.15)) / SPEED_OF_LIGHT
            emission.append((rest * (1 - shift), intensity))

# Lines within 0.2 MHz of each other make one peak.
merged = []
for frequency, intensity in sorted(emission):
    if merged and frequency - merged[-1][0] < 0.2:
        other, rest = merged.pop()
        frequency = (frequency * intensity + other * rest) / (intensity + rest)
        intensity += rest
    merged.append((frequency, intensity))
peaks = [peak for peak in merged if peak[1] >= 3 * NOISE and is_observed(peak[0])]

write_csv("peaks.csv", "frequency_mhz,intensity", peaks)
write_csv("bands.csv", "low_mhz,high_mhz,noise", bands)
write_csv(
    "catalog.csv",
    "molecule,frequency_mhz,strength",
    ((name, *line) for name, lines in catalog.items() for line in lines),
)

start = time.monotonic()
command = [os.environ["PROGRAM"], "peaks.csv", "catalog.csv", "bands.csv"]
report = subprocess.run(command, check=True, stdout=subprocess.PIPE, text=True).stdout
seconds = time.monotonic() - start
print(f"{molecule_count * lines_each} lines, {len(peaks)} peaks: {seconds:.1f} s")

ranking = [row.split() for row in report.split("\n\n")[0].splitlines()[2:]]
accepted = {row[1]: float(row[3]) for row in ranking if row[2] == "accepted"}
assert accepted.keys() == velocities.keys(), f"wrong verdicts: {accepted.keys() ^ velocities.keys()}"
error = max(abs(accepted[name] - velocity) for name, velocity in velocities.items())
assert error < 0.3, f"a velocity is off by {error} km/s"
