#!/usr/bin/env python3
"""Hides some molecules of a large made-up catalog in a noisy survey, and has $PROGRAM find them.

usage: survey.py [MOLECULES [LINES_EACH [BANDS]]]
"""
import random

from harness import HIGH_MHZ, LOW_MHZ, NOISE, rows_of, run, shifted, sizes

PRESENT = 40
UNKNOWN_PEAKS = 300

molecule_count, lines_each, band_count = sizes(300, 400, 100)
rng = random.Random(1)

# The bands cover nine tenths of the survey, and half of the catalog lies beyond it.
width = (HIGH_MHZ - LOW_MHZ) / band_count
bands = [(LOW_MHZ + i * width, LOW_MHZ + (i + 0.9) * width, NOISE) for i in range(band_count)]


def is_observed(frequency):
    return LOW_MHZ <= frequency < HIGH_MHZ and (frequency - LOW_MHZ) % width <= 0.9 * width


# As in real catalogs, most lines are weak. About 100 of a molecule's are within 100 times its
# strongest.
decades = lines_each / 50
catalog = {
    f"M{i}": [
        (round(rng.uniform(62000, 134000), 4), 10 ** -min(rng.uniform(0, decades), 12))
        for _ in range(lines_each)
    ]
    for i in range(molecule_count)
}
velocities = {name: rng.uniform(-60, 60) for name in list(catalog)[:PRESENT]}

emission = [(rng.uniform(LOW_MHZ, HIGH_MHZ), rng.uniform(0.04, 1)) for _ in range(UNKNOWN_PEAKS)]
for name, velocity in velocities.items():
    scale = 10 ** rng.uniform(-0.5, 1)
    for rest, strength in catalog[name]:
        intensity = scale * strength * rng.lognormvariate(0, 0.2)
        if intensity > NOISE / 10:
            emission.append((shifted(rest, velocity + rng.gauss(0, 0.15)), intensity))

# Lines within 0.2 MHz of each other make one peak.
merged = []
for frequency, intensity in sorted(emission):
    if merged and frequency - merged[-1][0] < 0.2:
        other, rest = merged.pop()
        frequency = (frequency * intensity + other * rest) / (intensity + rest)
        intensity += rest
    merged.append((frequency, intensity))
peaks = [peak for peak in merged if peak[1] >= 3 * NOISE and is_observed(peak[0])]

ranking = run("survey", peaks, rows_of(catalog), bands)
accepted = {name: float(row[1]) for name, row in ranking.items() if row[0] == "accepted"}
assert accepted.keys() == velocities.keys(), f"wrong verdicts: {accepted.keys() ^ velocities.keys()}"
error = max(abs(accepted[name] - velocity) for name, velocity in velocities.items())
assert error < 0.3, f"a velocity is off by {error} km/s"
