#!/usr/bin/env python3
"""Hides molecules from 10 to 250 K in a made-up survey, and has $PROGRAM find their temperatures.

usage: protostar.py [MOLECULES [LINES_EACH]]
"""
import math
import random

from harness import ENERGIES, HIGH_MHZ, LOW_MHZ, NOISE, rows_of, run, shifted, sizes

PRESENT = 40

molecule_count, lines_each = sizes(100, 400)
rng = random.Random(1)


def made_up_line():
    """Half lie beyond the survey. A few are so high that no float holds their strength at 5 K."""
    frequency = round(rng.uniform(62000, 134000), 4)
    energy = round(5000 * rng.random() ** 3, 4)
    return frequency, round(-rng.uniform(3, 6) - 1.438777 * energy / 300 / math.log(10), 4), energy


def strength(frequency, log_intensity, energy, kelvin):
    lower = 1.438777 * energy
    upper = lower + 0.00004799243 * frequency
    emitted = 10**log_intensity * math.exp(-upper / kelvin)
    return emitted / (math.exp(-lower / 300) - math.exp(-upper / 300))


catalog = {f"M{i}": [made_up_line() for _ in range(lines_each)] for i in range(molecule_count)}
temperatures = {name: 10 * 25 ** rng.random() for name in list(catalog)[:PRESENT]}

peaks = {}
for name, kelvin in temperatures.items():
    velocity = rng.uniform(-60, 60)
    strengths = [strength(*line, kelvin) for line in catalog[name]]
    scale = rng.uniform(1, 3) / max(strengths)
    for line, relative in zip(catalog[name], strengths):
        frequency = round(shifted(line[0], velocity + rng.gauss(0, 0.15)), 3)
        intensity = scale * relative * rng.lognormvariate(0, 0.2)
        if intensity >= 3 * NOISE and LOW_MHZ <= frequency <= HIGH_MHZ:
            peaks[frequency] = peaks.get(frequency, 0) + intensity

options = ["--temperature", "50"]
ranking = run("protostar", peaks.items(), rows_of(catalog), options=options, columns=ENERGIES)
accepted = {name: row[7:] for name, row in ranking.items() if row[0] == "accepted"}
wrong = accepted.keys() ^ temperatures.keys()
assert not wrong, f"wrong verdicts: {wrong}"
assert all(basis == "fitted" for _, basis in accepted.values()), accepted

# The peaks are scattered by 20%, and a stranger's may fall on a high line, so a few are further off.
errors = sorted(abs(float(accepted[name][0]) / truth - 1) for name, truth in temperatures.items())
assert errors[PRESENT // 2] < 0.1 and errors[PRESENT * 9 // 10] < 0.25, errors
