"""What the scripts here share: the sky that they make up, and how they run $PROGRAM on it."""
import os
import subprocess
import sys
import time

SPEED_OF_LIGHT = 299792.458  # km/s
LOW_MHZ, HIGH_MHZ = 80000, 116000
NOISE = 0.01
ONE_BAND = [(LOW_MHZ, HIGH_MHZ, NOISE)]

STRENGTHS = "molecule,frequency_mhz,strength"
ENERGIES = "molecule,frequency_mhz,log_intensity,lower_energy_cm"


def shifted(rest, velocity):
    return rest * (1 - velocity / SPEED_OF_LIGHT)


def sizes(*defaults):
    """Returns the numbers on the script's command line, with defaults for those left out."""
    given = [int(word) for word in sys.argv[1:]]
    return [*given, *defaults[len(given):]]


def rows_of(catalog):
    """Returns the rows of a catalog that maps each name to its lines."""
    return [(name, *line) for name, lines in catalog.items() for line in lines]


def run(title, peaks, rows, bands=ONE_BAND, options=(), columns=STRENGTHS, limit_seconds=None):
    """Prints how long $PROGRAM takes, and returns its ranking, best first.

    Each molecule's name maps to the words after it: the verdict, the velocity, the score and so on.
    """
    files = {
        "peaks.csv": ("frequency_mhz,intensity", peaks),
        "catalog.csv": (columns, rows),
        "bands.csv": ("low_mhz,high_mhz,noise", bands),
    }
    for path, (header, body) in files.items():
        with open(path, "w") as file:
            file.write(header + "\n")
            file.writelines(",".join(map(str, row)) + "\n" for row in body)

    print(f"{title} ({len(rows)} lines, {len(peaks)} peaks): ", end="", flush=True)
    start = time.monotonic()
    command = [os.environ["PROGRAM"], *files, *options]
    report = subprocess.check_output(command, text=True, timeout=limit_seconds)
    print(f"{time.monotonic() - start:.1f} s", flush=True)

    ranking = [row.split() for row in report.split("\n\n")[0].splitlines()]
    return {row[1]: row[2:] for row in ranking if row[0].isdigit()}
