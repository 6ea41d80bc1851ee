#!/usr/bin/env python3
"""Packs long histories of one location with $PROGRAM, and checks that the time it takes grows about
in proportion to the hours. Depths are in millionths of a millimetre, as pairs of rain and snow.
"""
import hashlib
import random
import resource
from itertools import accumulate
from pathlib import Path

from rainpack import pack

MM = 10**6
YEAR = 8760


def processor_time():
    """Unlike the clock, this leaves out the other scripts that run meanwhile."""
    usage = resource.getrusage(resource.RUSAGE_CHILDREN)
    return usage.ru_utime + usage.ru_stime


def time_packing(start, falls):
    """Returns the seconds that each hour took, and a digest of the file and the report."""
    for name, first, part in zip(["rain", "snow"], start, zip(*falls)):
        totals = enumerate(accumulate(part), 1)
        Path(name).write_text("".join(f"hour {at}\n{first + total}e-6\n" for at, total in totals))
    before = processor_time()
    done = pack(bits=32, limit=1, timeout=None)
    seconds = processor_time() - before
    assert done.returncode == 0, done
    written = Path("packed").read_bytes() + done.stdout.encode()
    return seconds / len(falls), hashlib.sha256(written).hexdigest()


def check_growth(name, start, falls):
    """Compares a history with its first 32nd, and returns the digest of the whole."""
    short, _ = time_packing(start, falls[: len(falls) // 32])
    long, digest = time_packing(start, falls)
    print(f"{name}: {long * len(falls):.1f} s, and {long / short:.1f} times as long for each hour")
    assert long < 5 * short
    return digest[:16]


# Tuning the search must leave the integers and the reports as they are, and so these digests.
RAIN, SNOW = (MM, 0), (0, MM)
START = (300_000, 700_000)
assert check_growth("in turn", START, [SNOW, RAIN] * (5 * YEAR)) == "4415b217585462e9"

rng = random.Random(1)
showers = [RAIN if rng.random() < 0.5 else SNOW for _ in range(10 * YEAR)]
assert check_growth("at random", START, showers) == "0d530f600aea27e3"


def draw_falls(rng, hours):
    """A gauge's readings: a few kinds of hour, in spells, in an order that may repeat."""
    reading = rng.choice([100_000, 250_000, 500_000, MM, 2 * MM])
    extras = [(0, 0), (2 * reading, 0), (0, 3 * reading), (reading, reading)]
    kinds = [(reading, 0), (0, reading), *rng.sample(extras, rng.randrange(3))]
    spell, period = rng.choice([1, 1, 3, 12]), rng.choice([7, 24, hours])
    order = rng.choices(kinds, k=period)
    return [order[hour // spell % period] for hour in range(hours)]


for seed in range(12):
    rng = random.Random(seed)
    check_growth(f"seed {seed}", (rng.randrange(MM), rng.randrange(MM)), draw_falls(rng, 3 * YEAR))
