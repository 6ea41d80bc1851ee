#!/usr/bin/env python3
"""Packs a made-up winter storm with $PROGRAM, and checks the file as a user would: in floats.
Then it checks the amounts that $PROGRAM reads back.

usage: storm.py [ROWS COLUMNS HOURS]
"""
import math
import os
import re
import sys
import time

from rainpack import FIELDS, amounts, pack

ROWS, COLUMNS, HOURS = map(int, sys.argv[1:]) if sys.argv[1:] else (100, 120, 66)
BITS = 8


def write_storm():
    """A band of showers crosses the grid, with snow in the north and sleet in the middle."""
    rain = [[0] * COLUMNS for _ in range(ROWS)]
    snow = [[0] * COLUMNS for _ in range(ROWS)]
    with open("rain", "w") as rain_file, open("snow", "w") as snow_file:
        for hour in range(1, HOURS + 1):
            for file in rain_file, snow_file:
                print("hour", hour, file=file)
            for y in range(ROWS):
                frozen = min(max(2 - 3 * y / ROWS + 0.5 * math.sin(hour / 4), 0), 1)
                for x in range(COLUMNS):
                    band = 1 - abs(x / COLUMNS - hour / HOURS) * 3
                    shower = math.sin(x / 7 + hour / 3) * math.cos(y / 9 - hour / 5) + 0.3
                    if band > 0 and shower > 0:
                        fall = 5e6 * band * shower * (x + 1) / COLUMNS
                        rain[y][x] += int(fall * (1 - frozen))
                        snow[y][x] += int(fall * frozen)
                for file, row in (rain_file, rain[y]), (snow_file, snow[y]):
                    print(" ".join(["%.6f" % (depth / 1e6) for depth in row]), file=file)


def timed_pack(limit):
    start = time.monotonic()
    run = pack(BITS, limit, timeout=None)
    print(f"{run.stdout}{run.stderr}That took {time.monotonic() - start:.1f} s.\n")
    return run


def read_grid(file, heading, number):
    assert next(file) == heading + "\n"
    rows = [next(file).split() for _ in range(ROWS)]
    assert all(len(row) == COLUMNS for row in rows)
    return [number(word) for row in rows for word in row]


def check_file():
    """Checks every rule in every cell, and returns each field's worst error."""
    worst = [0, 0, 0]
    exact_before = decoded_before = [[0] * (ROWS * COLUMNS)] * 3
    step_before = 2**-20
    with open("packed") as packed, open("rain") as rain, open("snow") as snow:
        for line in f"bits {BITS}\n", f"rows {ROWS}\n", f"columns {COLUMNS}\n", f"hours {HOURS}\n":
            assert next(packed) == line
        for hour in range(1, HOURS + 1):
            assert next(packed) == "\n"
            step = float(next(packed).removeprefix(f"hour {hour} step "))
            assert step % step_before == 0
            codes = [read_grid(packed, field, int) for field in FIELDS]
            assert all(0 <= min(grid) and max(grid) < 2**BITS for grid in codes)
            decoded = [[code * step for code in grid] for grid in codes]
            assert [r + s for r, s in zip(decoded[0], decoded[1])] == decoded[2]

            exact = [read_grid(file, f"hour {hour}", float) for file in (rain, snow)]
            exact.append([r + s for r, s in zip(*exact)])
            for at in range(3):
                cells = zip(exact[at], exact_before[at], decoded[at], decoded_before[at])
                assert all(d == d0 if e == e0 else d >= d0 for e, e0, d, d0 in cells)
                worst[at] = max(worst[at], max(abs(d - e) for d, e in zip(decoded[at], exact[at])))
            exact_before, decoded_before, step_before = exact, decoded, step
        assert packed.read() == ""
    return worst


def read_amounts(every):
    """Returns each field's grid of amounts, added up over periods of `every` hours."""
    start = time.monotonic()
    with open("listed", "w") as listed:
        amounts("--every", every, stdout=listed, timeout=None)
    print(f"Amounts with --every {every} took {time.monotonic() - start:.1f} s.")

    sums = [[0] * (ROWS * COLUMNS)] * 3
    with open("listed") as listed:
        for begin in range(0, HOURS, every):
            assert begin == 0 or next(listed) == "\n"
            name = f"hour {begin}" if begin else "start"
            assert next(listed) == f"from {name} to hour {min(begin + every, HOURS)}\n"
            rain, snow, total = grids = [read_grid(listed, field, float) for field in FIELDS]
            assert min(rain) >= 0 and min(snow) >= 0
            assert [r + s for r, s in zip(rain, snow)] == total
            sums = [[a + b for a, b in zip(*pair)] for pair in zip(sums, grids)]
        assert listed.read() == ""
    return sums


write_storm()

refused = timed_pack("0")
assert refused.returncode == 1 and not os.path.exists("packed")
least = re.search(r"least possible is ([\d.]+) mm", refused.stderr)[1]

assert timed_pack("%.6f" % (float(least) - 1e-6)).returncode == 1 and not os.path.exists("packed")

done = timed_pack(least)
assert done.returncode == 0
for field, error in zip(FIELDS, check_file()):
    # The report rounds up to six places, and these floats are a hair off the exact decimals.
    reported = float(re.search(field + r" +together +([\d.]+)", done.stdout)[1])
    assert reported - 1e-6 < error < reported + 1e-9 and reported <= float(least)

# The storm has to show the problem that the program is for.
assert re.search(r"snow +independent +\S+ +\S+ +[1-9]", done.stdout)

assert read_amounts(1) == read_amounts(24) == read_amounts(HOURS)

# Running totals from the start have the errors that packing reported.
accuracy = amounts("--running", "--rain", "rain", "--snow", "snow", timeout=None)
print(accuracy, end="")
assert re.findall(r"worst error (\S+)", accuracy) == re.findall(r"together +([\d.]+)", done.stdout)
