#!/usr/bin/env python3
"""Packs made-up forecasts with $PROGRAM at every bit budget, and checks all that it writes.

The file, the refusal, each figure of the report and all that `amounts` prints are worked out again
here from README.md, in exact fractions of a millimetre.
"""
import math
import os
import random
import re
from dataclasses import dataclass
from fractions import Fraction

from rainpack import FIELDS, amounts, pack

MILLIONTH = Fraction(1, 10**6)

# Rows, columns, hours, the least that falls and the most that adds up, both in millionths.
KINDS = [
    (11, 13, 5, 1, 80 * 10**6),  # more locations than the report has parts to add up
    (3, 2, 30, 125_000, 40 * 10**6),  # eighths of a millimetre, which make ties
    (1, 7, 4, 1, 300),  # traces, on the finest steps
    (5, 1, 4, 10**9, 10**12),  # floods, on the coarsest steps and the largest codes
    (2, 2, 2, 1, 0),  # nothing at all
]


@dataclass
class Forecast:
    rows: int
    columns: int
    numbers: list  # each hour's number
    exact: list  # for each field, a grid of running totals for each hour


def make_part(rng, locations, hours, grain, most):
    """Returns a grid of running totals for each hour. Half of the hours are dry."""
    grids, grid = [], [0] * locations
    for _ in range(hours):
        heaviest = most // grain // rng.choice([1, 4, 4, 50])
        falls = [rng.choice([0, rng.randint(0, heaviest)]) * grain for _ in grid]
        grid = [min(depth + fall, most) for depth, fall in zip(grid, falls)]
        grids.append([depth * MILLIONTH for depth in grid])
    return grids


def show(depth):
    return "%d.%06d" % divmod(math.ceil(depth / MILLIONTH), 10**6)


def write_part(name, numbers, grids, columns):
    with open(name, "w") as file:
        for number, grid in zip(numbers, grids):
            print("hour", number, file=file)
            for start in range(0, len(grid), columns):
                print(*map(show, grid[start : start + columns]), file=file)


def with_total(rain, snow):
    return [rain, snow, [[r + s for r, s in zip(*grids)] for grids in zip(rain, snow)]]


def write_forecast(rng, rows, columns, hours, grain, most):
    """Makes up a forecast, writes it as the files rain and snow, and returns it."""
    numbers = sorted(rng.sample(range(100), hours))
    rain, snow = (make_part(rng, rows * columns, hours, grain, most) for _ in range(2))
    write_part("rain", numbers, rain, columns)
    write_part("snow", numbers, snow, columns)
    return Forecast(rows, columns, numbers, with_total(rain, snow))


def finest_step(grid, bits):
    wettest = max(grid)
    steps = (Fraction(2**doublings, 2**20) for doublings in range(99))
    return next(step for step in steps if (2**bits - 1) * step >= wettest)


def round_to(grid, step):
    return [math.floor(depth / step + Fraction(1, 2)) * step for depth in grid]


def round_alone(grid, bits):
    return round_to(grid, finest_step(grid, bits))


def read_packed(forecast, bits):
    """Checks the file's layout, steps and codes, and returns the decoded grids of each field."""
    rows, columns, numbers = forecast.rows, forecast.columns, forecast.numbers
    with open("packed") as file:
        lines = iter(file.read().split("\n"))
    for line in f"bits {bits}", f"rows {rows}", f"columns {columns}", f"hours {len(numbers)}":
        assert next(lines) == line
    decoded = [[], [], []]
    for number, total in zip(numbers, forecast.exact[2]):
        assert next(lines) == ""
        step_text = re.fullmatch(rf"hour {number} step (\d+(\.\d*[1-9])?)", next(lines))[1]
        step = Fraction(step_text)
        assert step == finest_step(total, bits)
        for field, grids in zip(FIELDS, decoded):
            assert next(lines) == field
            words = [next(lines).split(" ") for _ in range(rows)]
            assert all(len(row) == columns for row in words)
            codes = [int(word) for row in words for word in row]
            assert all(0 <= code < 2**bits for code in codes)
            assert all(code * float(step_text) == code * step for code in codes)
            grids.append([code * step for code in codes])
    assert list(lines) == [""]
    return decoded


def cells(grids):
    return [depth for grid in grids for depth in grid]


def errors(exact, decoded):
    return [abs(d - e) for d, e in zip(cells(decoded), cells(exact))]


def falls(grids):
    depths = cells(grids)
    return [now - before for now, before in zip(depths, [0] * len(grids[0]) + depths)]


def figures(exact, decoded):
    """Returns the worst and mean errors, the negative hours and the dry hours that changed."""
    off, pairs = errors(exact, decoded), list(zip(falls(exact), falls(decoded)))
    negative = sum(d < 0 for _, d in pairs)
    changed = sum(e == 0 and d != 0 for e, d in pairs)
    return [show(max(off)), show(sum(off) / len(off)), f"{negative:,}", f"{changed:,}"]


def wrong_sums(decoded):
    return sum(rain + snow != total for rain, snow, total in zip(*map(cells, decoded)))


def check_promises(forecast, decoded):
    """Rain plus snow is the total, no total decreases, and a dry hour stays dry."""
    assert wrong_sums(decoded) == 0
    for part in zip(forecast.exact, decoded):
        assert all(d == 0 if e == 0 else d >= 0 for e, d in zip(*map(falls, part)))


def check_report(forecast, bits, together, report):
    rows, columns, exact = forecast.rows, forecast.columns, forecast.exact
    independent = [[round_alone(grid, bits) for grid in grids] for grids in exact]
    lines = report.splitlines()
    assert lines[0].startswith(f"Packed {len(exact[0])} grids of {rows} x {columns} in {bits} bit")
    assert [line.split() for line in lines[3:9]] == [
        [field, name, *figures(exact[at], decoded[at])]
        for at, field in enumerate(FIELDS)
        for name, decoded in [("together", together), ("independent", independent)]
    ], report
    sums = f"0 together, {wrong_sums(independent):,} independent."
    assert lines[9:] == ["", f"Cells where rain + snow isn't the total: {sums}"], report


def show_exact(depth):
    return ("%d.%020d" % divmod(depth * 10**20, 10**20)).rstrip("0").rstrip(".")


def draw_requests(rng, numbers):
    """Returns pairs of options and the periods that they ask for: each hour, and a running span.

    A period is a pair of positions in `numbers`, with -1 for the start.
    """
    hourly = [(end - 1, end) for end in range(len(numbers))]
    first, last = sorted(rng.sample(range(len(numbers)), 2))
    running = [(first, end) for end in range(first + 1, last + 1)]
    return [([], hourly), (["--from", numbers[first], "--to", numbers[last], "--running"], running)]


def check_periods(forecast, decoded, options, periods):
    """Checks the amounts that are listed with these options, and their accuracy."""
    columns, numbers, exact = forecast.columns, forecast.numbers, forecast.exact

    def fallen(grids, begin, end):
        return grids[end] if begin < 0 else [b - a for a, b in zip(grids[begin], grids[end])]

    def listed(begin, end):
        text = f"from {'start' if begin < 0 else f'hour {numbers[begin]}'} to hour {numbers[end]}\n"
        for field, grids in zip(FIELDS, decoded):
            words = list(map(show_exact, fallen(grids, begin, end)))
            rows = [" ".join(words[at : at + columns]) for at in range(0, len(words), columns)]
            text += "\n".join([field, *rows, ""])
        return text

    def accuracy(field, *both):
        true, read = ([fallen(grids, *period) for period in periods] for grids in both)
        wet = [d for e, d in zip(cells(true), cells(read)) if e >= Fraction(1, 10)]
        worst = show(max(errors(true, read)))
        return f"{field}: worst error {worst} mm, wet {len(wet):,}, lost {wet.count(0):,}\n"

    assert amounts(*options) == "\n".join(listed(*period) for period in periods)
    report = "".join(map(accuracy, FIELDS, exact, decoded))
    assert amounts(*options, "--rain", "rain", "--snow", "snow") == report


def read_amounts(*options):
    """Returns the words of each period, in the order that they're printed."""
    periods = amounts(*options).split("\n\n")
    return [re.sub(r"(?m)^[a-z].*", "", period).split() for period in periods]


def check_rounding_rules(places, numbers):
    """Checks what has to hold of rounded amounts, without knowing how they're rounded."""
    hourly = read_amounts("--places", places)
    for word, exact in zip(cells(hourly), cells(read_amounts()), strict=True):
        assert re.fullmatch(r"\d+(\.\d*[1-9])?", word) and len(word.partition(".")[2]) <= places
        assert abs(Fraction(word) - Fraction(exact)) < Fraction(2, 10**places)
        assert exact != "0" or word == "0"

    values = [list(map(Fraction, period)) for period in hourly]
    size = len(values[0]) // 3
    for period in values:
        assert [r + s for r, s in zip(period[:size], period[size:])] == period[2 * size :]
    [span] = read_amounts("--places", places, "--every", numbers[-1])
    assert list(map(sum, zip(*values))) == list(map(Fraction, span))


def check_places(forecast, decoded, requests, places):
    unit = Fraction(1, 10**places)
    rain, snow = ([round_to(grid, unit) for grid in grids] for grids in decoded[:2])
    rounded = with_total(rain, snow)
    for options, periods in requests:
        check_periods(forecast, rounded, [*options, "--places", places], periods)
    check_rounding_rules(places, forecast.numbers)


def check_refusal(forecast, bits, off):
    """A limit just under the worst error is refused. `off` has each cell's error, in each hour."""
    rows, columns = forecast.rows, forecast.columns
    refused = pack(bits, show(max(off) - MILLIONTH))
    assert (refused.returncode, refused.stdout) == (1, "") and not os.path.exists("packed")
    named = re.search(r"possible is (\S+) mm, at row (\d+), column (\d+)\.$", refused.stderr)
    row, column = int(named[2]) - 1, int(named[3]) - 1
    assert named[1] == show(max(off)) and 0 <= row < rows and 0 <= column < columns
    assert max(off[row * columns + column :: rows * columns]) == max(off)


def check_least_limit(forecast, bits, decoded, report):
    """The file's worst error is the least limit that's met, and the limit changes nothing else."""
    off = [max(three) for three in zip(*map(errors, forecast.exact, decoded))]
    os.remove("packed")
    if max(off) > 0:
        check_refusal(forecast, bits, off)
    assert pack(bits, show(max(off))).stdout == report
    assert read_packed(forecast, bits) == decoded


def try_budget(rng, bits, kind):
    print(f"{bits} bits, {kind}")
    forecast = write_forecast(rng, *kind)
    done = pack(bits, "2000000")
    assert (done.returncode, done.stderr) == (0, ""), done

    decoded = read_packed(forecast, bits)
    check_promises(forecast, decoded)
    check_report(forecast, bits, decoded, done.stdout)

    requests = draw_requests(rng, forecast.numbers)
    for options, periods in requests:
        check_periods(forecast, decoded, options, periods)
    # Each number of places meets both coarse steps and fine ones.
    check_places(forecast, decoded, requests, places=bits % 7)

    check_least_limit(forecast, bits, decoded, done.stdout)


for budget in range(1, 33):
    for kind in KINDS:
        try_budget(random.Random(f"{budget} {kind}"), budget, kind)

# Large enough for counts in the thousands, and for errors whose sum in the program's own units
# doesn't fit in 64 bits.
for budget, kind in (4, (101, 103, 3, 1, 80 * 10**6)), (1, (23, 29, 8, 10**9, 10**12)):
    try_budget(random.Random(budget), budget, kind)
