# rainpack

rainpack stores a forecast's running totals of rain and snow as small integers, in such a way that
subtracting one hour from the next never gives negative rain.

To store a total as an integer, you choose a *step*, such as 0.125 mm, and count how many steps the
total holds. Later hours have larger totals, so they need larger steps. If each hour is rounded on
its own, 0.43 mm of snow can become 0.44 mm in one hour and 0.38 mm in the next, and the snowfall
between them is negative. rainpack makes each hour's step a multiple of the one before, which
[SPEC.md](SPEC.md) calls *nested scales*, and rounds each location's whole history at once.

It makes four promises:
1. **Decoded totals never decrease.**
2. **A dry hour stays exactly dry.**
3. **Rain plus snow equals total precipitation in every cell.**
4. **If the bits that you allow can't meet your error limit, it says so and writes nothing.**

All four are proved for any forecast that it has read. Reading the files and getting the output onto
the disk are only tested. [What's proved](#whats-proved) has the details.

## Packing a forecast

Run these from the project's top folder. The first two lines build the program and put it on this
shell's path, and the third packs the example.

    stet build -o tmp/rainpack
    export PATH="$PWD/tmp:$PATH"
    rainpack example/rain.txt example/snow.txt --bits 6 --max-error 0.2 --out tmp/packed.txt

`--bits` is the *budget*: how many bits each integer may take, from 1 to 32. `--max-error` is the
*limit*: how many millimetres a running total of rain, of snow or of both may be off by.

The command writes the integers to `--out`, and prints this report. Its own rounding is called
`together`. For comparison, `independent` gives rain, snow and total each their own step in each
hour, and rounds each cell to the nearest step.

    Packed 3 grids of 2 x 3 in 6 bits. Errors are in mm.

    field  rounding     worst error  mean error  negative hours  dry hours changed
    rain   together        0.150000    0.038889               0                  0
    rain   independent     0.120000    0.026528               2                  2
    snow   together        0.130000    0.053542               0                  0
    snow   independent     0.120000    0.031320               3                  3
    total  together        0.095000    0.049098               0                  0
    total  independent     0.070000    0.032014               1                  2

    Cells where rain + snow isn't the total: 0 together, 4 independent.

The promises cost some accuracy. On a large grid, expect a worst error of about three quarters of
the last hour's step, where independent rounding has half. With `--bits 4`, the example is refused:

    rainpack: 4 bits can't keep the error within 0.2 mm, so nothing was written. The least possible is 0.430000 mm, at row 1, column 1.

### The inputs

Each input has a line `hour N` for each forecast hour, and below it a line of running totals for
each row of the grid. [example/rain.txt](example/rain.txt) begins like this:

    # Running totals of rain, in mm.
    hour 1
    0     0.31  1.42
    0     0     0.65

    hour 2
    0     0.31  4.87
    0.12  0.9   2.2

Totals are millimetres of water, from 0 to 1,000,000, with at most six decimal places. Hours have to
increase, and may skip. Blank lines and lines that begin with `#` are skipped, and lines may end
with CR LF. Input is refused, and never mended, if a total decreases, a value is missing or invalid,
or the two files differ in their hours or shape.

Two mistakes can go unnoticed:
- **A missing-value marker such as 9999 is packed as rain,** or as snow, since it's in range.
- An input needn't end with a newline, so **a cut inside its last number may not be noticed,** as
  when `6.03` becomes `6`.

### The packed file

The file begins with the lines `bits`, `rows`, `columns` and `hours`, which says how many hours it
holds. Then it has a step and three grids for each hour:

    hour 2 step 0.125
    rain
    0 2 39
    0 7 18
    snow
    4 7 0
    24 0 0
    total
    4 9 39
    24 7 18

To decode an integer, multiply it by its hour's step. Steps are powers of two, so decoding, adding
and subtracting are all exact in 64-bit floats.

`bits` is the budget, unless fewer bits give a smaller worst error, which happens now and then on a
small grid. Then the file and the whole report use those.

## Reading amounts back

An *amount* is what fell in a period between two hours. The `amounts` command prints those from a
packed file, in millimetres, as exact decimals:

    rainpack amounts tmp/packed.txt --from 2

For the example, that's one period. A blank line would come before another.

    from hour 2 to hour 3
    rain
    0 0 4.875
    0 0.875 3.75
    snow
    0 0.125 0
    5 0 0
    total
    0 0.125 4.875
    5 0.875 3.75

- `--from` and `--to` are hours in the file. They default to the start, when all totals are 0, and
  the last hour. `--from 0` is the start too, if the file has no hour 0.
- A period ends at each hour of the file. With `--every N`, they end each N hours after `--from`,
  and at `--to`. If the file lacks one of those hours, it's refused, and never interpolated.
- What hour 0 holds counts in the first period of `--every`, unless `--from 0` is given. With 50 mm
  at hour 0 and 51 mm at hour 6, `--every 6` prints 51, and `--from 0 --every 6` prints 1.
- With `--running`, every period begins at `--from`, which gives running totals.

### Shorter numbers

With `--places N`, from 0 to 6, amounts have at most N decimal places, and no trailing zeros. At two
places, a running total of `4.72998046875` prints as `4.73`, and `9.99609375` as `10`.

**Rounded amounts still add up.** `--places` rounds the running totals of rain and of snow, with a
half going up, and takes every amount from those. So rain plus snow equals total, periods add up to
their span, and a dry period gives 0. In return, an amount isn't always the nearest one. At two
places, two hours of 0.125 mm print as `0.13` and `0.12`, and 0.125 mm each of rain and snow has a
total of `0.26`. Rain and snow move by less than one unit of the last place, and their total by less
than two. So **where two cells' amounts are close, the drier can print as the wetter.**

### How accurate the amounts are

Packing's limit and report cover only running totals. **An amount can be off by twice the limit, and
light rain can decode to none.** To measure that for the chosen periods, give both original inputs:

    rainpack amounts tmp/packed.txt --rain example/rain.txt --snow example/snow.txt

It then prints only this:

    rain: worst error 0.145000 mm, wet 10, lost 1
    snow: worst error 0.106250 mm, wet 7, lost 1
    total: worst error 0.145000 mm, wet 14, lost 0

Errors are rounded up. `wet` counts the exact amounts of 0.1 mm or more, and `lost` those of them
that would print as 0. With `--places`, it measures the rounded amounts, to show what the shorter
numbers cost. The worst error still has six places.

### Damaged files

The whole file is checked before anything is printed. Blank lines, comments and CR LF are treated as
in the inputs. The file is refused at its first wrong line, or its last if it ends early, when:
- its layout, bits, shape or order of hours is one that packing couldn't write;
- it has fewer or more hours than its `hours` line says, whichever hours are asked for;
- its last line has no newline;
- a step isn't a power of two from 2^-20 to 2^21, or is less than the one before;
- an integer doesn't fit the file's bits, or decodes to over 4,000,000 mm;
- a total isn't rain plus snow, or decoded rain or snow decreases.

So a file that's cut short at any byte is refused. Older files, which have no `hours` line, are read
too, but **an older file that's cut just after a whole hour reads as a shorter forecast.** To catch
that, give the last hour that you expect as `--to`.

**There's no checksum,** so a change to a packed file that keeps every rule above isn't noticed.

## Exit codes

| Code | Meaning |
|-|-|
| 0 | The command succeeded. |
| 1 | Packing's budget can't meet the limit. |
| 2 | An option, an input or a packed file was refused. |
| 3 | The packed file couldn't be saved, or the report or the amounts couldn't be printed. |

Both commands refuse an option that's given twice, in either spelling and even with the same value.
`--out` is refused if it leads, by any name, to an input or to the file that standard output goes
to, as in `--out p >> p`.

## Time and memory

Packing a forecast of 1069 x 949 cells for 66 hours takes about 22 seconds on four cores, and
1.9 GB. Listing every hour of it takes 6 to 14 seconds, depending on how long the decimals are, and
0.7 GB. Measuring the accuracy takes about 9 seconds and 2.2 GB.

Packing's time grows about in proportion to the hours, and ten years at one location take 1 to 15
seconds.

## What's proved

`stet prove` checks these proofs, which assume that Stet's standard library keeps its own claims.

### The four promises

These hold for any forecast that the command has read, at every budget.

1. Decoded rain and snow never decrease, so neither does their sum (src/promises.stet).
2. If no rain fell in an hour, none is decoded, and the same goes for snow (src/promises.stet).
3. In the packed text, each total's integer is the rain's plus the snow's (src/layout.stet).
4. Nothing is saved unless every integer fits the budget, and rain, snow and total are each within
   the limit. The command refuses a budget, and exits with 1, just when no integers could do that
   and keep the first three promises, in that many bits or fewer (src/packing.stet and
   src/pack_command.stet). That's on the steps that rainpack chooses, and **other steps can do
   better,** as [NOTES.md](NOTES.md) shows.

### More about packing

**It's as close as its steps allow** (src/packing.stet). Each hour's step is the finest power of
two, from 2^-20 mm up, at which the largest integer reaches that hour's wettest total, and it's a
multiple of the step before. Each location has the least worst error that those steps and the
promises allow. No other number of bits within the budget has a smaller worst error on its own
steps, and a tie goes to the most bits. So a larger budget never refuses a limit that a smaller one
meets. Choosing the integers always ends, and never overflows or panics.

**A refusal names the least error** that can be reached under those rules, and a row and column that
have it in the best packing. The error is rounded up to six places, and works as `--max-error`.

**Unless it refuses, it goes on to save the grids** at `--out`, which it has already checked isn't
one of the inputs. It saves nothing if it finds that standard output goes there. With valid options,
it only exits with 0 if the grids were saved (src/pack_command.stet).

**The text holds the integers that were chosen** (src/layout.stet and src/output.stet). It has the
header, and each hour's number, exact step and three grids, in order, and nothing else. Each word of
a grid reads back as the integer for its row and column.

**The forecast that gets packed is sound** (src/grids.stet and src/forecast.stet). Its hours
increase, every grid has the same number of cells and no total decreases. The rain comes from the
first file and the snow from the second. A number that's in range, with at most six places, is
converted exactly (src/depths.stet).

### Amounts

These hold for any packed file that's accepted.

**Amounts add up** (src/reading_rules.stet and src/periods.stet). An amount is the decoded total at
its period's end less that at its beginning. Rounded or not, it's never negative, and rain plus snow
equals total. However a span is split into periods, their amounts add up exactly to the span's.

**Rounding moves them only a little.** The totals of rain and of snow are first rounded to the
nearest, with a half going up. At N places, that moves an amount of rain or snow by less than one
unit of the Nth place, and their total by less than two. An amount of 0 stays 0.

**The periods are the ones that were asked for,** given the list of the file's hours. A valid
`--from` and `--to` are only refused if `--every` needs an hour that's missing. A period's text has
the three grids, and each word is the exact decimal of its cell's amount, with at most N places if
it was rounded to N (src/listing.stet).

**No amounts are printed until the file has been accepted,** or if anything is refused, and no file
is written (src/amounts_command.stet). If a number of hours was read from the header, the file is
only accepted with just that many (src/unpacking.stet). Packing never chooses a step above 2^21, or
an integer that decodes to over 4,000,000 mm.

## What's only tested

`stet test --scripts` runs the tests. They check these jobs, which aren't proved:
- Parsing the options, and refusing one that's repeated.
- Reading the inputs: accepting every valid file, putting its numbers in the right cells, and
  refusing a bad number, a total that decreases, or hours or shapes that don't match.
- Finding that standard output goes to `--out`.
- Getting the text onto the disk, and leaving no partial file at `--out` after a crash.
- Reading a packed file: accepting every one that packing writes, getting its `hours` line, hours,
  steps and integers right, and refusing every cut and each kind of damage at the right line. That
  `amounts` gives 0 for a dry period depends on this.
- Printing every period, in order, under the right heading, with `--places` applied to each and no
  trailing zeros.
- Packing in a time that grows about in proportion to the hours.
- Decoding exactly in 64-bit floats.
- Working out the figures in packing's report and in the accuracy lines, and wording the messages.

Reading, writing the text and reporting aren't proved to end, and their overflows and indexes are
checked at run time.

Scripts check the built program from outside. test/budgets.py works out the steps, the rules,
every figure of the report, and the amounts and their accuracy again in exact fractions, at each
budget from 1 to 32 bits. test/storm.py checks a larger file and its amounts in floats, and
slow/full_size.sh does that at full size. test/redirects.py pairs names for `--out` with places for
standard output, and test/history.py times long histories. The search is also tested against trying
every rounding.
