# rainpack

Rounds a forecast's running totals of rain and snow to small integers, so that subtracting one hour
from the next never gives negative rain.

Rounding each hour on its own scale can take 0.43 mm of snow to 0.44 in one hour and 0.38 in the
next. rainpack gives the hours nested scales, and rounds each location's whole history at once.

## Running it

    stet build
    tmp/main example/rain.txt example/snow.txt --bits 6 --max-error 0.2 --out tmp/packed.txt

That writes the integer grids, and compares them with independent rounding, in which each field has
its own scale in each hour, and each cell goes to its nearest step:

    Packed 3 grids of 2 x 3 in 6 bits. Errors are in mm.

    field  rounding     worst error  mean error  negative hours  dry hours changed
    rain   together        0.150000    0.038889               0                  0
    rain   independent     0.120000    0.026528               2                  2
    snow   together        0.130000    0.053542               0                  0
    snow   independent     0.120000    0.031320               3                  3
    total  together        0.095000    0.049098               0                  0
    total  independent     0.070000    0.032014               1                  2

    Cells where rain + snow isn't the total: 0 together, 4 independent.

The guarantees cost some accuracy. On a large grid, expect a worst error of about three quarters of
the last hour's step, where independent rounding has half. With `--bits 4`, it writes nothing:

    rainpack: 4 bits can't keep the error within 0.2 mm, so nothing was written. The least possible is 0.430000 mm, at row 1, column 1.

It exits with 0 on success, 1 if the bits can't meet the limit, 2 for bad options or input, and 3 if
the grids or the report couldn't be written. `--out` is a bad option if it leads, by any name, to an
input or to the file that standard output goes to, as in `--out p >> p`. In both commands, so is
an option that's given twice, in either spelling and even with the same value.

A forecast of 1069 x 949 cells for 66 hours takes about 22 seconds on four cores, and 1.9 GB. The
time grows about in proportion to the hours, and ten years at one location take 1 to 15 seconds.

## The files

Each input has a line `hour N` for each forecast hour, and below it a line of running totals for
each row, as in [example/rain.txt](example/rain.txt). Totals are millimetres of water, from 0 to
1,000,000, with at most six decimal places. Blank lines and lines that begin with `#` are skipped.
An input needn't end with a newline, so **a cut inside its last number may not be noticed,** as when
`6.03` becomes `6`.

The output has the lines `bits`, `rows`, `columns` and `hours`, which says how many hours it holds.
Then it has three grids for each hour:

    hour 2 step 0.125
    rain
    0 2 39
    0 7 18
    snow
    4 7 0
    24 0 0
    total
    4 9 39
    24 7 18

`bits` is the budget, unless fewer bits give a smaller worst error, which happens now and then on a
small grid. Then the file and the whole report use those.

To decode, multiply by the hour's step. Steps are powers of two, so decoding, adding and subtracting
are all exact in 64-bit floats.

## Reading amounts back

    rainpack amounts PACKED [--from H] [--to H] [--every N] [--running] [--places N]
                            [--rain FILE --snow FILE]

That prints what fell between hours, in millimetres, as exact decimals. For the file above,
`tmp/main amounts tmp/packed.txt --from 2` has one period. A blank line would come before another.

    from hour 2 to hour 3
    rain
    0 0 4.875
    0 0.875 3.75
    snow
    0 0.125 0
    5 0 0
    total
    0 0.125 4.875
    5 0.875 3.75

- `--from` and `--to` are hours in the file. They default to the start, when all totals are 0, and
  the last hour. `--from 0` is the start too, if the file has no hour 0.
- A period ends at each hour of the file. With `--every N`, they end each N hours after `--from`,
  and at `--to`. If the file lacks one of those hours, it's refused, and never interpolated.
- What hour 0 holds counts in the first period of `--every`, unless `--from 0` is given. With 50 mm
  at hour 0 and 51 mm at hour 6, `--every 6` prints 51, and `--from 0 --every 6` prints 1.
- With `--running`, every period begins at `--from`, which gives running totals.
- With `--places N`, from 0 to 6, amounts have at most N decimal places, and no trailing zeros. At
  two places, a running total of `4.72998046875` prints as `4.73`, and `9.99609375` as `10`.

**Rounded amounts still add up.** `--places` rounds the running totals of rain and of snow, with a
half going up, and takes every amount from those. So rain plus snow equals total, periods add up to
their span, and a dry period gives 0. In return, an amount isn't always the nearest one. At two
places, two hours of 0.125 mm print as `0.13` and `0.12`, and 0.125 mm each of rain and snow has a
total of `0.26`. Rain and snow move by less than one unit of the last place, and their total by less
than two. So **where two cells' amounts are close, the drier can print as the wetter.**

Packing's limit and report cover only running totals. An amount can be off by twice the limit, and
light rain can decode to none. To measure that for the chosen periods, give the original inputs by
`--rain` and `--snow`. It then prints only this:

    rain: worst error 0.145000 mm, wet 10, lost 1
    snow: worst error 0.106250 mm, wet 7, lost 1
    total: worst error 0.145000 mm, wet 14, lost 0

Errors are rounded up. `wet` counts the exact amounts of 0.1 mm or more, and `lost` those of them
that would print as 0. With `--places`, it measures the rounded amounts, to show what the shorter
numbers cost. The worst error still has six places.

The whole file is checked before anything is printed. Blank lines, comments and CR LF are treated as
in the inputs. The file is refused at its first wrong line, or its last if it ends early, when:
- its layout, bits, shape or order of hours is one that packing couldn't write;
- it has fewer or more hours than its `hours` line says, whichever hours are asked for;
- its last line has no newline;
- a step isn't a power of two from 2^-20 to 2^21, or is less than the one before;
- an integer doesn't fit the file's bits, or decodes to over 4,000,000 mm;
- a total isn't rain plus snow, or decoded rain or snow decreases.

So a file that's cut short at any byte is refused. Older files, which have no `hours` line, are read
too, but **an older file that's cut just after a whole hour reads as a shorter forecast.** To catch
that, give the last hour that you expect as `--to`.

**There's no checksum,** so a change to a packed file that keeps every rule above isn't noticed.

It exits with 0 on success, 2 for bad options or a refusal, and 3 if it couldn't print.

At the full size above, listing every hour takes 6 to 14 seconds, depending on how long the decimals
are, and 0.7 GB. Measuring the accuracy takes about 9 seconds and 2.2 GB.

## What's proved, and what isn't

These are proved for any forecast that the command has read, at every budget.

**The integers** (src/promises.stet, and `pack` in src/packing.stet)
- Decoded rain and snow never decrease, so neither does their sum.
- If no rain fell in an hour, none is decoded, and the same goes for snow.
- The rain's integer plus the snow's fits in the file's bits, which are within the budget.
- Rain, snow and their total are each within the error limit. Nothing is saved otherwise.
- Each hour's step is the finest power of two, from 2^-20 mm up, at which the largest integer
  reaches that hour's wettest total. It's a multiple of the step before.
- Each location has the least worst error that those steps and the rules above allow.
- No other number of bits within the budget has a smaller worst error on its own steps, and a tie
  goes to the most bits. So a larger budget never refuses a limit that a smaller one meets.
- Choosing the integers always ends, and never overflows or panics. How long it takes isn't proved.

**A refusal** (`pack`, and src/pack_command.stet)
- The command refuses a budget, and exits with 1, just when no integers could keep the rules above
  within the limit, in that many bits or fewer. It then writes no file. Steps other than the finest
  powers of two can do better (NOTES.md).
- The least error that it names can be reached, and can't be beaten under those rules. The row and
  column that it names have that error in the best packing. The error is shown rounded up to six
  places, and works as `--max-error`.
- If the budget isn't refused, it goes on to save the grids at `--out`, which it has checked isn't
  one of the inputs. With valid options, it only exits with 0 if they were saved.
- It saves nothing if it finds that standard output goes to `--out`. Finding that is only tested.

**The text** (src/layout.stet, and `whole_text` in src/output.stet)
- Split into lines and words, the output has the header, and each hour's number, step and three
  grids, in order, and nothing else. The step's decimal is exact.
- Each word reads back as the integer for its row and column, and the total's is the rain's plus the
  snow's.

**The input** (src/depths.stet, src/grids.stet and src/forecast.stet)
- A number that's in range, with at most six places, is converted exactly.
- In the forecast that gets packed, the hours increase, every grid has the same number of cells and
  no total decreases. The rain comes from the first file and the snow from the second.

**Amounts,** for any packed file that's accepted (src/reading_rules.stet, src/periods.stet,
src/listing.stet and src/amounts_command.stet)
- An amount is the decoded total at its period's end less that at its beginning. For a rounded
  amount, the totals of rain and of snow are first rounded to the nearest, with a half going up.
- Rounded or not, an amount is never negative, and rain plus snow equals total. However a span is
  split into periods, their amounts add up exactly to the span's.
- An amount that's rounded to N places is written with at most N. Rounding moves rain and snow by
  less than one unit of the Nth place, and the total by less than two. An amount of 0 stays 0.
- Given the list of the file's hours, the periods begin and end where the options say. A valid
  `--from` and `--to` are only refused if `--every` needs an hour that's missing.
- A period's text has the three grids, and each word is the exact decimal of its cell's amount.
- No amounts are printed until the file has been accepted, or if anything is refused. No file is
  written.
- If a number of hours was read from the header, the file is only accepted with just that many
  (`read` in src/unpacking.stet). Reading that line, and so refusing every cut, is only tested.
- Packing never chooses a step above 2^21, or an integer that decodes to over 4,000,000 mm.

The proofs assume that Stet's standard library keeps its own claims.

**Only tested**
- Parsing the options, and refusing one that's repeated.
- Reading the inputs: accepting every valid file, putting its numbers in the right cells, and
  refusing a bad number, a total that decreases, or hours or shapes that don't match.
- Getting the text onto the disk, and that a crash leaves no partial file at `--out`.
- Reading a packed file: accepting every one that packing writes, getting its hours, steps and
  integers right, and refusing each kind of damage at the right line. That a dry period gives 0
  depends on this.
- That `amounts` prints every period, in order, under the right heading, and applies `--places` to
  each.
- That packing's time grows about in proportion to the hours.
- Leaving off trailing zeros.
- That decoding is exact in 64-bit floats.
- The figures in packing's report and in the accuracy lines, and the wording of messages.

Reading, writing the text and reporting aren't proved to end, and their overflows and indexes are
checked at run time.

Scripts check the built program from outside. test/budgets.py works out the steps, the rules,
every figure of the report, and the amounts and their accuracy again in exact fractions, at each
budget from 1 to 32 bits. test/storm.py checks a larger file and its amounts in floats, and
slow/full_size.sh does that at full size. test/redirects.py pairs names for `--out` with places for
standard output, and test/history.py times long histories. The search is also tested against trying
every rounding.
