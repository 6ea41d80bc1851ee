# Notes

## Open questions about the spec
None.

## Rules that must always hold
1. Subtracting one hour from the next never gives negative rain, snow or total precipitation.
2. A dry hour stays exactly dry, and so does a place where nothing has fallen yet.
3. Rain plus snow equals total precipitation in every cell.
4. Every integer fits in the bit budget, and decodes to within the error limit of the exact total.
5. If the budget can't meet the limit, the command says so and writes nothing.
6. It doesn't refuse a budget that could have met the limit on its scales, and the least error that
   it names can be reached. A larger budget never refuses a limit that a smaller one meets.
7. The steps are nested powers of two, each the finest that fits its hour in the file's bits.
8. `amounts` accepts every file that packing writes, and reads it back exactly as packed. A dry
   period gives 0, with `--places` too.
9. Whatever file it's given, no printed amount is negative, and rain plus snow equals total in every
   cell, with `--places` too.
10. However a span is split into periods, their amounts add up exactly to the span's, at the same
    `--places` too.
11. With `--places N`, no printed amount has more than N decimal places.
12. Each differs from the amount printed without `--places` by less than two units of the Nth place.
13. A newly packed file is refused if it's cut short at any byte.
14. A run that's refused leaves every file as it was.
15. Each location gets the least worst error that it can have on rule 7's steps.

## Other rules
### Options
- A flag can't be repeated either, so `--running --running` is refused. `--help` still prints the
  help, whatever is repeated. If a command has another bad option too, that may be the one named.

### Packing
- A refusal's "least possible" is the least on rule 7's steps. Other steps can do much better: with
  8 bits, 7.9 mm that then stays dry is 3.9 mm off if 604 mm falls elsewhere in the next hour.
- There's one error limit, on the running totals of rain, snow and total alike. So an amount between
  two hours can be off by twice the limit, and an early hour can be as far off as the last.
- An hour is dry for rain and snow separately: one with rain and no snow decodes to no snow.
- By rule 15, the limit only decides whether the grids are written, and never changes them. The mean
  error is kept low, but may not be the least.
- The budget is 1 to 32 bits for each integer. The finest step is 2^-20 mm.
- The error limit is 0 to 2,000,000 mm, with at most six decimal places. An error equal to it is
  allowed. Errors are shown rounded up, so the least error in a refusal works as a limit.
- Totals count from 0 before the first hour in the file. Hours have to increase, and may skip.
- Input is refused, and never mended, if a total decreases, a value is missing or has too many
  places, or the two files differ in their hours or shape.
- Light rain may decode to none, since only dry hours are protected.
- An existing output file is replaced whole, or left as it was. It can't be one of the inputs,
  a pipe or standard output. `--out p > p` is refused, but the shell has emptied p by then.
- A run that's killed while saving may leave a hidden file beside the output, which the next save
  removes.
- The report is printed after the grids are saved, so they stay if it can't be printed.

### Reading amounts back
- A first argument of `amounts` always means that command, which writes no file. To pack a file of
  that name, write `./amounts`.
- `--from` and `--to` are hours in the file, the first before the second. They default to the start,
  when all totals are 0, and the last hour. `--from 0` is the start if the file has no hour 0.
- A period ends at each later hour up to `--to`. With `--every N`, they end each N hours after
  `--from`, and at `--to`. With `--running`, they all begin at `--from`.
- The start is before a file's hour 0, so `from start to hour 0` is a period. `--every 6` counts the
  start as hour 0, so its first period is `from start to hour 6`, and includes what hour 0 holds.
- A needed hour that the file lacks is refused, and the first such is named. None is interpolated.
- Amounts have no exponent, trailing zeros or bare point, and are exact unless `--places` is given.
- `--places` takes 0 to 6. It rounds the running totals of rain and of snow, with a half going up,
  and every amount comes from those. They count from the start, whatever `--from` is.
- With both `--rain` and `--snow`, it prints only each field's worst error, and its wet and lost
  amounts. The inputs are checked as for packing, and need the packed file's hours and shape.
- With `--places`, the error and the lost amounts are those of what would be printed. What's wet
  still depends only on the inputs, and the error still has six places.
- The whole packed file is checked first, then the hours asked for, and then any inputs. A damaged
  file is refused at its first wrong line, or its last if it ends early.
- Line numbers count blank lines and comments, and a last line of either kind needs its newline too.
  An empty file is refused at line 1. A byte-order mark is skipped, as in the inputs.
- Spacing or spelling that packing couldn't write is refused, though the inputs allow it: an indent,
  a tab, two spaces, `007`, or a step of `0.50`.
- A packed file's steps needn't be the finest for its integers.
- A refusal or a bad option exits with 2, with nothing on standard output. Failing to print, as when
  `head` closes the pipe, exits with 3.
