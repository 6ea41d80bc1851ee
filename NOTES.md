# Notes

## Open questions about the spec
None.

## Rules that must always hold
1. No amount is negative, and rain plus snow equals total in every cell. That holds for a user who
   decodes a packed file and subtracts its hours, and for what `amounts` prints from any file, with
   `--places` too.
2. `amounts` accepts every file that packing writes, and reads it back exactly as packed. What was
   dry stays exactly dry in both, with `--places` too: an hour, a longer period, or a place where
   nothing has fallen yet.
3. Every integer fits in the bit budget, and decodes to within the error limit of the exact total.
4. If the budget can't meet the limit, the command says so. That run, like any other that's refused,
   writes nothing and leaves every file as it was.
5. The steps are nested powers of two, each the finest that fits its hour in the file's bits. Each
   location gets the least worst error that it can have on them.
6. Packing doesn't refuse a budget that could have met the limit on those steps, and the least error
   that it names can be reached. A larger budget never refuses a limit that a smaller one meets.
7. However a span is split into periods, their amounts add up exactly to the span's, at the same
   `--places` too.
8. With `--places N`, a printed amount has at most N decimal places, and differs from the one that's
   printed without it by less than two units of the Nth place.
9. A newly packed file is refused if it's cut short at any byte.

## Other rules
### The command line
- A first argument of `amounts` always means that command. To pack a file of that name, write
  `./amounts`.
- A repeated flag, as in `--running --running`, is refused like any other option. `--help` prints
  the help whatever is repeated. If a command has another bad option too, that may be the one named.
- A refusal or a bad option prints nothing on standard output.

### Packing
- Steps other than rule 5's can do much better than a refusal's "least possible". With 8 bits,
  7.9 mm that then stays dry is 3.9 mm off if 604 mm falls elsewhere in the next hour.
- The error limit is 0 to 2,000,000 mm, with at most six decimal places. An error equal to it is
  allowed, and an early hour can be as far off as the last.
- The limit only decides whether the grids are written, and never changes them.
- The mean error is kept low, but may not be the least. The report's errors are rounded up.
- An existing output file is replaced whole, or left as it was. It can't be a pipe. `--out p > p` is
  refused, but the shell has emptied p by then.
- A run that's killed while saving may leave a hidden file beside the output, which the next save
  removes.
- The report is printed after the grids are saved, so they stay if it can't be printed.

### Reading amounts back
- `--from` has to be before `--to`.
- The start is before a file's hour 0, so `from start to hour 0` is a period.
- If the file lacks several hours that are needed, the first is named.
- Amounts have no exponent, trailing zeros or bare point, with or without `--places`.
- The running totals that `--places` rounds count from the start, whatever `--from` is.
- `--rain` and `--snow` are checked as for packing, and need the packed file's hours and shape.
- The packed file is checked first, then the hours asked for, and then any inputs.
- Line numbers count blank lines and comments, and a last line of either kind needs its newline too.
  An empty file is refused at line 1. A byte-order mark is skipped, as in the inputs.
- Spacing or spelling that packing couldn't write is refused, though the inputs allow it: an indent,
  a tab, two spaces, `007`, or a step of `0.50`.
- A packed file's steps needn't be the finest for its integers.
- A pipe that's closed early, as by `head`, counts as failing to print, and exits with 3.
