# Reviews

## 2027-01-07, at e70068b

**No bug found.**

### What was tried
- 12,500 small random forecasts at 1 to 32 bits, with ties, dry spells, hour 0, skipped hours and
  totals up to 1,000,000 mm, against a separate model in exact fractions. The reports' tables
  matched, and so did 62,700 runs of `amounts` with random options, `--places` and accuracy included.
- 62,700 cut or altered packed files. Each was accepted, or refused at the right line, as README.md
  says.
- Odd text and options: decimal commas, exponents, `-0`, CR LF, a byte-order mark, headings inside
  comments, the largest hour, names in Latin-1, a packed file twice over, and output fed back in.
- Links from `--out` to an input and elsewhere, pipes, two saves at once, a kill or a size limit
  during a save, a packed file replaced or cut while it's read, and a full or closed standard output.
  No input was harmed, and `--out` was always whole.
- 1069 x 949 cells for 66 hours. Packing took 17 to 29 s and 1.9 GB at 1, 8, 16 and 32 bits, listing
  5 s, and accuracy 9 s. Very long histories cost far more for each cell: 30 years of hours at four
  locations took 9 s at 8 bits, and 45 s at 32.

### For the owner to decide
Each of these was seen, exits with 0 and gives no warning.
1. **`--places` can reverse which cell is wetter.** Give rain and snow both `0.049 0.051` in hour 1
   and `0.051 0.149` in hour 2, in 16 bits. The second hour's totals are 0.004 and 0.196 mm, and
   `--places 1` prints them as `0.2 0`. That's within the ticket's two units, and is the price of
   amounts that add up. It bears on the open question in NOTES.md.
2. **A file that's cut short can read as less rain.** Both cases are documented and were settled.
   Cut after line 25, the example's packed file has 4.875 mm at row 1, column 3 with `--every 24`, in
   place of 9.75, and only the heading's last hour shows it. An input whose last `6.03` is cut to
   `6` is packed as 6.
3. **Damage that keeps the rules isn't noticed,** since there's no checksum. Changing the example's
   `hour 3 step 0.25` to `step 0.5` puts 0.5 mm of snow in a dry hour at row 1, column 1.
4. **What hour 0 holds counts in the first period.** With 50 mm at hour 0 and 51 mm at hour 6,
   `--every 6` prints 51, `from start to hour 6`. It takes `--from 0` to get 1.
5. **Only the last of a repeated option is checked.** `--places 9 --places 2` is accepted, and
   `--out a --out b` writes only b.
6. **`--out p > p` loses the report,** though the grids are saved. NOTES.md says that the output
   can't be standard output, and `--out /dev/stdout` is refused, but the file's own name isn't.

### What's called proved
These five slips, made together in a scratch copy, left every claim proved. The committed program has
none of them, but README.md could be read as saying that the proofs rule them out.
- Ignoring `--places` in every period but the first.
- Reading an invalid number in an input as 0.
- Pairing rain of 2 x 3 cells with snow of 3 x 2.
- Choosing periods as if the file's hours were 1, 2, 3 and so on.
- Rounding down, and not to the nearest step, in the report's independent rounding.
