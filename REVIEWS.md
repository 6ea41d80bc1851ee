# Reviews

## 2027-01-07, at e70068b

**No bug found.**

### What was tried
- 12,500 small random forecasts at 1 to 32 bits, with ties, dry spells, hour 0, skipped hours and
  totals up to 1,000,000 mm, against a separate model in exact fractions. The reports' tables
  matched, and so did 62,700 runs of `amounts` with random options, `--places` and accuracy included.
- 62,700 cut or altered packed files. Each was accepted, or refused at the right line, as README.md
  says.
- Odd text and options: decimal commas, exponents, `-0`, CR LF, a byte-order mark, headings inside
  comments, the largest hour, names in Latin-1, a packed file twice over, and output fed back in.
- Links from `--out` to an input and elsewhere, pipes, two saves at once, a kill or a size limit
  during a save, a packed file replaced or cut while it's read, and a full or closed standard output.
  No input was harmed, and `--out` was always whole.
- 1069 x 949 cells for 66 hours. Packing took 17 to 29 s and 1.9 GB at 1, 8, 16 and 32 bits, listing
  5 s, and accuracy 9 s. Very long histories cost far more for each cell: 30 years of hours at four
  locations took 9 s at 8 bits, and 45 s at 32.

### For the owner to decide
Each of these was seen, exits with 0 and gives no warning.
1. **`--places` can reverse which cell is wetter.** Give rain and snow both `0.049 0.051` in hour 1
   and `0.051 0.149` in hour 2, in 16 bits. The second hour's totals are 0.004 and 0.196 mm, and
   `--places 1` prints them as `0.2 0`. That's within the ticket's two units, and is the price of
   amounts that add up. It bears on the open question in NOTES.md.
2. **A file that's cut short can read as less rain.** Both cases are documented and were settled.
   Cut after line 25, the example's packed file has 4.875 mm at row 1, column 3 with `--every 24`, in
   place of 9.75, and only the heading's last hour shows it. An input whose last `6.03` is cut to
   `6` is packed as 6.
3. **Damage that keeps the rules isn't noticed,** since there's no checksum. Changing the example's
   `hour 3 step 0.25` to `step 0.5` puts 0.5 mm of snow in a dry hour at row 1, column 1.
4. **What hour 0 holds counts in the first period.** With 50 mm at hour 0 and 51 mm at hour 6,
   `--every 6` prints 51, `from start to hour 6`. It takes `--from 0` to get 1.
5. **Only the last of a repeated option is checked.** `--places 9 --places 2` is accepted, and
   `--out a --out b` writes only b.
6. **`--out p > p` loses the report,** though the grids are saved. NOTES.md says that the output
   can't be standard output, and `--out /dev/stdout` is refused, but the file's own name isn't.

### What's called proved
These five slips, made together in a scratch copy, left every claim proved. The committed program has
none of them, but README.md could be read as saying that the proofs rule them out.
- Ignoring `--places` in every period but the first.
- Reading an invalid number in an input as 0.
- Pairing rain of 2 x 3 cells with snow of 3 x 2.
- Choosing periods as if the file's hours were 1, 2, 3 and so on.
- Rounding down, and not to the nearest step, in the report's independent rounding.

## 2027-01-07, at e9a0667

**No bug found.** This review looked where the one above didn't. It left out what's called proved,
as its issue asked.

### What was tried
- Time, on over 2,000 one-year histories of one location, with rain and snow in turn, by day and
  night or at random, in gauge readings of 0.1 to 2 mm. The slowest took 2.7 s, and led to the
  item for the owner below.
- Simulated weather with seasons: 30 years at one station took 4 to 21 s at 16 and 32 bits, and 10
  years at 16 stations under 2 s. `amounts` read 262,800 hours in 0.3 s, with `--running` too.
- Grids of 1 x 1,000,000 and 1,000,000 x 1, and 1,104 hours of 60 x 60 in multiples of 1/64 mm. Each
  run took under a second.
- README.md's "about three quarters of the last hour's step", on storms of 100 x 100 cells for 66
  and 360 hours. From 1 to 16 bits, the worst error was 0.64 to 0.77 of that step.
- Options before the files, `-b8`, `--out=`, `--`, files named `-r`, `help` and `amounts`, one file
  as both inputs, inputs from pipes, and the largest `--every`.
- `--out` as a hard link to an input, a folder, `rain/`, `dir/../rain`, a name of 255 bytes, and a
  private file, which stayed private. No input was harmed.
- Inputs in UTF-16, with bare CRs or with no-break spaces, which are refused, and with form feeds or
  `hour1`, which are packed. A missing-value marker of 9999 is in range, so it's packed as rain.

### For the owner to decide
1. **Packing time can grow with the square of the hours.** These ten years at one location take
   175 s, and the same totals without the `.3` and `.7` take 1 s:

       seq 87600 | awk '{ print "hour", $1; print int($1 / 2) ".3" }' > rain
       seq 87600 | awk '{ print "hour", $1; print int(($1 + 1) / 2) ".7" }' > snow
       tmp/main rain snow --bits 32 --max-error 1 --out packed

   The pattern takes 2.7 s for one year, 10 s for two and 36 s for four. It needn't be regular:
   30 years of showers in 0.5 mm readings, from the same 0.3 and 0.7, with each wet hour rain or
   snow at random, took 156 s at 32 bits and 5 s at 16. It isn't counted as a bug, since it took a
   decade or more of made-up weather to reach minutes, and a forecast is far shorter. But nothing
   limits the hours, so it matters if long station records are to be packed.
