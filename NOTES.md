# Notes

## Open questions about the spec
- **Which scales may be used?** The spec only says "nested". Here each hour's step is a power of two
  of a millimetre: the finest at which that hour's wettest total fits in the bits. "The budget can't
  meet the limit" means that no rounding on those steps can, with that many bits or fewer. Other
  steps can do much better, so a refusal's "least possible" is only the least on these:
  - A coarser step in one hour can leave room to round up. With 8 bits, take 7.9 mm that then stays
    dry, and 604 mm elsewhere in the next hour. The least error is 3.9 mm, where steps of 1/16 and 4
    would give 0.1 mm. Finding such steps takes a search over all the hours and locations at once.
  - A finer step can fall just short of the wettest total. With 8 bits, 255.3 mm beside 11 mm gives
    1 mm, where a step of 1 would give 0.3 mm.
  - Steps that aren't powers of two could nearly halve the error, and took a quarter off on typical
    made-up grids. But decoding would no longer be exact in floats.
- **What does the error limit measure?** Here it's the largest difference, in millimetres, between a
  decoded and an exact running total, for rain, snow and total precipitation alike. An hour's own
  amount is the difference of two totals, so it can be off by twice the limit. An early hour can be
  as far off as the last, however fine its own step is: with 8 bits, 0.9 mm that barely grows
  decodes to none if 300 mm falls elsewhere later. The alternative is a limit for each hour.
- **Is an hour dry for rain and snow separately?** Here it is: an hour with rain and no snow decodes
  to no snow. That's the stricter reading.
- **Which file format?** The spec names none, so the grids are plain text, and not GRIB or NetCDF.
- **Should an input have to end with a newline?** Here it needn't, since files made by hand or by a
  script often don't. So a file that's cut inside its very last number, as from 6.03 to 6, is packed
  without warning unless that makes the total decrease. Requiring the newline would catch that.

## Rules that must always hold
1. Subtracting one hour from the next never gives negative rain, snow or total precipitation.
2. A dry hour stays exactly dry, and so does a place where nothing has fallen yet.
3. Rain plus snow equals total precipitation in every cell.
4. Every integer fits in the bit budget, and decodes to within the error limit of the exact total.
5. If the budget can't meet the limit, the command says so and writes nothing.
6. It doesn't refuse a budget that could have met the limit on its scales, and the least error that
   it names can be reached. A larger budget never refuses a limit that a smaller one meets.
7. The steps are nested powers of two, each the finest that fits its hour in the file's bits.

## Other rules
- Each location gets the least worst error that it can have, so the limit only decides whether the
  grids are written, and never changes them. The mean error is kept low, but may not be the least.
- The budget is 1 to 32 bits for each integer. The finest step is 2^-20 mm.
- The error limit is 0 to 2,000,000 mm, with at most six decimal places. An error equal to it is
  allowed. Errors are shown rounded up, so the least error in a refusal works as a limit.
- Totals count from 0 before the first hour in the file. Hours have to increase, and may skip.
- Input is refused, and never mended, if a total decreases, a value is missing or has too many
  places, or the two files differ in their hours or shape.
- Light rain may decode to none, since only dry hours are protected.
- An existing output file is replaced whole, or left as it was. It can't be one of the inputs,
  a pipe or standard output.
- A run that's killed while saving may leave a hidden file beside the output, which the next save
  removes.
- The report is printed after the grids are saved, so they stay if it can't be printed.
