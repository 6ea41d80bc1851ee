# Notes

## Open questions about the spec
- **Which scales may be used?** The spec only says "nested". Here each hour's step is a power of two
  of a millimetre: the finest at which that hour's wettest total fits in the bits. "The budget can't
  meet the limit" means that no rounding on those steps can. Other steps, or an offset for each
  hour, might get by with a bit less.
- **What does the error limit measure?** Here it's the largest difference, in millimetres, between a
  decoded and an exact running total, for rain, snow and total precipitation alike. An hour's own
  amount is the difference of two totals, so it can be off by twice the limit.
- **Is an hour dry for rain and snow separately?** Here it is: an hour with rain and no snow decodes
  to no snow. That's the stricter reading.
- **Which file format?** The spec names none, so the grids are plain text, and not GRIB or NetCDF.

## Rules that must always hold
1. Subtracting one hour from the next never gives negative rain, snow or total precipitation.
2. A dry hour stays exactly dry, and so does a place where nothing has fallen yet.
3. Rain plus snow equals total precipitation in every cell.
4. Every integer fits in the bit budget, and decodes to within the error limit of the exact total.
5. If the budget can't meet the limit, the command says so and writes nothing.
6. It doesn't refuse a budget that could have met the limit on its scales.
