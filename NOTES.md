# Notes

## Open questions
1. **Are the density factors right?** SPEC.md gives none. Those in src/refrigerants.stet are the
   liquids' specific gravities at 25 °C, rounded down to two places. They were written without a
   reference at hand, so check them against the suppliers' data sheets before filling a cylinder.
2. **May a dense refrigerant weigh more than 80% of the water capacity?** SPEC.md opens with "never
   more than eighty percent of their water capacity by weight", and later scales that by the density
   factor. The logger follows the later formula, so R-22, at 1.19, may reach 95.2% of the water
   capacity's weight, which is 80% of the volume. If the first wording is meant, cap factors at 1.
3. **What do the controller and the scale really say?** SPEC.md gives neither protocol. README.md
   has the ones that were assumed, and they haven't met real hardware.
4. **What's the net weight of a cylinder that starts partly full?** The limit is applied to all that
   it holds. The job total adds up only what this job put in. The record shows both.
5. **Can an emptied cylinder take another refrigerant?** SPEC.md says "never", so nothing releases
   one.

## Rules that must always hold
1. A cylinder is never allowed more than 80% of its water capacity times the refrigerant's density
   factor, rounded down to whole grams.
2. The next cylinder's inlet never opens until the previous one has reported closed.
3. The job total is the sum of the cylinders' net weights.
4. No cylinder is ever assigned two refrigerants, in one job or across jobs.
5. The inlet is never left open unwatched. However a fill ends, the logger tells the valve to close,
   and raises the alarm if it doesn't.
