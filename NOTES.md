# Notes

## Open questions about the spec
- **What unit is "bacterial mass" in?** It's the milligrams of nitrogen that the bacteria hold, so
  that it enters the balance as it stands. Dry mass is roughly eight times as much.
- **Does a water change remove bacteria?** No. They live on the filter and the gravel.
- **Does food turn into ammonia at once?** Yes, and a feeding is given as the nitrogen that it adds.
- **Do bacteria die?** Only if the user gives a decay rate. Their nitrogen then returns as ammonia.
- **Is the tolerance absolute or relative?** Absolute, in milligrams of nitrogen, like the residual.
  So rounding alone can end a very long run: the example, left for 20 years, uses up its 1e-6 mg.
  A share of the tank's nitrogen would grow with the tank.
- **Should a run have a limit on its total work?** It has none, apart from the stall rule below, so a
  long plan is never refused. Absurd rates, such as 1e200, can take most of a minute to exit with 4.
  Some plans slip past that rule: one day with 1e307 mg of NOB hadn't ended after two minutes.

## Rules that must always hold
1. I never see a negative amount, and no amount was clipped to zero to spare me one.
2. The nitrogen in my water and bacteria is what I started with, plus food and fresh water, minus
   what I drained.
3. If that's ever off by more than my tolerance, the run stops there and tells me the time and the
   residual. It doesn't stop for less.
4. The curves follow my rate constants, however fast one change is beside another.
5. Each feeding and water change happens exactly once, at the time that I gave.
6. A mistake in my file is pointed out, and never guessed at.

## Other rules that a user would notice
- There's always a row at the start and at the end, even if `report_every` doesn't divide `duration`.
- A row shows the water before any feeding or water change at the same moment. Those then happen in
  the order of their lines.
- An entry at the very end still happens, and counts in the closing balance. Later ones never happen,
  and aren't a mistake, so a run can be shortened without editing its schedule.
- Times are rounded down to the microsecond. `m` is minutes, and `y` is 365 days.
- An unknown or repeated setting is a mistake. Only the first mistake in the file is reported, and a
  missing setting only if there's no other.
- An amount or a rate that isn't 0, but would round to it, such as 1e-400, is a mistake.
- Lines end in LF or CR LF. A carriage return in the middle of one is a mistake.
- A run that aborts keeps the rows that it has printed, and has no closing balance. Nor has CSV.
- Concentrations below 0.001 mg/L are held to `accuracy` times that level, and not times their own.
  For ammonia and nitrite, that level is their bacteria's half-saturation if it's lower.
- If a population falls below 1e-290 mg, floats can't say whether or when it regrows. The run goes
  on, and ends with a warning on standard error and exit code 0.
- A run that needs ten million steps for one second in the tank has stalled, and exits with 4.
