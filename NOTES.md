# Notes

## Rules that must always hold
1. I never see a negative amount, and no amount was clipped to zero to spare me one.
2. The nitrogen in my water and bacteria is what I started with, plus food, doses and fresh water,
   minus what I drained and what removals really took.
3. If that's ever off by more than my tolerance, the run stops there and tells me the time and the
   residual. It doesn't stop for less.
4. The curves follow my rate constants, however fast one change is beside another.
5. Each entry comes up exactly once at each time that I gave, unless the tank is ready by then. A
   feeding, a removal or a water change then happens exactly when its condition, if any, is true.
6. A dose is skipped exactly when its condition fails, the ammonia equals its level or is above it,
   or it would add too little for a float to hold. So it never lowers ammonia, and a second dose to
   the same level at one moment counts only if an entry between them has lowered the ammonia.
7. A removal leaves nitrite, nitrate and the bacteria just as they were.
8. A level that equals a limit is neither above it nor below it.
9. I'm told "ready" exactly when N tests running have first passed.
10. No level that the run reaches is above its highest, before rounding.
11. A run that finishes warns me that it's sensitive exactly when its plan is.
12. A mistake in my file is pointed out, and never guessed at.

## Other rules that a user would notice

### Reading a plan
- Lines end in LF or CR LF. A carriage return in the middle of one is a mistake.
- An unknown or repeated setting is a mistake. Only the first mistake in the file is reported, and a
  missing setting only if there's no other.
- An amount, a rate or a share that isn't 0, but would round to it, such as 1e-400 or 1e-323%, is a
  mistake.
- Times are rounded down to the microsecond. `m` is minutes, and `y` is 365 days.
- The N of `ready after N` is written in digits alone, so `2.0` and `+2` are mistakes.
- A `ready` line that has fewer than N times isn't a mistake. Its verdict is "not ready".

### The run
- Entries at one moment happen in the order of their lines.
- An entry at the very end still happens, and counts in the closing balance. Later ones never happen,
  and aren't a mistake, so a run can be shortened without editing its schedule.
- A water change removes no bacteria. They live on the filter and the gravel.
- Concentrations below 0.001 mg/L are held to `accuracy` times that level, and not times their own.
  For ammonia and nitrite, that level is their bacteria's half-saturation if it's lower.

### Rows and the summary
- There's always a row at the start and at the end, even if `report_every` doesn't divide `duration`.
  A report that's due just when the tank is ready adds no second row.
- A report's row shows the water before any entry at the same moment.
- `feed 0`, `remove 0` and `change 0%` count in the summary. A dose counts there as a dose, and not
  as a feeding.
- In the summary and the verdict, a number within 1e-9 of halfway is rounded up: 2.675 is 2.68. That
  holds for a total of however many entries. Rows and the closing balance have no such margin.
- A peak inside a step can be missed by 1e-7 mg/L, where that's more than README.md's 0.01%. If the
  numbers are too extreme to find it, `--summary` exits with 4, even where the table would finish.

### Aborts and warnings
- A run that aborts keeps the rows that it has printed, and has no closing balance, verdict or
  summary. CSV never has them.
- Rounding alone can abort a very long run: examples/fishless.plan, left for 20 years, uses up its
  tolerance of 1e-6 mg.
- A run that needs ten million steps for one second in the tank has stalled, and exits with 4. Its
  work has no other limit, so absurd amounts or rates, such as 1e307 mg of NOB, can take minutes or
  more.
- If a population falls below 1e-290 mg, floats can't say whether or when it regrows. The run goes
  on, and ends with a warning on standard error and exit code 0, with `--summary` too.
- The warning for a sensitive plan comes after any for a lost population. A run whose output
  couldn't be written hasn't finished, so it can get only the one for a lost population.
