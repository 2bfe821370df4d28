# Notes

## Open questions about the spec
None. The owner's answers to the earlier ones are marked as settled below.

## Rules that must always hold
1. I never see a negative amount, and no amount was clipped to zero to spare me one.
2. The nitrogen in my water and bacteria is what I started with, plus food and fresh water, minus
   what I drained or removed.
3. If that's ever off by more than my tolerance, the run stops there and tells me the time and the
   residual. It doesn't stop for less.
4. The curves follow my rate constants, however fast one change is beside another.
5. Each entry happens exactly once at each time that I gave, unless its condition fails, it's a dose
   that isn't needed, or the tank is ready by then.
6. A mistake in my file is pointed out, and never guessed at.
7. A conditional entry happens only when its reading calls for it, and I'm told "ready" exactly when
   N tests running have first passed.
8. A dose never lowers ammonia, and all that it adds is in the balance.
9. No level that the run reaches is above its highest, before rounding.
10. A removal leaves nitrite, nitrate and the bacteria just as they were. The balance counts just the
    ammonia that it really took.
11. A run that finishes warns me that it's sensitive exactly when its plan is.
12. A level that equals a limit is neither above it nor below it, and needs no dose to reach it.

## Other rules that a user would notice
- Settled: bacterial mass is the milligrams of nitrogen that the bacteria hold, so that it enters
  the balance as it stands. Dry mass is roughly eight times as much.
- Settled: a water change removes no bacteria. They live on the filter and the gravel.
- Settled: food turns into ammonia at once, and a feeding is given as the nitrogen that it adds.
- Settled: bacteria die only if the user gives a decay rate. Their nitrogen then returns as ammonia.
- Settled: the tolerance is absolute, in milligrams of nitrogen, like the residual. So rounding
  alone can end a very long run: the example, left for 20 years, uses up its 1e-6 mg.
- Settled: a run's total work has no limit, apart from the stall rule below. A plan with absurd
  amounts or rates, such as 1e307 mg of NOB, can run for minutes or more.
- Settled: `remove 20` takes only 5 mg if that's all the ammonia there is, and the balance and the
  summary count 5. It's still one removal, with a row labeled `remove 20`, even if it finds nothing.
  The unused 15 don't wait for later ammonia.
- There's always a row at the start and at the end, even if `report_every` doesn't divide `duration`.
- A row shows the water before any entry at the same moment, and every condition at that moment
  reads that same water. The entries then happen in the order of their lines.
- A dose is skipped if the ammonia equals its level or is above it, or if it would add too little
  for a float to hold. So a second dose to the same level at the same moment never counts, unless a
  water change or a removal between them has lowered the ammonia.
- The test that makes the tank ready ends the run with one row, even if a report was due then too.
- A `ready` line that has fewer than N times isn't a mistake. Its verdict is "not ready".
- N is written in digits alone, so `2.0` and `+2` are mistakes.
- `feed 0`, `remove 0` and `change 0%` count in the summary. A dose counts there as a dose, and not
  as a feeding. A removal doesn't lower the totals for food, doses or drained water.
- The balance's `- removed` line and the summary's `removals` line appear exactly when the plan has a
  `remove` line, even one that never happens.
- In the summary and the verdict, a number within 1e-9 of halfway is rounded up: 2.675 is 2.68. That
  holds for a total of however many entries. Rows and the closing balance have no such margin.
- An entry at the very end still happens, and counts in the closing balance. Later ones never happen,
  and aren't a mistake, so a run can be shortened without editing its schedule.
- Times are rounded down to the microsecond. `m` is minutes, and `y` is 365 days.
- An unknown or repeated setting is a mistake. Only the first mistake in the file is reported, and a
  missing setting only if there's no other.
- An amount, a rate or a share that isn't 0, but would round to it, such as 1e-400 or 1e-323%, is a
  mistake.
- Lines end in LF or CR LF. A carriage return in the middle of one is a mistake.
- A run that aborts keeps the rows that it has printed, and has no closing balance, verdict or
  summary. CSV never has them.
- Concentrations below 0.001 mg/L are held to `accuracy` times that level, and not times their own.
  For ammonia and nitrite, that level is their bacteria's half-saturation if it's lower.
- If a population falls below 1e-290 mg, floats can't say whether or when it regrows. The run goes
  on, and ends with a warning on standard error and exit code 0, with `--summary` too.
- The warning for a sensitive plan comes last, after any for a lost population. A run whose output
  couldn't be written hasn't finished, so it doesn't get one.
- A peak inside a step can be missed by 0.01% of it, or by 1e-7 mg/L if that's more. If the numbers
  are too extreme to find it, `--summary` exits with 4, even where the table would finish.
- A run that needs ten million steps for one second in the tank has stalled, and exits with 4.
