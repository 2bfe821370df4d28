# Reviews

## 2027-01-06, at 526b81c (after removals)

**I found no bug that would hurt a user.**

### What I tried
- 2,300 random plans, mild and stiff, with every kind of entry, conditions and removals that are too
  large, against a solver written for this review (Radau IIA). The rows that appear, the day that a
  run ends, and the summary's counts, totals and highest levels all agreed. For levels, see 2 below.
- 1,600 more, scaled up so that rounding couldn't hide an error in the highest levels. Only one
  differed by over 0.1%, and there my solver had missed the peak.
- 1,500 plans of up to three years, at accuracies from 1e-10 to 0.01 and half-saturations down to
  1e-15. None aborted. The slowest took 24 s, at 1e-10. A plan of a million lines took 1.2 s.
- Odd amounts, times and conditions, several entries at one moment, overflowing totals, a starved
  population, CR LF, a link, a folder, an empty plan, a plan given twice, the program's own output
  as a plan, and a full or closed output.

### Gaps for the owner to decide
1. **A level that starts exactly on a limit can count as past it.** With `volume = 96`,
   `start.ammonia = 0.2` and `remove 10 at 0d if ammonia > 0.2`, the removal happens, though "equal
   is neither". The water reads 0.20000000000000004. README.md does say that a condition reads every
   digit that CSV shows, but the table shows 0.2000, and a keeper would expect a skip.
2. **A run's error can be well over the "100 times `accuracy`" that README.md gave.** It was in 23 of
   the 2,300 plans, and at worst 2,100 times: nitrite of 0.17048 mg/L, for 0.17012. It changed no
   entry or verdict there. README.md now says so.
3. **A trace is printed with four digits, and none of them may be right.** Take examples/fishless.plan
   without its decay rates and entries, and with `report_every = 1d`. Ammonia on day 56 is 4.474e-32
   mg/L, and 1.159e-31 at `accuracy = 1e-10`. NOTES.md allows this, and README.md now mentions it.
4. **The audit can't see rounding that the tank and the ledger share.** With 100 mg in the water,
   `feed 1e20 at 0d` and `remove 1e20 at 0d` leave 0 mg, with a residual of 0 and exit code 0. It
   takes amounts that no aquarium has.

### Two harmless differences from NOTES.md
- "Exactly halfway is rounded up" holds only where a float is exactly halfway. In the summary, one
  `feed 2.675` totals 2.67, and one `remove 1.005` totals 1.00.
- `change 1e-400%` is read as 0%, where `feed 1e-400` is a mistake.
