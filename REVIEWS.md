# Reviews

## 2027-01-06, at 526b81c (after removals)

**I found no bug that would hurt a user.**

### What I tried
- 2,300 random plans, mild and stiff, with every kind of entry, conditions and removals that are too
  large, against a solver written for this review (Radau IIA). The rows that appear, the day that a
  run ends, and the summary's counts, totals and highest levels all agreed. For levels, see 2 below.
- 1,600 more, scaled up so that rounding couldn't hide an error in the highest levels. Only one
  differed by over 0.1%, and there my solver had missed the peak.
- 1,500 plans of up to three years, at accuracies from 1e-10 to 0.01 and half-saturations down to
  1e-15. None aborted. The slowest took 24 s, at 1e-10. A plan of a million lines took 1.2 s.
- Odd amounts, times and conditions, several entries at one moment, overflowing totals, a starved
  population, CR LF, a link, a folder, an empty plan, a plan given twice, the program's own output
  as a plan, and a full or closed output.

### Gaps for the owner to decide
1. **A level that starts exactly on a limit can count as past it.** With `volume = 96`,
   `start.ammonia = 0.2` and `remove 10 at 0d if ammonia > 0.2`, the removal happens, though "equal
   is neither". The water reads 0.20000000000000004. README.md does say that a condition reads every
   digit that CSV shows, but the table shows 0.2000, and a keeper would expect a skip.
2. **A run's error can be well over the "100 times `accuracy`" that README.md gave.** It was in 23 of
   the 2,300 plans, and at worst 2,100 times: nitrite of 0.17048 mg/L, for 0.17012. It changed no
   entry or verdict there. README.md now says so.
3. **A trace is printed with four digits, and none of them may be right.** Take examples/fishless.plan
   without its decay rates and entries, and with `report_every = 1d`. Ammonia on day 56 is 4.474e-32
   mg/L, and 1.159e-31 at `accuracy = 1e-10`. NOTES.md allows this, and README.md now mentions it.
4. **The audit can't see rounding that the tank and the ledger share.** With 100 mg in the water,
   `feed 1e20 at 0d` and `remove 1e20 at 0d` leave 0 mg, with a residual of 0 and exit code 0. It
   takes amounts that no aquarium has.

### Two harmless differences from NOTES.md
- "Exactly halfway is rounded up" holds only where a float is exactly halfway. In the summary, one
  `feed 2.675` totals 2.67, and one `remove 1.005` totals 1.00.
- `change 1e-400%` is read as 0%, where `feed 1e-400` is a mistake.

## 2027-01-06, at cf5272c (a second look, at the same code)

**I found one bug.** It takes bacteria that die nearly as fast as they can grow, which the examples'
don't.

### Bug: when the bacteria boom and crash, levels and the verdict are wrong, with no warning

    volume = 100
    duration = 365d
    report_every = 7d
    tolerance = 1e-6
    start.ammonia = 2
    start.aob = 0.38
    start.nob = 0.0018
    aob.max_growth = 2.6
    aob.half_saturation = 0.0064
    aob.yield = 0.058
    aob.decay = 2
    nob.max_growth = 2.4
    nob.half_saturation = 0.1
    nob.yield = 0.1
    nob.decay = 1.6
    dose 4 at 1d every 7d
    change 50% at 7d every 7d

| | Right | The program |
|-|-|-|
| Highest nitrite, from `--summary` | 5.67 | 5.30 |
| Nitrite on day 329 | 0.0087 | 4.5749 |
| Ammonia on day 350 | 4.061 | 0.0046 |
| With `ready after 1 at 350d if ammonia < 0.25` added | not ready by day 365.00 | ready on day 350.00 |

It exits with 0, and standard error is empty. With `report_every = 1d`, the highest nitrite is 5.69.

**Why that's wrong:** README.md says that the highest levels are "right to 0.1% at the default
accuracy", and this one is 6.5% low. Its "thousands of times" `accuracy` doesn't cover these rows,
and the reading on day 350 is nowhere near its limit. The right levels are from a solver written for
this review (RK4 in long doubles), which gives the same seven digits at 20,000, 40,000 and 80,000
steps a day. The program agrees with it at `accuracy = 1e-10`.

**How far it goes:** I ran 2,500 plans of 120 or 365 days, with growth rates from 0.4 to 4 a day and
decay at 5% to 95% of that. In 38, a highest level was over 0.1% from the one at `accuracy = 1e-9`.
Five of those ran for just 120 days. All 38 had a population whose decay was over two thirds of its
`max_growth`.

Such tanks are very sensitive. Above, one part in a million more `start.aob` truly makes the ammonia
on day 350 1.17. In some of the others, `accuracy = 1e-10` is still wrong, and in some my own solver
didn't settle. So the right digits may be out of reach, but nothing tells the keeper not to trust
the ones printed.

### A gap for the owner to decide
**A finer `accuracy` can abort a run that the default finishes.** Take examples/routine.plan without
its `ready` line, and with `duration = 2y`. It ends with a residual of 6.9e-9 mg. At
`accuracy = 1e-10` it aborts on day 613.76, as out of balance. NOTES.md allows rounding to end "a
very long run", of 20 years in its example. But README.md advises a finer `accuracy` as a check, and
doesn't say that it may need a larger `tolerance`.

### What else I tried, and found nothing wrong with
- The ticket's "prints what it prints now": 2,266 plans with no `remove` line, against a build of
  f8a947f. The table, CSV and summary were the same to the byte.
- 3,000 plans in all three styles, which agreed on exit codes, warnings and counts. No row was above
  its highest level, the closing balance added up, and a shorter `report_every` left the summary
  within 0.2%.
- 4,000 plans, half of them very stiff, at the default accuracy and at 1e-9. None aborted or printed
  a negative amount. Four had rows over 1% apart, and one of those is the bug above at faster rates.
  The slowest at the default took 19 s, and four others passed my limit of 15 s at 1e-9.
- About 90 odd times, numbers, separators and lines, and 300 moments each written in four units.
- A plan cut short at every byte, in UTF-16 or Latin-1, from a slow pipe, or with an odd file name.
  An abort with a full output or a closed standard error.
- A row every second for 56 days (4.8 million, in 7 s), and a feeding every second (4 s).
