# nitrify

nitrify simulates a new aquarium, to find the day that it's ready for fish.

Fish waste and uneaten food turn into ammonia, which poisons fish. One population of bacteria, the
AOB, turns ammonia into nitrite, which is poisonous too. Another, the NOB, turns nitrite into
nitrate, which is far safer. A new tank has too few of either, so its keeper feeds them and waits,
often for weeks, until they can keep both poisons low. That's called *cycling* the tank.

You give nitrify a *plan*, which has the starting levels, the bacteria's rate constants, and a
schedule of feedings, doses, ammonia removals and water changes. It prints the levels over time. It
also accounts for all of the nitrogen, and aborts if that doesn't add up.

## Finding the day that a tank is ready

This plan is [examples/routine.plan](examples/routine.plan). Its last three lines are the keeper's
daily routine, which is to change half the water if nitrite is high, to top up the ammonia if it's
low, and to add fish once both have been low on two days running.

    # A keeper's daily routine for a new 100-liter tank. The rate constants are only an illustration.
    volume = 100            # liters
    duration = 56d
    report_every = 4d
    tolerance = 1e-6        # mg of nitrogen that may go unaccounted for

    start.ammonia = 2       # mg N/L
    start.nitrate = 1
    start.aob = 0.008       # mg N in the bacteria that eat ammonia
    start.nob = 0.005       # mg N in the bacteria that eat nitrite

    fresh.ammonia = 0.1     # the tap water, in mg N/L
    fresh.nitrate = 1

    aob.max_growth = 0.8    # per day
    aob.half_saturation = 1 # mg N/L
    aob.yield = 0.02
    aob.decay = 0.05        # per day

    nob.max_growth = 0.6
    nob.half_saturation = 1.3
    nob.yield = 0.01
    nob.decay = 0.04

    change 50% at 1d every 1d if nitrite > 5
    dose 2 at 0d every 1d if ammonia < 0.25
    ready after 2 at 1d every 1d if ammonia < 0.25 and nitrite < 0.25

Build the program, which writes tmp/main, and give it the plan:

    stet build
    tmp/main examples/routine.plan

It prints this:

            day     ammonia     nitrite     nitrate         AOB         NOB    residual
                     mg N/L      mg N/L      mg N/L        mg N        mg N        mg N
         0.0000      2.0000      0.0000      1.0000   8.000e-03   5.000e-03           0
         4.0000      1.9741      0.0254      1.0001      0.0551   4.330e-03     2.8e-13
         8.0000      1.8009      0.1948      1.0007      0.3690   4.266e-03    -5.7e-14
        12.0000      0.8998      1.0762      1.0043      1.9754   7.110e-03    -1.7e-13
        16.0000      0.2691      3.4204      1.0242      6.0735      0.0251           0
        20.0000      0.1597      4.5721      1.1024     12.2060      0.1239     1.1e-12
        24.0000   2.292e-03      6.0215      1.5360     24.2907      0.7000    -5.7e-13
        28.0000   1.378e-03      4.4363      4.0979     34.2577      3.9275     8.0e-13
        32.0000   1.600e-03      0.0442     16.2939     42.4438     14.7400     5.9e-12
        33.0000   1.617e-03      0.0159     18.2888     44.2536     16.1234     7.3e-12

    Nitrogen balance, in mg
      at the start      300.0130
      + food           3132.8405
      + fresh water     275.0000
      - drained        1816.8543
      at the end       1890.9992
      residual           7.3e-12

    ready on day 33.00

The last line is the answer. Above it, you can see ammonia fall as the AOB grow, and nitrite rise
until the NOB catch up. The *residual* is the nitrogen in the tank minus what should be there, so it
can have either sign.

## Options and exit codes

To compare routines, ask for just a summary:

    tmp/main examples/routine.plan --summary

It prints this, though the first line is there only if the plan has a `ready` line:

    ready on day 33.00
    highest ammonia: 2.00 mg N/L
    highest nitrite: 6.42 mg N/L
    highest nitrate: 18.29 mg N/L
    feedings: 0, 0.00 mg N in all
    doses: 16, 3132.84 mg N in all
    water changes: 5, 250.00 liters in all

The highest levels cover the whole run, also between rows and between entries at one moment. Before
rounding, they're right to 0.1% at the default accuracy, unless the plan is
[sensitive](#sensitive-plans).

`--events` adds a row after each entry that happens. `--csv` prints the rows as CSV with every
digit, for plotting. Neither can be used with `--summary`. To read the plan from standard input,
give `-` as its name.

| Exit code | Meaning |
|-|-|
| 0 | The run finished, whether or not the tank is ready. |
| 1 | The residual passed the tolerance. Standard error has the day and the residual. |
| 2 | The command line or the plan has a mistake, or the plan can't be read. |
| 3 | The output couldn't be written. |
| 4 | The amounts or rates are too extreme to compute. |
| 141 | The output's reader went away, as with `head`. |

## The plan

Start from the plan above, or from [examples/fishless.plan](examples/fishless.plan), which has a
fixed schedule. A line is a setting, `name = value`, or an entry in the schedule, and `#` begins a
comment. Every amount is of nitrogen (N), and a time has a unit, as in `30m`, `12h`, `1.5d` or `6w`.

| Setting | Meaning | Default |
|-|-|-|
| `volume` | liters of water | required |
| `duration`, `report_every` | how long to run, and how often to print a row | required |
| `tolerance` | the largest residual allowed, in mg. Rounding alone leaves about 1e-11 in the example | required |
| `accuracy` | the relative error allowed in each step, from 1e-10 to 0.01. A whole run's error is usually under 100 times that, but can be thousands of times, and has no bound in a [sensitive plan](#sensitive-plans) | 1e-6 |
| `start.ammonia`, `start.nitrite`, `start.nitrate` | the water at the start, in mg/L | 0 |
| `start.aob`, `start.nob` | the nitrogen in the bacteria at the start, in mg. Their dry mass is roughly eight times as much. A population of 0 never appears | required |
| `fresh.ammonia`, `fresh.nitrite`, `fresh.nitrate` | the water that refills the tank, in mg/L | 0 |
| `aob.max_growth`, `nob.max_growth` | the growth rate with unlimited food, per day | required |
| `aob.half_saturation`, `nob.half_saturation` | the food level that gives half that rate, in mg/L | required |
| `aob.yield`, `nob.yield` | the share of the nitrogen eaten that becomes bacteria, between 0 and 1 | required |
| `aob.decay`, `nob.decay` | the death rate, per day | 0 |

An entry says what the keeper does, and when:

    feed 50 at 12h                        # adds 50 mg of ammonia nitrogen, once
    feed 50 at 12h every 1d               # and again each day
    change 25% at 7d every 7d until 49d   # replaces a quarter of the water, for the last time at 49d
    remove 20 at 1d every 1d              # takes 20 mg of ammonia nitrogen out, each day

## A routine

A keeper tests the water, acts on the reading, and adds fish once it passes on days running.
[examples/routine.plan](examples/routine.plan) ends with these lines:

    change 50% at 1d every 1d if nitrite > 5
    dose 2 at 0d every 1d if ammonia < 0.25
    ready after 2 at 1d every 1d if ammonia < 0.25 and nitrite < 0.25

- **`if`** can end any entry, with comparisons joined by `and`. Each is three words: `ammonia`,
  `nitrite` or `nitrate`, then `<` or `>`, then a level in mg/L. Equal is neither. Unless all are
  true, the entry is skipped that time, with no row and no count. All the conditions at one moment
  read the water before any entry at that moment.
- **`dose LEVEL`** adds the ammonia that brings the water up to LEVEL mg/L, from where earlier lines
  left it. It's skipped if the ammonia equals LEVEL or is above it. It counts as food in the
  balance.
- **`ready after N`** tests the water at each of its times, and a failed test restarts the count.
  When N tests running have passed, the run ends with one last row, and no entry at that moment
  happens. It needs an `if`, and a plan has one such line at most. The table then ends with a
  verdict, `ready on day 33.00` or `not ready by day 56.00`, which CSV omits.

A reading *equals* a limit, or a dose's level, if they differ by at most 1e-12 times it. So only 0
equals a limit of 0. The water itself isn't altered, and CSV still shows every digit.

**A reading within the solver's error of a limit can fall either way,** and the rest of the run
follows from it. If a routine matters, see whether it holds at a finer `accuracy`. That may need a
larger `tolerance`, since more steps leave more rounding in the residual.

## An ammonia remover

    remove 20 at 1d every 1d if ammonia > 0.5

`remove MG` takes MG milligrams of ammonia nitrogen out of the water, at once and for good, and
leaves nitrite, nitrate and the bacteria as they were. **If the water holds less, it takes what's
there,** and the rest of the sachet is wasted. Its `--events` row still says `remove 20`, and it
counts as one removal, even if it finds nothing.

**A test reads only the water, and not the bacteria,** so a removal just before each test can make
an uncycled tank "ready". With `remove 200 at 23h every 1d` added, examples/routine.plan is ready on
day 2, even if it has no bacteria at all.

A plan with a `remove` line, even one that never happens, gets one more line in the closing balance
and one at the end of the summary. Both give the milligrams that were really taken.

      - removed         300.0000

    removals: 15, 300.00 mg N in all

## Sensitive plans

Bacteria that die nearly as fast as they can grow may boom and crash, which magnifies the smallest
error. A plan is *sensitive* if either population starts above 0, and its `decay` is more than half
its `max_growth` and less than all of it. When such a run finishes, it prints its usual output and
exits with 0, and standard error gets a line that names each such population:

    nitrify: warning: this plan is sensitive, since its AOB and NOB can boom and crash, so the levels and any verdict may be far off

**Don't add fish on such a verdict.** Nothing here about a whole run's error or the highest levels is
promised for these plans, at any `accuracy`. It's only a rule of thumb: a sensitive plan may come out
right, and having no warning doesn't prove that a plan did.

## The model and the method

A population of mass X, whose food has the concentration S, follows Monod's law:

    growth = max_growth * X * S / (half_saturation + S)
    eaten  = growth / yield         leaves its food
    passed = eaten - growth         becomes nitrite (AOB) or nitrate (NOB)
    dead   = decay * X              becomes ammonia

The solver adapts its steps to `accuracy`, stops exactly at each event, and goes back to short steps
after an entry that happens. It tries an L-stable Rosenbrock step (RODAS3). If that would
overshoot zero, or a food rises too sharply for it to follow, it's thrown away. A modified Patankar
step (MPRK43) is then taken, which can't overshoot. Both conserve nitrogen, and nothing is clipped
or rescaled.

A step can pass over a peak, or over a whole brief spike. So for `--summary`, a step that might hide
a new highest level is retraced in shorter ones, until none could hide more than 0.01% of it. The
run itself stays just as it is.

## What's proved, and what's only tested

What's *proved* holds for every plan once it's been read, and with floating-point rounding. What's
*only tested* held for the plans that were tried. The *ledger* is the running count of the nitrogen
that should be in the tank. An *audit* compares the tank with it, and a *step* is one move forward in
time by the solver.

Three limits apply to every proof:
- The tank and the ledger both round to about 16 digits. An audit can't see rounding that both
  share. And the trace that's left by `change 99.9999%` can be too far off to equal its true level.
- The proofs are about the run itself. That each row, the closing balance and the summary show the
  right numbers from it is only tested.
- Nothing proves that a run finishes.

### No amount is negative

**It's proved** that no concentration or mass that's kept or printed is negative. A step that would
give one is thrown away, and the step that's kept isn't clipped afterward. That each printed amount
is finite is checked as the program runs.

**It's only tested** that the methods clip nothing inside a step, by testing that they conserve
nitrogen.

### The nitrogen adds up, or the run aborts

The balance itself is checked as the program runs. **These are proved** of that check:
- The ledger opens once, on the plan's tank, and a step leaves it alone.
- A feeding adds its nitrogen to the ledger, and what a dose adds counts as food too. A water change
  subtracts its share of what's dissolved, and adds the fresh water's ammonia, nitrite and nitrate.
  A removal counts just what it took, and leaves the totals for food, fresh water and drained water
  exactly as they were.
- Every step of the run, feeding, dose, removal and water change is audited, and passes exactly when
  the residual is within the plan's tolerance. No row is printed from a state that hasn't passed. A
  failed audit ends the run, and the exit code isn't 0.
- An abort for the balance has the residual, and the day of the entry or of the step's end. A step's
  day is right to a millisecond, for the first 2,700 years.
- A feeding, a dose, a removal or a water change can't abort a run that has 1e-7 mg of its tolerance
  to spare. This is proved for up to 1 kg of nitrogen in each form or feeding, 5 kg in all, 10,000
  liters, and 100 mg/L of each form in the fresh water, and for a removal of any size.

**It's only tested** that a step conserves nitrogen, on generated tanks whose rates differ by up to
18 powers of ten.

### The schedule is followed

**These are proved:**
- Entries come up in order of time. In a run that lasts its whole duration, each comes up exactly
  once for each of its times.
- A feeding, a removal or a water change then happens exactly when its condition is true of the
  water as it was before any entry at that moment.
- A reading that equals a limit, to within 1e-12 times it, is neither above it nor below it.
- A dose is skipped exactly when its condition fails, the ammonia equals its level or is above it,
  or what it would add rounds to nothing. Otherwise it raises the ammonia to that level.
- A removal takes its amount of ammonia, or all that's there if that's less. Nitrite, nitrate and
  the bacteria stay exactly as they were.

**Only tests cover** how a water change mixes each form, the order of events at the same moment, and
when rows are due.

### The verdict follows the tests of the water, and a sensitive plan gets a warning

**These are proved:**
- The verdict is "ready" exactly when N tests running have first passed, and the run goes no further.
- A run that exits with 0 gives the warning for a sensitive plan once if its plan is sensitive, and
  no other run gives it.

**It's only tested** that the water is tested before the other entries at its moment, and that the
warning reaches standard error and names the right populations.

### The levels are accurate

**These are proved:**
- Each step is given the plan's rate constants, and its *estimated* error in all five amounts meets
  the plan's `accuracy`. Less is asked of a level below 0.001 mg/L, so the digits of a trace such as
  4.474e-32 may all be wrong.
- No level at the start, at the end of a step or after an entry is above its highest, before
  rounding.

**These are only tested,** and none of them bounds a whole run's error for a sensitive plan:
- The methods solve the equations above for the whole time between events, and the estimate is good
  enough that the true error follows `accuracy`. They're compared with Monod's exact solution and a
  plain explicit solver, and whole runs of mild plans with a [plain model](src/plain_model.tests).
  Runs with half-saturations down to 1e-12 have [a model of their own](src/sharp_model.tests).
- A stiff tank, in which fast and slow changes coexist, still takes long steps.
- A peak inside a step is found, and the highest levels are neither too low nor too high by more
  than 0.1%. They're compared with the plain model, and with the exact heights of spikes down to
  1e-30 days long.

### The plan is read, and the answer is printed, correctly

**Only tests cover** the reading of plans, the text of rows, balances, verdicts, summaries, warnings
and aborts, and which exit code a failure gets. That includes rounding halfway up in the summary and
the verdict. The summary's counts and totals are compared with the plain model.

## Working on the program

`stet prove` proves the claims, and `stet test --scripts` runs the tests. Each module's tests are
beside it in src/, those of the whole command are in src/main.tests and src/end_to_end/, and
test/run.sh tries the built program on long plans. [NOTES.md](NOTES.md) has the rules that must
always hold, and the finer ones that this page leaves out.
