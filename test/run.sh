#!/bin/sh
# Runs the built program, $PROGRAM, on long and stiff plans, and checks what it prints with awk.
set -eu

# Prints a plan that lasts $1, with half-saturations of $2 and growth rates of $3.
plan() {
  cat <<EOF
volume = 100
duration = $1
report_every = 1d
tolerance = 1e-6
start.ammonia = 2
start.aob = 0.01
start.nob = 0.005
fresh.nitrate = 4
aob.max_growth = $3
aob.half_saturation = $2
aob.yield = 0.02
aob.decay = 0.05
nob.max_growth = $3
nob.half_saturation = $2
nob.yield = 0.01
nob.decay = 0.04
change 25% at 7d every 7d
EOF
}

# Runs the plan on standard input. It has to print $1 rows, with nothing negative, and each has to
# hold the nitrogen that the rows before it account for.
check_run() {
  "$PROGRAM" - --csv --events > out.csv
  awk -F, -v rows="$1" '
    function fail(why) { print why ": " $0; failed = 1; exit 1 }
    NR == 1 { owed = 200.015; next }
    {
      for (i = 2; i <= 6; i++) if ($i !~ /^[0-9]/) fail("not an amount")
      if ($8 ~ /^feed/) owed += substr($8, 6)
      if ($8 ~ /^dose/) owed += 100 * (substr($8, 6) - ammonia)
      if ($8 ~ /^remove/) {
        capacity = substr($8, 8) + 0
        owed -= (capacity < 100 * ammonia ? capacity : 100 * ammonia)
      }
      if ($8 ~ /^change/) owed += 0.25 * (400 - dissolved)
      ammonia = $2
      dissolved = 100 * ($2 + $3 + $4)
      gap = dissolved + $5 + $6 - owed
      if (gap > 1e-6 || gap < -1e-6) fail("out of balance by " gap)
    }
    END { if (!failed && NR - 1 != rows) fail("expected " rows " rows, but got " NR - 1) }
  ' out.csv
}

echo "ten years of feeding twice a day"
{ plan 3650d 1 0.8; echo "feed 25 at 6h every 12h"; } | check_run $((3651 + 521 + 7300))

echo "a stiff year, in which each feeding is eaten in under a second"
{ plan 365d 1e-9 1e6; echo "feed 25 at 6h every 12h"; } | check_run $((366 + 52 + 730))

echo "100,000 separate feedings, listed backward"
{
  plan 70d 1 0.8
  awk 'BEGIN { for (minute = 100000; minute > 0; minute--) print "feed 0.03 at " minute "m" }'
} | check_run $((71 + 10 + 100000))

# Each dose is gone within the hour, so there's one for every hour before the last test. Hourly
# rows show check_run the water that each dose starts from.
echo "a stiff routine that's ready after 2,000 hourly tests, and its summary"
{
  plan 365d 1e-9 1e6 | sed 's/^report_every.*/report_every = 1h/'
  echo "dose 2.5 at 1h every 1h if ammonia < 0.25"
  echo "ready after 2000 at 1h every 1h if ammonia < 0.25 and nitrite < 0.25"
} > routine.plan
check_run $((2001 + 11 + 1999)) < routine.plan
"$PROGRAM" routine.plan --summary > summary
grep -qx 'ready on day 83.33' summary
grep -qx 'highest ammonia: 2.50 mg N/L' summary
grep -qx 'doses: 1999, 499750.00 mg N in all' summary
grep -qx 'water changes: 11, 275.00 liters in all' summary

# A sachet is more than a day's food. The first few find enough ammonia, and the rest run out. Each
# comes just after a daily row, which shows check_run the water that it starts from.
echo "ten years with a remover, and a stiff year in which it finds next to nothing"
removals="feed 25 at 6h every 12h
remove 80 at 1d every 1d"
{ plan 3650d 1 0.8; echo "$removals"; } | check_run $((3651 + 521 + 7300 + 3650))
{ plan 365d 1e-9 1e6; echo "$removals"; } > removals.plan
check_run $((366 + 52 + 730 + 365)) < removals.plan
"$PROGRAM" removals.plan --summary > summary
grep -qx 'removals: 365, 0.00 mg N in all' summary

echo "a tolerance below rounding aborts"
code=0
plan 30d 1 0.8 | sed 's/^tolerance.*/tolerance = 1e-20/' | "$PROGRAM" - > out 2> err || code=$?
[ "$code" = 1 ]
grep -q '^nitrify: aborted at day [0-9].* residual of -\{0,1\}[0-9].* mg' err

if [ -w /dev/full ]; then
  echo "output that's lost exits with 3"
  code=0
  plan 30d 1 0.8 | "$PROGRAM" - > /dev/full 2> err || code=$?
  [ "$code" = 3 ]
  grep -q '^nitrify: the output is incomplete' err

  echo "a sensitive plan gets its warning, unless its output is lost"
  plan 2d 1 0.07 > sensitive.plan
  "$PROGRAM" sensitive.plan > out 2> err
  grep -q 'sensitive.*AOB and NOB' err
  code=0
  "$PROGRAM" sensitive.plan > /dev/full 2> err || code=$?
  [ "$code" = 3 ]
  [ "$(grep -c sensitive err)" = 0 ]

  echo "a lost population gets its warning, even if a short output then turns out to be lost"
  sed 's/^nob.decay.*/nob.decay = 1000/' sensitive.plan > starved.plan
  for style in --events --csv --summary; do
    code=0
    "$PROGRAM" starved.plan $style > /dev/full 2> err || code=$?
    [ "$code" = 3 ]
    [ "$(wc -l < err)" -eq 2 ]
    head -n 1 err | grep -q '^nitrify: warning: a population fell below'
    tail -n 1 err | grep -q '^nitrify: the output is incomplete'
  done
fi
