import ./samples { half_cycled }
import ./tally { Tally }
import ./tank { Pools }

fn sample_row(style: Style, action: Action) -> Text {
  drifted = Pools { ..half_cycled, nitrate: 9.75 }
  state = Audited(half_cycled, 1.0).after_step(drifted, 1.0) catch _ { panic("it's within 1 mg") }
  row(style, 100.0, Event { action, at: 36h }, state)
}

test "a row has concentrations for the water, and masses for the bacteria" {
  expect sample_row(:aligned, :report)
    == "     1.5000      2.0000      0.5000      0.0975      2.0000      0.5000    -2.5e-01\n"
  expect sample_row(:aligned, :feed(2.5)).ends_with("-2.5e-01  feed 2.5\n")
  expect sample_row(:csv, :change_water(0.07)) == "1.5,2,0.5,0.0975,2,0.5,-0.25,change 7%\n"
}

test "the closing balance counts the bacteria, and shows the residual" {
  state = Audited(half_cycled, 1.0).after_step(Pools { ..half_cycled, nitrate: 9.75 }, 1.0)
  expect closing_balance(state, 1.0, shows_removed: false)
    .ends_with("  at the end        262.2500\n  residual          -2.5e-01\n")
}

test "CSV has every digit" (bits: u64) {
  for x in [0.1 + 0.2, 5e-324, F64.max_value(), F64.from_bits(bits).abs()] {
    if x.is_finite() {
      expect number(:every_digit, x).to_float() == x
      expect residual(:csv, -x).to_float() == -x
    }
  }
}

test "a trace doesn't print as zero" {
  expect number(:four_decimals, 0.0) == "0.0000"
  expect number(:four_decimals, 1.25e-7) == "1.250e-07"
  expect number(:four_decimals, 2e9) == "2.000e+09"
}

test "an abort gives the time and the residual" {
  expect abort_message(:out_of_balance(3.25, -0.002), 0.001)
    == "aborted at day 3.25: nitrogen is out of balance, with a residual of -0.002 mg (tolerance 0.001 mg)"
}

type Repeats = Int where 1 <= it <= 20_000

// Each feeding is halfway between two hundredths, so the total of an odd number of them is too.
test "a total is rounded from its true sum, however many entries it has" (
  hundredths: u8,
  repeats: Repeats,
) {
  thousandths = 10 * Int(hundredths) + 5
  var end = Ending {
    state: Audited(half_cycled, 0.0),
    at: 0s,
    verdict: none,
    tally: Tally {},
    peaks: none,
    has_lost_population: false,
  }

  for _ in 0..repeats {
    end.tally.add(:feed(F64.from_decimal(thousandths, -3)), half_cycled, half_cycled, 100.0)
  }

  total = (thousandths * repeats + 5) / 10
  expect summary(end, Peaks(100.0, half_cycled), shows_removals: false).lines()[3]
    == "feedings: {repeats}, {total / 100}.{(total % 100).zero_pad(2)} mg N in all"
}
