// Rounds to two decimals, for the summary and the verdict.

// A number's remainder is how far it is past a whole hundredth, as a share of one: 2.67512 has
// 0.512. Halfway is 0.5, and 1e-9 is 0.0000001 of a hundredth, so these are the ends of the range
// that counts as halfway. Only the digits after "0." are kept.
const least_halfway_remainder = "4999999"
const greatest_halfway_remainder = "5000001"

// Halfway is rounded up. `to_fixed` alone would go by the float, and the one for 2.675 is under it.
pub fn two_decimals(x: F64) -> Text {
  (if is_halfway(x) { x + 0.005 } else { x }).to_fixed(2)
}

// Whether it's within 1e-9 of halfway between two hundredths. This reads the digits that it prints
// as, since arithmetic would blur the ends of that range.
pub fn is_halfway(x: F64) -> Bool {
  digits = x.without_exponent()
  (_, some(decimals)) = digits.cut('.') else return false
  remainder = decimals.slice(2, decimals.size) else return false

  // Digits that follow a point sort as text just as they do as numbers, whatever their lengths,
  // since the first that differs decides both. A trailing 0 would upset that, but none is printed.
  x > 0.0 and least_halfway_remainder <= remainder <= greatest_halfway_remainder
}
