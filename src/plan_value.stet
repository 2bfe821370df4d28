// Reads one number or time in a plan, or says what's wrong with it.
import time
import ./kinetics { Yield }
import ./routine { PassCount }
import ./schedule { Period, Time }
import ./solver { Accuracy }
import ./tank { Fraction, NonNegative, Positive }

// A setting that's missing has no line.
pub data Mistake { line: Int?, message: Text }

// A value as the user wrote it, with what's needed to point at it.
pub data Value { line: Int, name: Text, text: Text }

pub fn Value.should_be(self, expected: Str) -> Mistake {
  Mistake { line: @line, message: "{@name} should be {expected}, but is \"{@text}\"" }
}

pub table NumberKind | description: Str {
  non_negative       | "a number that's 0 or more"
  positive           | "a number above 0"
  yield              | "a number above 0 and below 1"
  accuracy           | "a number from 1e-10 to 0.01"
}

pub fn NumberKind.allows(self, number: F64) -> Bool {
  match self {
    :non_negative => NonNegative.of(number) is not none
    :positive => Positive.of(number) is not none
    :yield => Yield.of(number) is not none
    :accuracy => Accuracy.of(number) is not none
  }
}

pub fn Value.number(self, kind: NumberKind) -> F64 {
  claim if succeeds { kind.allows(result) }

  if unsigned(@text) is some(number) and kind.allows(number) {
    @check_not_rounded_to_zero(@text, number)
    return number
  }

  fail @should_be(kind.description)
}

pub fn Value.percentage(self) -> Fraction {
  if @text.strip_suffix("%") is some(digits)
      and unsigned(digits) is some(percent)
      and Fraction.of(percent / 100.0) is some(share) {
    @check_not_rounded_to_zero(digits, share)
    return share
  }

  fail @should_be("from 0% to 100%")
}

// A count beyond 2^56 is read as that, since no run gets through so many tests either.
pub fn Value.pass_count(self) -> PassCount {
  if @text.bytes.parse_size_clamped() is some(n) and PassCount.of(n) is some(count) { return count }
  fail @should_be("a whole number from 1")
}

pub fn Value.time(self) -> Time {
  if time.parse_duration(@text) is some(length) and Time.of(length) is some(at) { return at }
  fail @should_be("a time since the start, such as 0d, 12h or 1.5d")
}

pub fn Value.period(self) -> Period {
  if time.parse_duration(@text) is some(length) and Period.of(length) is some(period) {
    return period
  }

  fail @should_be("a length of time above 0, such as 12h or 1.5d")
}

// The sign is refused by its spelling, so that -0 doesn't get in and print as a negative amount.
fn unsigned(text: Str) -> F64? {
  if text.starts_with("-") { none } else { text.to_float() }
}

// 1e-400 rounds to zero too, but a population that small would grow, and one of zero never does.
fn is_spelled_zero(number: Str) -> Bool {
  lower = number.lower_ascii()
  (digits, _) = lower.cut('e')
  not digits.bytes.any(byte => byte is '1'..='9')
}

fn Value.check_not_rounded_to_zero(self, digits: Str, number: F64) {
  if number == 0.0 and not is_spelled_zero(digits) {
    fail Mistake { line: @line, message: "{@name} is too small to tell from 0, at \"{@text}\"" }
  }
}
