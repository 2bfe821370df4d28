// A slow, plain tank for bacteria that go from starving to their full rate on a trace of food. It's
// written from README.md, and shares no code with the program, and mustn't.
//
// Each short step solves Monod's law for the food that's left at its end, which is a quadratic. So
// it's right for any half-saturation, though only to about four digits.
type Digits = Int where 0 <= it <= 12
type FewDigits = Int where 0 <= it <= 5
type AccuracyDigits = Int where 3 <= it <= 6
type Quarters = Int where 0 <= it <= 4
type SomeQuarters = Int where 1 <= it <= 4

const liters = 100.0
const steps_per_day = 10_000

fn ten_to_minus(digits: Int) -> F64 { F64.from_decimal(1, -digits) }

data Bacteria {
  seed_digits: FewDigits,
  half_saturation_digits: Digits,
  max_growth: SomeQuarters,
  yield: SomeQuarters,
  decay: Quarters,
}

fn Bacteria.seed(self) -> F64 { 10.0 * ten_to_minus(@seed_digits) }
fn Bacteria.half_saturation(self) -> F64 { ten_to_minus(@half_saturation_digits) }
fn Bacteria.growth_rate(self) -> F64 { F64(@max_growth) / 4.0 }
fn Bacteria.kept_share(self) -> F64 { F64(@yield) / 40.0 }
fn Bacteria.decay_rate(self) -> F64 { F64(@decay) / 16.0 }

// The water starts clean, and is changed and fed after a day. So food both appears and runs out.
pub data SharpPlan {
  aob: Bacteria,
  nob: Bacteria,
  change: Quarters,
  feed: Quarters,
  accuracy_digits: AccuracyDigits,
}

pub fn SharpPlan.accuracy(self) -> F64 { ten_to_minus(@accuracy_digits) }

fn Bacteria.settings(self, name: Str) -> Text {
  """
    start.{name} = {@seed()}
    {name}.max_growth = {@growth_rate()}
    {name}.half_saturation = {@half_saturation()}
    {name}.yield = {@kept_share()}
    {name}.decay = {@decay_rate()}
    """
}

// The plan as a user would write it.
pub fn SharpPlan.file(self) -> Text {
  """
    volume = {liters}
    duration = 2d
    report_every = 1d
    tolerance = 1e-9
    accuracy = {@accuracy()}
    {@aob.settings("aob")}
    {@nob.settings("nob")}
    change {@change * 25}% at 1d
    feed {@feed * 50} at 1d
    """
}

// The milligrams that a population eats in one step, which are the smaller root of
// `eaten = most * left / (half + left)`, where `left = food - eaten`.
fn Bacteria.eaten(self, food: F64, mass: F64) -> F64 {
  most = @growth_rate() / @kept_share() * mass / F64(steps_per_day)
  half = @half_saturation() * liters
  root = ((food - most).powi(2) + half * (half + 2.0 * (food + most))).sqrt()
  2.0 * most * food / (half + food + most + root)
}

// The milligrams of ammonia, nitrite, nitrate, AOB and NOB.
type Amounts = [F64; 5]

fn SharpPlan.after_a_day(self, start: Amounts) -> Amounts {
  var mg = start
  for _ in 0..steps_per_day {
    for food, bacteria in [@aob, @nob] {
      dead = bacteria.decay_rate() * mg[3 + food] / F64(steps_per_day)
      mg[0] += dead
      eaten = bacteria.eaten(mg[food], mg[3 + food])
      mg[food] -= eaten
      mg[food + 1] += (1.0 - bacteria.kept_share()) * eaten
      mg[3 + food] += bacteria.kept_share() * eaten - dead
    }
  }

  mg
}

pub fn SharpPlan.final_amounts(self) -> Amounts {
  var mg = @after_a_day([0.0, 0.0, 0.0, @aob.seed(), @nob.seed()])
  for form in 0..3 { mg[form] *= 1.0 - F64(@change) / 4.0 }
  mg[0] += F64(@feed * 50)
  @after_a_day(mg)
}
