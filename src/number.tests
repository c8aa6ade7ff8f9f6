import big
import json

fn within(one: Str, other: Str, amount: Str) -> Bool {
  are_within(json.normalize(one), json.normalize(other), of(amount))
}

test within {
  "26.400000000000002", "26.4", "0.005"                   => true
  "1", "1.005", "0.005"                                   => true
  "1", "0.995", "00.0050"                                 => true
  "1", "1.0051", "0.005"                                  => false
  "-0.002", "0.003", "0.005"                              => true
  "-1", "1", "1.9"                                        => false
  "1", "1.0", "0"                                         => true
  "9007199254740993", "9007199254740992", "0.005"         => false
  "1e30", "1000000000000000000000000000001", "1"          => true
  "1e99999999999999999999", "1e99999999999999999998", "5" => false
  "1e99999999999999999999", "1", "5"                      => false
  "1e-99999999999999999999", "-1e-99999999999999999998", "0.01" => true
  "1e-99999999999999999999", "0", "0"                     => false
  "1e-99999999999999999999", "0.005", "0.005"             => true
  "-1e-99999999999999999999", "0.005", "0.005"            => false
}

type Coefficient = Int where -120 <= it <= 120
type Power = Int where -25 <= it <= 25
type Drawn { coefficient: Coefficient, power: Power }

// A slow version, which writes every number out as a multiple of 1e-25.
fn Drawn.scaled(self) -> big.Integer {
  big.Integer.from_int(10).pow(Size(@power + 25)).mul_int(@coefficient)
}

fn from_scaled(scaled: big.Integer) -> Number { of(json.normalize("{scaled}e-25")) }

test "numbers compare as they would if they were written out" (
  one: Drawn,
  other: Drawn,
  amount: Drawn,
  nudge: Drawn,
) {
  (a, most) = (one.scaled(), amount.scaled().abs())
  b = each(other.scaled(), a.add(most), a.sub(most), a.add(most).add(nudge.scaled()))
  expect from_scaled(a).is_below(from_scaled(b)) == (a.compare(b) < 0)
  expect from_scaled(b).exceeds(from_scaled(a), from_scaled(most)) == (b.sub(a).compare(most) > 0)
  expect are_within("{a}e-25", "{b}e-25", from_scaled(most)) == (a.sub(b).abs().compare(most) <= 0)
}
