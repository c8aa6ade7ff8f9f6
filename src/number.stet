// Compares numbers by their exact values. A JSON number may have any number of digits and any
// exponent, so no sum is ever written out.

// Its value is 0.`digits` times ten to the sum of `power` and `shift`. Unless it's zero, its digits
// neither begin nor end with a zero.
pub type Number { digits: Digits, power: Digits, shift: Shift }

type Digits { sign: Sign, text: List<u8> }
type Sign = Int where -1 <= it <= 1
type Shift = Int where -Size.max_items() <= it <= Size.max_items()

// This is 0 outside the digits.
fn Digits.at(self, index: Int) -> Int { @sign * ((Int(@text.get(index) else return 0)) - Int('0')) }

// `spelling` is a JSON number, though it may begin with zeros.
pub fn of(spelling: [u8]) -> Number {
  (mantissa, exponent) = spelling.trim_chars("-").cut('e')
  var all = copy mantissa
  all.retain(byte => byte != '.')
  text = all.trim_chars("0")
  power: [u8] = exponent else ""
  Number {
    digits: Digits { sign: if text.is_empty() { 0 } else { sign_of(spelling) }, text },
    power: Digits { sign: sign_of(power), text: power.trim_chars(signs) },
    shift: mantissa.find_or_end('.') - all.skip(0, "0"),
  }
}

const signs = ascii_set("+-")

fn sign_of(written: [u8]) -> Sign {
  if written.starts_with("-") { -1 } else { 1 }
}

// No number has nearly this many digits.
const far = 1 << 54

// Returns how many places this one's first digit is to the left of the other's. Once that's `far`,
// only its sign is exact.
fn Number.places_above(self, other: Number) -> Int {
  claim result.abs() < 16 * far

  (own, others) = (@power, other.power)
  var total = 0
  for place in reverse 0..max(own.text.size, others.text.size) {
    total = total * 10 + own.at(own.text.size - 1 - place) - others.at(others.text.size - 1 - place)
    if total.abs() >= far { return total }
  }

  total + @shift - other.shift
}

pub fn Number.is_below(self, other: Number) -> Bool {
  (own, others) = (@digits, other.digits)
  if own.sign != others.sign { return own.sign < others.sign }
  gap = @places_above(other)
  if gap != 0 { return gap * own.sign < 0 }
  if own.sign < 0 { others.text < own.text } else { own.text < others.text }
}

// Both are JSON numbers.
pub fn are_within(one: Str, other: Str, amount: Number) -> Bool {
  claim never panics
  claim terminates

  (a, b) = (of(one), of(other))
  not a.exceeds(b, amount) and not b.exceeds(a, amount)
}

// Returns whether this is more than `amount` above `other`.
pub fn Number.exceeds(self, other: Number, amount: Number) -> Bool {
  var a = Term { number: self, sign: 1 }
  var b = Term { number: other, sign: -1 }
  var c = Term { number: amount, sign: -1 }
  put_in_order(edit a, edit b)
  put_in_order(edit b, edit c)
  put_in_order(edit a, edit b)

  // A run of columns that no term has a digit in is cut to one, which is enough to keep what
  // follows from changing the sum's sign.
  b_start = min(a.number.places_above(b.number), a.size() + 1)
  b_end = max(a.size(), b_start + b.size())
  c_start = min(b_start + b.number.places_above(c.number), b_end + 1)

  var total = 0
  for column in 0..max(b_end, c_start + c.size()) {
    total = total * 10 + a.digit(column) + b.digit(column - b_start) + c.digit(column - c_start)

    // The digits that are still to come add up to less than one for each term.
    if total.abs() >= 3 { return total > 0 }
  }

  total > 0
}

type Term { number: read Number, sign: Sign }

fn Term.size(self) -> Size { @number.digits.text.size }

fn Term.digit(self, index: Int) -> Int { @sign * @number.digits.at(index) }

fn put_in_order(edit left: Term, edit right: Term) {
  if left.number.places_above(right.number) < 0 { swap(edit left, edit right) }
}
