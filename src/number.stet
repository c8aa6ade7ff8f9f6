// Compares numbers by their exact values. A JSON number may have any number of digits and any
// exponent, so no sum is ever written out.
import big

// Its value is `sign` times 0.`digits` times ten to the `exponent`. The digits neither begin nor
// end with a zero.
pub type Number { sign: Int, digits: Text, exponent: big.Integer }

// `spelling` is a JSON number, though it may begin with zeros.
pub fn of(spelling: Str) -> Number {
  (mantissa, power) = spelling.trim_prefix("-").cut('e')
  (whole, fraction) = mantissa.cut('.')
  all = "{whole}{fraction else ""}"
  digits = all.trim_chars("0")
  if digits.is_empty() {
    return Number { sign: 0, digits, exponent: big.Integer.from_int(0) }
  }

  written = (power else "0").trim_prefix("+")
  exponent = big.Integer.parse_decimal(written, written.size) else panic("it was read as JSON")
  Number {
    sign: if spelling.starts_with("-") { -1 } else { 1 },
    digits,
    exponent: exponent.add_int(whole.size - all.bytes.skip(0, "0")),
  }
}

pub fn Number.is_below(self, other: Number) -> Bool {
  if @sign != other.sign { return @sign < other.sign }
  if @exponent != other.exponent { return @exponent.compare(other.exponent) * @sign < 0 }
  if @sign < 0 { other.digits < @digits } else { @digits < other.digits }
}

pub fn Number.is_within(self, other: Number, amount: Number) -> Bool {
  not @exceeds(other, amount) and not other.exceeds(self, amount)
}

// Returns whether this is more than `amount` above `other`.
pub fn Number.exceeds(self, other: Number, amount: Number) -> Bool {
  var terms = [Term.new(self, 1), Term.new(other, -1), Term.new(amount, -1)]
  width = line_up(edit terms)

  // The digits that are still to come add up to less than one for each term.
  var total = 0
  for column in 0..width {
    total = total * 10 + terms.sum(term => term.digit_in(column))
    if total.abs() >= terms.size { break }
  }

  total > 0
}

// `start` is the column of its first digit.
type Term { number: read Number, sign: Int, start: Int = 0 }

fn Term.new(number: Number, sign: Int) -> Term { Term { number, sign: sign * number.sign } }

fn Term.digit_in(self, column: Int) -> Int {
  digit = @number.digits.get(column - @start) else return 0
  @sign * (Int(digit) - Int('0'))
}

// Gives each term its columns, and returns how many there are. A run of columns that no term has a
// digit in is cut to one, which is enough to keep what follows from changing the sum's sign.
fn line_up(edit terms: [Term]) -> Int {
  terms.sort_with((one, other) => one.number.exponent.compare(other.number.exponent) > 0)
  var width = terms[0].number.digits.size
  for at in 1..terms.size {
    (previous, exponent) = (terms[at - 1].start, terms[at - 1].number.exponent)
    gap = exponent.sub(terms[at].number.exponent).to_int()
    terms[at].start = if gap is some(columns) and columns <= width - previous {
      previous + columns
    } else {
      width + 1
    }

    width = max(width, terms[at].start + terms[at].number.digits.size)
  }

  width
}
