// Exact fractions of any size. Credits are rounded down, so a float that came out a hair too low
// would void a credit that the stoves had earned.
import big { Integer, Nat }

// A fraction is always in lowest terms, so `==` compares values.
pub type Fraction { numerator: Integer, denominator: Integer }

pub fn Fraction.whole(number: Int) -> Fraction {
  Fraction { numerator: Integer.from_int(number), denominator: Integer.from_int(1) }
}

pub fn Fraction.ratio(numerator: Int, denominator: Int) -> Fraction {
  require denominator > 0

  reduced(Integer.from_int(numerator), Integer.from_int(denominator))
}

pub fn Fraction.plus(self, other: Fraction) -> Fraction {
  // Only a factor that the denominators share can cancel. Looking for just that one keeps a long
  // sum quick when its own denominator has grown large.
  shared = gcd(@denominator, other.denominator)
  own_rest = quotient(@denominator, shared)
  other_rest = quotient(other.denominator, shared)
  sum = @numerator.mul(other_rest).add(other.numerator.mul(own_rest))
  factor = gcd(sum, shared)
  Fraction {
    numerator: quotient(sum, factor),
    denominator: own_rest.mul(quotient(other.denominator, factor)),
  }
}

pub fn Fraction.negated(self) -> Fraction { Fraction { ..self, numerator: @numerator.neg() } }

pub fn Fraction.times(self, other: Fraction) -> Fraction {
  // Canceling first is quick if either fraction is short, however long the other is.
  left = reduced(@numerator, other.denominator)
  right = reduced(other.numerator, @denominator)
  Fraction {
    numerator: left.numerator.mul(right.numerator),
    denominator: left.denominator.mul(right.denominator),
  }
}

// Returns none for zero.
pub fn Fraction.inverse(self) -> Fraction? {
  if @numerator.is_zero() { return none }
  Fraction { numerator: @denominator.mul_int(@numerator.sign()), denominator: @numerator.abs() }
}

pub fn Fraction.power(self, exponent: Size) -> Fraction {
  Fraction { numerator: @numerator.pow(exponent), denominator: @denominator.pow(exponent) }
}

pub fn Fraction.is_below(self, other: Fraction) -> Bool {
  @numerator.mul(other.denominator).compare(other.numerator.mul(@denominator)) < 0
}

pub fn Fraction.is_whole(self) -> Bool { @denominator.to_int() == 1 }

// Rounds down. Returns none if the result doesn't fit in an Int.
pub fn Fraction.floor(self) -> Int? { quotient(@numerator, @denominator).to_int() }

// Adds up the terms and rounds down, exactly. With many different denominators the sum itself is
// huge, so it's only worked out if the first 64 binary places of each term leave the answer in
// doubt.
pub fn rounded_down_sum(terms: [Fraction]) -> Fraction {
  one = Integer.from_int(1)
  scale = one.shl(64)
  var low = Integer.from_int(0)
  for term in terms {
    low = low.add(quotient(term.numerator.mul(scale), term.denominator))
  }

  // Each term lost less than one in its last place.
  whole = quotient(low, scale)
  if whole == quotient(low.add_int(terms.size), scale) {
    return Fraction { numerator: whole, denominator: one }
  }

  var sum = Fraction.whole(0)
  for term in terms { sum = sum.plus(term) }
  Fraction { numerator: quotient(sum.numerator, sum.denominator), denominator: one }
}

// The length of the longer of its two parts.
pub fn Fraction.bit_length(self) -> Int {
  max(@numerator.magnitude.bit_length(), @denominator.magnitude.bit_length())
}

pub Fraction is Shown {
  fn text(self) -> Text {
    if @is_whole() { "{@numerator}" } else { "{@numerator}/{@denominator}" }
  }
}

pub Fraction is FromText {
  is_number = true
  misfit = "must be a number such as 0.62, or a ratio such as \"31/50\""

  fn read(text: Str) -> Fraction? {
    (top, bottom) = text.cut('/')
    number = try read_decimal(top)
    divisor = bottom else return number
    number.times(try (try read_decimal(divisor)).inverse())
  }
}

// Reads -1.25 or 1.5e-5. The exponent is limited like a double's, which is what programs write.
fn read_decimal(text: Str) -> Fraction? {
  if text.strip_prefix("-") is some(rest) { return (try read_unsigned(rest)).negated() }
  read_unsigned(text)
}

fn read_unsigned(text: Str) -> Fraction? {
  lower = text.lower_ascii()
  (mantissa, exponent_text) = lower.cut('e')
  exponent = try (exponent_text else "0").to_int()
  if not (-324 <= exponent <= 308) { return none }

  (whole, after_point) = mantissa.cut('.')
  places = after_point else ""
  digits = (try Nat.parse_decimal("{whole}{places}")).to_integer()
  ten = Integer.from_int(10)
  reduced(digits.mul(ten.pow(max(exponent, 0))), ten.pow(places.size + max(-exponent, 0)))
}

fn reduced(numerator: Integer, denominator: Integer) -> Fraction {
  factor = gcd(numerator, denominator)
  if factor.to_int() == 1 { return Fraction { numerator, denominator } }
  Fraction { numerator: quotient(numerator, factor), denominator: quotient(denominator, factor) }
}

fn gcd(a: Integer, b: Integer) -> Integer { a.magnitude.gcd(b.magnitude).to_integer() }

fn quotient(dividend: Integer, divisor: Integer) -> Integer {
  (dividend.div_rem_floor(divisor) else panic("denominators and their factors aren't 0")).quotient
}
