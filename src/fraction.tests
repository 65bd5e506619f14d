fn read_back(text: Str) -> Text {
  if Fraction.read(text) is some(value) { "{value}" } else { "no" }
}

test read_back {
  "0.62"     => "31/50"
  "31/50"    => "31/50"
  "-1.250"   => "-5/4"
  "1/-2"     => "-1/2"
  "1.5e-5"   => "3/200000"
  "2E+3"     => "2000"
  "-0"       => "0"
  ""         => "no"
  "."        => "no"
  "--1"      => "no"
  "1.2.3"    => "no"
  "1/0"      => "no"
  "1e"       => "no"
  "1e999999" => "no"
}

type Small = Int where -60 <= it <= 60
type Divisor = Int where 1 <= it <= 60

test "arithmetic agrees with the school rules" (a: Small, b: Divisor, c: Small, d: Divisor) {
  left = Fraction.ratio(a, b)
  right = Fraction.ratio(c, d)
  expect left.plus(right) == Fraction.ratio(a * d + c * b, b * d)
  expect left.plus(left.negated()) == Fraction.whole(0)
  expect left.times(right) == Fraction.ratio(a * c, b * d)
  expect left.power(3) == Fraction.ratio(a * a * a, b * b * b)
  expect left.is_below(right) == (a * d < c * b)
  expect left.floor() == a.floor_div(b)
  expect left.is_whole() == (a % b == 0)
  expect left.inverse() == if a == 0 { none } else { Fraction.ratio(b * a.sign(), a.abs()) }
  expect Fraction.read("{left}") == left
}

test "a number too large for an Int has no floor" {
  largest = Fraction.whole(Int.max_value())
  expect largest.floor() == Int.max_value()
  expect largest.plus(Fraction.whole(1)).floor() is none
}

fn expect_as_plain_sum(terms: [Fraction]) {
  var sum = Fraction.whole(0)
  for term in terms { sum = sum.plus(term) }
  expect rounded_down_sum(terms) == Fraction.whole(sum.floor() else panic("it's small"))
}

test "a sum is rounded down exactly, however near it is to a whole number" (
  ratios: List<(Small, Divisor)>,
) {
  terms = ratios.map(((top, bottom)) => Fraction.ratio(top, bottom))
  expect_as_plain_sum(terms)

  // These come to 1, and then to a little more or less.
  back_to_one = terms + terms.map(term => term.negated()) + [Fraction.whole(1)]
  expect_as_plain_sum(back_to_one)
  for places in [1, 56, 63, 64, 65, 200] {
    hair = Fraction.ratio(1, 2).power(places)
    expect_as_plain_sum(back_to_one + [hair])
    expect_as_plain_sum(back_to_one + [hair.negated()])
  }
}
