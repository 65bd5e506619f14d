import random

fn outcome(text: Str) -> Text {
  values =
    Map<Text, Fraction>.of_pairs([("usage", Fraction.ratio(4, 5)), ("age", Fraction.whole(2))])
  var memo = Memo.new()
  "{Formula.parse(text).evaluate(values, edit memo)}" catch e { "{e}" }
}

test outcome {
  "1 + 2 * 3"              => "7"
  "(1 + 2) * 3"            => "9"
  "10 - 3 - 2"             => "5"
  "12 / 3 / 2"             => "2"
  "0.1 + 0.2"              => "3/10"
  "1 / 3 * 3"              => "1"
  "1.5e-2 * 2E+2"          => "3"
  "-2^2"                   => "-4"
  "2^3^2"                  => "512"
  "2^-2"                   => "1/4"
  "usage * 0.9 ^ age"      => "81/125"
  "min(usage, 0.75)"       => "3/4"
  "min(usage, 2, 1)"       => "4/5"
  "max(usage, age, 1)"     => "2"
  " max(0, 1 - age, -5)\n" => "0"
  "wood"                   => "wood has no value"
  "1 / (age - 2)"          => "it divides by zero"
  "0^-1"                   => "it divides by zero"
  "2^0.5"                  => "an exponent isn't a whole number"
  "9^9^9"                  => "a power needs more than 65536 bits"
  "2^-1e30"                => "a power needs more than 65536 bits"
}

test "a mistake in the syntax is found" {
  text = each("", "1 +", "(1", "1)", "2 usage", "1.2.3", "1e", "min()", "min(1,)", "sqrt(4)", "é")
  expect Formula.parse(text) fails :syntax(_)
}

test "a syntax error says where it is" {
  expect Formula.parse("1 + exp(2)") fails :syntax(scan.ParseError { column: 5, .. })
}

test "a long formula works, and a deep one is refused" {
  expect outcome("1" + " + 1".repeat(5000)) == "5001"
  expect Formula.parse(each("(", "-", "2^").repeat(5000) + "1") fails :too_deep
}

test "a formula may nest 200 deep" {
  expect outcome("(".repeat(200) + "1" + ")".repeat(200)) == "1"
  expect outcome("(".repeat(201) + "1" + ")".repeat(201)) == "it's nested too deeply"
}

test "a power may have 65,536 bits" {
  expect outcome("0 * " + each("2^65535", "2^-65535", "(1/3)^41348")) == "0"
  expect outcome(each("2^65536", "2^-65536", "(1/3)^41349")) == "a power needs more than 65536 bits"
}

test "a formula knows which names it uses" {
  expect Formula.parse("2 * usage").mentions("usage")
  expect not Formula.parse("2 * usage_rate").mentions("usage")
}

// Draws a formula that has a space after each comma.
fn drawn_formula(edit rng: random.Rng, depth: Int) -> Text {
  operands = ["0.9", "12.50", "1.000", "2.5e-1", "3", "1e2", ".5", "usage", "x1"]
  if depth == 0 { return operands[rng.below(operands.size)] }

  parts = List.filled_by(2 + rng.below(2), _ => drawn_formula(edit rng, rng.below(depth)))
  match rng.below(4) {
    0 => "min({parts.join(", ")})"
    1 => "max({parts.join(", ")})"
    2 => "-({parts.join("+")})"
    else => parts.join(" * ")
  }
}

test "whichever decimal point is typed as a comma, the formula is refused" (seed: u64) {
  var rng = random.new(seed)
  text = drawn_formula(edit rng, 3)
  expect Formula.parse(text) succeeds
  for at in 1..text.size {
    if text[at] != '.' or not text[at - 1].is_digit() { continue }
    expect Formula.parse("{text[..at]},{text[at + 1..]}") fails :syntax(_)
  }
}

test "a comma needs its space just where it could be part of a number" (seed: u64) {
  var rng = random.new(seed)
  text = drawn_formula(edit rng, 3)
  for at in 0..text.size {
    if text[at] != ',' { continue }
    tight = "{text[..at]},{text[at + 2..]}"
    if text[at - 1].is_digit() and not text[..at].ends_with("x1") and text[at + 2].is_digit() {
      expect Formula.parse(tight) fails :syntax(_)
    } else {
      expect Formula.parse(tight) == Formula.parse(text)
    }
  }
}

test "operations on the same long fractions aren't taken for one another" {
  (a, b) = ("0.9^1000", "0.8^1000")
  expect outcome("({a} + {b}) - ({a} - {b}) - 2 * {b}") == "0"
  expect outcome("({a} / {b}) * ({b} / {a})") == "1"
  expect outcome("({a} * {b}) / (min({a}, {b}) * max({a}, {b}))") == "1"
}
