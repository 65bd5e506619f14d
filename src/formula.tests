fn outcome(text: Str) -> Text {
  values =
    Map<Text, Fraction>.of_pairs([("usage", Fraction.ratio(4, 5)), ("age", Fraction.whole(2))])
  "{Formula.parse(text).evaluate(values)}" catch e { "{e}" }
}

test outcome {
  "1 + 2 * 3"              => "7"
  "(1 + 2) * 3"            => "9"
  "10 - 3 - 2"             => "5"
  "12 / 3 / 2"             => "2"
  "0.1 + 0.2"              => "3/10"
  "1 / 3 * 3"              => "1"
  "1.5e-2 * 2E+2"          => "3"
  "-2^2"                   => "-4"
  "2^3^2"                  => "512"
  "2^-2"                   => "1/4"
  "usage * 0.9 ^ age"      => "81/125"
  "min(usage, 0.75)"       => "3/4"
  "min(usage, 2, 1)"       => "4/5"
  "max(usage, age, 1)"     => "2"
  " max(0, 1 - age, -5)\n" => "0"
  "wood"                   => "wood has no value"
  "1 / (age - 2)"          => "it divides by zero"
  "0^-1"                   => "it divides by zero"
  "2^0.5"                  => "an exponent isn't a whole number"
  "9^9^9"                  => "a power needs more than 65536 bits"
  "2^-1e30"                => "a power needs more than 65536 bits"
}

test "a mistake in the syntax is found" {
  text = each("", "1 +", "(1", "1)", "2 usage", "1.2.3", "1e", "min()", "min(1,)", "sqrt(4)", "é")
  expect Formula.parse(text) fails :syntax(_)
}

test "a syntax error says where it is" {
  expect Formula.parse("1 + exp(2)") fails :syntax(scan.ParseError { column: 5, .. })
}

test "a long formula works, and a deep one is refused" {
  expect outcome("1" + " + 1".repeat(5000)) == "5001"
  expect Formula.parse(each("(", "-", "2^").repeat(5000) + "1") fails :too_deep
}

test "a formula may nest 200 deep" {
  expect outcome("(".repeat(200) + "1" + ")".repeat(200)) == "1"
  expect outcome("(".repeat(201) + "1" + ")".repeat(201)) == "it's nested too deeply"
}

test "a power may have 65,536 bits" {
  expect outcome("0 * " + each("2^65535", "2^-65535", "(1/3)^41348")) == "0"
  expect outcome(each("2^65536", "2^-65536", "(1/3)^41349")) == "a power needs more than 65536 bits"
}

test "a formula knows which names it uses" {
  expect Formula.parse("2 * usage").mentions("usage")
  expect not Formula.parse("2 * usage_rate").mentions("usage")
}
