// The language of a project's savings formula: numbers, names, + - * / ^, parentheses, min and max.
import scan
import ./fraction { Fraction }

// A few characters, such as 9^9^9, could otherwise ask for more digits than memory holds.
const max_power_bits = 65_536

// Arithmetic is quick if either fraction is no longer than this, however long the other is, so a
// Memo doesn't keep its result. The figure is rough, and no answer depends on it.
const max_quick_bits = 1024

const blank = ascii_set(" \t\r\n")
const name_characters = ascii_set_where(c => c is 'a'..='z' | 'A'..='Z' | '0'..='9' | '_')
const number_characters = ascii_set("0123456789.")

// The steps are in postfix order, so a long formula needs no deep recursion to evaluate.
pub type Formula { steps: List<Step> }

type Step = number(Fraction) | name(Text) | negate | apply(Operator)
type Operator = add | subtract | multiply | divide | power | min | max

pub type FormulaError =
  | syntax(scan.ParseError)
  | too_deep
  | unknown_name(Text)
  | division_by_zero
  | fractional_exponent
  | power_too_large

pub FormulaError is Shown {
  fn text(self) -> Text {
    match self {
      :syntax(error) => "{error}"
      :too_deep => "it's nested too deeply"
      :unknown_name(name) => "{name} has no value"
      :division_by_zero => "it divides by zero"
      :fractional_exponent => "an exponent isn't a whole number"
      :power_too_large => "a power needs more than {max_power_bits} bits"
    }
  }
}

pub fn Formula.parse(text: Str) -> Formula {
  var input = scan.new(text), steps = List<Step>()
  {
    parse_sum(edit input, edit steps)
    input.expect_end()
  } catch e {
    match e {
      scan.ParseError(error) => fail FormulaError.syntax(error)
      TooDeep(_) => fail FormulaError.too_deep
    }
  }

  Formula { steps }
}

pub fn Formula.mentions(self, name: Str) -> Bool {
  @steps.any(step => step is :name(used) and used == name)
}

pub fn Formula.evaluate(self, values: Map<Text, Fraction>, edit memo: Memo) -> Fraction {
  var stack = List<Fraction>()
  for step in @steps {
    value = match step {
      :number(number) => number
      :name(name) => values.get(name) else fail FormulaError.unknown_name(name)
      :negate => pop_operand(edit stack).negated()
      :apply(operator) => {
        right = pop_operand(edit stack)
        memo.apply(operator, pop_operand(edit stack), right)
      }
    }

    stack.push(value)
  }

  pop_operand(edit stack)
}

fn pop_operand(edit stack: List<Fraction>) -> Fraction {
  stack.pop() else panic("the parser puts operands before their operator")
}

// The results of the slow operations so far. Wear that compounds daily makes fractions with tens of
// thousands of bits, and most batches of one age need the same ones.
pub type Memo { results: Map<(Operator, Fraction, Fraction), Fraction> = Map() }

pub fn Memo.new() -> Memo { Memo {} }

fn Memo.apply(
  edit self,
  operator: Operator,
  take left: Fraction,
  take right: Fraction,
) -> Fraction {
  is_slow = operator is :power or min(left.bit_length(), right.bit_length()) > max_quick_bits
  if not is_slow { return operator.apply(left, right) }
  @results.get_or_insert_by((operator, left, right), () => operator.apply(left, right))
}

fn Operator.apply(self, left: Fraction, right: Fraction) -> Fraction {
  match self {
    :add => left.plus(right)
    :subtract => left.plus(right.negated())
    :multiply => left.times(right)
    :divide => left.times(invert(right))
    :power => raise(left, right)
    :min => if right.is_below(left) { right } else { left }
    :max => if left.is_below(right) { right } else { left }
  }
}

fn invert(value: Fraction) -> Fraction { value.inverse() else fail FormulaError.division_by_zero }

fn raise(base: Fraction, exponent: Fraction) -> Fraction {
  if not exponent.is_whole() { fail FormulaError.fractional_exponent }
  times = exponent.floor() else fail FormulaError.power_too_large

  // Each factor of n bits adds at least n - 1, so this refuses a huge power without working it out.
  most = max_power_bits / max(base.bit_length() - 1, 1)
  if not (-most <= times <= most) { fail FormulaError.power_too_large }
  power = if times < 0 { invert(base).power(-times) } else { base.power(times) }
  if power.bit_length() > max_power_bits { fail FormulaError.power_too_large }
  power
}

fn parse_sum(edit input: scan.Scanner, edit steps: List<Step>) {
  parse_product(edit input, edit steps)
  while eat_operator(edit input, [("+", :add), ("-", :subtract)]) is some(operator) {
    parse_product(edit input, edit steps)
    steps.push(:apply(operator))
  }
}

fn parse_product(edit input: scan.Scanner, edit steps: List<Step>) {
  parse_factor(edit input, edit steps)
  while eat_operator(edit input, [("*", :multiply), ("/", :divide)]) is some(operator) {
    parse_factor(edit input, edit steps)
    steps.push(:apply(operator))
  }
}

fn eat_operator(edit input: scan.Scanner, choices: [(Str, Operator)]) -> Operator? {
  for (symbol, operator) in choices {
    if input.eat_token(symbol) { return operator }
  }

  none
}

// As on paper, -2^2 is -4 and 2^3^2 is 512.
fn parse_factor(edit input: scan.Scanner, edit steps: List<Step>) {
  max_depth 201  // The formula itself, and 200 levels inside it.

  if input.eat_token("-") {
    parse_factor(edit input, edit steps)
    steps.push(:negate)
    return
  }

  parse_operand(edit input, edit steps)
  if input.eat_token("^") {
    parse_factor(edit input, edit steps)
    steps.push(:apply(:power))
  }
}

fn parse_operand(edit input: scan.Scanner, edit steps: List<Step>) {
  if input.eat_token("(") {
    parse_sum(edit input, edit steps)
    input.expect_token(")")
    return
  }

  input.skip_while(blank)
  start = input.offset()
  if not input.eat_while(number_characters).is_empty() {
    if input.eat("e") or input.eat("E") {
      _ = input.eat("-") or input.eat("+")
      input.skip_while(number_characters)
    }

    number = Fraction.read(input.text_since(start)) else fail input.error_at(start, "bad number")

    // min(usage, 0,9) would otherwise be the least of three, and void every credit.
    if input.rest.bytes is [',', next, ..] and next.is_digit() {
      fail input.error("use a decimal point, or put a space after the comma")
    }

    steps.push(:number(number))
    return
  }

  name = input.eat_while(name_characters)
  if name.is_empty() { fail input.error("expected a number, a name or (") }
  if not input.eat_token("(") { return steps.push(:name(name)) }

  operator: Operator = match name {
    "min" => :min
    "max" => :max
    else => fail input.error_at(start, "the only functions are min and max")
  }

  parse_sum(edit input, edit steps)
  while input.eat_token(",") {
    parse_sum(edit input, edit steps)
    steps.push(:apply(operator))
  }

  input.expect_token(")")
}
