// Reads and writes operations the way that crystallographers do, as in `-x, y+1/2, -z`.

import unicode
import ./matrix { Vector }
import ./operation { Operation, input_step, steps_per_edge }

// Why a text isn't an operation.
pub type Flaw =
  | not_three_parts
  | missing_term
  | unexpected(rest: Text)
  | fractional_coefficient
  | zero_denominator
  | number_too_large
  | shift_too_fine

Flaw is Shown {
  fn text(self) -> Text {
    match self {
      :not_three_parts => "it needs three parts with commas between them, as in -x, y+1/2, -z"
      :missing_term => "a part is empty, or ends in a sign"
      :unexpected(rest) => "\"{rest}\" isn't expected here"
      :fractional_coefficient => "x, y and z can only be multiplied by whole numbers"
      :zero_denominator => "a fraction is over zero"
      :number_too_large => "a number is too large (coefficients go up to {matrix.max_entry})"
      :shift_too_fine =>
        "a shift can't be kept exactly; use a denominator up to 16, or at most six decimal places"
    }
  }
}

const digits = ascii_set("0123456789")

// The most decimal places that a whole number of input steps can always hold.
const exact_places = 6

pub fn parse(text: Str) -> Operation fails Flaw {
  // Text that's copied from a paper has a true minus sign or an en dash.
  plain = text.lower_ascii().replace("\u{2212}", "-").replace("\u{2013}", "-")
  [first, second, third] = plain.split(',').list() else fail Flaw.not_three_parts
  x = parse_part(first)
  y = parse_part(second)
  z = parse_part(third)
  rotation = [x.coefficients, y.coefficients, z.coefficients]
  if not matrix.is_small(rotation) { fail Flaw.number_too_large }
  Operation { rotation, shift: operation.wrapped([x.shift, y.shift, z.shift]) }
}

// One coordinate's formula, such as `x-y+1/3`, or one term of it.
type Formula { coefficients: Vector = [0, 0, 0], shift: Int = 0 }

fn parse_part(text: Str) -> Formula fails Flaw {
  var scanner = Scanner { rest: unicode.trim(text) }, total = Formula {}
  var sign = scanner.sign() else 1
  loop {
    term = scanner.term()
    total.coefficients = matrix.add(total.coefficients, matrix.scaled(term.coefficients, sign))
    total.shift = (total.shift + sign * term.shift).floor_mod(steps_per_edge)
    if scanner.rest.is_empty() { return total }
    sign = scanner.sign() else fail scanner.surprise()
  }
}

// The text that's left to read, which never begins with a space.
type Scanner { rest: Str }

fn Scanner.accept(edit self, symbol: Str) -> Bool {
  after = @rest.strip_prefix(symbol) else return false
  @rest = unicode.trim(after)
  true
}

fn Scanner.surprise(self) -> Flaw {
  if @rest.is_empty() { :missing_term } else { :unexpected(@rest) }
}

fn Scanner.sign(edit self) -> Int? {
  if @accept("+") { 1 } else if @accept("-") { -1 } else { none }
}

fn Scanner.axis(edit self) -> Vector? {
  for at, name in ["x", "y", "z"] {
    if @accept(name) { return matrix.identity[at] }
  }

  none
}

fn Scanner.term(edit self) -> Formula fails Flaw {
  if @axis() is some(axis) {
    if @accept("/") { fail Flaw.fractional_coefficient }
    return Formula { coefficients: axis }
  }

  number = @number()
  is_product = @accept("*")
  if @axis() is some(axis) {
    if number.steps != 0 or @accept("/") { fail Flaw.fractional_coefficient }
    if number.whole > matrix.max_entry { fail Flaw.number_too_large }
    return Formula { coefficients: matrix.scaled(axis, number.whole) }
  }

  if is_product { fail @surprise() }
  Formula { shift: number.steps }
}

// A number that isn't negative, as its whole part and the steps that are left over.
type Number { whole: Int, steps: Int }

fn Scanner.number(edit self) -> Number fails Flaw {
  whole_digits = @digit_run()
  if @rest.strip_prefix(".") is some(after_point) {
    if whole_digits.is_empty() and after_point.skip(0, digits) == 0 { fail @surprise() }
    @rest = after_point
    steps = decimal_steps(@digit_run())
    @rest = unicode.trim(@rest)
    return Number { whole: if whole_digits.is_empty() { 0 } else { value_of(whole_digits) }, steps }
  }

  if whole_digits.is_empty() { fail @surprise() }
  numerator = value_of(whole_digits)
  @rest = unicode.trim(@rest)
  if not @accept("/") { return Number { whole: numerator, steps: 0 } }

  denominator_digits = @digit_run()
  if denominator_digits.is_empty() { fail @surprise() }
  @rest = unicode.trim(@rest)
  denominator = value_of(denominator_digits)
  if denominator == 0 { fail Flaw.zero_denominator }
  Number {
    whole: numerator / denominator,
    steps: exact_steps(numerator % denominator, denominator),
  }
}

// Unlike the other methods, this leaves any space that follows, so that `1 .5` isn't one number.
fn Scanner.digit_run(edit self) -> Str {
  end = @rest.skip(0, digits)
  run = @rest[..end]
  @rest = @rest[end..]
  run
}

fn value_of(run: Str) -> Int fails Flaw { run.to_int() else fail Flaw.number_too_large }

fn exact_steps(numerator: Int, denominator: Int) -> Int fails Flaw {
  require 0 <= numerator < denominator

  common = numerator.gcd(denominator)
  lowest = denominator / common
  if steps_per_edge / input_step % lowest != 0 { fail Flaw.shift_too_fine }
  numerator / common * (steps_per_edge / lowest)
}

// Returns the steps that the digits after a decimal point stand for.
fn decimal_steps(run: Str) -> Int fails Flaw {
  // Trailing zeros count as places, so 0.16 may be a sixth and 0.160 can't be.
  places = min(run.size, exact_places)
  if places == 0 { return 0 }

  leading = value_of(run[..places])
  scale = 10.pow(places)

  // No decimal is exactly a third, so 0.33, 0.667 and 0.1666 are taken for what they abbreviate.
  if places >= 2 {
    for twelfths in [1, 2, 4, 5, 7, 8, 10, 11] {
      cut = twelfths * scale / 12
      rounded = (twelfths * scale + 6) / 12
      if leading == cut or leading == rounded { return twelfths * (steps_per_edge / 12) }
    }
  }

  if run.skip(places, "0") < run.size { fail Flaw.shift_too_fine }
  exact_steps(leading, scale)
}

pub fn format(op: Operation) -> Text {
  var parts = List<Text>()
  for at, row in op.rotation {
    variables = combination(row, "xyz")
    if op.shift[at] == 0 {
      parts.push(if variables.is_empty() { "0" } else { variables })
    } else {
      parts.push("{variables}{if variables.is_empty() { "" } else { "+" }}{fraction(op.shift[at])}")
    }
  }

  parts.join(", ")
}

// Writes a sum such as `x-2y` or `a+c`, given the three letters.
pub fn combination(coefficients: Vector, letters: Str) -> Text {
  var text = ""
  for at, coefficient in coefficients {
    if coefficient == 0 { continue }
    if coefficient < 0 { text.add("-") } else if not text.is_empty() { text.add("+") }
    if coefficient.abs() != 1 { text.add_int(coefficient.abs()) }
    text.add(letters[at..at + 1])
  }

  text
}

// Writes steps as a fraction of an edge, in its lowest terms.
pub fn fraction(steps: Int) -> Text {
  require 0 < steps < steps_per_edge

  common = steps.gcd(steps_per_edge)
  "{steps / common}/{steps_per_edge / common}"
}
