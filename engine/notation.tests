fn tidied(text: Str) -> Text { format(parse(text)) }

test "an operation is read as a matrix and a shift" {
  expect parse("-y, x-y, z+1/3") == Operation {
    rotation: [[0, -1, 0], [1, -1, 0], [0, 0, 1]],
    shift: [0, 0, steps_per_edge / 3],
  }
}

test tidied {
  "-x, y+1/2, -z"                 => "-x, y+1/2, -z"
  "1/2-X,+Y,1/2+Z"                => "-x+1/2, y, z+1/2"
  "  - x + 1 / 2 ,\ty , z "       => "-x+1/2, y, z"
  "−x, −y, −z"                    => "-x, -y, -z"
  "–x, y–1/2, 1/4–z"              => "-x, y+1/2, -z+1/4"
  "x-1/4, y+1, z+7/2"             => "x+3/4, y, z+1/2"
  "-y+x, 2y, 3*z-x"               => "x-y, 2y, -x+3z"
  "x+x, y+1/4+1/4, z+17/34"       => "2x, y+1/2, z+1/2"
  "0, 1/2, x-x"                   => "0, 1/2, 0"
  "x+0.5, y+.25, z+1."            => "x+1/2, y+1/4, z"
  "x+0.33, y+0.667, z+0.1666"     => "x+1/3, y+2/3, z+1/6"
  "x+0.333333333333333333333, y-0.0833, z+0.5000000000" => "x+1/3, y+11/12, z+1/2"
  "x+0.3, y+0.34, z+0.123456"     => "x+3/10, y+17/50, z+1929/15625"
  "x+0.160, y+0.0800, z+0.420000" => "x+4/25, y+2/25, z+21/50"
}

test "any kind of space may stand where a plain one may" {
  space = each(" ", "\u{a0}", "\u{2009}", "\u{202f}", "\u{3000}")
  expect tidied(" - x , 2 * y + 1 / 2 , z + 0.25 ".replace(" ", space)) == "-x, 2y+1/2, z+1/4"
  expect parse("x+1{space}2, y, z") fails :unexpected("2")
}

test "a true minus sign or an en dash may stand where a hyphen may, and nowhere else" {
  minus = each("\u{2212}", "\u{2013}")
  expect tidied("-1/3-x, - 2*y - 0.25, x-y-z".replace("-", minus)) == "-x+2/3, -2y+3/4, x-y-z"
  expect parse("x{minus}, y, z") fails :missing_term
  expect parse("x{minus}{minus}y, y, z") fails :unexpected("-y")
}

test "what isn't an operation is refused for the right reason" {
  expect parse(each("", "x, y", "x, y, z,", "x y z")) fails :not_three_parts
  expect parse(each("x, , z", "x+, y, z", "x, y, z+1/", "x, y, 2*")) fails :missing_term
  expect parse("x, y, w") fails :unexpected("w")
  expect parse("x y, y, z") fails :unexpected("y")
  expect parse("x+1 2, y, z") fails :unexpected("2")
  expect parse("x+1 .5, y, z") fails :unexpected(".5")
  expect parse("x+., y, z") fails :unexpected(".")
  expect parse("x--y, y, z") fails :unexpected("-y")
  expect parse("x, y, z+½") fails :unexpected("½")
  expect parse("x+1/0, y, z") fails :zero_denominator
}

test "a number that can't be kept exactly is refused, and not rounded" {
  expect parse(
    each("x/2, y, z", "1/2x, y, z", "0.5*x, y, z", "3x/2, y, z")
  ) fails :fractional_coefficient
  expect parse(each("x+1/17, y, z", "x+0.1234567, y, z")) fails :shift_too_fine
  expect parse(
    each("100001x, y, z", "100000x+x, y, z", "x+99999999999999999999, y, z")
  ) fails :number_too_large
}

test "every denominator up to 16 is exact" {
  denominator = each(2..17)
  expect parse("x+1/{denominator}, y, z").shift[0] * denominator == steps_per_edge
}

test "a larger denominator is exact or refused, by its lowest terms" {
  expect parse("x+1/64,y+1/77,z+1/1000000").shift
    == [steps_per_edge / 64, steps_per_edge / 77, steps_per_edge / 1_000_000]
  expect tidied("x+1/64,y+1/77,z+1/1000000") == "x+1/64, y+1/77, z+1/1000000"
  expect tidied("x+3/27,y,z") == "x+1/9, y, z"
  expect parse(each("x+1/128,y,z", "x+1/27,y,z")) fails :shift_too_fine
}

test "each twelfth is known by its decimals, whether they're rounded or cut short" {
  (twelfths, places) = (each(1..12), each(2..7))
  decimals = (F64(twelfths) / 12.0).to_fixed(9)
  typed = each((F64(twelfths) / 12.0).to_fixed(places), copy decimals[..places + 2])
  expect parse("x+{typed}, y, z").shift[0] * 12 == twelfths * steps_per_edge
}

test "a decimal is never read as a number that disagrees with its last place" {
  places = each(1..7)
  scale = 10.pow(places)
  last_place = steps_per_edge / scale
  for typed in 0..scale {
    shift = parse("x+0.{typed.zero_pad(places)}, y, z").shift[0]
    expect (shift - typed * last_place).abs() < last_place
    expect shift == typed * last_place or (places >= 2 and shift * 12 % steps_per_edge == 0)
  }
}

test "what's written reads back the same" (entries: [i16; 9], shifts: [u8; 3]) {
  var rotation = matrix.identity, shift = [0, 0, 0]
  for at, entry in entries { rotation[at / 3][at % 3] = entry }
  for at, count in shifts { shift[at] = count * (steps_per_edge / 240) }

  op = Operation { rotation, shift: operation.wrapped(shift) }
  expect parse(format(op)) == op
}

test "any text is either read or refused" (picks: List<u8>) {
  symbols = ["x", "y", "z", "+", "-", "*", "/", ".", " ", "0", "1", "3", "9999999999", "é"]
  part = picks.map(pick => symbols[pick % symbols.size]).join("")
  op = parse("{part}, y, z") catch _ { return }
  expect parse(format(op)) == op
}
