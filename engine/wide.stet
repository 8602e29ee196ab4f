// Arithmetic to about 32 digits, for sums whose terms nearly cancel. This is Dekker's
// double-double.

// The sum of two floats, of which the second is what rounding left out of the first.
pub type Wide { pub readonly rounded: F64, rest: F64 }

pub fn Wide.new(value: F64) -> Wide { Wide { rounded: value, rest: 0.0 } }

fn exact_sum(a: F64, b: F64) -> Wide {
  rounded = a + b
  from_b = rounded - a
  Wide { rounded, rest: (a - (rounded - from_b)) + (b - from_b) }
}

pub fn Wide.plus(self, other: Wide) -> Wide {
  sum = exact_sum(@rounded, other.rounded)
  exact_sum(sum.rounded, sum.rest + @rest + other.rest)
}

pub fn Wide.times(self, other: Wide) -> Wide {
  product = @rounded * other.rounded
  lost = @rounded.mul_add(other.rounded, -product)
  exact_sum(product, lost + @rounded * other.rest + @rest * other.rounded)
}

fn Wide.over(self, divisor: F64) -> Wide {
  quotient = @rounded / divisor
  exact_sum(quotient, (quotient.mul_add(-divisor, @rounded) + @rest) / divisor)
}

pub fn dot(u: [Wide; 3], v: [Wide; 3]) -> Wide {
  u[0].times(v[0]).plus(u[1].times(v[1])).plus(u[2].times(v[2]))
}

const pi = Wide { rounded: 3.141592653589793, rest: 1.2246467991473532e-16 }

// Returns the cosine of an angle from 0° to 180°, by the series for the sine of its complement.
pub fn cosine(degrees: F64) -> Wide {
  x = exact_sum(90.0, -degrees).times(pi).over(180.0)
  square = x.times(x)
  var term = x, total = x
  for power in 3..=35 by 2 {
    term = term.times(square).over(F64(power * (1 - power)))
    total = total.plus(term)
  }

  total
}
