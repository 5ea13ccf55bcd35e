// Arithmetic for the search, which pays for each operation before it starts.

import big { Division, Integer }
import ./cost
import ./number { Number }
import ./work { Work }

internal fn add(a: Integer, b: Integer) -> Integer {
  Work.spend(cost.of_integer(a) + cost.of_integer(b))
  a.add(b)
}

internal fn sub(a: Integer, b: Integer) -> Integer {
  Work.spend(cost.of_integer(a) + cost.of_integer(b))
  a.sub(b)
}

internal fn mul(a: Integer, b: Integer) -> Integer {
  Work.spend(cost.of_product(a, b))
  a.mul(b)
}

// Rounds down.
internal fn div_rem(a: Integer, divisor: Integer) -> Division {
  Work.spend(cost.of_quotient(a, divisor))
  a.div_rem_floor(divisor) else panic("the search never divides by zero")
}

internal fn gcd(a: Integer, b: Integer) -> Integer {
  Work.spend(cost.of_gcd(a, b))
  a.magnitude.gcd(b.magnitude).to_integer()
}

internal fn fraction(top: Integer, bottom: Integer) -> Number {
  Work.spend(cost.of_fraction(top, bottom))
  Number.ratio(top, bottom) else panic("the search never divides by zero")
}

internal fn sum(a: Number, b: Number) -> Number {
  Work.spend(cost.of_arithmetic(a, b))
  a.add(b)
}

internal fn product(a: Number, b: Number) -> Number {
  Work.spend(cost.of_arithmetic(a, b))
  a.mul(b)
}

internal fn round_to(number: Number, unit: Number, way: Round) -> Number {
  Work.spend(cost.of_arithmetic(number, unit))
  number.round_to(unit, way)
}

internal fn compare(a: Number, b: Number) -> Int {
  Work.spend(cost.of_comparing(a, b))
  a.compare(b)
}
