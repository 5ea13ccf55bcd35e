import ./work { Budget, Work }

with Work = Budget { left: :unlimited }

fn whole(n: Int) -> Formula { Formula.constant(Number(n)) }
fn over(top: Formula, bottom: Formula) -> Formula { top.div(bottom) else panic("it isn't zero") }

test "x drops out of a formula that doesn't depend on it" {
  x = Formula.unknown()
  expect x.add(whole(3)).sub(x).as_constant() == Number(3)
  expect over(x.mul(whole(6)), x.add(x)) == whole(3)
  expect x.mul(whole(0)).as_constant() == Number(0) and over(whole(0), x) == whole(0)
  expect x.as_constant() is none and over(whole(1), x).as_constant() is none
  expect whole(1).div(x.sub(x)) is none
}

test "formulas cross where they're equal" {
  x = Formula.unknown()
  expect over(whole(12), x).crossings(whole(7).sub(x)) == [Number(4), Number(3)]
  expect x.crossings(x.add(whole(1))) == [] and over(whole(1), x).crossings(whole(0)) == []
}

type Small = Int where -3 <= it <= 3
type Operation = add | sub | mul | div

// Applies the operation to two of the formulas so far.
data Step { operation: Operation, left: u8, right: u8 }

fn Formula.at(self, x: Number) -> Number? { value_at(@top, x).div(value_at(@bottom, x)) }

fn value_at(polynomial: Polynomial, x: Number) -> Number {
  var total = Number(0)
  for coefficient in reverse polynomial.coefficients {
    total = total.mul(x).add(Number.ratio(coefficient, Integer.from_int(1)) else panic("1 isn't 0"))
  }

  total
}

test "a formula is in lowest terms, and gives what the same steps give a number" (
  steps: [Step; 8],
  top: Small,
  constant: Small,
) {
  x = Number(top).div(Number(2)) else panic("2 isn't 0")
  var done: List<(Formula, Number)> = [
    (Formula.unknown(), x),
    (whole(constant), Number(constant)),
    (whole(6), Number(6)),
  ]
  for step in steps {
    ((f, a), (g, b)) = (done[step.left % done.size], done[step.right % done.size])
    (formula, number) = match step.operation {
      :add => (f.add(g), a.add(b))
      :sub => (f.sub(g), a.sub(b))
      :mul => (f.mul(g), a.mul(b))
      :div => (f.div(g) else continue, a.div(b) else continue)
    }

    expect formula.at(x) == number
    expect formula.top.gcd(formula.bottom) == whole(1).top and not formula.bottom.leading().negative
    done.push((formula, number))
  }
}
