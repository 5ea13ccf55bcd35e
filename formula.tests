fn whole(n: Int) -> Formula { Formula.constant(Number(n)) }
fn over(top: Formula, bottom: Formula) -> Formula { top.div(bottom) else panic("it isn't zero") }

test "x drops out of a formula that doesn't depend on it" {
  x = Formula.unknown()
  expect x.add(whole(3)).sub(x).as_constant() == Number(3)
  expect over(x.mul(whole(6)), x.add(x)) == whole(3)
  expect x.mul(whole(0)).as_constant() == Number(0) and over(whole(0), x) == whole(0)
  expect x.as_constant() is none and over(whole(1), x).as_constant() is none
  expect whole(1).div(x.sub(x)) is none
}

test "formulas cross where they're equal" {
  x = Formula.unknown()
  expect over(whole(12), x).crossings(whole(7).sub(x)) == [Number(4), Number(3)]
  expect x.crossings(x.add(whole(1))) == [] and over(whole(1), x).crossings(whole(0)) == []
}
