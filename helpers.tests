import big { Integer }
import ./number { Number }
import ./polynomial { Polynomial }
import ./value { Value, Values }

pub fn exact(text: Str) -> Number { Number.read(text) else panic("{text} isn't a number") }

// Reads a record such as "price=2.5 zone=north".
pub fn given(text: Str) -> Values {
  var values = Values()
  for word in text.words() {
    (field, after) = word.cut('=')
    written = after else panic("{word} has no value")
    values[field] = if Number.read(written) is some(number) {
      Value(number)
    } else {
      Value(written)
    }
  }

  values
}

pub fn polynomial_of(coefficients: [Int]) -> Polynomial {
  Polynomial(coefficients.map(whole => Integer.from_int(whole)))
}
