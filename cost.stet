// What each step of the search costs, in units of work. A price depends only on the sizes of what
// the step is given. Each was measured so that a unit takes about a nanosecond or less, and
// timed/costly_searches.stet checks them together. Changing one changes where a limit stops the
// search, and so what a user is offered.

import big { Integer }
import ./agenda { Agenda }
import ./allowed { Allowed, AllowedByField }
import ./number { Number }
import ./relation { Relation }
import ./schema { Schema }
import ./value { Value, Values, number_in }
import ./work { Work }

// Copying it, or finding it in a Map.
pub fn of_value(value: Value) -> Int {
  match value {
    :number(number) => 100 + length_of(number) / 8
    :text(text) => of_text(text)
  }
}

pub fn of_text(text: Str) -> Int { 100 + text.size }
pub fn of_names(relation: Relation) -> Int { relation.fields().sum(name => of_text(name)) }

// Copying it, negating it or adding to it.
pub fn of_integer(number: Integer) -> Int { 5 + words(bits(number)) }

pub fn of_integers(numbers: [Integer]) -> Int { 20 + numbers.sum(number => of_integer(number)) }
pub fn of_product(a: Integer, b: Integer) -> Int { multiplying(bits(a), bits(b)) }
pub fn of_quotient(a: Integer, divisor: Integer) -> Int { dividing(bits(a), bits(divisor)) }
pub fn of_gcd(a: Integer, b: Integer) -> Int { finding_gcd(bits(a), bits(b)) }
pub fn of_fraction(top: Integer, bottom: Integer) -> Int { reducing(bits(top), bits(bottom)) }

// Adding two fractions, multiplying them, or rounding one to the other.
pub fn of_arithmetic(a: Number, b: Number) -> Int {
  length = length_of(a) + length_of(b)
  2 * of_comparing(a, b) + reducing(length, length / 2)
}

// This includes copying them.
pub fn of_comparing(a: Number, b: Number) -> Int {
  60 + (length_of(a) + length_of(b)) / 8 + multiplying(length_of(a), length_of(b))
}

// Multiplying each of `a` by each of `b`, and adding the products up.
pub fn of_products(a: [Integer], b: [Integer]) -> Int {
  (left, right) = (a.map(number => words(bits(number))), b.map(number => words(bits(number))))
  longest = (left + right).max() else return 0
  a.size * b.size * (40 + longest) + left.sum() * right.sum() / 2
}

// That many products of Ints, each modulo a prime.
pub fn of_residues(count: Int) -> Int { 4 * count }

// Going through all the relations with an agenda, from these values. It leaves out the arithmetic.
pub fn of_walk(schema: Schema, known: Values) -> Int {
  var units = 0
  for name, field in schema.fields { units += (1 + field.mentions.size) * of_text(name) }
  for _, value in known { units += of_value(value) }
  units
}

// One walk to build an agenda, and one to mark all that some fields might lead to.
pub fn of_supposing(schema: Schema, known: Values) -> Int { 2 * of_walk(schema, known) }

// Marking these fields as known, as the agenda just has, and forgetting them again. That includes
// going through each relation that they made ready, whether or not it gave a field.
pub fn of_reaching(schema: Schema, agenda: Agenda, fields: [Text]) -> Int {
  // Each name is looked up once to mark it and once to forget it, and is counted in its relations.
  var units = fields.sum(field => (2 + schema.fields[field].mentions.size) * of_text(field))
  for index in agenda.checkable(schema, fields) { units += of_names(schema.relations[index]) }
  units
}

// Copying it, with its constant or its rows.
pub fn of_relation(relation: Relation) -> Int {
  of_names(relation) + match relation.rule {
    :sum(constant) | :product(constant) => of_value(:number(constant))
    :rounded(constant, rounding) => of_value(:number(constant)) + of_value(:number(rounding.unit))
    :lookup(lookup) => lookup.sum_over_rows((key, value) => of_value(key) + of_value(value))
  }
}

// Testing a value against it, or copying it.
pub fn of_allowing(allowed: Allowed, value: Value) -> Int {
  length = if value is :number(number) { length_of(number) } else { 0 }
  declared = length_of_allowed(allowed)
  300
    + of_text(allowed.field)
    + 4 * multiplying(length, declared)
    + dividing(length + declared, declared)
}

// Putting a declaration in a new schema goes through it twice: once to copy it from the old one,
// and once in `Schema.new`.
pub fn of_redeclaring(relation: Relation) -> Int { 2 * of_relation(relation) }
pub fn of_redeclaring_allowed(allowed: Allowed) -> Int { 2 * of_allowing(allowed, Value(0)) }

// Wording a derivation. A constant is first written to a decimal place for each bit of its bottom.
pub fn of_printing(relation: Relation) -> Int {
  match relation.rule {
    :sum(constant) | :product(constant) => printing(constant)
    :rounded(constant, rounding) => printing(constant) + printing(rounding.unit)
    :lookup(_) => 500
  }
}

fn printing(constant: Number) -> Int {
  length = bits(constant.numerator) + 4 * bits(constant.denominator)
  500 + 2 * multiplying(length, length)
}

// Checking an example goes through the relations twice: to derive the record, and to see that they
// all hold.
const uses_per_check = 2

// With defaults, all that is done before they're taken and again after. The search also derives the
// record once more beforehand, to try them at a price.
const checks_with_defaults = 3

// Pays for checking an example, from the values that it will lead to. With those, running a
// relation backward takes little longer than running it forward. This leaves out choosing defaults.
internal fn pay_for_check(schema: Schema, whole: Values) {
  checks = if schema.defaults.is_empty() { 1 } else { checks_with_defaults }
  for _ in 0..checks {
    Work.spend(uses_per_check * of_walk(schema, whole))
    for relation in schema.relations {
      for _ in 0..uses_per_check {
        pay_for_solving(relation, relation.target, whole, schema.allowed)
      }

      Work.spend(of_value(whole[relation.target]) + of_printing(relation))
    }

    for name, declared in schema.allowed { Work.spend(of_allowing(declared, whole[name])) }
  }
}

// When the search chooses defaults, it pays for each step three times, since checking an example
// may choose them again, and then derive the record with those that were taken.
const passes_per_choice = 3

// Pays for setting out to choose among these defaults.
internal fn pay_for_draft(schema: Schema, known: Values, defaults: Values) {
  if Work.is_free() { return }

  Work.spend(of_walk(schema, known) + of_walk(schema, defaults))
}

// Pays for using a relation in a default's turn, to derive the field or to check it.
internal fn pay_for_step_of_turn(
  relation: Relation,
  field: Str,
  values: Values,
  allowed: AllowedByField,
) {
  if Work.is_free() { return }

  Work.spend(of_printing(relation) + passes_per_choice * of_names(relation))
  for _ in 0..passes_per_choice { pay_for_solving(relation, field, values, allowed) }
}

// Pays for the fields that a default's turn has added: for storing them, testing that they're
// allowed, and undoing them.
internal fn pay_for_turn(schema: Schema, agenda: Agenda, added: [Text], values: Values) {
  if Work.is_free() { return }

  Work.spend(passes_per_choice * of_reaching(schema, agenda, added))
  for name in added {
    Work.spend(passes_per_choice * of_value(values[name]))
    declared = schema.allowed.get(name) else continue
    Work.spend(passes_per_choice * of_allowing(declared, values[name]))
  }
}

// Pays for `relation.solve(field, values, allowed)`. It does so a term at a time, since the whole
// price of a long product may not fit in an Int.
internal fn pay_for_solving(
  relation: Relation,
  field: Str,
  values: Values,
  allowed: AllowedByField,
) {
  match relation.rule {
    :sum(constant) => pay_for_sum(relation, constant, field, values)
    :product(constant) => pay_for_product(relation, constant, field, values)
    :rounded(constant, rounding) => {
      pay_for_product(relation, constant, field, values)
      pay_for_rounding(
        relation,
        length_of(constant) + length_of(rounding.unit),
        field,
        values,
        allowed,
      )
    }
    :lookup(_) => {
      other = if field == relation.target { relation.operands[0] } else { relation.target }
      Work.spend(of_value(values[other]))
    }
  }
}

// `bottom` is the most bits that the running total's denominator can have, and `whole` is about the
// most in its whole part.
fn pay_for_sum(relation: Relation, constant: Number, field: Str, values: Values) {
  var bottom = bits(constant.denominator), whole = max(bits(constant.numerator) - bottom, 0)
  var denominators = Set<Integer>()
  for name in relation.operands + [relation.target] {
    if name == field { continue }

    term = number_in(values, name)
    (term_top, term_bottom) = (bits(term.numerator), bits(term.denominator))
    Work.spend(2 * multiplying(whole + bottom, term_bottom) + multiplying(term_top, bottom))
    whole = max(whole, term_top - term_bottom)
    Work.spend(reducing(whole + bottom + term_bottom, bottom + term_bottom))

    // A denominator that's repeated adds nothing, so a long sum of cents stays cheap.
    if term_bottom > 0 and denominators.add(term.denominator) { bottom += term_bottom }
  }
}

// `top` and `bottom` are the most bits that the running product's two parts can have.
fn pay_for_product(relation: Relation, constant: Number, field: Str, values: Values) {
  var top = bits(constant.numerator), bottom = bits(constant.denominator)
  for name in relation.operands {
    if name == field { continue }

    factor = number_in(values, name)
    Work.spend(scaling(top, bottom, factor))
    top += bits(factor.numerator)
    bottom += bits(factor.denominator)
  }

  if field != relation.target {
    Work.spend(scaling(bottom, top, number_in(values, relation.target)))
  }
}

// The price is that of finding a range of factors, even going forward, so that it covers either.
// `fixed` is the length of the constant and the unit.
fn pay_for_rounding(
  relation: Relation,
  fixed: Int,
  field: Str,
  values: Values,
  allowed: AllowedByField,
) {
  var length = fixed
  for name in relation.fields() {
    if name != field { length += length_of(number_in(values, name)) }
    if allowed.get(name) is some(declared) { length += length_of_allowed(declared) }
  }

  Work.spend(8 * (reducing(length, length) + 4 * multiplying(length, length)))
}

pub fn length_of(number: Number) -> Int { bits(number.numerator) + bits(number.denominator) }

fn length_of_allowed(allowed: Allowed) -> Int {
  var length = 0
  if allowed.minimum is some(minimum) { length += length_of(minimum) }
  if allowed.maximum is some(maximum) { length += length_of(maximum) }
  if allowed.step is some(step) { length += length_of(step) }
  length
}

// How many bits longer this can make a product, so it's 0 for 1.
fn bits(number: Integer) -> Int {
  length = number.magnitude.bit_length()
  if length == 1 { 0 } else { length }
}

// The rest take lengths in bits, and price big's methods as if they were the schoolbook ones.

fn scaling(top: Int, bottom: Int, factor: Number) -> Int {
  (factor_top, factor_bottom) = (bits(factor.numerator), bits(factor.denominator))
  multiplying(top, factor_top)
    + multiplying(bottom, factor_bottom)
    + reducing(top + factor_top, bottom + factor_bottom)
}

fn reducing(top: Int, bottom: Int) -> Int {
  finding_gcd(top, bottom) + dividing(max(top, bottom), min(top, bottom))
}

fn finding_gcd(a: Int, b: Int) -> Int {
  shorter = min(a, b)
  dividing(max(a, b), shorter) + 4 * shorter + 3 * words(shorter) * words(shorter)
}

fn dividing(a: Int, b: Int) -> Int { 15 + words(max(a - b, 0)) * (words(b) + 6) }
fn multiplying(a: Int, b: Int) -> Int { 10 + (words(a) + 1) * (words(b) + 1) / 2 }
fn words(length: Int) -> Int { length / 64 + 1 }
