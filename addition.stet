// Finds the fields that would each finish a record, within the work limit. search.stet tries them,
// with override.stet's help if the record took a default that has a bearing on them.

import ./override { Leeway }
import ./record { Record }
import ./schema { Schema }
import ./search { Verdicts, finishes }
import ./value { Value, Values }
import ./work { Budget, OutOfWork, Work, WorkLimit }

// Supplying the field with this example finishes the record. Other values may or may not.
pub data Addition { field: Text, example: Value }

// `undecided` has the fields that the search couldn't settle, or hadn't when it reached its limit.
internal data Findings { additions: List<Addition>, undecided: List<Text> }

// A field that has a value can only be worth supplying if it would override a default.
pub spec fn may_be_added(field: Text, record: Record, missing: [Text]) -> Bool {
  missing.has(field) or (record.values.has(field) and not record.defaulted.is_empty())
}

// `record` has all that follows from `supplied` and the defaults, and breaks no relation. `missing`
// has the fields that it lacks.
internal fn find_all(
  schema: Schema,
  supplied: Values,
  record: Record,
  missing: [Text],
  limit: WorkLimit,
) -> Findings {
  proved require every field in missing { not record.values.has(field) }
  claim every addition in result.additions {
    may_be_added(addition.field, record, missing)
      and not result.undecided.has(addition.field)
      and finishes(schema, supplied, addition.field, addition.example)
  }

  claim every field in result.undecided { may_be_added(field, record, missing) }
  claim result.undecided.filter(field => missing.has(field))
    == missing.filter(field => result.undecided.has(field))
  claim if limit == :at_most(0) {
    every field in missing { result.undecided.has(field) }
  }

  leeway = Leeway(schema, record, missing)
  fields = missing + leeway.overridable
  var verdicts = Verdicts()
  if limit != :at_most(0) {
    with Work = Budget { left: limit } {
      // The verdicts that were reached before the work ran out are kept.
      {
        if leeway.defaulted.is_empty() {
          search.settle(schema, supplied, record.values, missing, edit verdicts)
        } else {
          override.settle(schema, supplied, record, leeway, missing, edit verdicts)
        }
      } catch OutOfWork(_) {}
    }
  }

  found = findings_for(fields, verdicts)
  proof keeps_order(found.undecided, missing, leeway.overridable)
  found
}

proof fn keeps_order(chosen: [Text], first: [Text], second: [Text]) {
  require chosen == (first + second).filter(field => chosen.has(field))
  require every field in second { not first.has(field) }
  claim chosen.filter(field => first.has(field)) == first.filter(field => chosen.has(field))

  late = second.filter(field => chosen.has(field))
  prove late.filter(field => first.has(field)) == []
}

fn findings_for(take fields: List<Text>, verdicts: Verdicts) -> Findings {
  claim every addition in result.additions {
    (old fields).has(addition.field)
      and not result.undecided.has(addition.field)
      and verdicts.get(addition.field) is some(:can_finish(example))
      and identical(example, addition.example)
  }

  claim result.undecided == (old fields).filter(field => result.undecided.has(field))
  claim if verdicts.is_empty() { result.undecided == old fields }

  var additions = List<Addition>()
  for field in fields {
    if verdicts.get(field) is some(:can_finish(example)) {
      additions.push(Addition { field, example })
    }
  }

  fields.retain(field => not verdicts.has(field))
  Findings { additions, undecided: fields }
}
