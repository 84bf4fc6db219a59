// Decides an overlay's heading and rows from the evidence. wording.stet says how they're shown.

import ./choice { Rule }
import ./inference { MinRecords, Predictor, Verdict }
import ./selection { Pattern, Selector }
import ./sites { Heading, Value }
import ./survey { Counts, Evidence, FieldCounts }

pub type Finding =
  | predicted(heading: Heading, rows: List<Row>, predictors: List<Predictor>)  // by the first one
  | filled_in(heading: Heading, rows: List<Row>)  // under a heading that was given
  | no_predictor

// Under a pair, a row with only a first code says `any`.
pub data Row { code: Value, counts: Counts, verdict: Verdict, unless: List<Int> }

pub fn Finding.selector(self) -> Selector? {
  match self {
    :predicted(heading, rows, _) | :filled_in(heading, rows) =>
      :by_code(heading, Map.of(rows, row => (row.pattern(), row.rule())))
    :no_predictor => none
  }
}

pub fn Row.pattern(self) -> Pattern { Pattern { first: @code.first, second: @code.second } }

pub fn Row.rule(self) -> Rule? {
  if @verdict is :reading(reading) { Rule { reading, unless: @unless } } else { none }
}

// Looks for the field or pair that best predicts the valid reading.
pub fn search(evidence: Evidence, min_records: MinRecords) -> Finding {
  claim every row in rows_in(result) {
    result is :predicted(_, _, predictors)
      and predictors.first() is some(best)
      and 0 <= best.field < evidence.fields.size
      and is_supported(row, evidence.fields[best.field], evidence, min_records)
  }

  predictors = inference.predictors(evidence, min_records)
  best = predictors.first() else return :no_predictor
  field = evidence.fields[best.field]
  :predicted(field.heading, rows_for(field, evidence, min_records), predictors)
}

// There are no rows if the heading's fields have no codes.
pub fn fill_in(heading: Heading, evidence: Evidence, min_records: MinRecords) -> Finding {
  claim every row in rows_in(result) {
    any field in evidence.fields {
      field.heading == heading and is_supported(row, field, evidence, min_records)
    }
  }

  rows = evidence.counts_for(heading).map(field => rows_for(field, evidence, min_records)) else []
  :filled_in(heading, rows)
}

fn rows_for(field: FieldCounts, evidence: Evidence, min_records: MinRecords) -> List<Row> {
  // A rule rests on its own row's counts, and only a code with enough records can break a tie.
  claim every row in result { is_supported(row, field, evidence, min_records) }
  claim every row in result { hides_nothing(row, field, min_records) }

  common = field.by_code.values().filter(counts => counts.records >= min_records)
  var rows = List<Row>()
  for code, counts in field.by_code {
    invariant every row in rows { is_supported(row, field, evidence, min_records) }
    invariant every row in rows { hides_nothing(row, field, min_records) }

    rows.push(Row.new(code, counts, common, min_records))
  }

  if field.heading.second is not none {
    first_alone = evidence.counts_for(field.heading.first_alone())
      else panic("a pair's first field is counted too")
    for code, counts in first_alone.by_code {
      invariant every row in rows { is_supported(row, field, evidence, min_records) }
      invariant every row in rows { hides_nothing(row, field, min_records) }

      whole = Row.new(code, counts, common, min_records)
      if whole.can_replace(rows) {
        rows.retain(row => row.code.first != code.first)
        rows.push(whole)
      }
    }
  }

  rows.sort_by(row => (row.code.first, row.code.second else 0))
  rows
}

fn Row.new(code: Value, counts: Counts, common: [Counts], min_records: MinRecords) -> Row {
  verdict = inference.verdict(counts, common, min_records)
  unless: List<Int> = if verdict is :reading(chosen) {
    inference.stricter_rivals(chosen, counts, common)
  } else {
    []
  }

  Row { code, counts, verdict, unless }
}

// Whether this `any` row has a rule, which each of its combinations with enough records agrees
// with.
fn Row.can_replace(self, rows: [Row]) -> Bool {
  @verdict is :reading(_)
    and rows.all(
      row => row.code.first != @code.first or row.verdict is :too_few or row.verdict == @verdict
    )
}

// The rest says what a proposed row has to meet, for the proofs.

spec fn rows_in(finding: Finding) -> [Row] {
  match finding {
    :predicted(_, rows, _) | :filled_in(_, rows) => rows
    :no_predictor => []
  }
}

spec fn is_supported(row: Row, field: FieldCounts, evidence: Evidence, min_records: Int) -> Bool {
  (field.by_code.get(row.code) == row.counts or any alone in evidence.fields {
    alone.heading == Heading { first: field.heading.first }
      and alone.by_code.get(row.code) == row.counts
  })
    and if row.verdict is :reading(chosen) {
      row.counts.records >= min_records
        and ten_times_valid(row.counts, chosen) >= 9 * row.counts.records
        and every rival in 0..row.counts.valid.size {
          if rival != chosen and ten_times_valid(row.counts, rival) >= 9 * row.counts.records {
            2 * row.counts.placeholders_beside_data(chosen) <= row.counts.records
              and any other in field.by_code.values() {
                other.records >= min_records
                  and ten_times_valid(other, rival) >= 9 * other.records
                  and ten_times_valid(other, chosen) <= other.records
              }
          }
        }
    }
}

// A reading that's valid in any of a rule's records is after its `unless`, or else isn't stricter:
// some code with enough records fits it, and doesn't fit the rule's own even with its placeholders.
spec fn hides_nothing(row: Row, field: FieldCounts, min_records: Int) -> Bool {
  if row.verdict is :reading(chosen) {
    every rival in 0..row.counts.valid.size {
      if rival != chosen and row.counts.valid[rival] > 0 and not row.unless.has(rival) {
        any other in field.by_code.values() {
          other.records >= min_records
            and ten_times_valid(other, rival) >= 9 * other.records
            and ten_times_valid(other, chosen) + 10 * other.invalid_with_placeholder(chosen)
              < 9 * other.records
        }
      }
    }
  }
}

spec fn ten_times_valid(counts: Counts, reading: Int) -> Int {
  10 * Int(counts.valid.get(reading) else 0)
}
