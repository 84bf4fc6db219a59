// Works out from a survey which field selects an overlay's reading, and what each code means.

import ./survey { Counts, Evidence, FieldCounts }

// The fewest records that a code needs before anything is concluded from it.
pub type MinRecords = Int where it >= 1

// Old files have damaged records, and bytes can be valid by chance, so both of these tolerate one
// record in ten.
fn fits(code: Counts, reading: Int) -> Bool {
  code.records - code.valid[reading] <= code.records / 10
}

fn rules_out(code: Counts, reading: Int) -> Bool { code.valid[reading] <= code.records / 10 }

// `field` is a position among the evidence's fields. A miss is a wrong guess at whether a reading
// is valid in a record, and `blind_misses` is how many there are without the field.
pub data Predictor { field: Int, misses: Int, blind_misses: Int }

// Returns the fields that predict the valid readings, best first.
pub fn predictors(evidence: Evidence, min_records: MinRecords) -> List<Predictor> {
  var found = List<Predictor>()
  for field, counts in evidence.fields {
    var predictor = Predictor { field, misses: 0, blind_misses: 0 }, predicts_any = false
    strays = counts.strays(evidence.totals)
    for reading, valid in evidence.totals.valid {
      blind = min(valid, evidence.totals.records - valid)
      misses = count_misses(counts, strays, evidence.totals, reading, min_records)
      predictor.misses += misses
      predictor.blind_misses += blind
      if blind > 0 and misses <= blind / 4 { predicts_any = true }
    }

    if predicts_any { found.push(predictor) }
  }

  // Each code costs a miss, so that a field can't win just by having more values.
  found.sort_by(each => each.misses + evidence.fields[each.field].by_code.size)
  found
}

// The guess for a code is whatever is commonest among its records. A rare code gets the guess for
// the whole file, or a serial number would predict everything. So do the strays, however many.
fn count_misses(
  field: FieldCounts,
  strays: Counts,
  totals: Counts,
  reading: Int,
  min_records: Int,
) -> Int {
  var misses = misses_among(strays, totals, reading)
  for _, counts in field.by_code {
    basis = if counts.records >= min_records { counts } else { totals }
    misses += misses_among(counts, basis, reading)
  }

  misses
}

fn misses_among(counts: Counts, basis: Counts, reading: Int) -> Int {
  guesses_valid = basis.valid[reading] >= basis.records - basis.valid[reading]
  valid = counts.valid[reading]
  if guesses_valid { counts.records - valid } else { valid }
}

pub type Verdict =
  | reading(Int)
  | too_few
  | mixed  // The code's records seem to be of more than one kind.
  | tied   // Several readings fit, and the file doesn't tell them apart.

// Decides what one code means. `common` has the counts of each code that has enough records.
pub fn verdict(code: Counts, common: [Counts], min_records: MinRecords) -> Verdict {
  require common.all(other => other.valid.size == code.valid.size)

  claim if result is :reading(chosen) { 0 <= chosen < code.valid.size }

  // A rule needs enough records, and nine in ten of them have to be valid in its reading.
  claim if result is :reading(chosen) {
    code.records >= min_records and 10 * code.valid[chosen] >= 9 * code.records
  }

  // If another reading suits this code as well, some code has to tell the two apart.
  claim if result is :reading(chosen) {
    every rival in 0..code.valid.size {
      if rival != chosen and 10 * code.valid[rival] >= 9 * code.records {
        any other in common {
          10 * other.valid[rival] >= 9 * other.records and 10 * other.valid[chosen] <= other.records
        }
      }
    }
  }

  // A code whose records are all valid in just one reading does get its rule.
  claim every only in 0..code.valid.size {
    if code.records >= min_records
        and code.valid[only] == code.records
        and (every other in 0..code.valid.size { other == only or code.valid[other] == 0 }) {
      result == :reading(only)
    }
  }

  if code.records < min_records { return :too_few }
  var fitting = 0
  for reading in 0..code.valid.size {
    if not fits(code, reading) { continue }
    fitting += 1
    if beats_every_rival(reading, code, common) { return :reading(reading) }
  }

  if fitting > 1 { :tied } else { :mixed }
}

fn beats_every_rival(reading: Int, code: Counts, common: [Counts]) -> Bool {
  for rival in 0..code.valid.size {
    if rival == reading or rules_out(code, rival) { continue }

    // A stricter rival that's valid in a good part of the records may be the truth about those.
    if implies(rival, reading, common) { return false }
    if fits(code, rival) and not wins_tie(reading, rival, common) { return false }
  }

  true
}

// A date is also valid as text, so a code for dates fits both. The date wins if other codes show
// that text doesn't pass as a date by chance.
fn wins_tie(reading: Int, rival: Int, common: [Counts]) -> Bool {
  implies(reading, rival, common)
    and common.any(code => fits(code, rival) and rules_out(code, reading))
}

// Returns the readings that may be the truth about a few of this code's records, though its
// verdict is `reading`.
pub fn stricter_rivals(reading: Int, code: Counts, common: [Counts]) -> List<Int> {
  claim every rival in 0..code.valid.size {
    result.has(rival)
      == (rival != reading and code.valid[rival] > 0 and is_stricter(rival, reading, common))
  }

  var rivals = List<Int>()
  for rival, valid in code.valid {
    if rival != reading and valid > 0 and implies(rival, reading, common) { rivals.push(rival) }
  }

  rivals
}

spec fn is_stricter(rival: Int, reading: Int, common: [Counts]) -> Bool {
  every code in common {
    if 10 * Int(code.valid.get(rival) else 0) >= 9 * code.records {
      10 * Int(code.valid.get(reading) else 0) >= 9 * code.records
    }
  }
}

// Whether each code that fits the first reading also fits the second.
fn implies(first: Int, second: Int, common: [Counts]) -> Bool {
  common.all(code => not fits(code, first) or fits(code, second))
}
