// Works out from a survey which field or pair of fields selects an overlay's reading, and what each
// code means.

import ./sites { Heading }
import ./survey { Counts, Evidence, FieldCounts }

// The fewest records that a code needs before anything is concluded from it.
pub type MinRecords = Int where it >= 1

// Old files have damaged records, and bytes can be valid by chance, so each of these tolerates one
// record in ten.
fn fits(code: Counts, reading: Int) -> Bool { is_nearly_all(code.valid[reading], code) }

fn is_nearly_all(count: Int, code: Counts) -> Bool { code.records - count <= code.records / 10 }

fn rules_out(code: Counts, reading: Int) -> Bool { code.valid[reading] <= code.records / 10 }

// `field` is a position among the evidence's fields. A miss is a wrong guess at whether a reading
// is valid in a record, and `blind_misses` is how many there are without the field.
pub data Predictor { field: Int, misses: Int, blind_misses: Int }

// Returns the fields that predict the valid readings, best first. A pair is only among them if it's
// the best of all. The evidence has any pairs last, in the order of `pairs_to_try`, so a tie goes
// to a lone field, or else to the pair with the better fields.
pub fn predictors(evidence: Evidence, min_records: MinRecords) -> List<Predictor> {
  blind = evidence.totals.valid.map(valid => min(valid, evidence.totals.records - valid))
  var found = List<Predictor>(), misses_alone = Map<Text, List<Int>>()
  for field, counts in evidence.fields {
    misses = misses_by_reading(counts, evidence.totals, min_records)
    var to_beat = blind
    if counts.heading.second is some(second) {
      one = misses_alone.get(counts.heading.first.path) else panic("pairs come after their fields")
      other = misses_alone.get(second.path) else panic("pairs come after their fields")
      to_beat = fewer_misses(one, other)
    } else {
      misses_alone[counts.heading.first.path] = misses
    }

    if cuts_misses(misses, to_beat) {
      found.push(Predictor { field, misses: misses.sum(), blind_misses: blind.sum() })
    }
  }

  found.sort_by(each => cost(evidence.fields[each.field], each.misses))
  best = found.first() else return []
  found.filter(each => each == best or evidence.fields[each.field].heading.second is none)
}

// Each code costs a miss, so that a field can't win just by having more values.
fn cost(field: FieldCounts, misses: Int) -> Int { misses + field.by_code.size }

// Whether three quarters of some reading's misses are gone.
fn cuts_misses(misses: [Int], before: [Int]) -> Bool {
  for reading, count in before {
    if count > 0 and misses[reading] <= count / 4 { return true }
  }

  false
}

fn fewer_misses(one: [Int], other: [Int]) -> List<Int> {
  List.filled_by(one.size, reading => min(one[reading], other[reading]))
}

// This many of the best fields are paired with one another. The very best is paired with all.
const leaders = 8

// An upper bound on how many pairs are tried among this many fields.
pub fn most_pairs(fields: Int) -> Int { fields + leaders * (leaders - 1) / 2 }

// `alone` has each code field by itself. The pairs are ordered by their first field's rank, and
// then by their second's.
pub fn pairs_to_try(alone: Evidence, min_records: MinRecords) -> List<Heading> {
  var ranked = List<(read FieldCounts, List<Int>)>()
  for field in alone.fields {
    if field.by_code.size >= 2 {
      ranked.push((field, misses_by_reading(field, alone.totals, min_records)))
    }
  }

  ranked.sort_by(((field, misses)) => (cost(field, misses.sum()), field.heading.first.offset))
  var pairs = List<Heading>()
  for rank, (better, one) in ranked.first_items(leaders) {
    partners = if rank == 0 { ranked[..] } else { ranked.first_items(leaders) }
    for (worse, other) in partners[rank + 1..] {
      // A pair with no misses to cut can't qualify, so leaving it out only saves time.
      if fewer_misses(one, other).any(count => count > 0) {
        pairs.push(Heading { first: better.heading.first, second: worse.heading.first })
      }
    }
  }

  pairs
}

fn misses_by_reading(field: FieldCounts, totals: Counts, min_records: Int) -> List<Int> {
  strays = field.strays(totals)
  List.filled_by(
    totals.valid.size,
    reading => count_misses(field, strays, totals, reading, min_records),
  )
}

// The guess for a code is whatever is commonest among its records. A rare code gets the guess for
// the whole file, or a serial number would predict everything. So do the strays, however many.
fn count_misses(
  field: FieldCounts,
  strays: Counts,
  totals: Counts,
  reading: Int,
  min_records: Int,
) -> Int {
  var misses = misses_among(strays, totals, reading)
  for _, counts in field.by_code {
    basis = if counts.records >= min_records { counts } else { totals }
    misses += misses_among(counts, basis, reading)
  }

  misses
}

fn misses_among(counts: Counts, basis: Counts, reading: Int) -> Int {
  guesses_valid = basis.valid[reading] >= basis.records - basis.valid[reading]
  valid = counts.valid[reading]
  if guesses_valid { counts.records - valid } else { valid }
}

pub type Verdict =
  | reading(Int)
  | too_few
  | mixed  // The code's records seem to be of more than one kind.
  | tied   // Several readings fit, and the file doesn't tell them apart.

// Decides what one code means. `common` has the counts of each code that has enough records.
pub fn verdict(code: Counts, common: [Counts], min_records: MinRecords) -> Verdict {
  require common.all(other => other.valid.size == code.valid.size)

  claim if result is :reading(chosen) { 0 <= chosen < code.valid.size }

  // A rule needs enough records, and nine in ten of them have to be valid in its reading.
  claim if result is :reading(chosen) {
    code.records >= min_records and 10 * code.valid[chosen] >= 9 * code.records
  }

  // If another reading suits this code as well, some code has to tell the two apart.
  claim if result is :reading(chosen) {
    every rival in 0..code.valid.size {
      if rival != chosen and 10 * code.valid[rival] >= 9 * code.records {
        any other in common {
          10 * other.valid[rival] >= 9 * other.records and 10 * other.valid[chosen] <= other.records
        }
      }
    }
  }

  // Placeholders never win a tie: wherever the winner fits, its rival is really valid.
  claim if result is :reading(chosen) {
    every rival in 0..code.valid.size {
      if rival != chosen and 10 * code.valid[rival] >= 9 * code.records {
        every other in common {
          if 10 * other.valid[chosen] >= 9 * other.records {
            10 * other.valid[rival] >= 9 * other.records
          }
        }
      }
    }
  }

  // A reading that's placeholders beside data in over half of the records only wins if no other
  // fits.
  claim if result is :reading(chosen) and 2 * code.placeholders_beside_data(chosen) > code.records {
    every rival in 0..code.valid.size {
      rival == chosen or 10 * code.valid[rival] < 9 * code.records
    }
  }

  // There's no rule if a stricter reading is valid in over a tenth of the records.
  claim if result is :reading(chosen) {
    every rival in 0..code.valid.size {
      if rival != chosen and 10 * code.valid[rival] > code.records {
        not counts_as_stricter(rival, chosen, common)
      }
    }
  }

  // A code whose records are all valid in just one reading does get its rule.
  claim every only in 0..code.valid.size {
    if code.records >= min_records
        and code.valid[only] == code.records
        and (every other in 0..code.valid.size { other == only or code.valid[other] == 0 }) {
      result == :reading(only)
    }
  }

  if code.records < min_records { return :too_few }
  var fitting = 0
  for reading in 0..code.valid.size {
    if not fits(code, reading) { continue }
    fitting += 1
    if beats_every_rival(reading, code, common) { return :reading(reading) }
  }

  if fitting > 1 { :tied } else { :mixed }
}

fn beats_every_rival(reading: Int, code: Counts, common: [Counts]) -> Bool {
  for rival in 0..code.valid.size {
    if rival == reading or rules_out(code, rival) { continue }

    // A stricter rival that's valid in a good part of the records may be the truth about those.
    if is_stricter(rival, reading, common) { return false }
    if fits(code, rival) and not wins_tie(reading, rival, code, common) { return false }
  }

  true
}

// A date is also valid as text, so a code for dates fits both. The date wins if other codes show
// that text doesn't pass as a date by chance. A date that's mostly placeholders beside data
// never wins, since this code's text may just begin with a blank field.
fn wins_tie(reading: Int, rival: Int, code: Counts, common: [Counts]) -> Bool {
  code.placeholders_beside_data(reading) <= code.records / 2
    and is_stricter_for_tie(reading, rival, common)
    and common.any(other => fits(other, rival) and rules_out(other, reading))
}

// Returns the readings that may be the truth about a few of this code's records, though its
// verdict is `reading`.
pub fn stricter_rivals(reading: Int, code: Counts, common: [Counts]) -> List<Int> {
  claim every rival in 0..code.valid.size {
    result.has(rival)
      == (rival != reading and code.valid[rival] > 0 and counts_as_stricter(rival, reading, common))
  }

  var rivals = List<Int>()
  for rival, valid in code.valid {
    if rival != reading and valid > 0 and is_stricter(rival, reading, common) { rivals.push(rival) }
  }

  rivals
}

// A rival is *stricter* than a reading if each code that fits the rival also fits the reading. A
// placeholder isn't held against the reading, since HIGH-VALUES among a code's dates don't show
// that a real date can't pass as text.
fn is_stricter(rival: Int, reading: Int, common: [Counts]) -> Bool {
  common.all(code => {
    not fits(code, rival)
      or is_nearly_all(code.valid[reading] + code.invalid_with_placeholder(reading), code)
  })
}

// To win a tie, a reading has to be stricter than its rival with no allowance for placeholders.
fn is_stricter_for_tie(reading: Int, rival: Int, common: [Counts]) -> Bool {
  common.all(code => not fits(code, reading) or fits(code, rival))
}

// This defines `is_stricter` again, for the proofs.
spec fn counts_as_stricter(rival: Int, reading: Int, common: [Counts]) -> Bool {
  every code in common {
    if 10 * Int(code.valid.get(rival) else 0) >= 9 * code.records {
      10 * (Int(code.valid.get(reading) else 0) + code.invalid_with_placeholder(reading))
        >= 9 * code.records
    }
  }
}
