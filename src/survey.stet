// Counts how often each reading is valid, both overall and for each value of each code field.
// A pair of fields counts as one field here.

import ./choice
import ./layout { Item, Layout, Overlay }
import ./reading_placeholders { has_placeholder, is_placeholders_beside_data }
import ./selection { Table }
import ./sieve { Sieve }
import ./sites { Heading, Site, Value }

// What one record has in an overlay. Each number is a position among the overlay's readings, and
// the last two lists have the readings that `PlaceholderCounts` counts the record for.
data Sighting {
  valid: List<Int> = [],
  invalid_with_placeholder: List<Int> = [],
  placeholders_beside_data: List<Int> = [],
}

fn Sighting.look_at(edit self, overlay: Overlay, record: [u8], shift: Int) {
  @valid.clear()
  @invalid_with_placeholder.clear()
  @placeholders_beside_data.clear()
  var is_placeholder_seen = false
  for index, reading in overlay.readings {
    if not choice.is_valid(reading, record, shift) { continue }
    @valid.push(index)
    if not has_placeholder(reading, record, shift) { continue }
    is_placeholder_seen = true
    if is_placeholders_beside_data(reading, record, shift) { @placeholders_beside_data.push(index) }
  }

  if not is_placeholder_seen { return }
  for index in 0..overlay.readings.size {
    if not @valid.has(index) { @invalid_with_placeholder.push(index) }
  }
}

// A record with no valid reading says nothing about which is right, so it isn't counted here.
// Each list is indexed by reading. Few codes need `placeholders`, and a wide record's analysis
// slows down with the size of this type, so that's boxed and only made when there's something to
// count.
pub data Counts {
  records: Size,
  valid: List<Size>,
  placeholders: Box<List<PlaceholderCounts>>? = none,
}

// For one reading, the numbers of records in which placeholders could mislead a proposal.
pub data PlaceholderCounts {
  invalid_with_placeholder: Size = 0,  // It's invalid, and a valid reading has a placeholder.
  placeholders_beside_data: Size = 0,  // It's valid, but as placeholders with data beside them.
}

pub fn Counts.invalid_with_placeholder(self, reading: Int) -> Int {
  @placeholders?.value.get(reading)?.invalid_with_placeholder else 0
}

pub fn Counts.placeholders_beside_data(self, reading: Int) -> Int {
  @placeholders?.value.get(reading)?.placeholders_beside_data else 0
}

fn Counts.new(readings: Int) -> Counts { Counts { records: 0, valid: List.filled(readings, 0) } }

inline fn Counts.add(edit self, seen: Sighting) {
  @records += 1
  for reading in seen.valid { @valid[reading] += 1 }
  if not (seen.invalid_with_placeholder.is_empty() and seen.placeholders_beside_data.is_empty()) {
    @add_placeholders(seen)
  }
}

fn Counts.add_placeholders(edit self, seen: Sighting) {
  var counted = @placeholders.take() else Box.of(List.filled(@valid.size, PlaceholderCounts {}))
  for index in seen.invalid_with_placeholder { counted.value[index].invalid_with_placeholder += 1 }
  for index in seen.placeholders_beside_data { counted.value[index].placeholders_beside_data += 1 }
  @placeholders = counted
}

// A field with too many values to count is sifted for the rest of that pass. The next pass counts
// just the values that the sieve kept.
pub type Stage = counting_all | sifting(Sieve) | counting_shortlist

pub data FieldCounts { heading: Heading, by_code: Map<Value, Counts>, stage: Stage = :counting_all }

fn FieldCounts.add(edit self, code: Value, seen: Sighting, readings: Int) {
  match edit @stage {
    :counting_all => {
      @by_code.get_or_insert_by(code, () => Counts.new(readings)).add(seen)
      if @by_code.size > sieve.max_codes { @start_sifting() }
    }
    :sifting(values) => values.add(code)
    :counting_shortlist => if edit @by_code.get(code) is some(counts) { counts.add(seen) }
  }
}

fn FieldCounts.start_sifting(edit self) {
  @stage =
    :sifting(Sieve.new(Map.of_pairs(@by_code.map((code, counts) => (code, Int(counts.records))))))
  @by_code = Map()
}

// Returns the counts of the *strays*, which are the records whose value isn't one of the codes.
// They get no row, so their placeholders are left out.
pub fn FieldCounts.strays(self, totals: Counts) -> Counts {
  var rest = Counts { records: totals.records, valid: totals.valid }
  for _, counts in @by_code {
    rest.records -= counts.records
    for reading, valid in counts.valid { rest.valid[reading] -= valid }
  }

  rest
}

fn FieldCounts.fewest_strays(self) -> Int {
  if @stage is :sifting(values) { values.fewest_strays() } else { 0 }
}

// What's been seen of one overlay. In a table, each entry counts as a record.
pub data Evidence {
  totals: Counts,
  ambiguous: Int,
  unreadable: Int,
  fields: List<FieldCounts>,
  max_strays: Int = 0,  // for the whole file, which an earlier pass has counted
}

fn Evidence.new(readings: Int, headings: [Heading], records: Int) -> Evidence {
  Evidence {
    totals: Counts.new(readings),
    ambiguous: 0,
    unreadable: 0,
    fields: headings.map(heading => FieldCounts { heading, by_code: Map() }),
    max_strays: records / 100,  // A field with more is data and not a code.
  }
}

// If the same readings are valid in every record, there's nothing for a field to predict.
pub fn Evidence.varies(self) -> Bool { @totals.valid.any(valid => 0 < valid < @totals.records) }

// Returns none if these fields weren't counted, or turned out to be data and not a code.
pub fn Evidence.counts_for(self, heading: Heading) -> read FieldCounts? {
  @fields.first_where(each => each.heading == heading)
}

fn Evidence.add(edit self, seen: Sighting, record: [u8], shift: Int) {
  if seen.valid.is_empty() {
    @unreadable += 1
    return
  }

  @totals.add(seen)
  @ambiguous += Int(seen.valid.size > 1)
  readings = @totals.valid.size
  var has_too_many = false
  for edit each in @fields {
    each.add(each.heading.value(record, shift), seen, readings)
    if each.fewest_strays() > @max_strays { has_too_many = true }
  }

  // Dropping these at once, and not at the end of the pass, only saves time.
  if has_too_many { @fields.retain(each => each.fewest_strays() <= @max_strays) }
}

fn Evidence.end_pass(edit self) {
  for edit each in @fields {
    if each.stage is :counting_shortlist {
      each.by_code.retain((_, counts) => sieve.is_common(counts.records, @totals.records))
    }
  }

  @fields.retain(each => each.stage is :sifting(_) or each.strays(@totals).records <= @max_strays)
}

fn Evidence.start_again(edit self) {
  blank = Counts.new(@totals.valid.size)
  for edit each in @fields {
    for _, edit counts in each.by_code { counts = blank }
    if each.stage is :sifting(values) {
      each.by_code = Map.of(values.shortlist(@totals.records), code => (code, blank))
      each.stage = :counting_shortlist
    }
  }

  @totals = blank
  @ambiguous = 0
  @unreadable = 0
}

// `evidence` is indexed by an overlay's id, and is none for those that aren't being surveyed.
pub type Survey { evidence: List<Evidence?>, seen: Sighting = Sighting {} }

// This survey counts no codes.
pub fn Survey.new(all_sites: [Site], ids: [Int]) -> Survey {
  var evidence: List<Evidence?> = List.filled(all_sites.size, none)
  for id in ids {
    evidence[id] = Evidence.new(all_sites[id].readings.size, [], 0)
  }

  Survey { evidence }
}

// Returns a survey that counts the codes of each overlay's `headings`. That depends on how many
// records there are, which this one has counted.
pub fn Survey.follow_up(self, ids: [Int], headings: fn(Int) -> List<Heading>) -> Survey {
  var evidence: List<Evidence?> = List.filled(@evidence.size, none)
  for id in ids {
    totals = @evidence_for(id).totals
    evidence[id] = Evidence.new(totals.valid.size, headings(id), totals.records)
  }

  Survey { evidence }
}

pub fn Survey.evidence_for(self, id: Int) -> read Evidence {
  @evidence[id] else panic("the overlay wasn't surveyed")
}

// Adds to a complete survey what `more` asks for, given an overlay's id and evidence. Returns true
// if that's anything, and then all of the records have to be added again. The old fields are
// counted afresh, so that all counts come from one pass, and add up even if the file has grown.
pub fn Survey.add_headings(edit self, more: fn(Int, Evidence) -> List<Heading>) -> Bool {
  var has_more = false
  for id, edit surveyed in @evidence {
    edit evidence = surveyed else continue
    for heading in more(id, evidence) {
      evidence.fields.push(FieldCounts { heading, by_code: Map() })
      has_more = true
    }
  }

  if has_more { @start_again() }
  has_more
}

// Counts the overlays that are inside `depth` others. One only exists in records that get the
// reading which it's part of, so each depth is surveyed in turn, and `table` has the rules
// from the earlier ones.
pub fn Survey.add_record(edit self, layout: Layout, table: Table, depth: Int, record: [u8]) {
  @add_items(layout.items, table, depth, record, 0)
}

// Returns true if the counts are complete. Otherwise, all of the records have to be added again.
pub fn Survey.end_pass(edit self) -> Bool {
  var is_complete = true
  for edit surveyed in @evidence {
    edit evidence = surveyed else continue
    evidence.end_pass()
    if evidence.fields.any(each => each.stage is :sifting(_)) { is_complete = false }
  }

  if not is_complete { @start_again() }
  is_complete
}

fn Survey.start_again(edit self) {
  for edit surveyed in @evidence {
    if edit surveyed is some(evidence) { evidence.start_again() }
  }
}

fn Survey.add_items(edit self, items: [Item], table: Table, depth: Int, record: [u8], shift: Int) {
  for item in items {
    match item.body {
      :field(_) => {}
      :group(inner) => for occurrence in 0..item.count() {
        @add_items(inner, table, depth, record, shift + occurrence * item.size)
      }
      :overlay(overlay) if depth == 0 => @add_overlay(overlay, record, shift)
      :overlay(overlay) => {
        rule = table.rule(overlay.id, record, shift)
        if choice.choose(overlay, record, shift, rule).chosen() is some(index) {
          @add_items(overlay.readings[index].items, table, depth - 1, record, shift)
        }
      }
    }
  }
}

fn Survey.add_overlay(edit self, overlay: Overlay, record: [u8], shift: Int) {
  edit evidence = @evidence[overlay.id] else return
  @seen.look_at(overlay, record, shift)
  evidence.add(@seen, record, shift)
}
