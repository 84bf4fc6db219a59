// Counts how often each reading is valid, both overall and for each value of each code field.

import ./choice
import ./layout { Item, Layout, Overlay }
import ./selection { Table }
import ./sites { Code, CodeField, Site }

// A field with more values than this is data and not a code. Dropping it bounds the memory.
pub const max_codes = 256

// A record with no valid reading says nothing about which is right, so it isn't counted here.
pub data Counts { records: Size, valid: List<Size> }

fn Counts.new(readings: Int) -> Counts { Counts { records: 0, valid: List.filled(readings, 0) } }

fn Counts.add(edit self, valid_readings: [Int]) {
  @records += 1
  for reading in valid_readings { @valid[reading] += 1 }
}

pub data FieldCounts { field: CodeField, by_code: Map<Code, Counts> }

// What's been seen of one overlay. In a table, each entry counts as a record.
pub data Evidence { totals: Counts, ambiguous: Int, unreadable: Int, fields: List<FieldCounts> }

fn Evidence.new(site: Site, fields: [Frozen<CodeField>]) -> Evidence {
  Evidence {
    totals: Counts.new(site.readings.size),
    ambiguous: 0,
    unreadable: 0,
    fields: fields.map(field => FieldCounts { field, by_code: Map() }),
  }
}

// If the same readings are valid in every record, there's nothing for a field to predict.
pub fn Evidence.varies(self) -> Bool { @totals.valid.any(valid => 0 < valid < @totals.records) }

fn Evidence.add(edit self, valid_readings: [Int], record: [u8], shift: Int) {
  if valid_readings.is_empty() {
    @unreadable += 1
    return
  }

  @totals.add(valid_readings)
  @ambiguous += Int(valid_readings.size > 1)
  readings = @totals.valid.size
  var has_too_many = false
  for edit each in @fields {
    code = each.field.code(record, shift)
    each.by_code.get_or_insert_by(code, () => Counts.new(readings)).add(valid_readings)
    if each.by_code.size > max_codes { has_too_many = true }
  }

  if has_too_many { @fields.retain(each => each.by_code.size <= max_codes) }
}

// `evidence` is indexed by an overlay's id, and is none for those that aren't being surveyed.
pub type Survey { evidence: List<Evidence?>, valid_readings: List<Int> }

pub fn Survey.new(all_sites: [Site], ids: [Int], counts_codes: Bool) -> Survey {
  var evidence: List<Evidence?> = List.filled(all_sites.size, none)
  for id in ids {
    site = all_sites[id]
    evidence[id] = Evidence.new(site, if counts_codes { site.code_fields[..] } else { [] })
  }

  Survey { evidence, valid_readings: [] }
}

pub fn Survey.evidence_for(self, id: Int) -> read Evidence {
  @evidence[id] else panic("the overlay wasn't surveyed")
}

// Counts the overlays that are inside `depth` others. One only exists in records that get the
// reading which it's part of, so each depth is surveyed in turn, and `table` has the rules
// from the earlier ones.
pub fn Survey.add_record(edit self, layout: Layout, table: Table, depth: Int, record: [u8]) {
  @add_items(layout.items, table, depth, record, 0)
}

fn Survey.add_items(edit self, items: [Item], table: Table, depth: Int, record: [u8], shift: Int) {
  for item in items {
    match item.body {
      :field(_) => {}
      :group(inner) => for occurrence in 0..item.count() {
        @add_items(inner, table, depth, record, shift + occurrence * item.size)
      }
      :overlay(overlay) if depth == 0 => @add_overlay(overlay, record, shift)
      :overlay(overlay) => {
        rule = table.rule(overlay.id, record, shift)
        if choice.choose(overlay, record, shift, rule).chosen() is some(index) {
          @add_items(overlay.readings[index].items, table, depth - 1, record, shift)
        }
      }
    }
  }
}

fn Survey.add_overlay(edit self, overlay: Overlay, record: [u8], shift: Int) {
  edit evidence = @evidence[overlay.id] else return
  @valid_readings.clear()
  for index, reading in overlay.readings {
    if choice.is_valid(reading, record, shift) { @valid_readings.push(index) }
  }

  evidence.add(@valid_readings, record, shift)
}
