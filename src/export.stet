// Writes each record as a line of JSON, and each doubtful case as another.
//
// A chosen reading is written under its own name. An overlay that's in doubt is written as hex,
// under its name and a question mark. A filler is left out if it's blank. A date's null is followed
// by a note if it can't be restored without one.

import codec
import json
import ./choice { Choice }
import ./ebcdic
import ./field { Kind }
import ./layout { Item, Layout, Overlay }
import ./selection { Table }

pub data Tally {
  records: Int = 0,
  by_rule: Int = 0,
  only_valid: Int = 0,
  ambiguous: Int = 0,
  conflicts: Int = 0,
  unreadable: Int = 0,
  invalid_fields: Int = 0,
}

pub fn Tally.doubts(self) -> Int { @ambiguous + @conflicts + @unreadable + @invalid_fields }

pub fn Tally.summary(self) -> Text {
  "records: {@records}\n"
    + "readings chosen: {@by_rule} by a rule, {@only_valid} as the only valid one\n"
    + "doubtful cases: {@ambiguous} ambiguous, {@conflicts} against a rule, "
    + "{@unreadable} with no valid reading, {@invalid_fields} with an invalid field"
}

// The caller writes out `lines` and `doubts`, and clears them, as often as it likes.
pub data Exporter {
  table: read Table,
  lists_doubts: Bool,
  writes_notes: Bool = true,
  max_line_bytes: Size = json.max_size,  // the most that `encode` can parse
  lines: Text = "",
  doubts: Text = "",
  tally: Tally = Tally {},
}

// A record whose line couldn't be encoded again.
pub data TooLong { record: Int }

// Each of these takes an item's name, or its path for a message.
pub fn doubt_key(overlay: Str) -> Text { "{overlay}?" }
pub fn note_key(date: Str) -> Text { "{date}~NULL" }

pub fn Exporter.add_record(edit self, layout: Layout, record: [u8]) {
  require record.size == layout.record_size

  // Each doubtful case in the record is counted, once and as what it is.
  claim every doubt: Doubt {
    counted(@tally, doubt)
      == counted(old @tally, doubt) + doubts_in(layout.items, doubt, @table, record, 0)
  }

  claim identical(@table, old @table)

  @tally.records += 1
  start = @lines.size
  @add_object(layout.items, record, 0)
  if @lines.size - start > @max_line_bytes { fail TooLong { record: @tally.records } }
  @lines.push('\n')
}

fn Exporter.add_object(edit self, items: [Item], record: [u8], shift: Int) {
  claim every doubt: Doubt {
    counted(@tally, doubt)
      == counted(old @tally, doubt) + doubts_in(items, doubt, @table, record, shift)
  }

  claim identical(@table, old @table)

  @lines.push('{')
  @add_members(items, record, shift)
  @lines.push('}')
}

fn Exporter.add_members(edit self, items: [Item], record: [u8], shift: Int) {
  claim every doubt: Doubt {
    counted(@tally, doubt)
      == counted(old @tally, doubt) + doubts_in(items, doubt, @table, record, shift)
  }

  claim identical(@table, old @table)

  for i, item in items {
    // The tally has the doubts of the items that are done.
    invariant every doubt: Doubt {
      counted(@tally, doubt)
        == counted(old @tally, doubt) + doubts_in(items[..i], doubt, @table, record, shift)
    }

    spec before = @tally
    if item.body is :overlay(overlay) {
      @add_overlay(item, overlay, record, shift)
    } else if not is_blank_filler(item, record, shift) {
      @add_key(item.name)
      if item.occurs is not none { @lines.push('[') }
      for occurrence in 0..item.count() {
        invariant every doubt: Doubt {
          counted(@tally, doubt)
            == counted(before, doubt)
              + doubts_in_first(occurrence, item, doubt, @table, record, shift)
        }

        if occurrence > 0 { @lines.push(',') }
        @add_value(item, record, shift + occurrence * item.size)
      }

      if item.occurs is not none { @lines.push(']') }
      if item.body is :field(kind) and kind.lists_placeholders() and @writes_notes {
        @add_notes(item, kind, record, shift)
      }
    }
  }
}

// Adds nothing unless some occurrence needs a note. The others then get null.
fn Exporter.add_notes(edit self, item: Item, kind: Kind, record: [u8], shift: Int) {
  dates = record[item.offset + shift..item.end() + shift]
  if not dates.chunks(item.size).any(bytes => kind.needs_note(bytes)) { return }
  @add_key(note_key(item.name))
  if item.occurs is not none { @lines.push('[') }
  for occurrence in 0..item.count() {
    if occurrence > 0 { @lines.push(',') }
    bytes = item.bytes(record, shift + occurrence * item.size)
    if kind.needs_note(bytes) { field.add_hex(edit @lines, bytes) } else { @lines.add("null") }
  }

  if item.occurs is not none { @lines.push(']') }
}

fn is_blank_filler(item: Item, record: [u8], shift: Int) -> Bool {
  item.body is :field(:filler) and item.bytes(record, shift).all(byte => byte == ebcdic.space)
}

// No name has a character that JSON escapes.
fn Exporter.add_key(edit self, name: Str) {
  if not @lines.ends_with("\{") { @lines.push(',') }
  @lines.add("\"{name}\":")
}

fn Exporter.add_value(edit self, item: Item, record: [u8], shift: Int) {
  claim every doubt: Doubt {
    counted(@tally, doubt)
      == counted(old @tally, doubt) + doubts_in_value(item, doubt, @table, record, shift)
  }

  claim identical(@table, old @table)

  match item.body {
    :field(kind) => if not kind.add_json(edit @lines, item.bytes(record, shift)) {
      @tally.invalid_fields += 1
      if @lists_doubts { @add_doubt(item, record, shift, "invalid", "") }
    }
    :group(items) => @add_object(items, record, shift)
    :overlay(_) => panic("an overlay is written as members of its group")
  }
}

fn Exporter.add_overlay(edit self, item: Item, overlay: Overlay, record: [u8], shift: Int) {
  claim every doubt: Doubt {
    counted(@tally, doubt)
      == counted(old @tally, doubt) + doubts_in_overlay(overlay, doubt, @table, record, shift)
  }

  claim identical(@table, old @table)

  decision = choice.choose(overlay, record, shift, @table.rule(overlay.id, record, shift))
  @tally.count(decision)
  if decision.chosen() is some(index) {
    return @add_members(overlay.readings[index].items, record, shift)
  }

  doubt = doubt_name(decision)
  @add_key(doubt_key(item.name))
  @lines.add("\{\"doubt\":\"{doubt}\",\"hex\":\"{codec.hex(item.bytes(record, shift))}\"}")
  if @lists_doubts {
    var details = ""
    if decision is :conflict(index) { details.add(",\"rule\":\"{overlay.readings[index].name}\"") }
    details.add(",\"valid\":{@valid_readings(overlay, record, shift)}")
    @add_doubt(item, record, shift, doubt, details)
  }
}

fn Tally.count(edit self, decision: Choice) {
  match decision {
    :by_rule(_) => @by_rule += 1
    :only_valid(_) => @only_valid += 1
    :conflict(_) => @conflicts += 1
    :ambiguous => @ambiguous += 1
    :unreadable => @unreadable += 1
  }
}

table doubt_name(decision: Choice) -> Str {
  :conflict(_)                  => "conflict"
  :ambiguous                    => "ambiguous"
  :unreadable                   => "unreadable"
  :by_rule(_) or :only_valid(_) => panic("a reading was chosen")
}

// Returns an object with what each valid reading says, for a person to choose from. It needs no
// notes, since the doubt has the bytes.
fn Exporter.valid_readings(self, overlay: Overlay, record: [u8], shift: Int) -> Text {
  var scratch = Exporter { table: @table, lists_doubts: false, writes_notes: false, lines: "\{" }
  for reading in overlay.readings {
    if choice.is_valid(reading, record, shift) { scratch.add_members(reading.items, record, shift) }
  }

  scratch.lines + "}"
}

// `details` are further members, each after a comma.
fn Exporter.add_doubt(edit self, item: Item, record: [u8], shift: Int, doubt: Str, details: Str) {
  @doubts.add("\{\"record\":{@tally.records},\"offset\":{item.offset + shift},")
  @doubts.add("\"item\":\"{item.path}\",\"doubt\":\"{doubt}\"{details},")
  @doubts.add("\"hex\":\"{codec.hex(item.bytes(record, shift))}\"}\n")
}

// The rest says which doubtful cases a record has, for the proofs.

type Doubt = ambiguous | conflict | unreadable | invalid

spec fn counted(tally: Tally, doubt: Doubt) -> Int {
  match doubt {
    :ambiguous => tally.ambiguous
    :conflict => tally.conflicts
    :unreadable => tally.unreadable
    :invalid => tally.invalid_fields
  }
}

spec fn doubts_in(items: [Item], doubt: Doubt, table: Table, record: [u8], shift: Int) -> Int {
  items.sum(item => if item.body is :overlay(overlay) {
    doubts_in_overlay(overlay, doubt, table, record, shift)
  } else {
    doubts_in_first(item.occurs else 1, item, doubt, table, record, shift)
  })
}

spec fn doubts_in_first(
  count: Int,
  item: Item,
  doubt: Doubt,
  table: Table,
  record: [u8],
  shift: Int,
) -> Int {
  claim if item.body is :field(:filler) { result == 0 }

  if count <= 0 { return 0 }
  doubts_in_first(count - 1, item, doubt, table, record, shift)
    + doubts_in_value(item, doubt, table, record, shift + (count - 1) * item.size)
}

spec fn doubts_in_value(item: Item, doubt: Doubt, table: Table, record: [u8], shift: Int) -> Int {
  start = item.offset + shift
  match item.body {
    :field(kind) => Int(
      doubt is :invalid
        and 0 <= start <= record.size - item.size
        and not field.holds_value(kind, record[start..start + item.size])
    )
    :group(inner) => doubts_in(inner, doubt, table, record, shift)
    :overlay(_) => 0
  }
}

// A reading that's chosen may have doubtful overlays inside it.
spec fn doubts_in_overlay(
  overlay: Overlay,
  doubt: Doubt,
  table: Table,
  record: [u8],
  shift: Int,
) -> Int {
  rule = selection.rule_for_record(table, overlay.id, record, shift)
  valid = overlay.readings.count(reading => choice.are_sound(reading.items, record, shift))
  if rule is none and valid == 0 { return Int(doubt is :unreadable) }
  if rule is none and valid > 1 { return Int(doubt is :ambiguous) }
  index = rule?.reading
    else overlay.readings.find_where(reading => choice.are_sound(reading.items, record, shift))
    else -1
  if not (0 <= index < overlay.readings.size) { return 0 }
  if not choice.are_sound(overlay.readings[index].items, record, shift) {
    return Int(doubt is :conflict)
  }

  if rule is some(given) and choice.is_any_sound(given.unless, overlay, record, shift) {
    return Int(doubt is :ambiguous)
  }

  doubts_in(overlay.readings[index].items, doubt, table, record, shift)
}
