// Turns a line of an export back into a record's bytes.

import json
import ./ebcdic
import ./export
import ./field { Kind }
import ./layout { Item, Layout, Overlay }

// Why a line can't be encoded.
pub data Refusal { message: Text }

// A member is removed once it's used, so any that's left at the end is unknown.
type Members = Map<Str, json.Node>

// Sets every byte of `record`.
pub fn encode_record(layout: Layout, line: [u8], edit record: [u8]) fails Refusal {
  require record.size == layout.record_size

  // Each of COBOL's 49 levels can be both a list and an object.
  doc = json.parse_with(line, json.Options { max_depth: 128 }) catch e {
    fail Refusal { message: "{e}" }
  }

  encode_object("the record", layout.items, doc.root(), 0, edit record)
}

fn encode_object(path: Str, items: [Item], value: json.Node, shift: Int, edit record: [u8]) {
  var members = Map<Str, json.Node>()
  for member in value.as_object() else fail Refusal { message: "{path} has to be an object" } {
    members[member.name] = member.value
  }

  encode_members(items, edit members, shift, edit record)
  if members.keys().first() is some(name) { fail unknown_member(name, path) }
}

fn encode_members(items: [Item], edit members: Members, shift: Int, edit record: [u8]) {
  for item in items {
    if item.body is :overlay(overlay) {
      encode_overlay(item, overlay, edit members, shift, edit record)
    } else if members.swap_remove(item.name) is some(value) {
      encode_occurrences(item, value, shift, edit record)
      if item.body is :field(kind)
          and kind.lists_placeholders()
          and members.swap_remove(export.note_key(item.name)) is some(notes) {
        encode_notes(item, kind, value, notes, shift, edit record)
      }
    } else if item.body is :field(:filler) {
      record[item.offset + shift..item.end() + shift].fill(ebcdic.space)
    } else {
      fail Refusal { message: "{item.path} is missing" }
    }
  }
}

fn encode_occurrences(item: Item, value: json.Node, shift: Int, edit record: [u8]) {
  if item.occurs is none { return encode_value(item, value, shift, edit record) }
  for occurrence, each in by_occurrence(item, item.path, value) {
    encode_value(item, each, shift + occurrence * item.size, edit record)
  }
}

fn by_occurrence(item: Item, path: Str, value: json.Node) -> List<json.Node> {
  count = item.occurs else return [value]
  values = value.as_list()?.list() else []
  if values.size != count {
    fail Refusal { message: "{path} has to be a list of {count}" }
  }

  values
}

fn encode_notes(
  item: Item,
  kind: Kind,
  value: json.Node,
  notes: json.Node,
  shift: Int,
  edit record: [u8],
) {
  path = export.note_key(item.path)
  values = by_occurrence(item, item.path, value)
  for occurrence, note in by_occurrence(item, path, notes) {
    start = item.offset + shift + occurrence * item.size
    kind.encode_note(values[occurrence], note, edit record[start..start + item.size]) catch unfit {
      fail Refusal { message: "{path} {unfit.message}" }
    }
  }
}

fn encode_value(item: Item, value: json.Node, shift: Int, edit record: [u8]) {
  start = item.offset + shift
  match item.body {
    :field(kind) => kind.encode(value, edit record[start..start + item.size]) catch unfit {
      fail Refusal { message: "{item.path} {unfit.message}" }
    }
    :group(items) => encode_object(item.path, items, value, shift, edit record)
    :overlay(_) => panic("an overlay is read from the members of its group")
  }
}

fn encode_overlay(
  item: Item,
  overlay: Overlay,
  edit members: Members,
  shift: Int,
  edit record: [u8],
) {
  doubt = members.swap_remove(export.doubt_key(item.name))
  given = overlay.readings.count(reading => members.has(reading.name))
  if given + Int(doubt is not none) > 1 {
    fail Refusal { message: "{item.path} has more than one reading" }
  }

  if doubt is some(value) {
    encode_doubt(item, value, shift, edit record)
  } else {
    reading = overlay.readings.first_where(each => members.has(each.name))
      else fail Refusal { message: "{item.path} is missing, and so are its other readings" }
    encode_members(reading.items, edit members, shift, edit record)
  }
}

fn encode_doubt(item: Item, value: json.Node, shift: Int, edit record: [u8]) {
  path = export.doubt_key(item.path)
  for member in value.as_object() else fail Refusal { message: "{path} has to be an object" } {
    if member.name is not "doubt" | "hex" { fail unknown_member(member.name, path) }
  }

  start = item.offset + shift
  field.encode_hex(value.at("hex"), edit record[start..start + item.size]) catch unfit {
    fail Refusal { message: "{item.path} {unfit.message}" }
  }
}

fn unknown_member(name: Str, path: Str) -> Refusal {
  Refusal { message: "{json.quote(name)} doesn't belong in {path}" }
}
