// Lists a layout's overlays, each with the small fields that could say which reading applies.

import ./field { Kind }
import ./layout { Item, Layout, Overlay, Reading }

// A code is the field's bytes, as a big-endian number.
pub type Code = u64
pub const max_code_bytes = 8

// `strides` has the size of an entry in each table that the field is in, outermost first.
pub data CodeField { path: Text, offset: Size, size: Size, strides: List<Int> }

// `shift` is the overlay's. It may be in further tables, inside the field's, whose part of the
// shift is less than one entry of those.
pub fn CodeField.code(self, record: [u8], shift: Int) -> Code {
  claim result == code_in(self, record, shift)

  var inner_shift = shift
  for stride in @strides { inner_shift %= stride }

  start = @offset + shift - inner_shift
  code_of(record[start..start + @size])
}

pub fn code_of(bytes: [u8]) -> Code {
  require bytes.size <= max_code_bytes

  claim result == big_endian(bytes)

  var code = u64(0)
  for byte in bytes { code = (code << 8) | u64(byte) }
  code
}

pub spec fn code_in(field: CodeField, record: [u8], shift: Int) -> Int {
  start = field.offset + shift - shift_inside(field.strides, shift)
  if 0 <= start <= record.size - field.size {
    big_endian(record[start..start + field.size])
  } else {
    -1
  }
}

// The part of the shift that lies within one entry of the last of these tables.
spec fn shift_inside(strides: [Int], shift: Int) -> Int {
  stride = strides.last() else return shift
  if stride == 0 { 0 } else { shift_inside(strides[..strides.size - 1], shift) % stride }
}

// The code field that selects a reading, or the two that do so together.
pub data Heading { first: Frozen<CodeField>, second: Frozen<CodeField>? = none }

// What a heading's fields hold in one record.
pub data Value { first: Code, second: Code? = none }

pub fn Heading.value(self, record: [u8], shift: Int) -> Value {
  Value {
    first: @first.code(record, shift),
    second: @second.map(field => field.code(record, shift)),
  }
}

pub fn Heading.first_alone(self) -> Heading { Heading { first: @first } }

pub fn Heading.text(self) -> Text {
  if @second is some(second) { "{@first.path} {second.path}" } else { @first.path }
}

pub data Site {
  path: Text,
  offset: Size,
  size: Size,
  depth: Int,  // how many overlays this one is inside
  readings: List<Text>,
  code_fields: List<Frozen<CodeField>>,  // shared, since most overlays list most fields
}

pub fn Site.lone_fields(self) -> List<Heading> { @code_fields.map(first => Heading { first }) }

// An overlay's id is its position in the result.
pub fn of(layout: Layout) -> List<Site> {
  var sites = List<Site>()
  add_sites(edit sites, layout.items, Scope {}.with_fields_of(layout.items))
  sites
}

// The fields that have one value for all of the items in some part of a record.
data Scope { fields: List<Frozen<CodeField>> = [], strides: List<Int> = [], depth: Int = 0 }

fn Scope.with_fields_of(self, items: [Item]) -> Scope {
  var fields = @fields
  for_each_field(items, (item, kind) => if is_code(item, kind) { fields.push(@code_field(item)) })
  Scope { fields, strides: @strides, depth: @depth }
}

fn Scope.in_table(self, item: Item) -> Scope {
  Scope { ..self, strides: @strides + [Int(item.size)] }
}

fn Scope.code_field(self, item: Item) -> Frozen<CodeField> {
  Frozen.of(CodeField { path: item.path, offset: item.offset, size: item.size, strides: @strides })
}

// Leaves out tables.
fn for_each_field(items: [Item], visit: fn(Item, Kind)) {
  for item in items {
    if item.occurs is not none { continue }
    match item.body {
      :field(kind) => visit(item, kind)
      :group(inner) => for_each_field(inner, visit)
      :overlay(overlay) => for reading in overlay.readings { for_each_field(reading.items, visit) }
    }
  }
}

fn is_code(item: Item, kind: Kind) -> Bool {
  is_text_or_whole_number = match kind {
    :text | :edited(_, _) => true
    :decimal(_, places) => places == 0
    :binary(binary) => binary.places == 0
    :date(_, _, _) | :opaque | :filler => false
  }

  is_text_or_whole_number and item.size <= max_code_bytes
}

fn add_sites(edit sites: List<Site>, items: [Item], scope: Scope) {
  for item in items {
    match item.body {
      :field(_) => {}
      :group(inner) if item.occurs is none => add_sites(edit sites, inner, scope)
      :group(inner) => add_sites(edit sites, inner, scope.in_table(item).with_fields_of(inner))
      :overlay(overlay) => add_overlay(edit sites, item, overlay, scope)
    }
  }
}

fn add_overlay(edit sites: List<Site>, item: Item, overlay: Overlay, scope: Scope) {
  require overlay.id == sites.size

  outside = scope.fields.filter(each => not (item.offset <= each.offset < item.end()))
  sites.push(Site {
    path: item.path,
    offset: item.offset,
    size: item.size,
    depth: scope.depth,
    readings: overlay.readings.map(reading => reading.name),
    code_fields: outside + shared_fields(item, overlay, scope),
  })

  inside = Scope { fields: outside, strides: scope.strides, depth: scope.depth + 1 }
  for reading in overlay.readings {
    add_sites(edit sites, reading.items, inside.with_fields_of(reading.items))
  }
}

// `reading` is a position among an overlay's readings.
data Declaration { reading: Int, kind: Kind }

// Record types often begin with the same header. So a field inside the overlay can hold its code,
// if another reading declares those bytes in the same way or as a filler, or skips over them at the
// start of the record.
fn shared_fields(item: Item, overlay: Overlay, scope: Scope) -> List<Frozen<CodeField>> {
  var declared = Map<(Int, Int), List<Declaration>>()
  for index, reading in overlay.readings {
    for_each_field(reading.items, (each, kind) => {
      declared.get_or_insert((each.offset, each.size), [])
        .push(Declaration { reading: index, kind })
    })
  }

  skipped = overlay.readings.map(reading => skipped_header_size(reading))
  var shared = List<Frozen<CodeField>>()
  for index, reading in overlay.readings {
    for_each_field(reading.items, (each, kind) => {
      if not is_code(each, kind) or each.size == item.size { return }
      others = declared.get((each.offset, each.size)) else return
      if others.any(
        other => other.reading != index and (other.kind == kind or other.kind is :filler)
      ) or skipped.any(size => each.end() <= size) {
        shared.push(scope.code_field(each))
        _ = declared.swap_remove((each.offset, each.size))  // One name for these bytes is enough.
      }
    })
  }

  shared
}

// How many of the record's first bytes are filler in this reading.
fn skipped_header_size(reading: Reading) -> Int {
  var size = 0
  for_each_field(reading.items, (each, kind) => {
    if kind is :filler and each.offset == size { size = each.end() }
  })

  size
}
