// Works out where each field of a record is, and which declarations share their bytes.

import ./binary { Binary, BinaryDigits }
import ./copybook { Entry, SignClause, Usage }
import ./decimal { DigitCount, Format, Storage }
import ./edited { Mask }
import ./field { Kind }
import ./mistake { Mistake }
import ./picture { ByteCount, max_size }

pub data Layout { record_size: ByteCount, items: List<Item> }

// The offset is that of the first occurrence, and the size is that of one. A walk through a record
// carries a `shift`, which is how far the current occurrence is from the first.
pub data Item {
  name: Text,  // unique in its group
  path: Text,  // unique in the record
  offset: Size,
  size: ByteCount,
  occurs: ByteCount?,
  body: Body,
}

pub type Body = field(Kind) | group(List<Item>) | overlay(Overlay)

// Bytes with several declared meanings. An overlay has the name of its first declaration. Ids count
// from 0 in the order of the copybook.
pub data Overlay { id: Size, readings: List<Reading> }

// The items are the declaration, and then a filler if that's shorter than the overlay.
pub data Reading { name: Text, items: List<Item>, lists_placeholders: Bool }

pub fn Item.count(self) -> Int { @occurs else 1 }

pub fn Item.end(self) -> Int { @offset + @size * @count() }

pub fn Item.bytes(self, record: [u8], shift: Int) -> [u8] {
  record[@offset + shift..@offset + shift + @size]
}

fn Item.lists_placeholders(self) -> Bool {
  match @body {
    :field(kind) => kind.lists_placeholders()
    :group(inner) => inner.any(item => item.lists_placeholders())
    :overlay(overlay) => overlay.readings.any(reading => reading.lists_placeholders)
  }
}

pub fn parse(text: [u8]) -> Layout {
  // Whichever readings are chosen, each byte of the record is in exactly one field.
  claim if succeeds { are_tiled(result.items, 0, result.record_size) }

  entries = copybook.parse(text)
  if entries.is_empty() { fail Mistake { line: 1, message: "there are no fields" } }
  if entries[0].level != 1 and entries.first_where(entry => entry.level == 1) is some(entry) {
    fail entry.mistake("level 01 comes after fields that belong to no record")
  }

  var done = 0, overlay_count: Size = 0
  roots = nest(entries, edit done, 0)

  // The name of the only record would add nothing to each path.
  items = if roots is [root] and root.entry.occurs is none and root.is_plain_group() {
    place_all(root.children, 0, Context {}.inside(root.entry, ""), edit overlay_count)
  } else {
    place_all(roots, 0, Context {}, edit overlay_count)
  }

  Layout { record_size: items[items.size - 1].end(), items }
}

data Node { entry: Entry, children: List<Node> }

fn Node.is_plain_group(self) -> Bool {
  not @children.is_empty()
    and @entry.picture is none
    and @entry.date is none
    and not @entry.is_blank_when_zero
}

fn Node.has_named_field(self) -> Bool {
  if @children.is_empty() { return @entry.name != copybook.filler }
  @children.any(child => child.has_named_field())
}

// Takes the entries that come next and have a level above `parent_level`.
fn nest(entries: [Entry], edit done: Int, parent_level: Int) -> List<Node> {
  var nodes = List<Node>()
  while entries.get(done) is some(entry) and entry.level > parent_level {
    done += 1
    nodes.push(Node { entry, children: nest(entries, edit done, entry.level) })
  }

  nodes
}

// What an entry inherits from the groups around it.
data Context { prefix: Text = "", usage: Usage = :display, sign: SignClause? = none }

fn Context.inside(self, entry: Entry, prefix: Str) -> Context {
  Context { prefix, usage: entry.usage else @usage, sign: entry.sign else @sign }
}

fn place_all(nodes: [Node], start: Size, context: Context, edit overlay_count: Size) -> List<Item> {
  claim if succeeds and result.size > 0 {
    are_tiled(result, start, end_of(result[result.size - 1]))
  }

  names = unique_names(nodes)
  var items = List<Item>(), offset = start, first = 0
  while first < nodes.size {
    invariant if items.is_empty() {
      first == 0 and offset == start
    } else {
      are_tiled(items, start, offset)
    }

    end = first + count_sharing_bytes(nodes[first..])
    item = if end == first + 1 {
      place(nodes[first], names[first], offset, context, edit overlay_count)
    } else {
      place_overlay(nodes[first..end], names[first..end], offset, context, edit overlay_count)
    }

    offset = item.end()
    items.push(item)
    first = end
  }

  items
}

// A name that's repeated becomes FILLER~2, FILLER~3 and so on.
fn unique_names(nodes: [Node]) -> List<Text> {
  var uses = Map<Text, Int>(), names = List<Text>()
  for node in nodes {
    edit count = uses.get_or_insert(node.entry.name, 0)
    count += 1
    names.push(if count == 1 { node.entry.name } else { "{node.entry.name}~{count}" })
  }

  names
}

// Counts the first node and those that redefine it. Records at level 01 do so without saying it.
fn count_sharing_bytes(nodes: [Node]) -> Int {
  for count, node in nodes {
    if node.entry.redefines is some(target) {
      if not nodes[..count].any(earlier => earlier.entry.name == target) {
        fail node.entry.mistake("{target} has to come just before this, in the same group")
      }
    } else if count > 0 and node.entry.level != 1 {
      return count
    }
  }

  nodes.size
}

fn place_overlay(
  nodes: [Node],
  names: [Text],
  offset: Size,
  context: Context,
  edit overlay_count: Size,
) -> Item {
  claim if succeeds { result.offset == offset and is_tiled(result) }

  // A declaration that's all filler gives the bytes no meaning. It would be valid in any record,
  // and so hide the damaged ones, if it counted as a reading.
  has_readings = nodes.any(node => node.has_named_field())
  id = overlay_count
  if has_readings { overlay_count += 1 }
  var declared = List<Item>(), end = offset
  for i, node in nodes {
    invariant every item in declared {
      item.offset == offset and end_of(item) <= end and is_tiled(item)
    }

    invariant declared.is_empty() == not nodes[..i].any(each => each.has_named_field())

    item = place(node, names[i], offset, context, edit overlay_count)
    end = max(end, item.end())
    if node.has_named_field() { declared.push(item) }
  }

  readings = declared.map(item => padded_reading(item, end))
  body: Body = if has_readings { :overlay(Overlay { id, readings }) } else { :field(:filler) }
  name = names[0]
  Item { name, path: context.prefix + name, offset, size: end - offset, occurs: none, body }
}

fn padded_reading(item: Item, end: Int) -> Reading {
  claim if is_tiled(item) and end_of(item) <= end { are_tiled(result.items, item.offset, end) }

  var items: List<Item> = [item]
  if item.end() < end {
    items.push(Item {
      name: "{item.name}~REST",
      path: "{item.path}~REST",
      offset: item.end(),
      size: end - item.end(),
      occurs: none,
      body: :field(:filler),
    })
  }

  Reading { name: item.name, items, lists_placeholders: item.lists_placeholders() }
}

fn place(node: Node, name: Str, offset: Size, outer: Context, edit overlay_count: Size) -> Item {
  claim if succeeds { result.offset == offset and is_tiled(result) }

  entry = node.entry
  path = outer.prefix + name
  context = outer.inside(entry, "{path}.")
  (size, body) = if node.children.is_empty() {
    (field_size, kind) = describe_field(entry, context)
    (field_size, Body.field(if entry.name == copybook.filler { :filler } else { kind }))
  } else {
    if not node.is_plain_group() {
      fail entry.mistake("a group can't have a PIC, a DATE FORMAT or BLANK WHEN ZERO")
    }

    items = place_all(node.children, offset, context, edit overlay_count)
    (items[items.size - 1].end() - offset, Body.group(items))
  }

  total = size * (entry.occurs else 1)
  if offset + total > max_size { fail entry.mistake("the record is over {max_size} bytes") }
  if body is :field(:filler) {
    return Item { name, path, offset, size: total, occurs: none, body }
  }

  Item { name, path, offset, size, occurs: entry.occurs, body }
}

// Returns the size and the kind of an elementary item.
fn describe_field(entry: Entry, context: Context) -> (Int, Kind) {
  claim if succeeds {
    result.0 == cobol_size(entry, context) and field.has_size(result.1, result.0)
  }

  // Whatever is declared with digits has them checked, unless it's binary.
  claim if succeeds and entry.picture is some(:number(_, _, _) | :edited(_, _)) {
    result.1 is :decimal(_, _) | :date(_, _, _) | :edited(_, _) or context.usage is :binary
  }

  // A number keeps the places and the sign that it's declared with.
  claim if succeeds and entry.picture is some(:number(digits, places, is_signed)) {
    (if result.1 is :decimal(format, kept) {
      format.digits == digits and kept == places and format.is_signed == is_signed
    })
      and if result.1 is :binary(format) {
        format.digits == digits and format.places == places and format.is_signed == is_signed
      }
  }

  claim if succeeds and result.1 is :edited(_, kept) {
    entry.picture is some(:number(_, places, false) | :edited(_, places)) and kept == places
  }

  // A number's sign is looked for where it's declared to be, in a date too.
  claim if succeeds
      and entry.picture is some(:number(_, _, is_signed))
      and result.1 is :decimal(format, _) | :date(format, _, _) {
    format.is_signed == is_signed
      and (format.storage is :packed) == (context.usage is :packed)
      and (format.storage is :zoned_leading | :separate_leading)
        == (context.usage is :display and is_signed and context.sign?.is_leading == true)
  }

  // Nothing that says which bytes are valid is dropped.
  claim if succeeds and entry.is_blank_when_zero {
    result.1 is :edited(mask, _) and mask.can_hide_zero
  }

  claim if succeeds and entry.picture is some(:edited(_, _)) { result.1 is :edited(_, _) }
  claim if succeeds and entry.date is some(declared) {
    result.1 is :date(_, kept, listed) and kept == declared and listed == entry.placeholders
  }

  (size, kind) = match (entry.picture, context.usage) {
    (none, :opaque(bytes)) => (Int(bytes), Kind.opaque)
    (none, _) => fail entry.mistake("{entry.name} needs a PIC")
    (some(:text(bytes)), :display) => (Int(bytes), Kind.text)
    (some(:edited(symbols, places)), :display) =>
      (Int(symbols.size), Kind.edited(Mask.of(symbols, entry.is_blank_when_zero), places))
    (some(:number(digits, places, false)), :display) if entry.is_blank_when_zero =>
      (Int(digits), Kind.edited(Mask.of(List.filled(digits, '9'), true), places))
    (some(:number(digits, places, is_signed)), :binary) => {
      count = BinaryDigits.of(digits) else fail entry.mistake("a binary has at most 18 digits")
      format = Binary { digits: count, places, is_signed }
      (format.size(), Kind.binary(format))
    }
    (some(:number(digits, places, is_signed)), :display | :packed) => {
      count = DigitCount.of(digits) else fail entry.mistake("a number has at most 38 digits")
      format = Format { storage: storage_of(context, is_signed), digits: count, is_signed }
      (format.size(), Kind.decimal(format, places))
    }
    else => fail entry.mistake("the PIC of {entry.name} doesn't suit its usage")
  }

  if entry.is_blank_when_zero and kind is not :edited(_, _) {
    fail entry.mistake("BLANK WHEN ZERO needs an edited number, or a zoned one with no S")
  }

  pattern = entry.date else return (size, kind)
  digits = pattern.letters.size
  match kind {
    :decimal(format, 0) if format.digits == digits =>
      (size, :date(format, pattern, entry.placeholders))
    :edited(_, _) => fail entry.mistake("a date can't be edited or BLANK WHEN ZERO")
    :text if size == digits => (
      size,
      :date(Format { storage: :zoned, digits, is_signed: false }, pattern, entry.placeholders),
    )
    else => fail entry.mistake("{pattern.letters} needs {digits} characters or decimal digits")
  }
}

fn storage_of(context: Context, is_signed: Bool) -> Storage {
  if context.usage is :packed { return :packed }
  match context.sign {
    some(sign) if is_signed and sign.is_separate => if sign.is_leading {
      :separate_leading
    } else {
      :separate_trailing
    }
    some(sign) if is_signed and sign.is_leading => :zoned_leading
    else => :zoned
  }
}

// The rest defines a layout again, for the proofs.

// The size of an elementary item in COBOL for z/OS.
spec fn cobol_size(entry: Entry, context: Context) -> Int {
  match entry.picture {
    none => if context.usage is :opaque(size) { size } else { 0 }
    some(:text(size)) => size
    some(:edited(symbols, _)) => symbols.size
    some(:number(digits, _, is_signed)) => match context.usage {
      :packed => (digits + 1).ceil_div(2)
      :binary => if digits >= 10 { 8 } else if digits >= 5 { 4 } else { 2 }
      else => digits + Int(is_signed and context.sign is some(sign) and sign.is_separate)
    }
  }
}

spec fn end_of(item: Item) -> Int { item.offset + item.size * (item.occurs else 1) }

// The items run from `start` to `end`, with no gap and no overlap.
pub spec fn are_tiled(items: [Item], start: Int, end: Int) -> Bool {
  items.size > 0
    and items[0].offset == start
    and (every i in 1..items.size { items[i].offset == end_of(items[i - 1]) })
    and end_of(items[items.size - 1]) == end
    and every item in items { is_tiled(item) }
}

spec fn is_tiled(item: Item) -> Bool {
  end = item.offset + item.size
  match item.body {
    :field(kind) => field.has_size(kind, item.size)
    :group(inner) => are_tiled(inner, item.offset, end)
    :overlay(overlay) => item.occurs is none
      and overlay.readings.size > 0
      and every reading in overlay.readings { are_tiled(reading.items, item.offset, end) }
  }
}
