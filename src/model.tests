// A slow, plain model of an export. It draws its own declarations, and works out their sizes and
// meanings from the hex digits of a record, so it doesn't trust the layout.

import codec
import json
import random
import ./ebcdic
import ./encode
import ./export { Exporter, Tally }
import ./layout
import ./selection
import ./sites

// Each sample is valid, and many are valid in another picture too.
table Leaf | clauses: Str              | size: Int | samples: Str {
  letter   | "PIC X"                   | 1         | "c1 f1 f2 00"
  letters  | "PIC XX"                  | 2         | "c1c2 f1f2 f140 40f1"
  digit    | "PIC 9"                   | 1         | "f1 f2"
  tenths   | "PIC S9V9"                | 2         | "f1c2 f0d5 f1f2"
  separate | "PIC S9 LEADING SEPARATE" | 2         | "4ef1 60f2"
  packed   | "PIC S9 COMP-3"           | 1         | "1c 4d 7f"
  unsigned | "PIC 9(2) PACKED-DECIMAL" | 2         | "012f 099f"
  halfword | "PIC S9(4) COMP"          | 2         | "0001 fffe"
  edited   | "PIC Z9"                  | 2         | "40f1 f1f2"
  or_blank | "PIC 9 BLANK WHEN ZERO"   | 1         | "40 f2"
  due      | "PIC S9(5) COMP-3"        | 3         | "87001c 99999c 99999f 404040 00000c"
  seen     | "PIC 9(5) COMP-3"         | 3         | "88366f 00000f 000000 ffffff"
}

table date_clauses(leaf: Leaf?) -> Str {
  some(:due)  => " DATE FORMAT YYDDD NULL WHEN NINES SPACES ZEROS"
  some(:seen) => " NULL WHEN LOW-VALUES HIGH-VALUES DATE FORMAT YYDDD"
  else        => ""
}

// The bytes that are null in a date. Only the first needs no note.
fn Leaf.placeholders(self) -> List<Text> {
  match self {
    :due => ["99999c", "99999f", "404040", "00000c", "00000f"]
    :seen => ["000000", "ffffff"]
    else => []
  }
}

fn is_day(digits: Str) -> Bool {
  number = digits.parse_digits(10) else return false
  number == 0 or 1 <= number % 1000 <= (if number / 1000 % 4 == 0 { 366 } else { 365 })
}

// Returns the JSON for a field, or none if it's invalid.
fn Leaf.value(self, hex: Str) -> Text? {
  bytes = codec.from_hex(hex) else panic("the model has bad hex")
  text = ebcdic.decode(bytes)
  shape = hex.bytes.map(char => if char.is_digit() { '9' } else { char }).utf8_lossy()
  json.quote(match self {
    :letter | :letters if bytes.all(byte => byte == 0) => return "null"
    :letter | :letters if text.chars.all(char => char is ' '..='~' | '\u{A0}'..='ÿ') =>
      "{text.trim_end_chars(" ")}"
    :digit | :or_blank if shape == "f9" => "{hex[1..]}"
    :or_blank if hex == "40" => ""
    :tenths if shape is "f9c9" | "f9d9" | "f9f9" => "{sign(hex[2..3])}{hex[1..2]}.{hex[3..]}"
    :separate if hex[..2] is "4e" | "60" and shape.ends_with("f9") => text
    :packed if shape is "9c" | "9d" | "9f" => "{sign(hex[1..])}{hex[..1]}"
    :unsigned if shape == "999f" and hex[0] == '0' => "{hex[1..3]}"
    :halfword => {
      word = Int(bytes[0]) * 256 + bytes[1]
      if word < 32768 { "+{word.zero_pad(4)}" } else { "-{(65536 - word).zero_pad(4)}" }
    }
    :edited if shape == "f9f9" or (hex[..2] == "40" and shape.ends_with("f9")) => text
    :due | :seen if @placeholders().has(hex) => return "null"
    :due | :seen if is_day(hex[..5]) and (hex[5] == 'f' or (hex[5] == 'c' and self is :due)) =>
      "{sign(hex[5..])}{hex[..2]}-{hex[2..5]}"
    else => return none
  })
}

table sign(nibble: Str) -> Str {
  "c"  => "+"
  "d"  => "-"
  else => ""
}

data Declared { name: Text, path: Text, occurs: Int?, leaf: Leaf?, inner: List<Stretch> }

// Bytes with one declaration, or with several and perhaps a rule.
data Stretch { declared: List<Declared>, rule: Rule = :absent }
type Rule = absent | always(Pick) | by_code(paths: List<Text>, rows: List<Row>)
data Pick { index: Int, unless: List<Text> }

// Each code is hex or "any". A row with no pick says `?`.
data Row { codes: List<Text>, pick: Pick? }

fn Declared.entry_size(self) -> Int { @leaf?.size else @inner.sum(each => each.size()) }
fn Declared.size(self) -> Int { @entry_size() * (@occurs else 1) }
fn Stretch.size(self) -> Int { @declared.map(each => each.size()).max() else 0 }

// Returns the field that's here, if it could hold an overlay's code.
fn Stretch.code_field(self) -> read Declared? {
  [only] = @declared else return none
  if only.occurs is none and only.leaf is some(:letter | :digit) { only } else { none }
}

fn draw_stretches(edit rng: random.Rng, prefix: Str, depth: Int) -> List<Stretch> {
  var stretches = List<Stretch>()
  for i in 0..=rng.below(3) {
    var declared = List<Declared>()
    for j in 0..=rng.below(3) {
      name = "F{i}-{j}"
      path = prefix + name
      occurs: Int? = if rng.below(4) == 0 { 1 + rng.below(3) } else { none }
      if depth < 2 and rng.below(3) == 0 {
        inner = draw_stretches(edit rng, "{path}.", depth + 1)
        declared.push(Declared { name, path, occurs, leaf: none, inner })
      } else {
        // Code fields have to be common, or few overlays would have one.
        leaf = Leaf.all[if j == 0 and rng.below(2) == 0 { 0 } else { rng.below(Leaf.all.size) }]
        declared.push(Declared { name, path, occurs, leaf, inner: [] })
      }
    }

    stretches.push(Stretch { declared })
  }

  stretches
}

fn copybook_of(stretches: [Stretch], level: Int) -> Text {
  var text = ""
  for stretch in stretches {
    for i, each in stretch.declared {
      text.add("{level} {each.name} {each.leaf?.clauses else ""}{date_clauses(each.leaf)}")
      if i > 0 { text.add(" REDEFINES {stretch.declared[0].name}") }
      if each.occurs is some(count) { text.add(" OCCURS {count}") }
      text.add(".\n" + copybook_of(each.inner, level + 1))
    }
  }

  text
}

fn draw_pick(edit rng: random.Rng, declared: [Declared]) -> Pick {
  var pick = Pick { index: rng.below(declared.size), unless: [] }
  for i, other in declared {
    if i != pick.index and rng.below(3) == 0 { pick.unless.push(other.name) }
  }

  rng.shuffle(edit pick.unless)
  pick
}

fn Pick.words(self, declared: [Declared]) -> Text {
  "{declared[@index].name} {if @unless.is_empty() { "" } else { "unless" }} {@unless.join(" ")}"
}

// Draws rows for one field or two, in any order. Each combination that two rows could share has its
// own, so none cross.
fn draw_rows(edit rng: random.Rng, fields: Int, declared: [Declared]) -> List<Row> {
  (needed, optional) = if fields == 1 {
    ("c1", "f1,00,any")
  } else {
    ("c1 f1,f1 f1", "c1 c1,f2 00,c1 any,f1 any,any f1,any any")
  }

  var rows = List<Row>()
  for codes in needed.split(',').list() + optional.split(',').filter(_ => rng.below(3) > 0) {
    pick: Pick? = if rng.below(5) == 0 { none } else { draw_pick(edit rng, declared) }
    rows.push(Row { codes: codes.words().map(code => "{code}"), pick })
  }

  rng.shuffle(edit rows)
  rows
}

fn Row.line(self, declared: [Declared]) -> Text {
  codes = @codes.map(code => if code == "any" { code } else { "X'{code}'" })
  "{codes.join(" ")} {@pick?.words(declared) else "?"}\n"
}

// Gives rules to most overlays, and returns the table that says so.
fn draw_rules(edit rng: random.Rng, edit stretches: [Stretch], outer_codes: [Text]) -> Text {
  codes = outer_codes + stretches.filter_map(each => each.code_field().map(field => field.path))
  var text = ""
  for edit stretch in stretches {
    for edit each in stretch.declared { text.add(draw_rules(edit rng, edit each.inner, codes)) }
    if stretch.declared.size == 1 or rng.below(4) == 0 { continue }
    text.add("overlay {stretch.declared[0].path} ")
    if not codes.is_empty() and rng.below(4) > 0 {
      var paths = copy codes
      rng.shuffle(edit paths)
      paths.truncate(1 + rng.below(2))
      rows = draw_rows(edit rng, paths.size, stretch.declared)
      text.add("by {paths.join(" ")}\n" + rows.map(row => row.line(stretch.declared)).join(""))
      stretch.rule = :by_code(paths, rows)
    } else {
      pick = draw_pick(edit rng, stretch.declared)
      text.add("always {pick.words(stretch.declared)}\n")
      stretch.rule = :always(pick)
    }
  }

  text
}

// Each is a placeholder for just one of the dates, or is nearly one.
const near_misses: List<Text> = [
  "99999f", "99999d", "99990c", "00000d", "404040", "40404c", "000000", "ffffff", "ffff0f",
]

// Returns the hex of a record that follows one declaration of each stretch, with some damage.
fn draw_hex(edit rng: random.Rng, stretches: [Stretch]) -> Text {
  var hex = ""
  for stretch in stretches {
    end = hex.size + 2 * stretch.size()
    meant = stretch.declared[rng.below(stretch.declared.size)]
    for _ in 0..(meant.occurs else 1) {
      hex.add(match meant.leaf {
        none => draw_hex(edit rng, meant.inner)
        some(:due | :seen) if rng.below(4) == 0 => near_misses[rng.below(near_misses.size)]
        some(leaf) if rng.below(8) == 0 => rng.below(1 << 24).hex(6).last_bytes(2 * leaf.size)
        some(leaf) => {
          samples = leaf.samples.words().list()
          samples[rng.below(samples.size)]
        }
      })
    }

    while hex.size < end { hex.add(["40", "40", "f1", "01"][rng.below(4)]) }
  }

  hex
}

// `codes` has the hex of each code field, in the entries that are being read.
data Model {
  hex: Text,
  codes: Map<Text, Text> = Map(),
  doubts: Text = "",
  tally: Tally = Tally {},
  is_in_doubt: Bool = false,
}

fn Model.hex_at(self, at: Int, size: Int) -> Text { "{@hex[2 * at..2 * (at + size)]}" }

fn Model.is_valid(self, declared: Declared, start: Int) -> Bool {
  var at = start
  for _ in 0..(declared.occurs else 1) {
    if declared.leaf is some(leaf) {
      if leaf.value(@hex_at(at, leaf.size)) is none { return false }
      at += leaf.size
    }

    for stretch in declared.inner {
      if not stretch.declared.any(each => @is_valid(each, at)) { return false }
      at += stretch.size()
    }
  }

  true
}

fn Model.object(edit self, stretches: [Stretch], start: Int) -> Text {
  offsets = List.filled_by(stretches.size, i => start + stretches[..i].sum(each => each.size()))
  for i, stretch in stretches {
    if stretch.code_field() is some(field) { @codes[field.path] = @hex_at(offsets[i], 1) }
  }

  members = List.filled_by(stretches.size, i => @members(stretches[i], offsets[i]))
  "\{{members.join(",")}}"
}

fn Model.narrowest(self, paths: [Text], rows: [Row]) -> Row? {
  var matching = copy rows
  for i, path in paths {
    held = @codes.get(path) else panic("no such code field")
    matching.retain(row => row.codes[i] == "any" or row.codes[i] == held)
  }

  matching.min_by(row => row.codes.count(code => code == "any"))
}

fn Model.members(edit self, stretch: Stretch, at: Int) -> Text {
  if stretch.declared is [only] { return @reading(only, at, only.size()) }
  size = stretch.size()
  valid = stretch.declared.filter(each => @is_valid(each, at))
  pick: Pick? = match stretch.rule {
    :absent => none
    :always(only) => only
    :by_code(paths, rows) => @narrowest(paths, rows)?.pick
  }

  var doubt = "unreadable", details = ""
  if pick is some(ruled) and @is_valid(stretch.declared[ruled.index], at) {
    if not valid.any(each => ruled.unless.has(each.name)) {
      @tally.by_rule += 1
      return @reading(stretch.declared[ruled.index], at, size)
    }

    @tally.ambiguous += 1
    doubt = "ambiguous"
  } else if pick?.index is some(index) {
    @tally.conflicts += 1
    doubt = "conflict"
    details = ",\"rule\":\"{stretch.declared[index].name}\""
  } else if valid is [only] {
    @tally.only_valid += 1
    return @reading(only, at, size)
  } else if valid.size > 1 {
    @tally.ambiguous += 1
    doubt = "ambiguous"
  } else {
    @tally.unreadable += 1
  }

  var scratch = Model { hex: @hex, codes: @codes, is_in_doubt: true }
  details.add(",\"valid\":\{{valid.map(each => scratch.reading(each, at, size)).join(",")}}")
  @add_doubt(stretch.declared[0].path, at, size, doubt, details)
  "\"{stretch.declared[0].name}?\":\{\"doubt\":\"{doubt}\",\"hex\":\"{@hex_at(at, size)}\"}"
}

// Returns the member for a declaration, and one for any of the `size` bytes that it leaves over.
fn Model.reading(edit self, declared: Declared, at: Int, size: Int) -> Text {
  count = declared.occurs else 1
  values = List.filled_by(count, i => @value(declared, at + i * declared.entry_size())).join(",")
  member = declared.member("", values) + @notes(declared, at)
  rest = @hex_at(at + declared.size(), size - declared.size())
  if rest == "40".repeat(rest.size / 2) { return member }
  "{member},\"{declared.name}~REST\":{Leaf.letters.value(rest) else hex_object(rest)}"
}

fn Declared.member(self, suffix: Str, values: Str) -> Text {
  "\"{@name}{suffix}\":" + if @occurs is none { "{values}" } else { "[{values}]" }
}

fn Model.notes(self, declared: Declared, at: Int) -> Text {
  leaf = declared.leaf else return ""
  notes = List.filled_by(declared.occurs else 1, i => {
    hex = @hex_at(at + i * leaf.size, leaf.size)
    if leaf.placeholders().find(hex) is some(rank) and rank > 0 { hex_object(hex) } else { "null" }
  })

  if @is_in_doubt or notes.all(note => note == "null") { return "" }
  "," + declared.member("~NULL", notes.join(","))
}

fn Model.value(edit self, declared: Declared, at: Int) -> Text {
  leaf = declared.leaf else return @object(declared.inner, at)
  hex = @hex_at(at, leaf.size)
  if leaf.value(hex) is some(value) { return value }
  @tally.invalid_fields += 1
  @add_doubt(declared.path, at, leaf.size, "invalid", "")
  hex_object(hex)
}

fn hex_object(hex: Str) -> Text { "\{\"hex\":\"{hex}\"}" }

fn Model.add_doubt(edit self, path: Str, at: Int, size: Int, doubt: Str, details: Str) {
  @doubts.add("\{\"record\":{@tally.records},\"offset\":{at},\"item\":\"{path}\",")
  @doubts.add("\"doubt\":\"{doubt}\"{details},\"hex\":\"{@hex_at(at, size)}\"}\n")
}

// Compares some records of one drawn copybook and table, and returns what kinds of case they had.
fn compare(seed: u64) -> Tally {
  var rng = random.new(seed), stretches = draw_stretches(edit rng, "", 0)
  rules = draw_rules(edit rng, edit stretches, [])
  described = layout.parse("01 R.\n" + copybook_of(stretches, 2))
  expect described.record_size == stretches.sum(each => each.size())

  table = selection.parse(rules, sites.of(described))
  var exporter = Exporter { table, lists_doubts: true }, model = Model { hex: "" }
  var restored = List.filled(described.record_size, u8(0xAA))
  for _ in 0..6 {
    model.hex = draw_hex(edit rng, stretches)
    model.tally.records += 1
    record = codec.from_hex(model.hex) else panic("the model has bad hex")
    exporter.lines.clear()
    exporter.add_record(described, record)
    expect exporter.lines == model.object(stretches, 0) + "\n"
    expect exporter.doubts == model.doubts and exporter.tally == model.tally

    encode.encode_record(described, exporter.lines, edit restored)
    expect restored == record
  }

  model.tally
}

test "an export and its doubts agree with the model" (seed: u64) { _ = compare(seed) }

test "100 fixed exports agree with the model, and reach every kind of case" {
  tallies = List.filled_by(100, seed => compare(u64(seed)))
  expect tallies.count(each => each.by_rule > 0 and each.only_valid > 0) >= 20
  expect tallies.count(each => each.ambiguous > 0 and each.conflicts > 0) >= 20
  expect tallies.any(each => each.unreadable > 0) and tallies.any(each => each.invalid_fields > 0)
}
