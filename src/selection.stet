// A selection table says which reading of an overlay applies. People review and edit it as text:
//
//   overlay DETAIL by KIND     # a comment
//     'A'    ADDRESS
//     X'00'  PAYMENT
//     'Q'    ?                 # no rule yet, like a code that isn't listed
//   overlay OPENED always OPENED-PARTS

import codec
import ./ebcdic
import ./mistake { Mistake }
import ./sites { Code, CodeField, Site }

// Each Int is a position among the overlay's readings.
pub type Selector = always(Int) | by_code(field: CodeField, readings: Map<Code, Int?>)

pub data Table { by_overlay: Map<Int, Selector> = Map() }

pub const undecided = "?"

// Returns the reading that the table gives for this record, if it gives one.
pub fn Table.rule(self, overlay_id: Int, record: [u8], shift: Int) -> Int? {
  claim result == rule_for_record(self, overlay_id, record, shift)

  match try @by_overlay.get(overlay_id) {
    :always(reading) => reading
    :by_code(field, readings) => try readings.get(field.code(record, shift))
  }
}

pub spec fn rule_for_record(table: Table, overlay_id: Int, record: [u8], shift: Int) -> Int? {
  match table.by_overlay.get(overlay_id) {
    none => none
    some(:always(reading)) => reading
    some(:by_code(field, readings)) =>
      try readings.get(try u64.of(sites.code_in(field, record, shift)))
  }
}

// Writes a code as COBOL writes a literal.
pub fn literal(code: Code, size: Int) -> Text {
  word = code.be_bytes()
  bytes = word[word.size - size..]
  text = ebcdic.decode(bytes)
  is_plain = ebcdic.is_text(bytes) and text.bytes.is_ascii() and not text.has('\'')
  if is_plain { "'{text}'" } else { "X'{codec.hex(bytes).upper_ascii()}'" }
}

pub fn Selector.text(self, site: Site) -> Text {
  match self {
    :always(reading) => "overlay {site.path} always {site.readings[reading]}\n"
    :by_code(field, readings) => {
      var text = "overlay {site.path} by {field.path}\n"
      for code, reading in readings {
        name = if reading is some(index) { site.readings[index][..] } else { undecided }
        text.add("  {literal(code, field.size)}  {name}\n")
      }

      text
    }
  }
}

// Why a line is wrong.
data Problem { message: Text }

pub fn parse(text: Str, all_sites: [Site]) -> Table fails Mistake {
  var table = Table {}, current: Int? = none
  for index, line in text.lines() {
    table.add_line(line.trim(), all_sites, edit current) catch problem {
      fail Mistake { line: index + 1, message: problem.message }
    }
  }

  table
}

// `current` is the overlay that the latest heading named.
fn Table.add_line(edit self, line: Str, all_sites: [Site], edit current: Int?) {
  if line.starts_with("'") or line.starts_with("X'") or line.starts_with("x'") {
    if current is some(id) and edit @by_overlay.get(id) is some(:by_code(field, readings)) {
      return add_rule(edit readings, line, all_sites[id], field.size)
    }

    fail Problem { message: "a code has to follow `overlay NAME by FIELD`" }
  }

  match words_of(line) {
    [] => {}
    ["OVERLAY", path, how, name] if how is "BY" | "ALWAYS" => {
      id = all_sites.find_where(site => site.path == path)
        else fail unknown(path, "overlays", all_sites.map(site => site.path))
      if @by_overlay.has(id) { fail Problem { message: "{path} is listed twice" } }
      @by_overlay[id] = if how == "BY" {
        :by_code(find_code_field(all_sites[id], name), Map())
      } else {
        :always(find_reading(all_sites[id], name))
      }

      current = id
    }
    else => fail Problem {
      message: "expected `overlay NAME by FIELD`, `overlay NAME always READING` or a quoted code",
    }
  }
}

fn words_of(line: Str) -> List<Text> { line.cut('#').0.words().map(word => word.upper_ascii()) }

fn add_rule(edit readings: Map<Code, Int?>, line: Str, site: Site, size: Int) {
  (prefix, quoted) = line.cut('\'')
  (inside, rest) = (quoted else "").cut('\'')
  [name] = words_of(rest else "") else fail Problem { message: "expected a code and a reading" }

  // As in COBOL, short text is padded with spaces.
  bytes = if prefix.is_empty() {
    ebcdic.encode(inside.pad_end(size))
  } else {
    codec.from_hex(inside)
  }

  if bytes is not some(given) or given.size != size {
    fail Problem { message: "expected a code of {size.with_noun("byte", "bytes")}" }
  }

  code = sites.code_of(given)
  if readings.has(code) {
    fail Problem { message: "{literal(code, size)} is listed twice" }
  }

  readings[code] = if name == undecided { none } else { find_reading(site, name) }
}

fn find_reading(site: Site, name: Text) -> Int {
  site.readings.find(name) else fail unknown(name, "readings of {site.path}", site.readings)
}

fn find_code_field(site: Site, path: Str) -> CodeField {
  site.code_fields.first_where(field => field.path == path) else fail unknown(
    path,
    "code fields for {site.path}",
    site.code_fields.map(field => field.path),
  )
}

fn unknown(name: Str, what: Str, known: [Text]) -> Problem {
  listed = if known.is_empty() { "there are none" } else { known.join(", ") }
  Problem { message: "{name} isn't among the {what}: {listed}" }
}
