import codec
import random
import ./choice
import ./export { Exporter }
import ./selection { Table }
import ./sites

fn encoded(described: Layout, line: Str) -> List<u8> {
  var record = List.filled(described.record_size, u8(0xAA))
  encode_record(described, line, edit record)
  record
}

test "a line that's incomplete or says too much is refused" {
  described = layout.parse("05 A PIC X OCCURS 2. 05 L PIC XX. 05 D REDEFINES L PIC 9.")
  expect encoded(described, `{"D":1,"A":["a",""]}`) == [0x81, 0x40, 0xF1, 0x40]
  (line, message) = each(
    (`[]`, "the record has to be an object"),
    (`{"D":1}`, "A is missing"),
    (`{"A":["a"],"D":1}`, "A has to be a list of 2"),
    (`{"A":["",""]}`, "L is missing, and so are its other readings"),
    (`{"A":["",""],"D":1,"L":""}`, "L has more than one reading"),
    (`{"A":["",""],"D":1,"L?":{"hex":"4040"}}`, "L has more than one reading"),
    (`{"A":["",""],"L?":{"hex":"40"}}`, "L doesn't have two hex digits for each of its bytes"),
    (`{"A":["",""],"D":1,"Z":1}`, `"Z" doesn't belong in the record`),
  )

  expect encoded(described, line) fails Refusal { message }
  expect encoded(described, `{"A":["",""],"D":1,"D":2}`) fails Refusal { .. }
}

const clauses: List<Text> = [
  "PIC X",
  "PIC XX",
  "PIC 9",
  "PIC S9V9",
  "PIC S9 LEADING",
  "PIC SV9 TRAILING SEPARATE",
  "PIC S9 COMP-3",
  "PIC 99 COMP-3",
  "PIC S9(4) COMP",
  "PIC 9(5) COMP-3 DATE FORMAT YYDDD",
  "PIC 9(5) COMP-3 DATE FORMAT YYDDD NULL WHEN NINES SPACES LOW-VALUES",
  "PIC Z9-",
  "PIC 9 BLANK WHEN ZERO",
  "COMP-1",
]

// Names repeat on purpose, and any entry may be a filler, a table or a redefinition.
fn random_entries(edit rng: random.Rng, level: Int) -> Text {
  var text = "", previous: Str? = none
  for _ in 0..=rng.below(4) {
    name = ["A", "B", "FILLER"][rng.below(3)]
    text.add("{level} {name}")
    if previous is some(target) and rng.below(2) == 0 { text.add(" REDEFINES {target}") }
    if rng.below(4) == 0 { text.add(" OCCURS {1 + rng.below(3)}") }
    if level < 5 and rng.below(3) == 0 {
      text.add(".\n{random_entries(edit rng, level + 1)}")
    } else {
      text.add(" {clauses[rng.below(clauses.size)]}.\n")
    }

    previous = name
  }

  text
}

// These make valid fields of each kind often enough.
const likely_bytes: [u8; 10] = [0x00, 0x01, 0x1C, 0x1D, 0x1F, 0x40, 0x40, 0x60, 0xD1, 0xF1]

test "any record of any layout is restored, whatever the rules" (seed: u64) {
  var rng = random.new(seed)
  described = layout.parse(random_entries(edit rng, 2))
  var table = Table {}
  for id, site in sites.of(described) {
    if rng.below(2) == 0 {
      table.by_overlay[id] = :always(choice.Rule { reading: rng.below(site.readings.size) })
    }
  }

  for _ in 0..10 {
    var record = List<u8>(), exporter = Exporter { table, lists_doubts: true }
    while record.size < described.record_size {
      byte = if rng.below(8) == 0 { u8(rng.below(256)) } else { likely_bytes[rng.below(10)] }
      record.grow_by(1 + rng.below(3), byte)
    }

    record.truncate(described.record_size)
    exporter.add_record(described, record)
    expect encoded(described, exporter.lines) == record
    expect exporter.doubts.lines().size == exporter.tally.doubts()
    for doubt in exporter.doubts.lines() { _ = json.parse(doubt) }
  }
}

test "the deepest layout is restored" {
  groups = List.filled_by(48, i => "{i + 1} G OCCURS 1.").join("\n")
  described = layout.parse("{groups}\n49 A PIC 9 OCCURS 1.")
  table = Table {}
  var exporter = Exporter { table, lists_doubts: false }
  exporter.add_record(described, [0x40])
  expect encoded(described, exporter.lines) == [0x40]
}

test "a correction that's written inside a doubt isn't ignored" {
  described = layout.parse("01 L PIC XX. 01 D PIC 99.")
  expect encoded(described, `{"L?":{"doubt":"ambiguous","hex":"f1f2","D":"34"}}`) fails Refusal {
    message: `"D" doesn't belong in L?`,
  }
}

test "an unknown member is refused in every object of a line" (seed: u64) {
  var rng = random.new(seed)
  described = layout.parse(random_entries(edit rng, 4))
  table = Table {}
  var exporter = Exporter { table, lists_doubts: false }
  record = List.filled_by(described.record_size, _ => likely_bytes[rng.below(10)])
  exporter.add_record(described, record)
  line = exporter.lines
  for at, byte in line.bytes {
    if byte != '{' { continue }
    member = if line[at + 1] == '}' { `"Z":1` } else { `"Z":1,` }
    expect encoded(described, "{line[..at + 1]}{member}{line[at + 1..]}") fails Refusal { .. }
  }
}

const nullable_dates = """
  05 A PIC S9(5) COMP-3 DATE FORMAT YYDDD NULL WHEN NINES SPACES ZEROS.
  05 B PIC 9(5) COMP-3 DATE FORMAT YYDDD NULL WHEN LOW-VALUES NINES OCCURS 2.
  05 C PIC 9(5) COMP-3 DATE FORMAT YYDDD.
  """

test "each placeholder is null, with a note only if it's needed to restore the bytes" {
  (hex, members) = each(
    ("99999c 000000 000000", `"A":null,"B":[null,null]`),
    ("99999f 000000 87001f", `"A":null,"A~NULL":{"hex":"99999f"},"B":[null,"87-001"]`),
    ("404040 404040 000000", `"A":null,"A~NULL":{"hex":"404040"},"B":[{"hex":"404040"},null]`),
    ("87001c 000000 99999f", `"A":"+87-001","B":[null,null],"B~NULL":[null,{"hex":"99999f"}]`),
  )

  described = layout.parse(nullable_dates)
  record = codec.from_hex(hex.replace(" ", "") + "00000f") else panic("a test has bad hex")
  table = Table {}
  var exporter = Exporter { table, lists_doubts: false }
  exporter.add_record(described, record)
  expect exporter.lines == "\{{members},\"C\":\"00-000\"}\n"
  expect encoded(described, exporter.lines) == record
}

test "a note never replaces a value that's filled in by hand" {
  line = `{"A":"00-000","A~NULL":{"hex":"404040"},"B~NULL":[null,{"hex":"99999f"}],`
    + `"B":[null,"87-001"],"C":"87-002"}`
  expect codec.hex(encoded(layout.parse(nullable_dates), line)) == "00000f00000087001f87002f"
}

test "a wrong note is refused" {
  (note, message) = each(
    (`"A~NULL":{"hex":"87001c"}`, "A~NULL isn't a placeholder that its date lists"),
    (`"A~NULL":{"hex":"000000"}`, "A~NULL isn't a placeholder that its date lists"),
    (`"A~NULL":{"hex":"40"}`, "A~NULL doesn't have two hex digits for each of its bytes"),
    (`"A~NULL":[null]`, "A~NULL has the wrong type of JSON value"),
    (`"B~NULL":[{"hex":"99999f"}]`, "B~NULL has to be a list of 2"),
    (`"C~NULL":null`, `"C~NULL" doesn't belong in the record`),
  )

  line = `{"A":null,"B":[null,null],"C":"87-002",` + "{note}}"
  expect encoded(layout.parse(nullable_dates), line) fails Refusal { message }
}
