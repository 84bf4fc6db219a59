import random
import ./helpers { bytes_of }
import ./layout

fn parsed(text: Str) -> Table {
  parse(text, sites.of(layout.parse("05 K PIC XX. 05 L PIC XX. 05 D REDEFINES L PIC 99.")))
}

fn rule_for(table: Table, code: u16) -> Int? { table.rule(0, code.be_bytes(), 0)?.reading }

test "a code gives its reading, and any other gives none" {
  table = parsed("""
    # A comment.
    overlay l by k
      'a'     L  # This is padded.
      '# '    d
      X'001c' D
      'QQ'    ?
    """)

  expect rule_for(table, 0x8140) == 0 and rule_for(table, each(0x7B40, 0x001C)) == 1
  expect rule_for(table, each(0xC140, 0xD8D8, 0x4081)) is none
  expect rule_for(parsed("overlay L always D"), 0) == 1
  expect rule_for(parsed(""), 0) is none
}

test "every code can be written and read back" (code: u16) {
  expect rule_for(parsed("overlay L by K\n{literal(code, 2)} D"), code) == 1
}

expect literal(0xC140, 2) == "'A '" and literal(0x7D, 1) == "X'7D'" and literal(1, 2) == "X'0001'"

test "a table that doesn't match the copybook, or contradicts itself, is refused" {
  (text, message) = each(
    ("\noverlay D by K", "D isn't among the overlays: L"),
    ("\noverlay L by D", "D isn't among the code fields for L: K"),
    ("\noverlay L always K", "K isn't among the readings of L: L, D"),
    ("overlay L by K\noverlay L always D", "L is listed twice"),
    ("overlay L always D\n'A' L", "a code has to follow `overlay NAME by FIELD`"),
    ("overlay L by K\n'ABC' L", "expected a code of 2 bytes"),
    ("overlay L by K\nX'C1' L", "expected a code of 2 bytes"),
    ("overlay L by K\n'A L", "expected a code and a reading"),
  )

  expect parsed(text) fails Mistake { line: 2, message }
  expect parsed("overlay L by K\n'A' L\nX'C140' D") fails Mistake { line: 3, .. }
  expect parsed("A L") fails Mistake { line: 1, .. }
}

expect rule_for(parsed("overlay L by K\n'é' D"), 0x5140) == 1

// The last reading is named like the keyword.
fn three_readings() -> List<Site> {
  sites.of(
    layout.parse("05 K PIC X. 05 L PIC X. 05 D REDEFINES L PIC 9. 05 UNLESS REDEFINES L PIC S9.")
  )
}

test "a rule's `unless` is read, and written back in the order given" {
  start = each("overlay L always ", "overlay L by K\n  'A'  ")
  (given, rule, written) = each(
    ("l Unless d # UNLESS", Rule { reading: 0, unless: [1] }, "L unless D"),
    ("D unless UNLESS  L", Rule { reading: 1, unless: [2, 0] }, "D unless UNLESS L"),
    ("unless unless L", Rule { reading: 2, unless: [0] }, "UNLESS unless L"),
    ("UNLESS # unless L", Rule { reading: 2 }, "UNLESS"),
  )

  all_sites = three_readings()
  table = parse("{start}{given}", all_sites)
  expect table.rule(0, [0xC1, 0xC1], 0) == rule
  expect table.by_overlay.get(0)?.text(all_sites[0]) == "{start}{written}\n"
}

test "`unless` has to name other readings, once each" {
  start = each("\noverlay L always", "overlay L by K\n'A'")
  (given, message) = each(
    ("L unless", "only `unless` and one or more readings can follow L"),
    ("L unless # D", "only `unless` and one or more readings can follow L"),
    ("L D", "only `unless` and one or more readings can follow L"),
    ("L except D", "only `unless` and one or more readings can follow L"),
    ("L unless D K", "K isn't among the readings of L: L, D, UNLESS"),
    ("L unless ?", "? isn't among the readings of L: L, D, UNLESS"),
    ("L unless D L", "L is the rule's own reading"),
    ("L unless D UNLESS d", "D is listed twice"),
  )

  expect parse("{start} {given}", three_readings()) fails Mistake { line: 2, message }
}

test "`unless` only follows a reading" {
  expect parsed("overlay L by K\n'A' ? unless D") fails Mistake {
    line: 2,
    message: "nothing can follow `?`, since it isn't a rule",
  }

  heading = each("overlay L by K", "overlay L always ?", "overlay L always")
  expect parsed("{heading} unless D") fails Mistake { line: 1, .. }
}

// A record is K, two bytes of S, M and then the overlay. The last reading is named like a keyword.
fn pair_sites() -> List<Site> {
  sites.of(
    layout.parse(
      "05 K PIC X. 05 S PIC XX. 05 M PIC X. 05 L PIC X. 05 D REDEFINES L PIC 9. "
        + "05 ANY REDEFINES L PIC S9."
    )
  )
}

fn reading_for(rows: Str, record: Str) -> Int? {
  parse(rows, pair_sites()).rule(0, bytes_of(record), 0)?.reading
}

test "a pair's codes are in the heading's order, and both have to match" {
  rows = "overlay L by s k\n'#' 'A' L\n'# '  x'C2' D # '1'\n'12' ' ' D\n'12' 'A' ?"
  expect reading_for(rows, "A# ") == 0 and reading_for(rows, each("B# ", " 12")) == 1
  expect reading_for(rows, each("A12", "B12", "C# ", "#A ")) is none
  expect parse(rows, pair_sites()).by_overlay.get(0)?.text(pair_sites()[0])
    == "overlay L by S K\n  '# ' 'A'  L\n  '# ' 'B'  D\n  '12' ' '  D\n  '12' 'A'  ?\n"
}

test "a heading needs one field or two different ones, and a row needs a code for each" {
  (text, message) = each(
    ("\n\noverlay L by K S M", "a heading names one field or two"),
    ("\n\noverlay L by K k", "K is listed twice"),
    ("\n\noverlay L by K D", "D isn't among the code fields for L: K, S, M"),
    ("overlay L by K S\n'A' '1' L\nX'C1' '1 ' ?", "'A' '1 ' is listed twice"),
    ("overlay L by K S\n\n'A' L", "expected two codes and a reading"),
    ("overlay L by K S\n\n'A' '1'", "expected two codes and a reading"),
    ("overlay L by K S\n\n'A' '1 L", "expected two codes and a reading"),
    ("overlay L by K S\n\n'A' # '1' L", "expected two codes and a reading"),
    ("overlay L by K S\n\n'A' '1' '2' L", "expected two codes and a reading"),
    ("overlay L by K\n\n'A' X'F1' L", "expected a code and a reading"),
    ("overlay L by K S\n\n'12' 'A' L", "expected a code of 1 byte"),
    ("overlay L by K S\n\n'A' X'F1' L", "expected a code of 2 bytes"),
  )

  expect parse(text, pair_sites()) fails Mistake { line: 3, message }
}

test "`any` matches every value, and a narrower `?` leaves a record with no rule" {
  rows = "overlay L by K\n{each("any", "ANY", "Any")} D\n'A' L\n'B' ?"
  expect reading_for(rows, "A") == 0 and reading_for(rows, "C") == 1
  expect reading_for(rows, "B") is none
}

test "after a row's codes, ANY is a reading" {
  rows = each("overlay L by K\n'A' ANY", "overlay L by K\nany any", "overlay L by K S\n'A' any any")
  expect reading_for(rows, "A12") == 2
}

test "`any` counts as a code, and a row with it can't be repeated either" {
  (text, message) = each(
    ("overlay L always D\n\nany L", "a code has to follow `overlay NAME by FIELD`"),
    ("overlay L by K\nany L\nANY L", "any is listed twice"),
    ("overlay L by K\n\nany", "expected a code and a reading"),
    ("overlay L by K\n\nany# L", "expected a code and a reading"),
    ("overlay L by K\n\n'A' any L", "expected a code and a reading"),
    ("overlay L by K\n\nany 'A' L", "expected a code and a reading"),
  )

  expect parsed(text) fails Mistake { line: 3, message }
  expect parse("overlay L by K S\nany L", pair_sites()) fails Mistake { line: 2, .. }
}

test "a crossing names the row that it needs" {
  rows = "overlay L by K M\n'A' any L\n\nany '1' D\n'B' '1' D\n'A' '2' D"
  expect parse(rows, pair_sites()) fails Mistake {
    line: 4,
    message: "any '1' crosses 'A' any, so 'A' '1' needs a row of its own",
  }
}

test "rows under different headings neither cross nor settle a crossing" {
  all_sites = sites.of(
    layout.parse(
      "05 K PIC X. 05 M PIC X. 05 L PIC X. 05 D REDEFINES L PIC 9. 05 T PIC X. 05 N REDEFINES T PIC 9."
    )
  )

  _ = parse("overlay L by K M\n'A' any L\noverlay T by K M\nany '1' T", all_sites)
  crossed = "overlay L by K M\n'A' any L\nany '1' D"
  settled = "overlay T by K M\n'A' any T\nany '1' T\n'A' '1' N"
  expect parse("{crossed}\n{settled}", all_sites) fails Mistake { line: 3, .. }
  expect parse("{settled}\n{crossed}", all_sites) fails Mistake { line: 7, .. }
}

// In a drawn row, * stands for `any`, and the reading is a position or none for `?`.
data DrawnRow { codes: Text, reading: Int? }

fn DrawnRow.line(self) -> Text {
  codes = @codes.chars.map(code => if code == '*' { "any" } else { "'{code}'" })
  "{codes.join(" ")} {if @reading is some(index) { ["L", "D"][index] } else { "?" }}"
}

fn DrawnRow.matches(self, codes: Str) -> Bool {
  [0, 1].all(i => @codes[i] == '*' or @codes[i] == codes[i])
}

const drawn_records = ["A1", "A2", "A3", "B1", "B2", "B3", "C1", "C2", "C3"]

// Whether some record has two narrowest rows among the first `count`, and none narrower anywhere.
fn has_tie(rows: [DrawnRow], count: Int) -> Bool {
  drawn_records.any(codes => {
    not rows.any(row => row.codes == codes)
      and rows[..count].count(row => row.matches(codes) and row.codes.count("*") == 1) == 2
  })
}

test "in any order, each set of rows is refused at its first tie, or gives the narrowest match" {
  present = each(0..512)
  var rng = random.new(u64(present)), rows = List<DrawnRow>()
  for i, codes in ["A1", "A2", "B1", "B2", "A*", "B*", "*1", "*2", "**"] {
    reading: Int? = if rng.below(3) == 0 { none } else { rng.below(2) }
    if (present >> i) % 2 == 1 { rows.push(DrawnRow { codes, reading }) }
  }

  for _ in 0..4 {
    rng.shuffle(edit rows)
    text = "overlay L by K M\n" + rows.map(row => row.line()).join("\n")
    if List.filled_by(rows.size, i => has_tie(rows, i + 1)).find(true) is some(index) {
      expect parse(text, pair_sites()) fails Mistake { line: index + 2, .. }
      continue
    }

    for codes in drawn_records {
      narrowest = rows.filter(row => row.matches(codes)).min_by(row => row.codes.count("*"))
      expect reading_for(text, "{codes[..1]}  {codes[1..]}") == narrowest?.reading
    }
  }
}

test "any line ends give the same rules, and the same line for a mistake" {
  ending = each("\n", "\r\n", "\r")
  text = ["# A comment.", "overlay L by K", "'A' D  # Another.", "'B' L", ""].join(ending)
  expect rule_for(parsed(text), 0xC140) == 1 and rule_for(parsed(text), 0xC240) == 0
  expect parsed(text + "'C' K") fails Mistake { line: 5, .. }
}
