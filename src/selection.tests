import ./layout

fn parsed(text: Str) -> Table {
  parse(text, sites.of(layout.parse("05 K PIC XX. 05 L PIC XX. 05 D REDEFINES L PIC 99.")))
}

fn rule_for(table: Table, code: u16) -> Int? { table.rule(0, code.be_bytes(), 0)?.reading }

test "a code gives its reading, and any other gives none" {
  table = parsed("""
    # A comment.
    overlay l by k
      'a'     L  # This is padded.
      '# '    d
      X'001c' D
      'QQ'    ?
    """)

  expect rule_for(table, 0x8140) == 0 and rule_for(table, each(0x7B40, 0x001C)) == 1
  expect rule_for(table, each(0xC140, 0xD8D8, 0x4081)) is none
  expect rule_for(parsed("overlay L always D"), 0) == 1
  expect rule_for(parsed(""), 0) is none
}

test "every code can be written and read back" (code: u16) {
  expect rule_for(parsed("overlay L by K\n{literal(code, 2)} D"), code) == 1
}

expect literal(0xC140, 2) == "'A '" and literal(0x7D, 1) == "X'7D'" and literal(1, 2) == "X'0001'"

test "a table that doesn't match the copybook, or contradicts itself, is refused" {
  (text, message) = each(
    ("\noverlay D by K", "D isn't among the overlays: L"),
    ("\noverlay L by D", "D isn't among the code fields for L: K"),
    ("\noverlay L always K", "K isn't among the readings of L: L, D"),
    ("overlay L by K\noverlay L always D", "L is listed twice"),
    ("overlay L always D\n'A' L", "a code has to follow `overlay NAME by FIELD`"),
    ("overlay L by K\n'ABC' L", "expected a code of 2 bytes"),
    ("overlay L by K\nX'C1' L", "expected a code of 2 bytes"),
    ("overlay L by K\n'A L", "expected a code and a reading"),
  )

  expect parsed(text) fails Mistake { line: 2, message }
  expect parsed("overlay L by K\n'A' L\nX'C140' D") fails Mistake { line: 3, .. }
  expect parsed("A L") fails Mistake { line: 1, .. }
}

expect rule_for(parsed("overlay L by K\n'é' D"), 0x5140) == 1

// The last reading is named like the keyword.
fn three_readings() -> List<Site> {
  sites.of(
    layout.parse("05 K PIC X. 05 L PIC X. 05 D REDEFINES L PIC 9. 05 UNLESS REDEFINES L PIC S9.")
  )
}

test "a rule's `unless` is read, and written back in the order given" {
  start = each("overlay L always ", "overlay L by K\n  'A'  ")
  (given, rule, written) = each(
    ("l Unless d # UNLESS", Rule { reading: 0, unless: [1] }, "L unless D"),
    ("D unless UNLESS  L", Rule { reading: 1, unless: [2, 0] }, "D unless UNLESS L"),
    ("unless unless L", Rule { reading: 2, unless: [0] }, "UNLESS unless L"),
    ("UNLESS # unless L", Rule { reading: 2 }, "UNLESS"),
  )

  all_sites = three_readings()
  table = parse("{start}{given}", all_sites)
  expect table.rule(0, [0xC1, 0xC1], 0) == rule
  expect table.by_overlay.get(0)?.text(all_sites[0]) == "{start}{written}\n"
}

test "`unless` has to name other readings, once each" {
  start = each("\noverlay L always", "overlay L by K\n'A'")
  (given, message) = each(
    ("L unless", "only `unless` and one or more readings can follow L"),
    ("L unless # D", "only `unless` and one or more readings can follow L"),
    ("L D", "only `unless` and one or more readings can follow L"),
    ("L except D", "only `unless` and one or more readings can follow L"),
    ("L unless D K", "K isn't among the readings of L: L, D, UNLESS"),
    ("L unless ?", "? isn't among the readings of L: L, D, UNLESS"),
    ("L unless D L", "L is the rule's own reading"),
    ("L unless D UNLESS d", "D is listed twice"),
  )

  expect parse("{start} {given}", three_readings()) fails Mistake { line: 2, message }
}

test "`unless` only follows a reading" {
  expect parsed("overlay L by K\n'A' ? unless D") fails Mistake {
    line: 2,
    message: "nothing can follow `?`, since it isn't a rule",
  }

  heading = each("overlay L by K", "overlay L always ?", "overlay L always")
  expect parsed("{heading} unless D") fails Mistake { line: 1, .. }
}

// A record is K, two bytes of S, M and then the overlay. The last reading is named like a keyword.
fn pair_sites() -> List<Site> {
  sites.of(
    layout.parse(
      "05 K PIC X. 05 S PIC XX. 05 M PIC X. 05 L PIC X. 05 D REDEFINES L PIC 9. "
        + "05 ANY REDEFINES L PIC S9."
    )
  )
}

fn reading_for(rows: Str, record: Str) -> Int? {
  bytes = ebcdic.encode(record) else panic("not EBCDIC")
  parse(rows, pair_sites()).rule(0, bytes, 0)?.reading
}

test "a pair's codes are in the heading's order, and both have to match" {
  rows = "overlay L by s k\n'#' 'A' L\n'# '  x'C2' D # '1'\n'12' ' ' D\n'12' 'A' ?"
  expect reading_for(rows, "A# ") == 0 and reading_for(rows, each("B# ", " 12")) == 1
  expect reading_for(rows, each("A12", "B12", "C# ", "#A ")) is none
  expect parse(rows, pair_sites()).by_overlay.get(0)?.text(pair_sites()[0])
    == "overlay L by S K\n  '# ' 'A'  L\n  '# ' 'B'  D\n  '12' ' '  D\n  '12' 'A'  ?\n"
}

test "a heading needs one field or two different ones, and a row needs a code for each" {
  (text, message) = each(
    ("\n\noverlay L by K S M", "a heading names one field or two"),
    ("\n\noverlay L by K k", "K is listed twice"),
    ("\n\noverlay L by K D", "D isn't among the code fields for L: K, S, M"),
    ("overlay L by K S\n'A' '1' L\nX'C1' '1 ' ?", "'A' '1 ' is listed twice"),
    ("overlay L by K S\n\n'A' L", "expected two codes and a reading"),
    ("overlay L by K S\n\n'A' '1'", "expected two codes and a reading"),
    ("overlay L by K S\n\n'A' '1 L", "expected two codes and a reading"),
    ("overlay L by K S\n\n'A' # '1' L", "expected two codes and a reading"),
    ("overlay L by K S\n\n'A' '1' '2' L", "expected two codes and a reading"),
    ("overlay L by K\n\n'A' X'F1' L", "expected a code and a reading"),
    ("overlay L by K S\n\n'12' 'A' L", "expected a code of 1 byte"),
    ("overlay L by K S\n\n'A' X'F1' L", "expected a code of 2 bytes"),
  )

  expect parse(text, pair_sites()) fails Mistake { line: 3, message }
}
