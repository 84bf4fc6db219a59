import ./layout

fn parsed(text: Str) -> Table {
  parse(text, sites.of(layout.parse("05 K PIC XX. 05 L PIC XX. 05 D REDEFINES L PIC 99.")))
}

fn rule_for(table: Table, code: u16) -> Int? { table.rule(0, code.be_bytes(), 0)?.reading }

test "a code gives its reading, and any other gives none" {
  table = parsed("""
    # A comment.
    overlay l by k
      'a'     L  # This is padded.
      '# '    d
      X'001c' D
      'QQ'    ?
    """)

  expect rule_for(table, 0x8140) == 0 and rule_for(table, each(0x7B40, 0x001C)) == 1
  expect rule_for(table, each(0xC140, 0xD8D8, 0x4081)) is none
  expect rule_for(parsed("overlay L always D"), 0) == 1
  expect rule_for(parsed(""), 0) is none
}

test "every code can be written and read back" (code: u16) {
  expect rule_for(parsed("overlay L by K\n{literal(code, 2)} D"), code) == 1
}

expect literal(0xC140, 2) == "'A '" and literal(0x7D, 1) == "X'7D'" and literal(1, 2) == "X'0001'"

test "a table that doesn't match the copybook, or contradicts itself, is refused" {
  (text, message) = each(
    ("\noverlay D by K", "D isn't among the overlays: L"),
    ("\noverlay L by D", "D isn't among the code fields for L: K"),
    ("\noverlay L always K", "K isn't among the readings of L: L, D"),
    ("overlay L by K\noverlay L always D", "L is listed twice"),
    ("overlay L always D\n'A' L", "a code has to follow `overlay NAME by FIELD`"),
    ("overlay L by K\n'ABC' L", "expected a code of 2 bytes"),
    ("overlay L by K\nX'C1' L", "expected a code of 2 bytes"),
    ("overlay L by K\n'A L", "expected a code and a reading"),
  )

  expect parsed(text) fails Mistake { line: 2, message }
  expect parsed("overlay L by K\n'A' L\nX'C140' D") fails Mistake { line: 3, .. }
  expect parsed("A L") fails Mistake { line: 1, .. }
}

expect rule_for(parsed("overlay L by K\n'é' D"), 0x5140) == 1

// The last reading is named like the keyword.
fn three_readings() -> List<Site> {
  sites.of(
    layout.parse("05 K PIC X. 05 L PIC X. 05 D REDEFINES L PIC 9. 05 UNLESS REDEFINES L PIC S9.")
  )
}

test "a rule's `unless` is read, and written back in the order given" {
  start = each("overlay L always ", "overlay L by K\n  'A'  ")
  (given, rule, written) = each(
    ("l Unless d # UNLESS", Rule { reading: 0, unless: [1] }, "L unless D"),
    ("D unless UNLESS  L", Rule { reading: 1, unless: [2, 0] }, "D unless UNLESS L"),
    ("unless unless L", Rule { reading: 2, unless: [0] }, "UNLESS unless L"),
    ("UNLESS # unless L", Rule { reading: 2 }, "UNLESS"),
  )

  all_sites = three_readings()
  table = parse("{start}{given}", all_sites)
  expect table.rule(0, [0xC1, 0xC1], 0) == rule
  expect table.by_overlay.get(0)?.text(all_sites[0]) == "{start}{written}\n"
}

test "`unless` has to name other readings, once each" {
  start = each("\noverlay L always", "overlay L by K\n'A'")
  (given, message) = each(
    ("L unless", "only `unless` and one or more readings can follow L"),
    ("L unless # D", "only `unless` and one or more readings can follow L"),
    ("L D", "only `unless` and one or more readings can follow L"),
    ("L except D", "only `unless` and one or more readings can follow L"),
    ("L unless D K", "K isn't among the readings of L: L, D, UNLESS"),
    ("L unless ?", "? isn't among the readings of L: L, D, UNLESS"),
    ("L unless D L", "L is the rule's own reading"),
    ("L unless D UNLESS d", "D is listed twice"),
  )

  expect parse("{start} {given}", three_readings()) fails Mistake { line: 2, message }
}

test "`unless` only follows a reading" {
  expect parsed("overlay L by K\n'A' ? unless D") fails Mistake {
    line: 2,
    message: "nothing can follow `?`, since it isn't a rule",
  }

  heading = each("overlay L by K", "overlay L always ?", "overlay L always")
  expect parsed("{heading} unless D") fails Mistake { line: 1, .. }
}
