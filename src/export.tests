import ./sites

data Exported { lines: Text, doubts: Text, tally: Tally }

fn exported(copybook: Str, hex: Str, rules: Str = "") -> Exported {
  described = layout.parse(copybook)
  table = selection.parse(rules, sites.of(described))
  var exporter = Exporter { table, lists_doubts: true }
  record = codec.from_hex(hex.replace(" ", "")) else panic("a test has bad hex")
  exporter.add_record(described, record)
  Exported { lines: exporter.lines, doubts: exporter.doubts, tally: exporter.tally }
}

const three_ways = "05 L PIC XXX. 05 D REDEFINES L PIC 99. 05 P REDEFINES L PIC S99V9 COMP-3."

test "groups, tables and fillers" {
  copybook = "01 R. 05 PIC X. 05 G OCCURS 2. 10 A PIC 9 OCCURS 2. 10 PIC X. 05 B PIC X."
  expect exported(copybook, "40 F1F2 40 F3F4 5C C1").lines
    == `{"G":[{"A":["1","2"]},{"A":["3","4"],"FILLER":"*"}],"B":"A"}` + "\n"
}

test "the only valid reading is written, with the bytes that it leaves over" {
  result = exported(three_ways, "012D 07")
  expect result.lines == `{"P":"-01.2","P~REST":{"hex":"07"}}` + "\n"
  expect result.doubts == "" and result.tally == Tally { records: 1, only_valid: 1 }
}

test "an ambiguous record is listed with each valid reading" {
  result = exported(three_ways, "F1F2 40")
  expect result.lines == `{"L?":{"doubt":"ambiguous","hex":"f1f240"}}` + "\n"
  expect result.doubts
    == `{"record":1,"offset":0,"item":"L","doubt":"ambiguous","valid":{"L":"12","D":"12"},`
      + `"hex":"f1f240"}`
      + "\n"
  expect result.tally == Tally { records: 1, ambiguous: 1 }
}

test "a record with no valid reading is kept as hex" {
  result = exported(three_ways, "0123 40")
  expect result.lines == `{"L?":{"doubt":"unreadable","hex":"012340"}}` + "\n"
  expect result.tally == Tally { records: 1, unreadable: 1 }
}

test "an invalid field outside any overlay is listed at its own offset" {
  result = exported("01 R. 05 G. 10 N PIC 9 OCCURS 2.", "F1 40")
  expect result.lines == `{"G":{"N":["1",{"hex":"40"}]}}` + "\n"
  expect result.doubts == `{"record":1,"offset":1,"item":"G.N","doubt":"invalid","hex":"40"}` + "\n"
  expect result.tally.doubts() == 1
}

test "each entry of a table follows its own code" {
  copybook = "02 T OCCURS 3. 05 K PIC X. 05 L PIC X. 05 D REDEFINES L PIC 9."
  result = exported(copybook, "C1F1 C2F2 C3F3", "overlay T.L by T.K\n'A' L\n'B' D")
  expect result.lines
    == `{"T":[{"K":"A","L":"1"},{"K":"B","D":"2"},{"K":"C","L?":{"doubt":"ambiguous","hex":"f3"}}]}`
      + "\n"
  expect result.tally == Tally { records: 1, by_rule: 2, ambiguous: 1 }
}

test "a rule for an invalid reading is a conflict, though another reading is valid" {
  result = exported(three_ways, "F1C1 40", "overlay L always D")
  expect result.lines == `{"L?":{"doubt":"conflict","hex":"f1c140"}}` + "\n"
  expect result.doubts.contains(`"doubt":"conflict","rule":"D","valid":{"L":"1A"},`)
  expect result.tally == Tally { records: 1, conflicts: 1 }
}

test "letters aren't a number, even in a field that's stored as text" {
  clauses = each("PIC 9(5) BLANK WHEN ZERO", "PIC ZZZZ9", "PIC $$9.9")
  result = exported("01 R. 05 P PIC S9(9) COMP-3. 05 N REDEFINES P {clauses}.", "E2D4C9E3C8")
  expect result.lines == `{"P?":{"doubt":"unreadable","hex":"e2d4c9e3c8"}}` + "\n"
}

test "an edited number is exported as it's printed" {
  copybook = "05 A PIC ZZ9.9-. 05 B PIC 99 BLANK WHEN ZERO."
  expect exported(copybook, "40F1F24BF540 4040").lines == `{"A":" 12.5","B":""}` + "\n"
}

test "a line that encode couldn't read isn't exported" {
  described = layout.parse("01 A PIC XX.")
  table = Table {}
  var exporter = Exporter { table, lists_doubts: false, max_line_bytes: `{"A":"A"}`.size }
  for _ in 0..2 { exporter.add_record(described, [0xC1, 0x40]) }
  expect exporter.add_record(described, [0xC1, 0xC1]) fails TooLong { record: 3 }
}

test "an edited amount shows the point that its V implies" {
  copybook = "05 A PIC 9(3)V99 BLANK WHEN ZERO. 05 B PIC ZZ9V99-."
  expect exported(copybook, "F1F2F3F4F5 4040F3F4F560").lines
    == `{"A":"123.45","B":"  3.45-"}` + "\n"
}

test "however an amount's digits are declared, its point is where the V is" {
  (whole, places) = (each(0..=3), each(1..=3))
  (before, after) = each(("9", "9"), ("Z", "9"), ("Z", "Z"), ("*", "9"), ("*", "*"))
  picture = "{before.repeat(whole)}V{after.repeat(places)}{each("", " BLANK WHEN ZERO")}"
  line = exported("01 A PIC {picture}.", "F1".repeat(whole) + "F2".repeat(places)).lines
  expect line.ends_with("{"1".repeat(whole)}.{"2".repeat(places)}\"}\n")
}

test "each field of a pair is located by itself, in an entry or outside its table" {
  copybook = "02 S PIC X. 02 T OCCURS 2. 05 K PIC X. 05 L PIC X. 05 D REDEFINES L PIC 9."
  rules =
    each("overlay T.L by T.K S\n'A' '1' L\n'B' '1' D", "overlay T.L by S T.K\n'1' 'A' L\n'1' 'B' D")

  expect exported(copybook, "F1 C1F1 C2F2", rules).lines
    == `{"S":"1","T":[{"K":"A","L":"1"},{"K":"B","D":"2"}]}` + "\n"
}
