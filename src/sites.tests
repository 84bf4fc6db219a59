// Lists each overlay with its code fields.
fn candidates(copybook: Str) -> List<Text> {
  of(layout.parse(copybook))
    .map(site => "{site.path}: " + site.code_fields.map(each => each.path).join(" "))
}

const body = "05 L PIC XX. 05 D REDEFINES L PIC 99."

test "only small, named text and whole numbers can be codes" {
  expect candidates(
    "05 A PIC X(8). 05 B PIC X(9). 05 C PIC 9V9. 05 PIC X. 05 E PIC 9(5) DATE YYDDD. "
      + "05 F PIC X OCCURS 2. {body} 05 G. 10 H PIC S9 COMP-3. 10 I PIC 9 COMP."
  ) == ["L: A G.H G.I"]
}

test "a header that record types share can be their code" {
  expect candidates("01 A. 05 K PIC X. 05 N PIC 99. 01 B. 05 K PIC X. 05 T PIC XX.") == ["A: A.K"]
  expect candidates("01 A. 05 PIC X. 05 N PIC 99. 01 B. 05 K PIC X. 05 T PIC XX.") == ["A: B.K"]
  expect candidates("01 A PIC X. 01 B PIC X.") == ["A: "]
}

test "an inner overlay sees its own reading's fields, and not another's" {
  copybook = "02 K PIC X. 02 A. 05 X PIC 9(3). 02 B REDEFINES A. 05 Y PIC X. {body}"
  expect candidates(copybook) == ["A: K", "B.L: K B.Y"]
  expect of(layout.parse(copybook)).map(site => site.depth) == [0, 1]
}

test "in a table, a code comes from the entry that the overlay is in" {
  copybook = "02 K PIC X. 02 T OCCURS 2. 03 M PIC X. 03 U OCCURS 3. 05 N PIC X. {body}"
  all_sites = of(layout.parse(copybook))
  record = List.filled_by(21, offset => u8(offset))
  shift = 1 * 10 + 2 * 3
  expect all_sites[0].code_fields.map(each => each.code(record, shift)) == [0, 11, 18]
}

test "a field outside an overlay can be its code, however its bytes are declared" {
  // Each of three levels wraps the field in a group that's alone, redefined or a redefinition.
  var declared = "10 K PIC X.", path = "K"
  for level in reverse 5..8 {
    declared = each(
      "{level} G. {declared}",
      "{level} G. {declared} {level} W REDEFINES G PIC X(9).",
      "{level} W PIC X(9). {level} G REDEFINES W. {declared}",
    )

    path = "G.{path}"
  }

  expect candidates(each("{declared} {body}", "{body} {declared}")).has("L: {path}")
}

test "each field of a header can be a code, however another record type skips the header" {
  first = "01 A. 05 J PIC X. 05 K PIC XX. 05 N PIC 9. 05 OWN PIC X."
  fillers = each("4", "1 3", "2 2", "3 1", "1 1 2", "1 2 1", "2 1 1", "1 1 1 1")
  skipped = fillers.words().map(size => "05 PIC X({size}).").join(" ")
  expect candidates("{first} 01 B. {skipped} 05 D PIC 99.") == ["A: A.J A.K A.N"]
}

test "what only one reading declares isn't a header" {
  twice = "01 A. 05 K PIC X. 05 K2 REDEFINES K PIC X. 05 N PIC 9. 01 B PIC XX."
  expect candidates(twice)[0] == "A: "
  later = "05 K PIC X. 05 A. 10 M PIC 9. 10 N PIC 99. 05 B REDEFINES A. 10 PIC XX. 10 T PIC X."
  expect candidates(later) == ["A: K"]
}
