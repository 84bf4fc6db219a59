// Lists each overlay with its code fields.
fn candidates(copybook: Str) -> List<Text> {
  of(layout.parse(copybook))
    .map(site => "{site.path}: " + site.code_fields.map(each => each.path).join(" "))
}

const body = "05 L PIC XX. 05 D REDEFINES L PIC 99."

test "only small, named text and whole numbers can be codes" {
  expect candidates(
    "05 A PIC X(8). 05 B PIC X(9). 05 C PIC 9V9. 05 PIC X. 05 E PIC 9(5) DATE YYDDD. "
      + "05 F PIC X OCCURS 2. {body} 05 G. 10 H PIC S9 COMP-3. 10 I PIC 9 COMP."
  ) == ["L: A G.H G.I"]
}

test "a header that record types share can be their code" {
  expect candidates("01 A. 05 K PIC X. 05 N PIC 99. 01 B. 05 K PIC X. 05 T PIC XX.") == ["A: A.K"]
  expect candidates("01 A. 05 PIC X. 05 N PIC 99. 01 B. 05 K PIC X. 05 T PIC XX.") == ["A: B.K"]
  expect candidates("01 A PIC X. 01 B PIC X.") == ["A: "]
}

test "an inner overlay sees its own reading's fields, and not another's" {
  copybook = "02 K PIC X. 02 A. 05 X PIC 9(3). 02 B REDEFINES A. 05 Y PIC X. {body}"
  expect candidates(copybook) == ["A: K", "B.L: K B.Y"]
  expect of(layout.parse(copybook)).map(site => site.depth) == [0, 1]
}

test "in a table, a code comes from the entry that the overlay is in" {
  copybook = "02 K PIC X. 02 T OCCURS 2. 03 M PIC X. 03 U OCCURS 3. 05 N PIC X. {body}"
  all_sites = of(layout.parse(copybook))
  record = List.filled_by(21, offset => u8(offset))
  shift = 1 * 10 + 2 * 3
  expect all_sites[0].code_fields.map(each => each.code(record, shift)) == [0, 11, 18]
}
