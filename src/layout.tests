// Lists each field as PATH@OFFSET+SIZE, with an overlay's readings in brackets.
fn outline(items: [Item]) -> Text {
  items
    .map(item => {
      times = if item.occurs is some(count) { "x{count}" } else { "" }
      match item.body {
        :field(_) => "{item.path}@{item.offset}+{item.size}{times}"
        :group(inner) => "({outline(inner)}){times}"
        :overlay(overlay) =>
          "[" + overlay.readings.map(each => outline(each.items)).join(" | ") + "]"
      }
    })
    .join(" ")
}

fn outline_of(text: Str) -> Text { outline(parse(text).items) }

test "each usage takes its own number of bytes" {
  (clauses, size) = each(
    ("PIC S9(5)V99", 7),
    ("PIC S9(5) SIGN TRAILING SEPARATE", 6),
    ("PIC S9(5) COMP-3", 3),
    ("PIC 9(6) COMP-3", 4),
    ("PIC 9(4) COMP", 2),
    ("PIC 9(5) COMP", 4),
    ("PIC S9(9) BINARY", 4),
    ("PIC S9(10) COMP-5", 8),
    ("COMP-2", 8),
    ("PIC X(8) DATE FORMAT YYYYMMDD", 8),
    ("PIC X(3) OCCURS 4", 12),
    ("PIC ZZ9", 3),
    ("PIC ZZ9.", 4),
    ("PIC ZZ9,", 4),
  )

  expect parse("05 A {clauses}.").record_size == size
}

test "readings start together, and the next field follows the longest" {
  expect outline_of(
    "01 R. 05 A PIC X. 05 B PIC XX. 05 C REDEFINES B. 10 D PIC 9(3). 05 E REDEFINES C PIC X. "
      + "05 F PIC X."
  ) == "A@0+1 [B@1+2 B~REST@3+1 | (C.D@1+3) | E@1+1 E~REST@2+2] F@4+1"
}

expect outline_of("01 A. 05 B PIC X. 01 C PIC 9.") == "[(A.B@0+1) | C@0+1]"
expect outline_of("05 T OCCURS 3. 10 A PIC X OCCURS 2. 05 B PIC X.") == "(T.A@0+1x2)x3 B@6+1"
expect outline_of("05 PIC X OCCURS 3. 05 FILLER PIC 9.") == "FILLER@0+3 FILLER~2@3+1"

test "a declaration that's all filler takes its bytes, but isn't a reading" {
  expect outline_of("05 AREA-1. 10 FILLER PIC XX. 05 A REDEFINES AREA-1 PIC 9.")
    == "[A@0+1 A~REST@1+1]"
  expect outline_of("05 FILLER PIC X. 05 FILLER REDEFINES FILLER PIC XX.") == "FILLER@0+2"
}

test "a group's usage and sign apply to its fields" {
  expect outline_of("01 R COMP-3. 05 A PIC 9(5). 05 G. 10 B PIC 9.") == "A@0+3 (G.B@3+1)"
  expect outline_of("01 R SIGN LEADING SEPARATE. 05 A PIC S9. 05 B PIC 9.") == "A@0+2 B@2+1"
}

test "an impossible layout is refused, with its line" {
  text = each(
    "05 A PIC X. 05 B PIC X.\n05 C REDEFINES A PIC X.",
    "01 R.\n05 C REDEFINES A PIC X.",
    "05 A PIC X.\n01 B PIC X.",
    "01 R.\n05 A.",
    "\n01 R PIC X. 05 A PIC X.",
    "01 R.\n05 A PIC X COMP-3.",
    "01 R.\n05 A PIC 9(39).",
    "01 R.\n05 A PIC 9(19) COMP.",
    "01 R.\n05 A PIC 9(6) DATE FORMAT YYYYMMDD.",
    "05 A PIC X(16777215).\n05 B PIC X.",
    "01 R.\n05 A OCCURS 16777215. 10 B PIC X(16777215).",
  )

  expect parse(text) fails Mistake { line: 2, .. }
}

expect parse("* nothing") fails Mistake { line: 1, .. }

test "a clause that its field can't follow is refused" {
  clauses = each(
    "PIC 9(8) BLANK WHEN ZERO DATE FORMAT YYYYMMDD",
    "PIC 99/99/99 DATE FORMAT YYYYMMDD",
    "PIC Z99999 DATE FORMAT MMDDYY",
    "PIC S99 BLANK WHEN ZERO",
    "PIC 99 COMP-3 BLANK WHEN ZERO",
    "BLANK WHEN ZERO. 10 B PIC 99",
  )

  expect parse("01 R.\n05 A {clauses}.") fails Mistake { line: 2, .. }
}

test "NULL WHEN is refused on anything but a date" {
  entry = each(
    "05 B PIC 9(8) NULL WHEN SPACES",
    "05 B PIC X OCCURS 2 INDEXED BY I NULL WHEN SPACES",
    "05 NULL WHEN SPACES PIC X",
    "05 G NULL WHEN SPACES. 10 B PIC 9(5) DATE FORMAT YYDDD",
    "05 G DATE FORMAT YYDDD NULL WHEN SPACES. 10 B PIC 9(5)",
    "66 B RENAMES A NULL WHEN SPACES",
    "88 B VALUE 0 NULL WHEN SPACES",
  )

  expect parse("01 R. 05 A PIC 9(5) DATE FORMAT YYDDD.\n{entry}.") fails Mistake { line: 2, .. }
}

expect parse("\n01 R NULL WHEN ZEROS. 05 A PIC 9(5) DATE YYDDD.") fails Mistake { line: 2, .. }
