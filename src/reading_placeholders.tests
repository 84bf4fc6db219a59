import ./helpers { bytes_of }
import ./layout

// Each DAY becomes the clauses of a date that may be blank.
fn first_reading(declaration: Str) -> Reading {
  clauses = "PIC 9(5) DATE FORMAT YYDDD NULL WHEN SPACES"
  described = layout.parse("01 R. {declaration.replace("DAY", clauses)} 01 WHOLE PIC X(12).")
  :overlay(overlay) = described.items[0].body else panic("the copybook has no overlay")
  overlay.readings[0]
}

test "a placeholder is found in any field or occurrence, but not in an invalid inner reading" {
  inner = "05 T PIC X(6). 05 G REDEFINES T. 10 D DAY. 10 N PIC 9."
  (declaration, text, is_found) = each(
    ("05 D DAY.", "     ", true),
    ("05 D DAY.", "87001", false),
    ("05 D DAY.", "00000", false),
    ("05 D DAY. 05 T PIC X(5).", "87001", false),
    ("05 T PIC X(5). 05 D DAY.", "87001", true),
    ("05 D DAY OCCURS 2.", "87001", true),
    ("05 G OCCURS 2. 10 D DAY.", "87001", true),
    ("05 G OCCURS 2. 10 D DAY.", "8700187002", false),
    (inner, "     1", true),
    (inner, "     A", false),
  )

  expect has_placeholder(first_reading(declaration), bytes_of(text.pad_end(12)), 0) == is_found
}

test "placeholders are beside data if each named field is one, and some filler isn't blank" {
  parts = "05 D DAY. 05 P REDEFINES D PIC 9(5)."
  (declaration, text, is_found) = each(
    ("05 D DAY.", "           X", true),
    ("05 D DAY.", "", false),
    ("05 D DAY.", "87001X", false),
    ("05 FILLER PIC X. 05 D DAY.", "X", true),
    ("05 D DAY. 05 FILLER PIC 9(7).", "     0000000", true),
    ("05 D DAY. 05 T PIC X.", "      X", false),
    ("05 D DAY OCCURS 2.", "          X", true),
    ("05 D DAY OCCURS 2.", "     87001X", false),
    ("05 G OCCURS 2. 10 D DAY. 10 FILLER PIC X.", "           X", true),
    (parts, "     X", true),
    (parts, "87001X", false),
    ("05 T PIC X(6). 05 D REDEFINES T DAY.", "     X", true),
  )

  expect is_placeholders_beside_data(first_reading(declaration), bytes_of(text.pad_end(12)), 0)
    == is_found
}

test "an inner overlay has no data if any of its readings is only placeholders" {
  nines = "PIC 9(5) DATE FORMAT YYDDD NULL WHEN NINES"
  (first, second) = each((nines, "{nines} OCCURS 2"), ("{nines} OCCURS 2", nines))
  reading = first_reading("05 A {first}. 05 B REDEFINES A {second}.")
  expect not is_placeholders_beside_data(reading, bytes_of("9999999999  "), 0)
  expect is_placeholders_beside_data(reading, bytes_of("9999987001  "), 0)
}

test "any byte is data but a space or LOW-VALUES" {
  byte = u8(each(0..256))
  var record = bytes_of(" ".repeat(12))
  record[8] = byte
  expect is_placeholders_beside_data(first_reading("05 D DAY."), record, 0)
    == (byte is not 0x40 | 0x00)
}
