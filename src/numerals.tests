import time

// Parses the text into a field of four digits, and writes it out again.
fn normalized(text: Str, places: Int) -> Text {
  var digits = [u8(9); 4], out = ""
  sign = parse_amount(text, places, edit digits)
  add_amount(edit out, sign, digits, places)
  out
}

test "an amount is padded to its field" {
  expect normalized("-12.5", 2) == "-12.50"
  expect normalized("+7", 1) == "+007.0"
  expect normalized("0000120.000", 0) == "0120"
  expect normalized("0.1234", 4) == "0.1234"
  expect normalized("-0", 2) == "-00.00"
}

test "an amount is never rounded or cut off" {
  expect normalized("100.00", 2) fails :too_large
  expect normalized("1.005", 2) fails :too_precise
  expect normalized(
    each("", "-", "1.", ".5", "1e2", "1,0", " 1", "--1", "1.2.3"),
    2,
  ) fails :not_a_number
}

test "an amount of any length reads back" (sign: Sign, seed: List<u8>, point: u8) {
  digits = [u8(point % 10)] + seed.map(n => n % 10)
  places = Int(point) % (digits.size + 1)
  var text = "", parsed = List.filled(digits.size, u8(9))
  add_amount(edit text, sign, digits, places)
  expect parse_amount(text, places, edit parsed) == sign
  expect parsed == digits
}

fn reread(pattern: DatePattern, text: Str) -> Text {
  var digits = List.filled(pattern.letters.size, u8(0)), out = ""
  sign = pattern.parse_date(text, edit digits)
  pattern.add_date(edit out, sign, digits)
  out
}

test "dates in each order" {
  (pattern, text) = each(
    (DatePattern.yyyymmdd, "0000-00-00"),
    (DatePattern.yymmdd, "00-02-29"),
    (DatePattern.ddmmyyyy, "31-12-9999"),
    (DatePattern.mmddyy, "12-31-99"),
    (DatePattern.yyyyddd, "+1988-366"),
  )

  expect reread(pattern, text) == text
  expect reread(
    :yyddd,
    each("87-366", "87-000", "-87-001", "87001", "87-0011", "87-01", ""),
  ) fails :not_a_date
}

test "the calendar agrees with the standard library's" {
  year = each(1900, 1987, 1988, 2000, 9999)
  for month in 0..=13 {
    for day in 0..=32 {
      text = "{year}-{month.zero_pad(2)}-{day.zero_pad(2)}"
      digits = text.replace("-", "").bytes.map(char => char - '0')
      is_real = time.parse("{text}T00:00:00Z") is not none
      expect DatePattern.yyyymmdd.is_date(:absent, digits) == is_real
    }
  }
}
