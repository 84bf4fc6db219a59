// Digits as a person reads them: an amount such as -0012.50, or a date such as 1987-10-19.

import ./decimal { Sign }
import ./unfit { Unfit }

// Writes every digit, including leading zeros. The last `places` of them follow the point.
pub fn add_amount(edit out: Text, sign: Sign, digits: [u8], places: Int) {
  require 0 <= places <= digits.size

  claim out.bytes == (old out).bytes + amount_text(sign, digits, places)

  out.add(sign.symbol)
  if places == digits.size { out.push('0') }
  spec start = out.bytes
  spec point = digits.size - places
  for i, digit in digits {
    invariant out.bytes
      == start
        + if i <= point {
          characters(digits[..i])
        } else {
          characters(digits[..point]) + ['.'] + characters(digits[point..i])
        }

    if i == digits.size - places { out.push('.') }
    out.push('0' + digit)
  }
}

// Fills `digits` with the amount. Zeros at either end may be added or dropped, but nothing is ever
// rounded or cut off.
pub fn parse_amount(text: [u8], places: Int, edit digits: [u8]) -> Sign {
  require 0 <= places <= digits.size

  claim if succeeds {
    is_amount(text) and says_amount(text, result, digits, places)
  }

  claim succeeds == (is_amount(text) and fits_columns(text, digits.size - places, places))

  sign = leading_sign(text)
  (whole, after_point) = text[sign.symbol.size..].cut('.')
  if not is_numeral(whole) or (after_point is some(part) and not is_numeral(part)) {
    fail Unfit.not_a_number
  }

  before = whole.trim_start_chars("0")
  after = (after_point else []).trim_end_chars("0")
  point = digits.size - places
  prove before.is_empty() or written_digit(text, -before.size) != 0
  prove after.is_empty() or written_digit(text, after.size - 1) != 0
  if before.size > point { fail Unfit.too_large }
  if after.size > places { fail Unfit.too_precise }

  digits.fill(0)
  for i, char in before { digits[point - before.size + i] = char - '0' }
  for i, char in after { digits[point + i] = char - '0' }
  sign
}

fn is_numeral(text: [u8]) -> Bool { not text.is_empty() and text.all(char => char.is_digit()) }

table leading_sign(text: [u8]) -> Sign {
  ['+', ..] => :plus
  ['-', ..] => :minus
  else      => :absent
}

// A pattern without a month has the day of the year.
pub table DatePattern | letters: Str {
  yyyymmdd            | "YYYYMMDD"
  yymmdd              | "YYMMDD"
  ddmmyyyy            | "DDMMYYYY"
  ddmmyy              | "DDMMYY"
  mmddyyyy            | "MMDDYYYY"
  mmddyy              | "MMDDYY"
  yyyyddd             | "YYYYDDD"
  yyddd               | "YYDDD"
}

// All zeros counts as a date, since that's how these files say "none yet".
pub fn DatePattern.is_date(self, sign: Sign, digits: [u8]) -> Bool {
  require digits.size == @letters.size

  claim result == (sign is not :minus and is_in_calendar(self, digits))

  if sign is :minus { return false }
  var year = 0, month = 0, day = 0
  for i, letter in @letters.bytes {
    invariant year == part(@letters, 'Y', digits, i) and month == part(@letters, 'M', digits, i)
    invariant day == part(@letters, 'D', digits, i)

    match letter {
      'Y' => year = year * 10 + digits[i]
      'M' => month = month * 10 + digits[i]
      else => day = day * 10 + digits[i]
    }
  }

  proof parts_of_date(self, digits)
  if year == 0 and month == 0 and day == 0 { return true }

  // A year of two digits has no century, so 00 is taken as a leap year, as 2000 was.
  leap_day = Int(year % 4 == 0 and (year % 100 != 0 or year % 400 == 0))
  last_day = if not @letters.has('M') {
    365 + leap_day
  } else {
    match month {
      1 | 3 | 5 | 7 | 8 | 10 | 12 => 31
      4 | 6 | 9 | 11 => 30
      2 => 28 + leap_day
      else => return false
    }
  }

  1 <= day <= last_day
}

fn DatePattern.has_dash_before(self, i: Int) -> Bool {
  require 0 <= i < @letters.size

  claim result == (place_of(self, i) == place_of(self, i - 1) + 2)

  i > 0 and @letters[i] != @letters[i - 1]
}

pub fn DatePattern.add_date(self, edit out: Text, sign: Sign, digits: [u8]) {
  require digits.size == @letters.size

  claim out.bytes == (old out).bytes + sign_text(sign) + date_text(self, digits)

  out.add(sign.symbol)
  for i, digit in digits {
    invariant out.bytes
      == (old out).bytes + sign_text(sign) + date_text(self, digits)[..place_of(self, i - 1) + 1]

    if @has_dash_before(i) { out.push('-') }
    out.push('0' + digit)
  }
}

pub fn DatePattern.parse_date(self, text: [u8], edit digits: [u8]) -> Sign {
  require digits.size == @letters.size

  spec written = text[first_digit_at(text)..]
  claim if succeeds {
    result == written_sign(text) and digits == date_digits(self, written)
  }

  claim succeeds
    == (written_sign(text) is not :minus
      and has_date_shape(self, written)
      and is_in_calendar(self, date_digits(self, written)))

  sign = leading_sign(text)
  var rest = text[sign.symbol.size..]
  for i in 0..digits.size {
    invariant place_of(self, i - 1) < written.size and rest == written[place_of(self, i - 1) + 1..]
    invariant every j in 0..i { digits[j] == date_digits(self, written)[j] }
    invariant every at in 0..=place_of(self, i - 1) { suits_date(self, at, written[at]) }

    if @has_dash_before(i) { rest = rest.strip_prefix("-") else fail Unfit.not_a_date }
    if rest is not ['0'..='9', ..] { fail Unfit.not_a_date }
    digits[i] = rest[0] - '0'
    rest = rest[1..]
  }

  if not rest.is_empty() or not @is_date(sign, digits) { fail Unfit.not_a_date }
  sign
}

// The rest defines amounts and dates again, for the proofs.

pub spec fn characters(digits: [u8]) -> [u8] { digits.map(digit => u8.wrap('0' + Int(digit))) }

pub spec fn sign_text(sign: Sign) -> [u8] {
  match sign {
    :plus => ['+']
    :minus => ['-']
    :absent => []
  }
}

pub spec fn amount_text(sign: Sign, digits: [u8], places: Int) -> [u8] {
  point = (digits.size - places).clamp(0, digits.size)
  whole: [u8] = if point == 0 { ['0'] } else { characters(digits[..point]) }
  fraction: [u8] = if point == digits.size { [] } else { ['.'] + characters(digits[point..]) }
  sign_text(sign) + whole + fraction
}

pub spec fn written_sign(text: [u8]) -> Sign {
  if text.first() == '+' { :plus } else if text.first() == '-' { :minus } else { :absent }
}

pub spec fn first_digit_at(text: [u8]) -> Int {
  if written_sign(text) is :absent { 0 } else { 1 }
}

spec fn point_at(text: [u8]) -> Int { text.find('.') else text.size }

// An optional sign, some digits, and optionally a point with some more.
pub spec fn is_amount(text: [u8]) -> Bool {
  first_digit_at(text) < point_at(text)
    and point_at(text) != text.size - 1
    and every i in first_digit_at(text)..text.size { i == point_at(text) or '0' <= text[i] <= '9' }
}

// Columns count from the point: 0 has the tenths, and -1 the units. One that isn't written has a 0.
pub spec fn written_digit(text: [u8], column: Int) -> Int {
  at = point_at(text) + column + Int(column >= 0)
  if first_digit_at(text) <= at < text.size { Int(text[at]) - '0' } else { 0 }
}

pub spec fn stored_digit(digits: [u8], places: Int, column: Int) -> Int {
  at = digits.size - places + column
  if 0 <= at < digits.size { Int(digits[at]) } else { 0 }
}

// The text has this sign, and the same digit in every column.
pub spec fn says_amount(text: [u8], sign: Sign, digits: [u8], places: Int) -> Bool {
  written_sign(text) == sign and every column: Int {
    written_digit(text, column) == stored_digit(digits, places, column)
  }
}

pub spec fn fits_columns(text: [u8], whole: Int, places: Int) -> Bool {
  every column: Int {
    -whole <= column < places or written_digit(text, column) == 0
  }
}

// What's written for an amount has its sign and each of its digits, in the right column.
pub proof fn amount_keeps_its_digits(sign: Sign, digits: [u8], places: Int) {
  require 0 <= places <= digits.size, every digit in digits { digit <= 9 }

  spec text = amount_text(sign, digits, places)
  claim is_amount(text) and says_amount(text, sign, digits, places)
}

// Parsing an amount as it was written gives the same sign and digits. Nothing calls this. Its claim
// holds for any number of digits, where `field.round_trip_restores` stops at a field's 38.
pub fn amount_reads_back(sign: Sign, digits: [u8], places: Int) -> Bool {
  require 0 <= places <= digits.size, digits.all(digit => digit <= 9)

  claim succeeds and result

  var text = "", parsed = List.filled(digits.size, u8(0))
  add_amount(edit text, sign, digits, places)
  parse_amount(text, places, edit parsed) == sign and parsed == digits
}

// Where a date's text has its dashes. A day of the year has no second one.
spec fn dashes(pattern: DatePattern) -> (Int, Int) {
  match pattern {
    :yyyymmdd => (4, 7)
    :yymmdd | :ddmmyyyy | :ddmmyy | :mmddyyyy | :mmddyy => (2, 5)
    :yyyyddd => (4, 8)
    :yyddd => (2, 6)
  }
}

spec fn date_size(pattern: DatePattern) -> Int { place_of(pattern, pattern.letters.size - 1) + 1 }

// Where a date's text has its digit number `i`.
spec fn place_of(pattern: DatePattern, i: Int) -> Int {
  (first, second) = dashes(pattern)
  i + Int(i >= first) + Int(i + 1 >= second)
}

pub spec fn date_text(pattern: DatePattern, digits: [u8]) -> [u8] {
  (first, second) = dashes(pattern)
  range_list(0, date_size(pattern)).map(at => {
    if at == first or at == second {
      u8('-')
    } else {
      u8.wrap('0' + one(digits, at - Int(at > first) - Int(at > second)))
    }
  })
}

spec fn suits_date(pattern: DatePattern, at: Int, char: u8) -> Bool {
  (first, second) = dashes(pattern)
  if at == first or at == second { char == '-' } else { '0' <= char <= '9' }
}

pub spec fn has_date_shape(pattern: DatePattern, text: [u8]) -> Bool {
  text.size == date_size(pattern) and every at in 0..text.size { suits_date(pattern, at, text[at]) }
}

pub spec fn date_digits(pattern: DatePattern, text: [u8]) -> [u8] {
  range_list(0, pattern.letters.size).map(i => u8.wrap(one(text, place_of(pattern, i)) - '0'))
}

// What's written for a date has the shape of one, with each digit in its place.
pub proof fn date_keeps_its_digits(pattern: DatePattern, digits: [u8]) {
  require digits.size == pattern.letters.size, every digit in digits { digit <= 9 }

  spec text = date_text(pattern, digits)
  claim has_date_shape(pattern, text) and date_digits(pattern, text) == digits
}

// All zeros counts as a date.
pub spec fn is_in_calendar(pattern: DatePattern, digits: [u8]) -> Bool {
  (year, month, day) = year_month_day(pattern, digits)
  (year == 0 and month == 0 and day == 0)
    or if pattern is :yyyyddd | :yyddd {
      is_day_of_year(year, day)
    } else {
      is_day_of_month(year, month, day)
    }
}

spec fn year_month_day(pattern: DatePattern, digits: [u8]) -> (Int, Int, Int) {
  match pattern {
    :yyyymmdd => (four(digits, 0), two(digits, 4), two(digits, 6))
    :yymmdd => (two(digits, 0), two(digits, 2), two(digits, 4))
    :ddmmyyyy => (four(digits, 4), two(digits, 2), two(digits, 0))
    :ddmmyy => (two(digits, 4), two(digits, 2), two(digits, 0))
    :mmddyyyy => (four(digits, 4), two(digits, 0), two(digits, 2))
    :mmddyy => (two(digits, 4), two(digits, 0), two(digits, 2))
    :yyyyddd => (four(digits, 0), 0, 100 * one(digits, 4) + two(digits, 5))
    :yyddd => (two(digits, 0), 0, 100 * one(digits, 2) + two(digits, 3))
  }
}

// The number that stands under one letter, among the first `count` digits.
spec fn part(letters: [u8], letter: u8, digits: [u8], count: Int) -> Int {
  if count <= 0 { return 0 }
  before = part(letters, letter, digits, count - 1)
  if letters.get(count - 1) == letter { 10 * before + one(digits, count - 1) } else { before }
}

proof fn parts_of_date(pattern: DatePattern, digits: [u8]) {
  spec size = pattern.letters.size
  claim part(pattern.letters, 'Y', digits, size) == year_month_day(pattern, digits).0

  claim part(pattern.letters, 'M', digits, size) == year_month_day(pattern, digits).1

  claim part(pattern.letters, 'D', digits, size) == year_month_day(pattern, digits).2
}

spec fn one(digits: [u8], at: Int) -> Int { Int(digits.get(at) else 0) }
spec fn two(digits: [u8], at: Int) -> Int { 10 * one(digits, at) + one(digits, at + 1) }
spec fn four(digits: [u8], at: Int) -> Int { 100 * two(digits, at) + two(digits, at + 2) }

spec fn is_leap(year: Int) -> Bool {
  if year % 100 == 0 { year % 400 == 0 } else { year % 4 == 0 }
}

spec fn is_day_of_year(year: Int, day: Int) -> Bool {
  1 <= day <= 365 or (day == 366 and is_leap(year))
}

spec fn is_day_of_month(year: Int, month: Int, day: Int) -> Bool {
  1 <= month <= 12
    and 1 <= day <= 31
    and (day < 31 or month is not 4 | 6 | 9 | 11)
    and (month != 2 or day <= 28 or (day == 29 and is_leap(year)))
}
