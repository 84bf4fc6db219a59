// Big-endian integers, written as amounts.

import ./decimal { Sign }
import ./numerals { fits_columns, is_amount, written_digit, written_sign }
import ./unfit { Unfit }

// Every bit pattern is valid, even one that has more digits than declared.
pub data Binary { digits: BinaryDigits, places: Int, is_signed: Bool } where 0 <= places <= digits
pub type BinaryDigits = Int where 1 <= it <= 18

// The number of digits in the largest 64-bit value.
const widest = 20

pub fn Binary.size(self) -> Int {
  if @digits <= 4 { 2 } else if @digits <= 9 { 4 } else { 8 }
}

pub fn Binary.add_amount(self, edit out: Text, bytes: [u8]) {
  require bytes.size == @size()

  claim (old out).bytes.is_prefix_of(out.bytes) and out.size <= old out.size + widest + 3
  claim says_integer(self, out.bytes[old out.size..], stored_integer(self, bytes))

  (sign, whole) = @sign_and_magnitude(bytes)
  var magnitude = whole, digits = [u8(0); widest], first = widest
  while magnitude > 0 or first > widest - @digits {
    invariant 0 <= first <= widest and magnitude == shifted(whole, widest - first)

    // The digits from `first` on are the number's last ones.
    invariant every i in first..widest { digits[i] == shifted(whole, widest - 1 - i) % 10 }

    first -= 1
    digits[first] = u8(magnitude % 10)
    magnitude /= 10
  }

  proof digits_make_integer(sign, digits[first..], @places, whole)
  numerals.add_amount(edit out, sign, digits[first..], @places)
}

fn Binary.sign_and_magnitude(self, bytes: [u8]) -> (Sign, u64) {
  require bytes.size == @size()

  spec stored = stored_integer(self, bytes)
  claim result.0 == if stored < 0 { :minus } else if @is_signed { :plus } else { :absent }
  claim result.1 == stored.abs()

  is_negative = @is_signed and bytes[0] >= 0x80
  var word = if is_negative { ~u64(0) } else { u64(0) }
  for byte in bytes { word = (word <<% 8) | u64(byte) }
  if is_negative {
    (:minus, u64(0) -% word)
  } else if @is_signed {
    (:plus, word)
  } else {
    (:absent, word)
  }
}

pub fn Binary.encode(self, text: [u8], edit bytes: [u8]) {
  require bytes.size == @size()

  claim if succeeds { says_integer(self, text, stored_integer(self, bytes)) }
  claim succeeds
    == (says_integer(self, text, written_integer(text, @places))
      and can_store(self, written_integer(text, @places)))

  var digits = [u8(0); widest]
  sign = numerals.parse_amount(text, @places, edit digits)
  if not @is_signed and sign is not :absent { fail Unfit.wrong_sign }

  var value = i128(0)
  for i, digit in digits {
    invariant value == leading_columns(text, @places, i)

    value = value * 10 + i128(digit)
  }

  if sign is :minus { value = -value }
  @store(value, edit bytes)
}

fn Binary.store(self, value: i128, edit bytes: [u8]) {
  require bytes.size == @size()

  claim succeeds == can_store(self, value)
  claim if succeeds { stored_integer(self, bytes) == value }

  limit = i128(1) << (8 * bytes.size - Int(@is_signed))
  if not ((if @is_signed { -limit } else { 0 }) <= value < limit) { fail Unfit.too_large }

  word = u64.wrap(value).be_bytes()
  bytes.copy_from(word[8 - bytes.size..])
}

// The rest defines binary amounts again, for the proofs. Each counts in units of its last place.

spec fn patterns(format: Binary) -> Int {
  if format.digits <= 4 { 1 << 16 } else if format.digits <= 9 { 1 << 32 } else { 1 << 64 }
}

pub spec fn stored_integer(format: Binary, bytes: [u8]) -> Int {
  unsigned = big_endian(bytes)
  if format.is_signed and 2 * unsigned >= patterns(format) {
    unsigned - patterns(format)
  } else {
    unsigned
  }
}

pub spec fn can_store(format: Binary, n: Int) -> Bool {
  if format.is_signed {
    -patterns(format) <= 2 * n < patterns(format)
  } else {
    0 <= n < patterns(format)
  }
}

// The text is exactly this number, and has a sign only if the field can.
pub spec fn says_integer(format: Binary, text: [u8], n: Int) -> Bool {
  is_amount(text)
    and fits_columns(text, widest - format.places, format.places)
    and (format.is_signed or written_sign(text) is :absent)
    and written_integer(text, format.places) == n
}

pub spec fn written_integer(text: [u8], places: Int) -> Int {
  magnitude = leading_columns(text, places, widest)
  if written_sign(text) is :minus { -magnitude } else { magnitude }
}

// The number that's in the first `count` of the 20 columns that end at the last place.
spec fn leading_columns(text: [u8], places: Int, count: Int) -> Int {
  if count <= 0 { return 0 }
  10 * leading_columns(text, places, count - 1) + written_digit(text, places - widest + count - 1)
}

// The number without its last `count` digits.
spec fn shifted(n: Int, count: Int) -> Int {
  claim if n >= 0 { result >= 0 }

  if count <= 0 { n } else { shifted(n, count - 1) / 10 }
}

proof fn digits_make_integer(sign: Sign, digits: [u8], places: Int, n: Int) {
  require 0 <= places <= digits.size <= widest, n >= 0, shifted(n, digits.size) == 0
  require every i in 0..digits.size { digits[i] == shifted(n, digits.size - 1 - i) % 10 }

  spec text = numerals.amount_text(sign, digits, places)
  claim is_amount(text)
    and written_sign(text) == sign
    and fits_columns(text, widest - places, places)
  claim leading_columns(text, places, widest) == n

  numerals.amount_keeps_its_digits(sign, digits, places)
  prove every count in digits.size..=widest { shifted(n, count) == 0 }
  columns_make_integer(text, places, n, widest)
}

proof fn columns_make_integer(text: [u8], places: Int, n: Int, count: Int) {
  require 0 <= count <= widest, n >= 0, shifted(n, widest) == 0
  require every k in 0..widest { written_digit(text, places - 1 - k) == shifted(n, k) % 10 }

  claim leading_columns(text, places, count) == shifted(n, widest - count)

  if count > 0 { columns_make_integer(text, places, n, count - 1) }
}
