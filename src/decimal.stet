// Packed and zoned decimal numbers. Here is -123 in each kind of storage:
//
//   packed             12 3D         two digits to a byte, and then the sign
//   zoned              F1 F2 D3      a digit to a byte, with the sign in the last one's zone
//   zoned_leading      D1 F2 F3
//   separate_trailing  F1 F2 F3 60   the sign is a character of its own
//   separate_leading   60 F1 F2 F3
//
// A number is handled as its digits, and never as an integer or a float, so none is too long.

// No dialect of COBOL allows more.
pub const max_digits = 38

pub type DigitCount = Int where 1 <= it <= max_digits
pub type Storage = packed | zoned | zoned_leading | separate_trailing | separate_leading

// A number that's marked positive is kept apart from one with no sign, since their bytes differ.
pub table Sign | nibble: u8 | symbol: Str {
  plus         | 0xC        | "+"
  minus        | 0xD        | "-"
  absent       | 0xF        | ""
}

const plus_character: u8 = 0x4E
const minus_character: u8 = 0x60

pub data Format { storage: Storage, digits: DigitCount, is_signed: Bool }

pub fn Format.size(self) -> Int {
  match @storage {
    :packed => @digits / 2 + 1
    :zoned | :zoned_leading => @digits
    :separate_trailing | :separate_leading => @digits + 1
  }
}

pub fn Format.allows(self, sign: Sign) -> Bool {
  if @storage is :separate_trailing | :separate_leading and sign is :absent { return false }
  @is_signed or sign is :absent
}

// COBOL's NUMERIC test.
pub fn Format.is_valid(self, bytes: [u8]) -> Bool {
  require bytes.size == @size()

  claim result == is_numeric(self, bytes)

  sign = @sign_of(bytes) else return false
  if not @allows(sign) { return false }
  last = bytes.size - 1
  match @storage {
    :packed => {
      // An even count of digits leaves a spare half byte in front.
      if @digits % 2 == 0 and bytes[0] > 0x09 { return false }
      spec spare = 1 - @digits % 2
      prove every at in 0..last {
        digit_at(self, bytes, 2 * at - spare) == bytes[at] / 16
          and digit_at(self, bytes, 2 * at + 1 - spare) == bytes[at] % 16
      }

      bytes[last] < 0xA0 and bytes[..last].all(byte => byte < 0xA0 and byte % 16 <= 9)
    }
    :zoned => bytes[last] % 16 <= 9 and are_digit_characters(bytes[..last])
    :zoned_leading => bytes[0] % 16 <= 9 and are_digit_characters(bytes[1..])
    :separate_trailing => are_digit_characters(bytes[..last])
    :separate_leading => are_digit_characters(bytes[1..])
  }
}

fn are_digit_characters(bytes: [u8]) -> Bool { bytes.all(byte => 0xF0 <= byte <= 0xF9) }

fn Format.sign_of(self, bytes: [u8]) -> Sign? {
  require bytes.size == @size()

  match @storage {
    :packed => sign_of_nibble(bytes[bytes.size - 1] % 16)
    :zoned => sign_of_nibble(bytes[bytes.size - 1] / 16)
    :zoned_leading => sign_of_nibble(bytes[0] / 16)
    :separate_trailing => sign_of_character(bytes[bytes.size - 1])
    :separate_leading => sign_of_character(bytes[0])
  }
}

table sign_of_nibble(nibble: u8) -> Sign? {
  0xC  => :plus
  0xD  => :minus
  0xF  => :absent
  else => none
}

fn sign_of_character(byte: u8) -> Sign? {
  if byte == plus_character { :plus } else if byte == minus_character { :minus } else { none }
}

// Fills `digits` with values from 0 to 9, and returns the sign. Returns none if the bytes are
// invalid.
pub fn Format.decode(self, bytes: [u8], edit digits: [u8]) -> Sign? {
  require bytes.size == @size(), digits.size == @digits

  claim (result is not none) == is_numeric(self, bytes)
  claim if result is some(sign) { says(self, bytes, sign, digits) }
  claim if result is not none { digits == digits_of(self, bytes) }

  if not @is_valid(bytes) { return none }
  if @storage is :packed {
    spare = 1 - @digits % 2
    for i in 0..@digits {
      byte = bytes[(i + spare) / 2]
      digits[i] = if (i + spare) % 2 == 0 { byte / 16 } else { byte % 16 }
    }
  } else {
    first = Int(@storage is :separate_leading)
    for i in 0..@digits { digits[i] = bytes[first + i] % 16 }
  }

  @sign_of(bytes)
}

pub fn Format.encode(self, sign: Sign, digits: [u8], edit bytes: [u8]) {
  require bytes.size == @size(), digits.size == @digits
  require @allows(sign), digits.all(digit => digit <= 9)

  claim is_numeric(self, bytes) and says(self, bytes, sign, digits)
  claim digits_of(self, bytes) == digits

  for at in 0..bytes.size { bytes[at] = @encoded_byte(sign, digits, at) }
}

fn Format.encoded_byte(self, sign: Sign, digits: [u8], at: Int) -> u8 {
  require digits.size == @digits, 0 <= at < @size()

  is_last = at == @size() - 1
  sign_character = if sign is :minus { minus_character } else { plus_character }
  match @storage {
    :packed => {
      high = 2 * at - (1 - @digits % 2)
      high_nibble = if high < 0 { 0 } else { digits[high] }
      high_nibble * 16 + (if is_last { sign.nibble } else { digits[high + 1] })
    }
    :zoned => (if is_last { sign.nibble * 16 } else { 0xF0 }) + digits[at]
    :zoned_leading => (if at == 0 { sign.nibble * 16 } else { 0xF0 }) + digits[at]
    :separate_trailing => if is_last { sign_character } else { 0xF0 + digits[at] }
    :separate_leading => if at == 0 { sign_character } else { 0xF0 + digits[at - 1] }
  }
}

// The rest defines the formats again for the proofs, one half byte at a time.

spec fn nibble(bytes: [u8], n: Int) -> Int {
  byte = Int(bytes.get(n / 2) else 0)
  if n % 2 == 0 { byte / 16 } else { byte % 16 }
}

spec fn digit_at(format: Format, bytes: [u8], i: Int) -> Int {
  match format.storage {
    :packed => nibble(bytes, 2 * bytes.size - 1 - format.digits + i)
    :zoned | :zoned_leading | :separate_trailing => nibble(bytes, 2 * i + 1)
    :separate_leading => nibble(bytes, 2 * i + 3)
  }
}

pub spec fn digits_of(format: Format, bytes: [u8]) -> [u8] {
  range_list(0, format.digits).map(i => u8(digit_at(format, bytes, i)))
}

pub spec fn has_sign(format: Format, bytes: [u8], sign: Sign) -> Bool {
  mark = match sign {
    :plus => 0xC
    :minus => 0xD
    :absent => 0xF
  }

  character = match sign {
    :plus => 0x4E
    :minus => 0x60
    :absent => -1
  }

  (format.is_signed or sign is :absent) and match format.storage {
    :packed => nibble(bytes, 2 * bytes.size - 1) == mark
    :zoned => nibble(bytes, 2 * bytes.size - 2) == mark
    :zoned_leading => nibble(bytes, 0) == mark
    :separate_trailing => Int(bytes.last() else 0) == character
    :separate_leading => Int(bytes.first() else 0) == character
  }
}

// The half bytes that hold neither a digit nor the sign are fixed.
spec fn has_right_padding(format: Format, bytes: [u8]) -> Bool {
  match format.storage {
    :packed => format.digits % 2 == 1 or nibble(bytes, 0) == 0
    :zoned | :separate_trailing => every i in 0..bytes.size - 1 { bytes[i] >= 0xF0 }
    :zoned_leading | :separate_leading => every i in 1..bytes.size { bytes[i] >= 0xF0 }
  }
}

pub spec fn is_numeric(format: Format, bytes: [u8]) -> Bool {
  (every i in 0..format.digits { digit_at(format, bytes, i) <= 9 })
    and (has_sign(format, bytes, :plus)
      or has_sign(format, bytes, :minus)
      or has_sign(format, bytes, :absent))
    and has_right_padding(format, bytes)
}

spec fn says(format: Format, bytes: [u8], sign: Sign, digits: [u8]) -> Bool {
  has_sign(format, bytes, sign)
    and every i in 0..digits.size { digits[i] == digit_at(format, bytes, i) }
}

// The digits and the sign decide every byte.
pub proof fn one_spelling(format: Format, sign: Sign, a: [u8], b: [u8]) {
  require a.size == format.size(), b.size == format.size()
  require is_numeric(format, a), has_sign(format, a, sign)
  require is_numeric(format, b), has_sign(format, b, sign)
  require digits_of(format, a) == digits_of(format, b)

  claim a == b

  prove every i in 0..format.digits {
    digit_at(format, a, i) == digits_of(format, a)[i]
      and digit_at(format, b, i) == digits_of(format, b)[i]
  }

  prove every at in 0..a.size { a[at] == b[at] } by {
    spec spare = 1 - format.digits % 2
    prove if format.storage is :packed and 2 * at >= spare {
      digit_at(format, a, 2 * at - spare) == digit_at(format, b, 2 * at - spare)
    }

    prove if format.storage is :packed and at < a.size - 1 {
      digit_at(format, a, 2 * at + 1 - spare) == digit_at(format, b, 2 * at + 1 - spare)
    }

    prove if 0 < at <= format.digits { digit_at(format, a, at - 1) == digit_at(format, b, at - 1) }
  }
}
