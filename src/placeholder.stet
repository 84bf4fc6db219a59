// A *placeholder* is what a date's field may hold to say that there's no date. A copybook lists
// them after `NULL WHEN`, and an export shows one as `null`.

import ./decimal { Format, Sign, max_digits }
import ./ebcdic

pub table Placeholder | word: Str {
  spaces              | "SPACES"
  low_values          | "LOW-VALUES"
  high_values         | "HIGH-VALUES"
  zeros               | "ZEROS"
  nines               | "NINES"
}

pub fn named(word: Str) -> Placeholder? { Placeholder.all.first_where(each => each.word == word) }

pub fn Placeholder.fills(self, format: Format, bytes: [u8]) -> Bool {
  require bytes.size == format.size()

  claim result == holds(self, format, bytes)

  match self {
    :spaces => bytes.all(byte => byte == ebcdic.space)
    :low_values => bytes.all(byte => byte == 0x00)
    :high_values => bytes.all(byte => byte == 0xFF)
    :zeros => has_only_digit(format, bytes, 0)
    :nines => has_only_digit(format, bytes, 9)
  }
}

// No date is negative, so neither is a placeholder.
fn has_only_digit(format: Format, bytes: [u8], digit: u8) -> Bool {
  claim result == is_all_digit(format, bytes, digit)

  var digits = [u8(0); max_digits]
  sign = format.decode(bytes, edit digits[..format.digits]) else return false
  sign is not :minus and digits[..format.digits].all(each => each == digit)
}

// The bytes that are written for the placeholder. A signed field gets a plus, as from a MOVE.
pub fn Placeholder.bytes(self, format: Format) -> List<u8> {
  claim result.size == format.size() and holds(self, format, result)

  match self {
    :spaces => List.filled(format.size(), ebcdic.space)
    :low_values => List.filled(format.size(), u8(0x00))
    :high_values => List.filled(format.size(), u8(0xFF))
    :zeros => repeated_digit(format, 0)
    :nines => repeated_digit(format, 9)
  }
}

fn repeated_digit(format: Format, digit: u8) -> List<u8> {
  claim result.size == format.size() and is_all_digit(format, result, digit)

  sign: Sign = if format.is_signed { :plus } else { :absent }
  var bytes = List.filled(format.size(), u8(0))
  format.encode(sign, List.filled(format.digits, digit), edit bytes)
  bytes
}

// The rest defines the placeholders again, for the proofs.

pub spec fn holds(placeholder: Placeholder, format: Format, bytes: [u8]) -> Bool {
  match placeholder {
    :spaces => every byte in bytes { byte == 0x40 }
    :low_values => every byte in bytes { byte == 0x00 }
    :high_values => every byte in bytes { byte == 0xFF }
    :zeros => is_all_digit(format, bytes, 0)
    :nines => is_all_digit(format, bytes, 9)
  }
}

spec fn is_all_digit(format: Format, bytes: [u8], digit: u8) -> Bool {
  decimal.is_numeric(format, bytes)
    and not decimal.has_sign(format, bytes, :minus)
    and every each in decimal.digits_of(format, bytes) { each == digit }
}
