// Numbers that are stored as they're printed, under a picture such as $$,$$9.99CR.
//
// A point and a comma are treated alike, since only the program that included the copybook says
// which of them is the decimal point.

import ./ebcdic { space }

const asterisk: u8 = 0x5C
const period: u8 = 0x4B
const comma: u8 = 0x6B

// `symbols` has one symbol for each byte. DB is kept as `Db`, apart from the B that's a space.
//
// From `lead_start` to `lead_end`, leading zeros are replaced by `fill`. If `is_floating`, the
// first of those symbols is a sign or a dollar that's shown just before the number, and its repeats
// are kept as Z.
pub type Mask {
  pub readonly symbols: List<u8>,
  lead_start: Size,
  lead_end: Size,
  is_floating: Bool,
  fill: u8,
  pub readonly can_hide_zero: Bool,
}
  claim @lead_start <= @lead_end <= @symbols.size
  claim every i in @lead_start..@lead_end { @symbols[i] != '9' }
  claim @fill == space or @fill == asterisk
  claim if @is_floating {
    @lead_start < @lead_end and @symbols[@lead_start] is '+' | '-' | '$'
  }

// `picture` has its counts written out, and no V.
pub fn Mask.of(picture: [u8], is_blank_when_zero: Bool) -> Mask {
  claim result.symbols.size == picture.size
  claim every i in 0..picture.size { (result.symbols[i] == '9') == (picture[i] == '9') }
  claim result.can_hide_zero == (is_blank_when_zero or not picture.has('9'))

  (lead_start, lead_end) = find_lead(picture)
  is_floating = lead_start < lead_end and picture[lead_start] is '+' | '-' | '$'
  symbols = List.filled_by(picture.size, i => {
    if is_floating and lead_start < i < lead_end and picture[i] == picture[lead_start] {
      'Z'
    } else if picture[i] == 'B' and i > 0 and picture[i - 1] == 'D' {
      'b'
    } else {
      picture[i]
    }
  })

  Mask {
    symbols,
    lead_start,
    lead_end,
    is_floating,
    fill: if picture.has('*') { asterisk } else { space },
    can_hide_zero: is_blank_when_zero or not picture.has('9'),
  }
}

// Finds the first run of Z or *, or of a repeated sign or dollar, with the insertions in and after
// it.
fn find_lead(picture: [u8]) -> (Size, Size) {
  claim result.0 <= result.1 <= picture.size
  claim every i in result.0..result.1 { picture[i] != '9' }

  for start, symbol in picture {
    if symbol == '9' { break }
    if symbol is not 'Z' | '*' | '+' | '-' | '$' { continue }
    var end = start + 1
    while end < picture.size and (picture[end] == symbol or is_insertion(picture[end])) { end += 1 }
    if symbol is 'Z' | '*' or picture[start + 1..end].has(symbol) { return (start, end) }
  }

  (0, 0)
}

fn is_insertion(symbol: u8) -> Bool { symbol is 'B' | '0' | '/' | ',' | '.' }

// What a symbol shows where it isn't replaced by the fill.
table can_show(symbol: u8, byte: u8) -> Bool {
  '9' or 'Z' or '*' | 0xF0..=0xF9  => true
  '+'               | 0x4E or 0x60 => true
  '-'               | 0x40 or 0x60 => true
  '$'               | 0x5B         => true
  'B'               | 0x40         => true
  '0'               | 0xF0         => true
  '/'               | 0x61         => true
  ','               | 0x6B         => true
  '.'               | 0x4B         => true
  'C'               | 0x40 or 0xC3 => true
  'R'               | 0x40 or 0xD9 => true
  'D'               | 0x40 or 0xC4 => true
  'b'               | 0x40 or 0xC2 => true
  _                 | _            => false
}

// Whether the bytes are a number in this picture. Leading zeros needn't have been replaced.
pub fn Mask.is_valid(self, bytes: [u8]) -> Bool {
  require bytes.size == @symbols.size

  claim result == is_edited_number(self, bytes)

  // A 9 holds a digit, unless the field may be left without any and is.
  claim if result {
    (every i in 0..bytes.size { @symbols[i] != '9' or 0xF0 <= bytes[i] <= 0xF9 })
      or (@can_hide_zero
        and every i in 0..bytes.size { @symbols[i] != '9' or bytes[i] is 0x40 | 0x5C })
  }

  // A field with no digit at all is blank, or is filled with asterisks.
  claim if result {
    (any byte in bytes { byte is 0xF0..=0xF9 })
      or (every byte in bytes { byte == 0x40 })
      or (@can_hide_zero and @fill == 0x5C)
  }

  // Apart from the picture's own CR or DB, each byte is a digit, a space or one of . + $ * - / ,
  claim if result {
    every i in 0..bytes.size {
      (@symbols[i], bytes[i]) is ('C', 0xC3) | ('R', 0xD9) | ('D', 0xC4) | ('b', 0xC2)
        or bytes[i] is 0xF0..=0xF9 | 0x40 | 0x4B | 0x4E | 0x5B | 0x5C | 0x60 | 0x61 | 0x6B
    }
  }

  if @shows_hidden_zero(bytes) { return true }
  if not bytes.any(byte => byte is 0xF0..=0xF9) { return false }
  for first in @lead_start..=@lead_end {
    // The number can only begin here if all that's before it is the fill.
    invariant every i in @lead_start..first { bytes[i] == @fill }

    if @shows_number_from(first, bytes) { return true }
    if first == @lead_end or bytes[first] != @fill { return false }
  }

  false
}

// Asterisks leave at least the decimal point in place.
fn Mask.shows_hidden_zero(self, bytes: [u8]) -> Bool {
  if not @can_hide_zero { return false }
  for i, byte in bytes {
    is_kept = @fill == asterisk and byte < 0xF0 and can_show(@symbols[i], byte)
    if byte != @fill and not is_kept { return false }
  }

  true
}

fn Mask.shows_number_from(self, first: Int, bytes: [u8]) -> Bool {
  require bytes.size == @symbols.size, @lead_start <= first <= @lead_end
  proved require every i in @lead_start..first { bytes[i] == @fill }

  claim result == is_number_from(self, first, bytes)

  if @is_floating and first == @lead_end { return false }
  for i, byte in bytes {
    if @lead_start <= i < first { continue }
    symbol = @symbols[if @is_floating and i == first { @lead_start } else { i }]
    if not can_show(symbol, byte) { return false }
    if symbol is 'R' | 'b' and i > 0 and (byte == space) != (bytes[i - 1] == space) { return false }
  }

  true
}

// Puts in the point that a V implies before the last `places` bytes. A blank field stays blank, and
// a picture that has periods of its own gets a comma.
pub fn Mask.with_point(self, bytes: [u8], places: Int) -> List<u8> {
  require 0 <= places <= bytes.size

  claim result.size == bytes.size + Int(places > 0) and without_point(result, places) == bytes
  claim if places > 0 and bytes.any(byte => byte != 0x40) {
    result[result.size - 1 - places] is 0x4B | 0x6B
  }

  claim if ebcdic.is_text(bytes) { ebcdic.is_text(result) }

  var shown = copy bytes
  if places > 0 {
    is_blank = bytes.all(byte => byte == space)
    point = if is_blank { space } else if @symbols.has('.') { comma } else { period }
    shown.insert(bytes.size - places, point)
  }

  shown
}

pub fn without_point(shown: [u8], places: Int) -> List<u8> {
  require places == 0 or 0 < places < shown.size

  if places == 0 { return copy shown }
  shown[..shown.size - places - 1] + shown[shown.size - places..]
}

pub spec fn is_edited_number(mask: Mask, bytes: [u8]) -> Bool {
  bytes.size == mask.symbols.size
    and (is_hidden_zero(mask, bytes)
      or ((any byte in bytes { 0xF0 <= byte <= 0xF9 })
        and any first in mask.lead_start..=mask.lead_end { is_number_from(mask, first, bytes) }))
}

spec fn is_hidden_zero(mask: Mask, bytes: [u8]) -> Bool {
  require bytes.size == mask.symbols.size

  mask.can_hide_zero and every i in 0..bytes.size {
    bytes[i] == mask.fill
      or (mask.fill == 0x5C and bytes[i] < 0xF0 and can_show(mask.symbols[i], bytes[i]))
  }
}

spec fn is_number_from(mask: Mask, first: Int, bytes: [u8]) -> Bool {
  require bytes.size == mask.symbols.size

  (first < mask.lead_end or not mask.is_floating) and every i in 0..bytes.size {
    if mask.lead_start <= i < first {
      bytes[i] == mask.fill
    } else if i == first and mask.is_floating {
      can_show(mask.symbols[mask.lead_start], bytes[i])
    } else {
      can_show(mask.symbols[i], bytes[i])
        and if mask.symbols[i] is 'R' | 'b' and i > 0 {
          (bytes[i] == 0x40) == (bytes[i - 1] == 0x40)
        }
    }
  }
}
