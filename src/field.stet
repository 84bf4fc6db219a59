// What one elementary field's bytes mean, and how its value is written in JSON.
//
// A value is a string, so that no reader of JSON rounds an amount. Text that was never filled in
// (LOW-VALUES) is null, and bytes that can't be read are {"hex": "…"}.

import codec
import json
import ./binary { Binary }
import ./decimal { Format, Sign, max_digits }
import ./ebcdic
import ./edited { Mask }
import ./numerals { DatePattern, Unfit }

pub type Kind =
  | text
  | decimal(format: Format, places: Int)
  | date(format: Format, pattern: DatePattern)
  | edited(Mask)  // a number as it's printed, which is exported as that text
  | binary(Binary)
  | opaque  // a float or a pointer
  | filler

pub spec fn has_bad_digit_or_sign(kind: Kind, bytes: [u8]) -> Bool {
  match kind {
    :decimal(format, _) | :date(format, _) => not decimal.is_numeric(format, bytes)
    :edited(mask) => not edited.is_edited_number(mask, bytes)
    :text | :binary(_) | :opaque | :filler => false
  }
}

// What NOTES.md calls a valid field.
pub spec fn holds_value(kind: Kind, bytes: [u8]) -> Bool {
  match kind {
    :text => (every byte in bytes { 0x40 <= byte <= 0xFE }) or every byte in bytes { byte == 0 }
    :decimal(format, _) => decimal.is_numeric(format, bytes)
    :date(format, pattern) => decimal.is_numeric(format, bytes)
      and not decimal.has_sign(format, bytes, :minus)
      and numerals.is_in_calendar(pattern, decimal.digits_of(format, bytes))
    :edited(mask) => edited.is_edited_number(mask, bytes)
    :binary(_) | :opaque | :filler => true
  }
}

pub fn Kind.is_valid(self, bytes: [u8]) -> Bool {
  claim result == holds_value(self, bytes)
  claim if result { not has_bad_digit_or_sign(self, bytes) }
  claim if self is :decimal(_, _) { result or has_bad_digit_or_sign(self, bytes) }

  match self {
    :text => ebcdic.is_text(bytes) or is_low_values(bytes)
    :decimal(format, _) => format.is_valid(bytes)
    :date(format, pattern) => {
      var digits = [u8(0); max_digits]
      sign = format.decode(bytes, edit digits[..format.digits]) else return false
      pattern.is_date(sign, digits[..format.digits])
    }
    :edited(mask) => mask.is_valid(bytes)
    :binary(_) | :opaque | :filler => true
  }
}

fn is_low_values(bytes: [u8]) -> Bool { bytes.all(byte => byte == 0) }

// Appends the field's value, and returns whether it's valid.
pub fn Kind.add_json(self, edit out: Text, bytes: [u8]) -> Bool {
  claim result == holds_value(self, bytes)

  var digits = [u8(0); max_digits]
  match self {
    :text | :filler if ebcdic.is_text(bytes) => add_text(edit out, bytes)
    :text | :filler if is_low_values(bytes) => out.add("null")
    :decimal(format, places)
        if format.decode(bytes, edit digits[..format.digits]) is some(sign) => {
      out.push('"')
      numerals.add_amount(edit out, sign, digits[..format.digits], places)
      out.push('"')
    }
    :date(format, pattern)
        if format.decode(bytes, edit digits[..format.digits]) is some(sign)
          and pattern.is_date(sign, digits[..format.digits]) => {
      out.push('"')
      pattern.add_date(edit out, sign, digits[..format.digits])
      out.push('"')
    }
    :edited(mask) if mask.is_valid(bytes) => add_text(edit out, bytes)
    :binary(format) => {
      out.push('"')
      format.add_amount(edit out, bytes)
      out.push('"')
    }
    else => {
      out.add(`{"hex":"`)
      codec.add_hex(edit out, bytes)
      out.add(`"}`)
      return self is :opaque | :filler
    }
  }

  true
}

fn add_text(edit out: Text, bytes: [u8]) {
  out.push('"')
  for byte in ebcdic.without_padding(bytes) {
    char = ebcdic.to_char(byte)
    if char is '"' | '\\' { out.push('\\') }
    out.push_char(char)
  }

  out.push('"')
}

// The reverse of `add_json`. It also takes an amount as a JSON number, exactly as it's written.
pub fn Kind.encode(self, value: json.Node, edit bytes: [u8]) {
  match value.value() {
    :text(text) => @encode_text(text, edit bytes)
    :number(text) if self is :decimal(_, _) | :binary(_) => @encode_text(text, edit bytes)
    :null if self is :text | :edited(_) | :filler => bytes.fill(0)
    :object(members) if members.count() == 1 => encode_hex(value.at("hex"), edit bytes)
    else => fail Unfit.wrong_type
  }
}

pub fn encode_hex(value: json.Node, edit bytes: [u8]) {
  hex = value.as_text() else fail Unfit.wrong_type
  given = codec.from_hex(hex) else fail Unfit.bad_hex
  if given.size != bytes.size { fail Unfit.bad_hex }
  bytes.copy_from(given)
}

fn Kind.encode_text(self, text: Str, edit bytes: [u8]) {
  var digits = [u8(0); max_digits]
  match self {
    :text | :edited(_) | :filler => {
      encoded = ebcdic.encode(text) else fail Unfit.not_ebcdic
      if encoded.size > bytes.size { fail Unfit.too_long }
      bytes[..encoded.size].copy_from(encoded)
      bytes[encoded.size..].fill(ebcdic.space)
    }
    :decimal(format, places) => {
      sign = numerals.parse_amount(text, places, edit digits[..format.digits])
      encode_decimal(format, sign, digits[..format.digits], edit bytes)
    }
    :date(format, pattern) => {
      sign = pattern.parse_date(text, edit digits[..format.digits])
      encode_decimal(format, sign, digits[..format.digits], edit bytes)
    }
    :binary(format) => format.encode(text, edit bytes)
    :opaque => fail Unfit.wrong_type
  }
}

fn encode_decimal(format: Format, sign: Sign, digits: [u8], edit bytes: [u8]) {
  if not format.allows(sign) { fail Unfit.wrong_sign }
  format.encode(sign, digits, edit bytes)
}
