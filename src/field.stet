// What one elementary field's bytes mean, and how its value is written in JSON.
//
// A value is a string, so that no reader of JSON rounds an amount. Text that was never filled in
// (LOW-VALUES) is null, as is a date that holds one of its placeholders. Bytes that can't be read
// are {"hex": "…"}.

part proofs/field

import codec
import json
import ./binary { Binary }
import ./decimal { Format, Sign, max_digits }
import ./ebcdic
import ./edited { Mask }
import ./numerals { DatePattern }
import ./picture
import ./placeholder { Placeholder }
import ./unfit { Unfit }

pub type Kind =
  | text
  | decimal(format: Format, places: Int)
  | date(format: Format, pattern: DatePattern, placeholders: List<Placeholder>)
  | edited(mask: Mask, places: Int)  // a number as it's printed, which is exported as that text
  | binary(Binary)
  | opaque  // a float or a pointer
  | filler

pub spec fn has_bad_digit_or_sign(kind: Kind, bytes: [u8]) -> Bool {
  match kind {
    :decimal(format, _) => not decimal.is_numeric(format, bytes)
    :date(format, _, _) =>
      not decimal.is_numeric(format, bytes) and not holds_placeholder(kind, bytes)
    :edited(mask, _) => not edited.is_edited_number(mask, bytes)
    :text | :binary(_) | :opaque | :filler => false
  }
}

// Whether a field of this kind can have this many bytes.
pub spec fn has_size(kind: Kind, size: Int) -> Bool {
  match kind {
    :decimal(format, places) => size == format.size() and 0 <= places <= format.digits
    :date(format, pattern, _) => size == format.size() and format.digits == pattern.letters.size
    :edited(mask, places) => size == mask.symbols.size and 0 <= places <= size
    :binary(format) => size == format.size()
    :text | :opaque | :filler => true
  }
}

// What NOTES.md calls a valid field.
pub spec fn holds_value(kind: Kind, bytes: [u8]) -> Bool {
  match kind {
    :text => (every byte in bytes { 0x40 <= byte <= 0xFE }) or every byte in bytes { byte == 0 }
    :decimal(format, _) => decimal.is_numeric(format, bytes)
    :date(format, pattern, _) =>
      holds_date(format, pattern, bytes) or holds_placeholder(kind, bytes)
    :edited(mask, _) => edited.is_edited_number(mask, bytes)
    :binary(_) | :opaque | :filler => true
  }
}

spec fn holds_date(format: Format, pattern: DatePattern, bytes: [u8]) -> Bool {
  decimal.is_numeric(format, bytes)
    and not decimal.has_sign(format, bytes, :minus)
    and numerals.is_in_calendar(pattern, decimal.digits_of(format, bytes))
}

// The whole field is a placeholder that its own clause lists.
spec fn holds_placeholder(kind: Kind, bytes: [u8]) -> Bool {
  kind is :date(format, _, placeholders)
    and any each in placeholders { placeholder.holds(each, format, bytes) }
}

pub fn Kind.is_valid(self, bytes: [u8]) -> Bool {
  claim result == holds_value(self, bytes)
  claim if result { not has_bad_digit_or_sign(self, bytes) }
  claim if self is :decimal(_, _) { result or has_bad_digit_or_sign(self, bytes) }

  match self {
    :text => ebcdic.is_text(bytes) or is_low_values(bytes)
    :decimal(format, _) => format.is_valid(bytes)
    :date(format, pattern, _) => is_date(format, pattern, bytes) or @is_placeholder(bytes)
    :edited(mask, _) => mask.is_valid(bytes)
    :binary(_) | :opaque | :filler => true
  }
}

fn is_low_values(bytes: [u8]) -> Bool { bytes.all(byte => byte == 0) }

fn is_date(format: Format, pattern: DatePattern, bytes: [u8]) -> Bool {
  claim result == holds_date(format, pattern, bytes)

  var digits = [u8(0); max_digits]
  sign = format.decode(bytes, edit digits[..format.digits]) else return false
  pattern.is_date(sign, digits[..format.digits])
}

pub fn Kind.lists_placeholders(self) -> Bool { self is :date(_, _, [_, ..]) }

pub fn Kind.is_placeholder(self, bytes: [u8]) -> Bool {
  claim result == holds_placeholder(self, bytes)

  self is :date(format, _, placeholders) and placeholders.any(each => each.fills(format, bytes))
}

// Whether the value is null, but null alone would be encoded as other bytes. The field's hex is
// then exported too, as a note.
pub fn Kind.needs_note(self, bytes: [u8]) -> Bool {
  self is :date(format, _, [first, ..]) and @is_placeholder(bytes) and bytes != first.bytes(format)
}

// Appends the field's value, and returns whether it's valid.
pub fn Kind.add_json(self, edit out: Text, bytes: [u8]) -> Bool {
  claim result == holds_value(self, bytes)
  claim (old out).bytes.is_prefix_of(out.bytes)
  claim is_written(self, bytes, out.bytes[old out.size..])
  claim out.size <= old out.size + 5 * bytes.size + 50

  // A date is null exactly when it holds a placeholder that it lists.
  claim if self is :date(_, _, _) {
    (out.bytes[old out.size..] == "null".bytes) == holds_placeholder(self, bytes)
  }

  var digits = [u8(0); max_digits]
  match self {
    :text | :filler if ebcdic.is_text(bytes) => add_text(edit out, bytes)
    :text | :filler if is_low_values(bytes) => out.add("null")
    :decimal(format, places)
        if format.decode(bytes, edit digits[..format.digits]) is some(sign) => {
      out.push('"')
      numerals.add_amount(edit out, sign, digits[..format.digits], places)
      out.push('"')
      proof numerals.amount_keeps_its_digits(sign, digits[..format.digits], places)
      proof plain_value(
        self,
        bytes,
        (old out).bytes,
        numerals.amount_text(sign, digits[..format.digits], places),
        out.bytes,
      )
    }
    :date(_, _, _) if @is_placeholder(bytes) => out.add("null")
    :date(format, pattern, _)
        if format.decode(bytes, edit digits[..format.digits]) is some(sign)
          and pattern.is_date(sign, digits[..format.digits]) => {
      out.push('"')
      pattern.add_date(edit out, sign, digits[..format.digits])
      out.push('"')
      proof date_value(self, format, pattern, bytes, sign, (old out).bytes, out.bytes)
    }
    :edited(mask, places) if mask.is_valid(bytes) =>
      add_text(edit out, mask.with_point(bytes, places))
    :binary(format) => {
      out.push('"')
      format.add_amount(edit out, bytes)
      spec text = out.bytes[old out.size + 1..]
      out.push('"')
      proof plain_value(self, bytes, (old out).bytes, text, out.bytes)
    }
    else => {
      add_hex(edit out, bytes)
      return self is :opaque | :filler
    }
  }

  true
}

pub fn add_hex(edit out: Text, bytes: [u8]) {
  claim out.bytes == (old out).bytes + hex_object(bytes)

  out.add(`{"hex":"`)
  codec.add_hex(edit out, bytes)
  out.add(`"}`)
}

fn add_text(edit out: Text, bytes: [u8]) {
  proved require every byte in bytes { ebcdic.is_printable(byte) }

  claim (old out).bytes.is_prefix_of(out.bytes)
  claim string_in(out.bytes[old out.size..]) is some(text) and is_padded_text(bytes, text)
  claim out.size <= old out.size + 5 * bytes.size + 2

  out.push('"')
  shown = ebcdic.without_padding(bytes)
  for i, byte in shown {
    invariant out.bytes == (old out).bytes + ['"'] + escaped(ebcdic.utf8_text(shown[..i]))
    invariant out.size <= old out.size + 1 + 5 * i

    proof next_character(shown[..i + 1])
    char = ebcdic.to_char(byte)
    if char is '"' | '\\' { out.push('\\') }
    out.push_char(char)
  }

  out.push('"')
  proof text_is_printable(shown)
  proof printable_is_quoted(ebcdic.utf8_text(shown))
  prove out.bytes[old out.size..] == json.quoted(ebcdic.utf8_text(shown))
}

// The reverse of `add_json`. It also takes an amount as a JSON number, exactly as it's written.
pub fn Kind.encode(self, value: json.Node, edit bytes: [u8]) {
  // Only hex can put invalid bytes in a field.
  claim if succeeds and value.value() is not :object(_) { holds_value(self, bytes) }

  // A date takes null exactly when it lists a placeholder, and then holds the first.
  claim if value.value() is :null and self is :date(format, _, placeholders) {
    if placeholders.is_empty() {
      fails
    } else {
      succeeds and placeholder.holds(placeholders[0], format, bytes)
    }
  }

  match value.value() {
    :text(text) => @encode_text(text, edit bytes)
    :number(text) if self is :decimal(_, _) | :binary(_) => @encode_text(text, edit bytes)
    :null if self is :text | :filler => bytes.fill(0)
    :null if self is :date(format, _, [first, ..]) => bytes.copy_from(first.bytes(format))
    :object(members) if members.count() == 1 => encode_hex(value.at("hex"), edit bytes)
    else => fail Unfit.wrong_type
  }
}

// Follows `encode`, for a field that has a note. That only says which placeholder a null stands
// for, so it never replaces a date that someone has filled in since.
pub fn Kind.encode_note(self, value: json.Node, note: json.Node, edit bytes: [u8]) {
  claim bytes == old bytes or (value.value() is :null and holds_placeholder(self, bytes))

  if note.value() is :null { return }
  var noted = List.filled(bytes.size, u8(0))
  @encode(note, edit noted)
  if not @is_placeholder(noted) { fail Unfit.not_listed }
  if value.value() is :null { bytes.copy_from(noted) }
}

pub fn encode_hex(value: json.Node, edit bytes: [u8]) {
  hex = value.as_text() else fail Unfit.wrong_type
  given = codec.from_hex(hex) else fail Unfit.bad_hex
  if given.size != bytes.size { fail Unfit.bad_hex }
  bytes.copy_from(given)
}

fn Kind.encode_text(self, text: Str, edit bytes: [u8]) {
  // Nothing is rounded or cut, and a text is refused only if no bytes say it.
  claim if succeeds { says(self, bytes, text) }
  claim every meant: [u8] {
    if meant.size == bytes.size and says(self, meant, text) { succeeds }
  }

  var digits = [u8(0); max_digits]
  match self {
    :text | :filler => encode_padded(text, edit bytes)
    :edited(mask, places) => encode_edited(mask, places, text, edit bytes)
    :decimal(format, places) => {
      sign = numerals.parse_amount(text, places, edit digits[..format.digits])
      encode_decimal(format, sign, digits[..format.digits], edit bytes)
    }
    :date(format, pattern, _) => {
      sign = pattern.parse_date(text, edit digits[..format.digits])
      encode_decimal(format, sign, digits[..format.digits], edit bytes)
    }
    :binary(format) => format.encode(text, edit bytes)
    :opaque => fail Unfit.wrong_type
  }
}

fn encode_padded(text: Str, edit bytes: [u8]) {
  claim if succeeds { is_padded_text(bytes, text) }
  claim every meant: [u8] {
    if meant.size == bytes.size and is_padded_text(meant, text) { succeeds and bytes == meant }
  }

  encoded = ebcdic.encode(text) else fail Unfit.not_ebcdic
  if encoded.size > bytes.size { fail Unfit.too_long }
  bytes[..encoded.size].copy_from(encoded)
  bytes[encoded.size..].fill(ebcdic.space)
}

fn encode_edited(mask: Mask, places: Int, text: Str, edit bytes: [u8]) {
  require 0 <= places <= bytes.size

  claim if succeeds { says(:edited(mask, places), bytes, text) }
  claim every meant: [u8] {
    if meant.size == bytes.size and says(:edited(mask, places), meant, text) { succeeds }
  }

  var shown = List.filled(bytes.size + Int(places > 0), u8(0))
  encode_padded(text, edit shown)
  bytes.copy_from(edited.without_point(shown, places))
  if not mask.is_valid(bytes) or mask.with_point(bytes, places) != shown { fail Unfit.not_edited }
}

fn encode_decimal(format: Format, sign: Sign, digits: [u8], edit bytes: [u8]) {
  if not format.allows(sign) { fail Unfit.wrong_sign }
  format.encode(sign, digits, edit bytes)
}

// Whatever a field's bytes are, writing them and any note, parsing that JSON and encoding it gives
// them back. Only tests call this, and it's here for its claim.
pub fn round_trip_restores(kind: Kind, bytes: [u8]) -> Bool {
  require bytes.size <= picture.max_size

  claim succeeds and result

  var value = "", restored = List.filled(bytes.size, u8(0))
  _ = kind.add_json(edit value, bytes)
  proof hex_object_reads_back(bytes)
  proof json.quote_round_trip([], string_in(value) else [], [])
  doc = json.parse(value)
  spec root = doc.root()
  prove root.is_parsed() and root.document_text() == value.bytes and root.offset() == 0

  proof codec.hex_digits_match_bytes(bytes)
  kind.encode(doc.root(), edit restored)
  if kind.needs_note(bytes) { restore_from_note(kind, bytes, doc.root(), edit restored) }
  proof one_meaning(kind, bytes, restored, string_in(value) else [])
  restored == bytes
}

fn restore_from_note(kind: Kind, bytes: [u8], value: json.Node, edit restored: [u8]) {
  require bytes.size <= picture.max_size, restored.size == bytes.size
  proved require holds_placeholder(kind, bytes), value.value() is :null

  claim succeeds and restored == bytes

  var note = ""
  add_hex(edit note, bytes)
  proof hex_object_reads_back(bytes)
  doc = json.parse(note)
  spec root = doc.root()
  prove root.is_parsed() and root.document_text() == note.bytes and root.offset() == 0

  proof codec.hex_digits_match_bytes(bytes)
  kind.encode_note(value, doc.root(), edit restored)
}

// The rest says what a value means, for the proofs.

// No clause can hide a day of the calendar. The only date that's ever null is the one of all zeros.
pub proof fn real_date_is_never_null(kind: Kind, bytes: [u8]) {
  require has_size(kind, bytes.size)

  claim if kind is :date(format, pattern, _)
      and holds_date(format, pattern, bytes)
      and holds_placeholder(kind, bytes) {
    every digit in decimal.digits_of(format, bytes) { digit == 0 }
  }
}

// The JSON that's written for a field. What's invalid is always hex, so it can't pass as a value.
pub spec fn is_written(kind: Kind, bytes: [u8], value: [u8]) -> Bool {
  is_blank = every byte in bytes { byte == 0 }
  is_text = every byte in bytes { 0x40 <= byte <= 0xFE }
  if not holds_value(kind, bytes)
      or kind is :opaque
      or (kind is :filler and not is_text and not is_blank) {
    value == hex_object(bytes)
  } else if (kind is :text | :filler and not is_text) or holds_placeholder(kind, bytes) {
    value == "null".bytes
  } else {
    string_in(value) is some(text) and says(kind, bytes, text)
  }
}

spec fn hex_object(bytes: [u8]) -> [u8] { `{"hex":"`.bytes + codec.hex_of(bytes) + `"}`.bytes }

// What a JSON string holds, if the value is one.
spec fn string_in(value: [u8]) -> List<u8>? {
  text = try json.text_at(value, 0)
  if value == json.quoted(text) { text } else { none }
}

// The text has all that the bytes hold: each character, or the sign and each digit in its column.
spec fn says(kind: Kind, bytes: [u8], text: [u8]) -> Bool {
  sign = numerals.written_sign(text)
  match kind {
    :text | :filler => is_padded_text(bytes, text)
    :edited(mask, places) => 0 <= places <= bytes.size
      and holds_value(kind, bytes)
      and is_padded_text(mask.with_point(bytes, places), text)
    :decimal(format, places) => bytes.size == format.size()
      and 0 <= places <= format.digits
      and holds_value(kind, bytes)
      and decimal.has_sign(format, bytes, sign)
      and numerals.is_amount(text)
      and numerals.says_amount(text, sign, decimal.digits_of(format, bytes), places)
    :date(format, pattern, _) => {
      date = text[numerals.first_digit_at(text)..]
      bytes.size == format.size()
        and holds_date(format, pattern, bytes)
        and decimal.has_sign(format, bytes, sign)
        and numerals.has_date_shape(pattern, date)
        and numerals.date_digits(pattern, date) == decimal.digits_of(format, bytes)
    }
    :binary(format) => bytes.size == format.size()
      and binary.says_integer(format, text, binary.stored_integer(format, bytes))
    :opaque => false
  }
}

spec fn is_padded_text(bytes: [u8], text: [u8]) -> Bool {
  codes = utf8_chars(text)
  codes.size <= bytes.size and every i, byte in bytes {
    0x40 <= byte <= 0xFE
      and if i < codes.size { codes[i] == ebcdic.code_points(bytes)[i] } else { byte == 0x40 }
  }
}
