// Lemmas about the JSON that's written for a field.

part of field

spec fn escaped(text: [u8]) -> [u8] {
  text.flat_map(byte => if byte is '"' | '\\' { ['\\', byte] } else { [byte] })
}

proof fn printable_is_quoted(text: [u8]) {
  require every byte in text { byte >= ' ' }

  claim json.quoted(text) == ['"'] + escaped(text) + ['"']
  claim string_in(json.quoted(text)) == text by { json.quote_round_trip([], text, []) }
}

proof fn plain_is_not_escaped(text: [u8]) {
  require every byte in text { byte != '"' and byte != '\\' }

  claim escaped(text) == text
}

proof fn plain_value(kind: Kind, bytes: [u8], before: [u8], text: [u8], after: [u8]) {
  require kind is :decimal(_, _) | :date(_, _, _) | :binary(_), says(kind, bytes, text)
  require not holds_placeholder(kind, bytes)
  require after == before + ['"'] + text + ['"']

  claim is_written(kind, bytes, after[before.size..])

  printable_is_quoted(text)
}

proof fn date_value(
  kind: Kind,
  format: Format,
  pattern: DatePattern,
  bytes: [u8],
  sign: Sign,
  before: [u8],
  after: [u8],
) {
  spec digits = decimal.digits_of(format, bytes)
  spec date = numerals.date_text(pattern, digits)

  require kind is :date(its_format, its_pattern, _)
    and its_format == format
    and its_pattern == pattern
  require format.digits == pattern.letters.size, bytes.size == format.size()
  require holds_date(format, pattern, bytes), not holds_placeholder(kind, bytes)
  require decimal.has_sign(format, bytes, sign)
  require after == before + ['"'] + numerals.sign_text(sign) + date + ['"']

  claim is_written(kind, bytes, after[before.size..])

  spec text = numerals.sign_text(sign) + date
  numerals.date_keeps_its_digits(pattern, digits)
  plain_value(kind, bytes, before, text, after)
}

proof fn next_character(bytes: [u8]) {
  require bytes.size > 0

  spec char = ebcdic.to_char(bytes[bytes.size - 1])
  spec before = escaped(ebcdic.utf8_text(bytes[..bytes.size - 1]))
  claim escaped(ebcdic.utf8_text(bytes))
    == if char is '"' | '\\' {
      before + ['\\'] + utf8_of(Int(char))
    } else {
      before + utf8_of(Int(char))
    }

  if char is not '"' | '\\' { plain_is_not_escaped(utf8_of(Int(char))) }
}

proof fn text_is_printable(bytes: [u8]) {
  require every byte in bytes { ebcdic.is_printable(byte) }

  claim every byte in ebcdic.utf8_text(bytes) { byte >= ' ' }

  if bytes.last() is some(last) {
    text_is_printable(bytes[..bytes.size - 1])
    ebcdic.character_gives_its_byte(last)
  }
}

proof fn hex_object_reads_back(bytes: [u8]) {
  spec value = hex_object(bytes)
  spec hex = codec.hex_of(bytes).bytes
  claim json.is_json(value)
    and json.has_unique_names_to_depth_100(value)
    and json.is_within_depth(value, 100)
  claim json.top_value_offset(value) == 0 and json.name_offsets(value, 0) == [1]
  claim json.first_member_offset(value, 0, "hex") == 7 and json.text_at(value, 7) == hex

  codec.hex_digits_match_bytes(bytes)
  plain_is_not_escaped("hex")
  printable_is_quoted("hex")
  plain_is_not_escaped(hex)
  printable_is_quoted(hex)
  prove json.quoted("hex") == `"hex"`.bytes
  prove value == ['{'] + json.quoted("hex") + [':'] + json.quoted(hex) + ['}']
  utf8_ascii(value)
  json.quote_round_trip(['{'], "hex", [':'] + json.quoted(hex) + ['}'])
  json.quote_round_trip(['{'] + json.quoted("hex") + [':'], hex, ['}'])
  prove json.text_at(value, 1) == "hex".bytes
  prove json.text_at(value, 7) == hex
  prove json.top_value_offset(value) == 0
  prove json.name_offsets(value, 0) == [1]
}

// No text stands for two different values of a field.
proof fn one_meaning(kind: Kind, a: [u8], b: [u8], text: [u8]) {
  require a.size == b.size

  claim if says(kind, a, text) and says(kind, b, text) { a == b }

  if not says(kind, a, text) or not says(kind, b, text) { return }
  match kind {
    :decimal(format, places) => {
      decimal.one_spelling(format, numerals.written_sign(text), a, b)
    }
    :date(format, _, _) => decimal.one_spelling(format, numerals.written_sign(text), a, b)
    :binary(_) => big_endian_order(a, b)
    else => {
      prove every i in 0..a.size { a[i] == b[i] } by {
        ebcdic.character_gives_its_byte(a[i])
        ebcdic.character_gives_its_byte(b[i])
      }
    }
  }
}
