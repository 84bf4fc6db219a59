// Lemmas about the JSON that's written for a field.

part of field

spec fn escaped(text: [u8]) -> [u8] {
  text.flat_map(byte => if byte is '"' | '\\' { ['\\', byte] } else { [byte] })
}

proof fn printable_is_quoted(text: [u8]) {
  require every byte in text { byte >= ' ' }

  claim json.quoted(text) == ['"'] + escaped(text) + ['"']
  claim string_in(json.quoted(text)) == text by { json.quote_round_trip([], text, []) }
}

proof fn plain_is_not_escaped(text: [u8]) {
  require every byte in text { byte != '"' and byte != '\\' }

  claim escaped(text) == text
}

proof fn plain_value(kind: Kind, bytes: [u8], before: [u8], text: [u8], after: [u8]) {
  require kind is :decimal(_, _) | :date(_, _) | :binary(_), says(kind, bytes, text)
  require after == before + ['"'] + text + ['"']

  claim is_written(kind, bytes, after[before.size..])

  prove every byte in text { byte is '0'..='9' | '+' | '-' | '.' }

  plain_is_not_escaped(text)
  printable_is_quoted(text)
  prove after[before.size..] == json.quoted(text)
}

proof fn date_value(
  format: Format,
  pattern: DatePattern,
  bytes: [u8],
  sign: Sign,
  before: [u8],
  after: [u8],
) {
  spec digits = decimal.digits_of(format, bytes)
  spec date = numerals.date_text(pattern, digits)

  require format.digits == pattern.letters.size
  require holds_value(:date(format, pattern), bytes), decimal.has_sign(format, bytes, sign)
  require after == before + ['"'] + numerals.sign_text(sign) + date + ['"']

  claim is_written(:date(format, pattern), bytes, after[before.size..])

  spec text = numerals.sign_text(sign) + date
  numerals.date_keeps_its_digits(pattern, digits)
  prove numerals.written_sign(text) == sign
  prove text[numerals.first_digit_at(text)..] == date
  plain_value(:date(format, pattern), bytes, before, text, after)
}

proof fn next_character(bytes: [u8]) {
  require bytes.size > 0

  spec char = ebcdic.to_char(bytes[bytes.size - 1])
  spec before = escaped(ebcdic.utf8_text(bytes[..bytes.size - 1]))
  claim escaped(ebcdic.utf8_text(bytes))
    == if char is '"' | '\\' {
      before + ['\\'] + utf8_of(Int(char))
    } else {
      before + utf8_of(Int(char))
    }

  if char is not '"' | '\\' { plain_is_not_escaped(utf8_of(Int(char))) }
}

proof fn text_is_printable(bytes: [u8]) {
  require every byte in bytes { ebcdic.is_printable(byte) }

  claim every byte in ebcdic.utf8_text(bytes) { byte >= ' ' }

  if bytes.last() is some(last) {
    text_is_printable(bytes[..bytes.size - 1])
    ebcdic.character_gives_its_byte(last)
  }
}
