const money = Kind.decimal(Format { storage: :packed, digits: 5, is_signed: true }, 2)
const day = Kind.date(Format { storage: :packed, digits: 5, is_signed: true }, :yyddd, [])
const count = Kind.decimal(Format { storage: :zoned, digits: 2, is_signed: false }, 0)
const halfword = Kind.binary(Binary { digits: 4, places: 1, is_signed: true })
const doubleword = Kind.binary(Binary { digits: 18, places: 0, is_signed: true })
const unsigned_doubleword = Kind.binary(Binary { digits: 18, places: 18, is_signed: false })

fn encoded(kind: Kind, size: Size, value: Str) -> List<u8> {
  var bytes = List.filled(size, u8(0xAA))
  doc = json.parse(value)
  kind.encode(doc.root(), edit bytes)
  bytes
}

// Returns the value of the bytes, once it has checked that they can be restored from it.
fn exported(kind: Kind, bytes: [u8]) -> Text {
  var value = ""
  expect kind.add_json(edit value, bytes) == kind.is_valid(bytes)
  expect encoded(kind, bytes.size, value) == bytes
  value
}

fn exported_hex(kind: Kind, hex: Str) -> Text {
  exported(kind, codec.from_hex(hex) else panic("a test has bad hex"))
}

test "each kind of value, worked by hand" {
  expect exported_hex(:text, "40C17FE04040") == `" A\"\\"`
  expect exported_hex(:text, "0000") == "null"
  expect exported_hex(money, "01250D") == `"-012.50"`
  expect exported_hex(money, "00000D") == `"-000.00"`
  expect exported_hex(money, "01250F") == `"012.50"`
  expect exported_hex(day, "87292C") == `"+87-292"`
  expect exported_hex(halfword, "FFFE") == `"-000.2"`
  expect exported_hex(halfword, "7FFF") == `"+3276.7"`
  expect exported_hex(doubleword, "8000000000000000") == `"-9223372036854775808"`
  expect exported_hex(unsigned_doubleword, "FFFFFFFFFFFFFFFF") == `"18.446744073709551615"`
  expect exported_hex(:opaque, "41100000") == `{"hex":"41100000"}`
}

test "an amount of 38 digits keeps them all" {
  kind = Kind.decimal(Format { storage: :packed, digits: 38, is_signed: true }, 2)
  expect exported_hex(kind, "0" + "1234567890".repeat(3) + "12345678D")
    == `"-123456789012345678901234567890123456.78"`
}

test "an invalid value is kept as hex" {
  (kind, hex) = each((Kind.text, "c10040"), (money, "404040"), (day, "87366c"), (day, "87001d"))
  expect exported_hex(kind, hex) == `{"hex":"` + hex + `"}`
}

test "a value that doesn't fit is refused" {
  expect encoded(money, 3, "1.5") == [0x00, 0x15, 0x0F]
  expect encoded(money, 3, "1.505") fails Unfit.too_precise
  expect encoded(count, 2, each(`"-1"`, `"+1"`)) fails Unfit.wrong_sign
  expect encoded(unsigned_doubleword, 8, `"-1"`) fails Unfit.wrong_sign
  expect encoded(halfword, 2, each("3276.8", "-3276.9")) fails Unfit.too_large
  expect encoded(:text, 2, `"abc"`) fails Unfit.too_long
  expect encoded(:text, 2, `"€"`) fails Unfit.not_ebcdic
  expect encoded(:text, 2, each("1", "[]", `{"hx":"4040"}`)) fails Unfit.wrong_type
  expect encoded(money, 3, "null") fails Unfit.wrong_type
  expect encoded(:text, 2, each(`{"hex":"40"}`, `{"hex":"40zz"}`)) fails Unfit.bad_hex
}

test "any bytes are restored" (bytes: [u8; 8]) {
  for (kind, size) in [(Kind.text, 2), (Kind.filler, 2), (money, 3), (day, 3), (halfword, 2)] {
    _ = exported(kind, bytes[..size])
  }

  _ = exported(doubleword, bytes)
  _ = exported(unsigned_doubleword, bytes)
}

test "any valid decimal is restored" (format: Format, sign: Sign, seed: [u8; 38], point: u8) {
  if not format.allows(sign) { return }
  var bytes = List.filled(format.size(), u8(0))
  format.encode(sign, seed[..format.digits].map(n => n % 10), edit bytes)
  value = exported(:decimal(format, Int(point) % (format.digits + 1)), bytes)
  expect value.starts_with(`"`)
}

test "an edited number has to be encoded as it's printed" {
  kind = Kind.edited(Mask.of("ZZZZ9", false), 0)
  expect encoded(kind, 5, `"   12"`) == [0x40, 0x40, 0x40, 0xF1, 0xF2]
  expect encoded(kind, 5, each(`"SMITH"`, `"12"`, `""`)) fails Unfit.not_edited
  expect encoded(kind, 5, "null") fails Unfit.wrong_type
}

test "an implied point is written, and has to be there to be encoded" {
  kind = Kind.edited(Mask.of("999", true), 2)
  expect exported_hex(kind, "F1F2F3") == `"1.23"` and exported_hex(kind, "404040") == `""`
  expect exported_hex(:edited(Mask.of("9.9999", false), 1), "F14BF2F3F4F5") == `"1.234,5"`
  expect encoded(kind, 3, each(`"123"`, `"12.3"`, `"1023"`, `" ."`)) fails Unfit.not_edited
}

fn date_kind(storage: decimal.Storage, is_signed: Bool, placeholders: [Placeholder]) -> Kind {
  :date(Format { storage, digits: 6, is_signed }, :yymmdd, copy placeholders)
}

test "null is encoded as a date's first placeholder, in the field's own way" {
  (kind, hex) = each(
    (date_kind(:zoned, false, [:spaces, :nines]), "404040404040"),
    (date_kind(:zoned, false, [:nines, :spaces]), "f9f9f9f9f9f9"),
    (date_kind(:zoned, true, [:zeros]), "f0f0f0f0f0c0"),
    (date_kind(:zoned_leading, true, [:nines]), "c9f9f9f9f9f9"),
    (date_kind(:separate_leading, true, [:nines]), "4ef9f9f9f9f9f9"),
    (date_kind(:separate_trailing, true, [:zeros]), "f0f0f0f0f0f04e"),
    (date_kind(:separate_trailing, true, [:high_values]), "ffffffffffffff"),
    (date_kind(:packed, false, [:nines]), "0999999f"),
    (date_kind(:packed, true, [:nines]), "0999999c"),
    (date_kind(:packed, true, [:spaces]), "40404040"),
    (date_kind(:packed, true, [:low_values, :zeros]), "00000000"),
  )

  expect codec.hex(encoded(kind, hex.size / 2, "null")) == hex
}

expect encoded(day, 3, "null") fails Unfit.wrong_type

const all_placeholders: List<Placeholder> = [:spaces, :low_values, :high_values, :zeros, :nines]

// Returns the value of the bytes, or "invalid".
fn judged(kind: Kind, hex: Str) -> Text {
  bytes = codec.from_hex(hex) else panic("a test has bad hex")
  var value = ""
  expect kind.add_json(edit value, bytes) == kind.is_valid(bytes)
  expect round_trip_restores(kind, bytes)
  if kind.is_valid(bytes) { value } else { "invalid" }
}

test "a placeholder is null only where it's listed" {
  (held, storage, is_signed, hex) = each(
    (Placeholder.spaces, decimal.Storage.zoned, false, "404040404040"),
    (Placeholder.spaces, decimal.Storage.packed, true, "40404040"),
    (Placeholder.spaces, decimal.Storage.separate_leading, true, "40404040404040"),
    (Placeholder.low_values, decimal.Storage.packed, false, "00000000"),
    (Placeholder.high_values, decimal.Storage.zoned, true, "ffffffffffff"),
    (Placeholder.zeros, decimal.Storage.zoned, false, "f0f0f0f0f0f0"),
    (Placeholder.zeros, decimal.Storage.packed, true, "0000000f"),
    (Placeholder.nines, decimal.Storage.packed, true, "0999999c"),
    (Placeholder.nines, decimal.Storage.packed, true, "0999999f"),
    (Placeholder.nines, decimal.Storage.zoned_leading, true, "c9f9f9f9f9f9"),
    (Placeholder.nines, decimal.Storage.separate_trailing, true, "f9f9f9f9f9f94e"),
  )

  expect judged(date_kind(storage, is_signed, [held]), hex) == "null"
  expect judged(date_kind(storage, is_signed, all_placeholders), hex) == "null"
  others = all_placeholders.filter(other => other != held)
  expect judged(date_kind(storage, is_signed, others), hex)
    == if held is :zeros { `"00-00-00"` } else { "invalid" }
}

test "what's only nearly a placeholder is invalid" {
  (storage, is_signed, hex) = each(
    (decimal.Storage.zoned, false, "f8f740404040"),
    (decimal.Storage.zoned, false, "404040000000"),
    (decimal.Storage.zoned, false, "f9f9f9f0f0f0"),
    (decimal.Storage.zoned, false, "f9f9f9f9f9c9"),
    (decimal.Storage.zoned, true, "f9f9f9f9f9d9"),
    (decimal.Storage.zoned, false, "999999999999"),
    (decimal.Storage.packed, true, "0000000d"),
    (decimal.Storage.packed, true, "0999999a"),
    (decimal.Storage.packed, true, "9999999c"),
    (decimal.Storage.packed, true, "ffffff0c"),
    (decimal.Storage.separate_leading, true, "4e404040404040"),
    (decimal.Storage.separate_leading, true, "60f9f9f9f9f9f9"),
  )

  expect judged(date_kind(storage, is_signed, all_placeholders), hex) == "invalid"
}

test "a date that's given as text has to be in the calendar or all zeros, whatever it lists" {
  kind = date_kind(:packed, false, all_placeholders)
  expect encoded(kind, 4, `"00-00-00"`) == [0x00, 0x00, 0x00, 0x0F]
  expect encoded(kind, 4, each(`"99-99-99"`, `""`)) fails Unfit.not_a_date
}
