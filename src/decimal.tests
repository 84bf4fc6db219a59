import codec

// Returns what the bytes say, such as "-123", or none if they're invalid.
fn read_hex(storage: Storage, count: DigitCount, is_signed: Bool, hex: Str) -> Text? {
  bytes = codec.from_hex(hex) else panic("a test has bad hex")
  var digits = List.filled(count, u8(0))
  sign = try Format { storage, digits: count, is_signed }.decode(bytes, edit digits)
  sign.symbol + digits.map(digit => "{digit}").join("")
}

test "each kind of storage, worked by hand" {
  expect read_hex(:packed, 3, true, "123D") == "-123"
  expect read_hex(:packed, 4, true, "01234C") == "+1234"
  expect read_hex(:packed, 1, false, "7F") == "7"
  expect read_hex(:zoned, 3, true, "F1F2D3") == "-123"
  expect read_hex(:zoned, 3, true, "F1F2F3") == "123"
  expect read_hex(:zoned_leading, 3, true, "C1F2F3") == "+123"
  expect read_hex(:separate_trailing, 3, true, "F1F2F360") == "-123"
  expect read_hex(:separate_leading, 3, true, "4EF1F2F3") == "+123"
}

test "invalid digits and signs are refused" {
  expect read_hex(:packed, 3, true, each("A23C", "1A3C", "12AC", "1234", "123A", "123E")) is none
  expect read_hex(:packed, 2, true, "123C") is none
  expect read_hex(:packed, 3, false, each("123C", "123D")) is none
  expect read_hex(:zoned, 2, true, each("4040", "C1C2", "FAC1", "F1CA", "F1B1")) is none
  expect read_hex(:separate_leading, 1, true, each("40F1", "4EC1")) is none
}

test "every two bytes are read as a plain version reads them, and restored" {
  storage = each(Storage.all)
  is_signed = each(true, false)
  count: DigitCount = match storage {
    :packed => 3
    :zoned | :zoned_leading => 2
    else => 1
  }

  format = Format { storage, digits: count, is_signed }
  var valid = 0, digits = List.filled(count, u8(0)), restored = [u8(0); 2]
  for n in 0..65536 {
    bytes = u16(n).be_bytes()
    sign = format.decode(bytes, edit digits) else continue
    valid += 1
    expect (sign.symbol + digits.map(digit => "{digit}").join("")) == plain_read(storage, n.hex(4))
    format.encode(sign, digits, edit restored)
    expect restored == bytes
  }

  is_separate = storage is :separate_leading | :separate_trailing
  signs = (if is_signed { 3 } else { 1 }) - Int(is_separate)
  expect valid == signs * 10.pow(count)
}

// Reads two bytes as a person reads a dump, from their four hex digits.
fn plain_read(storage: Storage, hex: Str) -> Text? {
  (sign, zone, digits) = match storage {
    :packed => (hex[3..], "f", "{hex[..3]}")
    :zoned => (hex[2..3], hex[..1], "{hex[1..2]}{hex[3..]}")
    :zoned_leading => (hex[..1], hex[2..3], "{hex[1..2]}{hex[3..]}")
    :separate_trailing => (hex[2..], hex[..1], "{hex[1..2]}")
    :separate_leading => (hex[..2], hex[2..3], "{hex[3..]}")
  }

  if zone != "f" or digits.parse_digits(10) is none { return none }
  match sign {
    "c" | "4e" => "+{digits}"
    "d" | "60" => "-{digits}"
    "f" => digits
    else => none
  }
}

test "a number of any length reads back" (format: Format, sign: Sign, seed: [u8; 38]) {
  if not format.allows(sign) { return }
  digits = seed[..format.digits].map(n => n % 10)
  var bytes = List.filled(format.size(), u8(0)), decoded = List.filled(format.digits, u8(0))
  format.encode(sign, digits, edit bytes)
  expect format.decode(bytes, edit decoded) == sign
  expect decoded == digits
}
