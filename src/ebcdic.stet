// Text in EBCDIC code page 037, which has the same 256 characters as Latin-1 in another order.

pub const space: u8 = 0x40

const to_latin1: [u8; 256] = [
  0x00, 0x01, 0x02, 0x03, 0x9C, 0x09, 0x86, 0x7F, 0x97, 0x8D, 0x8E, 0x0B, 0x0C, 0x0D, 0x0E, 0x0F,
  0x10, 0x11, 0x12, 0x13, 0x9D, 0x85, 0x08, 0x87, 0x18, 0x19, 0x92, 0x8F, 0x1C, 0x1D, 0x1E, 0x1F,
  0x80, 0x81, 0x82, 0x83, 0x84, 0x0A, 0x17, 0x1B, 0x88, 0x89, 0x8A, 0x8B, 0x8C, 0x05, 0x06, 0x07,
  0x90, 0x91, 0x16, 0x93, 0x94, 0x95, 0x96, 0x04, 0x98, 0x99, 0x9A, 0x9B, 0x14, 0x15, 0x9E, 0x1A,
  0x20, 0xA0, 0xE2, 0xE4, 0xE0, 0xE1, 0xE3, 0xE5, 0xE7, 0xF1, 0xA2, 0x2E, 0x3C, 0x28, 0x2B, 0x7C,
  0x26, 0xE9, 0xEA, 0xEB, 0xE8, 0xED, 0xEE, 0xEF, 0xEC, 0xDF, 0x21, 0x24, 0x2A, 0x29, 0x3B, 0xAC,
  0x2D, 0x2F, 0xC2, 0xC4, 0xC0, 0xC1, 0xC3, 0xC5, 0xC7, 0xD1, 0xA6, 0x2C, 0x25, 0x5F, 0x3E, 0x3F,
  0xF8, 0xC9, 0xCA, 0xCB, 0xC8, 0xCD, 0xCE, 0xCF, 0xCC, 0x60, 0x3A, 0x23, 0x40, 0x27, 0x3D, 0x22,
  0xD8, 0x61, 0x62, 0x63, 0x64, 0x65, 0x66, 0x67, 0x68, 0x69, 0xAB, 0xBB, 0xF0, 0xFD, 0xFE, 0xB1,
  0xB0, 0x6A, 0x6B, 0x6C, 0x6D, 0x6E, 0x6F, 0x70, 0x71, 0x72, 0xAA, 0xBA, 0xE6, 0xB8, 0xC6, 0xA4,
  0xB5, 0x7E, 0x73, 0x74, 0x75, 0x76, 0x77, 0x78, 0x79, 0x7A, 0xA1, 0xBF, 0xD0, 0xDD, 0xDE, 0xAE,
  0x5E, 0xA3, 0xA5, 0xB7, 0xA9, 0xA7, 0xB6, 0xBC, 0xBD, 0xBE, 0x5B, 0x5D, 0xAF, 0xA8, 0xB4, 0xD7,
  0x7B, 0x41, 0x42, 0x43, 0x44, 0x45, 0x46, 0x47, 0x48, 0x49, 0xAD, 0xF4, 0xF6, 0xF2, 0xF3, 0xF5,
  0x7D, 0x4A, 0x4B, 0x4C, 0x4D, 0x4E, 0x4F, 0x50, 0x51, 0x52, 0xB9, 0xFB, 0xFC, 0xF9, 0xFA, 0xFF,
  0x5C, 0xF7, 0x53, 0x54, 0x55, 0x56, 0x57, 0x58, 0x59, 0x5A, 0xB2, 0xD4, 0xD6, 0xD2, 0xD3, 0xD5,
  0x30, 0x31, 0x32, 0x33, 0x34, 0x35, 0x36, 0x37, 0x38, 0x39, 0xB3, 0xDB, 0xDC, 0xD9, 0xDA, 0x9F,
]

const from_latin1: [u8; 256] = inverted(to_latin1)

fn inverted(codes: [u8; 256]) -> [u8; 256] {
  var inverse = [u8(0); 256]
  for byte, code in codes { inverse[code] = u8(byte) }
  inverse
}

// Every other byte is a control code.
pub fn is_printable(byte: u8) -> Bool { space <= byte < 0xFF }

pub fn is_text(bytes: [u8]) -> Bool { bytes.all(byte => is_printable(byte)) }

pub fn to_char(byte: u8) -> Char { Char(to_latin1[byte]) }

pub fn decode(bytes: [u8]) -> Text {
  claim utf8_chars(result) == code_points(bytes)

  Text.from_chars(bytes.map(byte => to_char(byte)))
}

// Returns none if the text has a control code, or a character that the code page lacks.
pub fn encode(text: Str) -> List<u8>? {
  claim (result is not none) == every code in utf8_chars(text) { is_printable(byte_for(code)) }
  claim if result is some(bytes) { bytes == utf8_chars(text).map(code => byte_for(code)) }

  var bytes = List<u8>()
  for char in text.chars {
    byte = from_latin1[try u8.of(Int(char))]
    if not is_printable(byte) { return none }
    bytes.push(byte)
  }

  bytes
}

pub fn without_padding(bytes: [u8]) -> [u8] {
  claim result.size <= bytes.size and result == bytes[..result.size]
  claim every i in result.size..bytes.size { bytes[i] == space }

  var size = bytes.size
  while size > 0 and bytes[size - 1] == space { size -= 1 }
  bytes[..size]
}

pub spec fn code_points(bytes: [u8]) -> [Int] { bytes.map(byte => Int(to_latin1[byte])) }

pub spec fn utf8_text(bytes: [u8]) -> [u8] {
  claim is_utf8(result) and utf8_chars(result) == code_points(bytes)

  last = bytes.last() else return []
  before = utf8_text(bytes[..bytes.size - 1])
  proof utf8_push(before, Int(to_latin1[last]))
  before + utf8_of(Int(to_latin1[last]))
}

// A character that the code page lacks counts as a control code.
pub spec fn byte_for(code: Int) -> u8 {
  if 0 <= code < 256 { from_latin1[code] } else { 0 }
}

// No two bytes have the same character, and only a control code has one that's below a space.
pub proof fn character_gives_its_byte(byte: u8) {
  claim byte_for(Int(to_latin1[byte])) == byte
  claim if is_printable(byte) { to_latin1[byte] >= ' ' }
}

// Decoding any text and encoding it again gives the same bytes. Nothing calls this. It covers
// `decode`, which writes a table's codes with their trailing spaces, and which
// `field.round_trip_restores` never uses.
pub proof fn text_reads_back(bytes: [u8], text: Str) {
  require is_text(bytes), utf8_chars(text) == code_points(bytes)

  claim encode(text) == bytes

  prove every byte in bytes { byte_for(Int(to_latin1[byte])) == byte } by {
    character_gives_its_byte(byte)
  }
}
