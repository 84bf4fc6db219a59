// What the tests of several modules share.

import ./ebcdic

// Returns the text in EBCDIC. So that a record can be written as text, ^ stands for X'FF', which is
// HIGH-VALUES, and _ for X'00', which is LOW-VALUES.
pub fn bytes_of(text: Str) -> List<u8> {
  (ebcdic.encode(text) else panic("not EBCDIC")).replace([0xB0], [0xFF]).replace([0x6D], [0x00])
}

expect bytes_of("A1 ^_") == [0xC1, 0xF1, 0x40, 0xFF, 0x00]
