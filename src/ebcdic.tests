expect decode([0xC1, 0x81, 0x40, 0xF9, 0x5B, 0x4A, 0x51]) == "Aa 9$¢é"
expect encode("Zz0") == [0xE9, 0xA9, 0xF0]
expect encode("€") is none and encode("a\n") is none
expect without_padding([0x40, 0xC1, 0x40, 0x40]) == [0x40, 0xC1]

test "every printable byte is restored, and no control code is" {
  for code in 0..256 {
    byte = u8(code)
    if is_printable(byte) {
      expect encode(decode([byte])) == [byte]
      expect Int(to_char(byte)) is 0x20..=0x7E | 0xA0..=0xFF
    } else {
      expect encode(decode([byte])) is none
    }
  }
}
