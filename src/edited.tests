import ./helpers { bytes_of }

fn is_valid_text(picture: Str, text: Str, is_blank_when_zero: Bool = false) -> Bool {
  Mask.of(picture, is_blank_when_zero).is_valid(bytes_of(text))
}

test "numbers as COBOL prints them are valid" {
  (picture, text) = each(
    ("ZZ9.", "  7."),
    ("ZZ,ZZ9.99", "   123.40"),
    ("ZZ.ZZ9,99", " 1.234,50"),
    ("ZZZ", "007"),
    ("$$$,999", "   $123"),
    ("$$$.99CR", "  $.50CR"),
    ("-$$9DB", "  $1  "),
    ("++++9", "  -12"),
    ("----9", "   12"),
    ("$**,***.**", "*******.**"),
    ("99/99/99", "12/31/87"),
    ("999-99-9999", "123-45-6789"),
    ("9B900", "1 200"),
  )

  expect is_valid_text(picture, text)
}

test "a bad digit or sign is invalid" {
  (picture, texts) = each(
    ("ZZZZ9", "SMITH"),
    ("ZZ9", "   |1 2| 1A|-12|*12"),
    ("ZZZ", "12 |  J"),
    ("ZZ,ZZ9", " 1 234| 12345"),
    ("+99", " 12|012"),
    ("++9", "  1|+-1|+ 1|112| 12"),
    ("--9", "+12|112|- 1"),
    ("9CR", "1C |1 R|1DB"),
    ("9DB", "1D |1CR"),
    ("**9", "  1|***|1*1"),
    ("99/99", "12-31"),
  )

  for text in texts.split('|') { expect not is_valid_text(picture, text) }
}

test "BLANK WHEN ZERO allows a blank field, and nothing else but digits" {
  expect is_valid_text("99999", each("     ", "00000", "01234"), true)
  expect not is_valid_text("99999", each("SMITH", "  123", "123  ", "1234E"), true)
  expect not Mask.of("99", true).is_valid([0, 0])
}

// Prints a number by COBOL's rules for editing, from the picture alone. It takes digits from the
// end of `digits`, and `leading` is the symbol that replaces leading zeros.
fn printed(picture: Str, leading: u8, digits: [u8], is_negative: Bool) -> Text {
  floats = leading is '+' | '-' | '$'
  mark = picture.find(leading)
  is_digit = List.filled_by(picture.size, i => {
    picture[i] == '9' or (picture[i] == leading and not (floats and mark == i))
  })

  var shown = List<u8>(), left = digits.last_items(is_digit.count(each => each))
  is_zero = left.all(digit => digit == 0)
  for i, symbol in picture.bytes {
    is_credit = picture.ends_with("CR") or picture.ends_with("DB")
    shown.push(match symbol {
      _ if is_digit[i] => '0' + left[0]
      _ if is_credit and i >= picture.size - 2 => if is_negative { symbol } else { ' ' }
      '+' | '-' if is_negative => '-'
      '-' | 'B' => ' '
      else => symbol
    })

    if is_digit[i] { left = left[1..] }
  }

  fill: u8 = if leading == '*' { '*' } else { ' ' }
  if is_zero and not picture.has('9') {
    shown = shown.map(char => if char == '.' and fill == '*' { char } else { fill })
  } else if mark is some(start) {
    floated = shown[start]
    var end = start
    while picture[end] is not '9' | '.' and shown[end] is not '1'..='9' {
      shown[end] = fill
      end += 1
    }

    if floats { shown[end - 1] = floated }
  }

  shown.utf8_lossy()
}

expect printed("$$,$$9.99CR", '$', [0, 1, 2, 3, 4, 5], true) == "  $123.45CR"
expect printed("+**.**", '*', [0, 0, 0, 0], false) == "***.**"

// If a real number were called invalid, its record could pass as having only one valid reading.
test "whatever COBOL prints is valid" {
  (picture, leading) = each(
    ("ZZZZ", 'Z'),
    ("Z,ZZ9-", 'Z'),
    ("+ZZ.ZZ", 'Z'),
    ("$Z,999DB", 'Z'),
    ("ZZ/99", 'Z'),
    ("ZBZZ900", 'Z'),
    ("$*,**9CR", '*'),
    ("-**.**", '*'),
    ("$$,$$9", '$'),
    ("-$$$.$$", '$'),
    ("$$,999+", '$'),
    ("++,+++", '+'),
    ("+++.99", '+'),
    ("-,--9.9", '-'),
    ("---.--", '-'),
    ("-99.99", 'Z'),
  )

  for n in 0..81 {
    digits = n.to_radix(3, 4).bytes.map(char => [u8(0), 1, 9][char - '0'])
    for is_negative in [false, true] {
      expect is_valid_text(picture, printed(picture, u8(Int(leading)), digits, is_negative))
    }
  }
}

test "a sign with no digit is invalid" {
  (picture, text) = each(("ZZZCR", "   CR"), ("ZZZ-", "   -"), ("++++", "   -"), ("$$$", "  $"))
  expect not is_valid_text(picture, text)
}
