// COBOL's PICTURE strings, such as X(30) or S9(7)V99.

// The size of the largest item that COBOL for z/OS has traditionally allowed.
pub const max_size = 16_777_215

// The same compiler's limit for an edited number.
const max_edited_size = 249

pub type ByteCount = Int where 1 <= it <= max_size

pub type Picture = Shape where has_room_for_places(it)

// `places` counts the digits or symbols that follow a V.
pub type Shape =
  | text(size: ByteCount)
  | number(digits: ByteCount, places: Int, is_signed: Bool)
  | edited(symbols: List<u8>, places: Int)  // a number as it's printed, with a symbol for each byte

fn has_room_for_places(shape: Shape) -> Bool {
  match shape {
    :text(_) => true
    :number(digits, places, _) => 0 <= places <= digits
    :edited(symbols, places) => 0 <= places <= symbols.size
  }
}

// Returns none for a malformed picture, and for the symbols P, N, G and E.
pub fn parse(picture: Str) -> Picture? {
  runs = try runs_of(picture.bytes)
  size = try ByteCount.of(runs.sum(run => if run.symbol is 'S' | 'V' { 0 } else { run.count }))
  if count_of(runs, 'V') > 1 { return none }
  if runs.any(run => run.symbol is 'X' | 'A') {
    // A doubled period, as in `PIC X(8)..`, is a slip and mustn't add a byte.
    is_alphanumeric = runs.all(run => run.symbol is 'X' | 'A' | '9' | 'B' | '0' | '/')
    return if is_alphanumeric { :text(size) } else { none }
  }

  point = runs.find_where(run => run.symbol == 'V')
  places = if point is some(at) { runs[at + 1..].sum(run => run.count) } else { 0 }
  if not runs.all(run => run.symbol is '9' | 'S' | 'V') {
    if count_of(runs, 'S') > 0 or size > max_edited_size { return none }
    stored = runs.filter(run => run.symbol != 'V')
    return :edited(stored.flat_map(run => List.filled(run.count, run.symbol)), places)
  }

  is_signed = runs[0].symbol == 'S'
  if count_of(runs, 'S') != Int(is_signed) { return none }
  :number(size, places, is_signed)
}

data Run { symbol: u8, count: ByteCount }

const known_symbols = ascii_set("9SVXAZB0/,.+-*$CRD")

fn count_of(runs: [Run], symbol: u8) -> Int {
  runs.sum(run => if run.symbol == symbol { run.count } else { 0 })
}

fn runs_of(picture: [u8]) -> List<Run>? {
  var runs = List<Run>(), rest = picture
  while rest.first() is some(symbol) {
    if not known_symbols.has(symbol) { return none }
    rest = rest[1..]
    var count: ByteCount = 1
    if rest.strip_prefix("(") is some(inside) {
      (digits, after) = inside.cut(')')
      count = try ByteCount.of(try digits.parse_digits(10))
      rest = try after
    }

    runs.push(Run { symbol, count })
  }

  runs
}

expect parse("X(30)") == :text(30)
expect parse("XX9A") == :text(4)
expect parse("$Z(2),ZZ9.99CR") == :edited(copy "$ZZ,ZZ9.99CR".bytes, 0)
expect parse("Z9V9") == :edited(copy "Z99".bytes, 1)
expect parse("S9(7)V99") == :number(9, 2, true)
expect parse("V9(03)") == :number(3, 3, false)

expect parse(each("", "S", "9S", "SX", "9V9V9", "9PP", "X(0)", "X(3", "(3)", "X(16777215)X"))
  is none

expect parse("XXBXX/XX") == :text(8)
expect parse(each("X(8).", "X,", "XV", "ZX", "SZ9", "Z(249)9")) is none
