// Reads a copybook that's in card format.
//
// A card has six columns that are blank or hold a sequence number, and then an indicator. Only
// columns 8 to 72 are code, and only a comment may run past column 80.

import ./code_line { CodeLine, blanks }

// Columns count from 1.
const sequence_width = 6
const indicator_column = 7
const last_code_column = 72
const card_width = 80

type Indicator = code | continuation | comment | debugging

table indicator_of(byte: u8) -> Indicator? {
  ' '        => :code
  '-'        => :continuation
  '*' or '/' => :comment
  'D'        => :debugging
  else       => none
}

// Returns the code of each line, or none unless every line looks like a card.
pub fn read(lines: [[u8]]) -> List<CodeLine>? {
  unit: Unit = if lines.all(line => line.utf8() is not none) { :character } else { :byte }
  var code = List<CodeLine>()
  for line in lines { code.push(try read_card(Columns.of(line, unit))) }
  code
}

fn read_card(card: Columns) -> CodeLine? {
  indicator = try indicator_of(card.at(indicator_column) else ' ')
  if indicator is :comment { return CodeLine {} }
  is_too_wide = has_text_past_end(card) and not has_comment_in_code(card)

  // With no sequence number, a wide line is more likely to be indented free format.
  if not (is_numbered(card) or (is_unnumbered(card) and not is_too_wide)) { return none }

  code = CodeLine { text: card.between(indicator_column + 1, last_code_column).trim() }
  if indicator is :continuation and not code.starts_with_quote() {
    return CodeLine { refusal: "only a literal can be continued on the next line" }
  }

  var line = if indicator is :debugging { CodeLine {} } else { code }
  if is_too_wide {
    line.refusal = "there's code after column 80, so the cards may have lost their line ends"
  }

  line
}

fn is_numbered(card: Columns) -> Bool {
  card.at(sequence_width) is not none and card.between(1, sequence_width).find_in(blanks) is none
}

fn is_unnumbered(card: Columns) -> Bool { card.between(1, sequence_width).all(byte => byte == ' ') }

// Whether there's anything past column 80 but blanks, or a `*>` comment that begins after the code.
fn has_text_past_end(card: Columns) -> Bool {
  (before_comment, _) = card.line[card.start_of(last_code_column + 1)..].cut_bytes("*>")
  before_comment.trim_end().size > card.between(last_code_column + 1, card_width).size
}

// Whether a `*>` comment begins by column 72. Only a scan can tell one from part of a literal.
fn has_comment_in_code(card: Columns) -> Bool {
  code_line.scan(card.between(indicator_column + 1, last_code_column + 1)).has_comment
}

// What takes up one column. It's a character only if the whole copybook is valid UTF-8.
type Unit = character | byte

// `starts` has where each column begins in the line, up to the first that's past a card's end.
data Columns { line: [u8], starts: List<Int> }

fn Columns.of(line: [u8], unit: Unit) -> Columns {
  var starts = List<Int>()
  starts.reserve(card_width + 1)
  for at, byte in line {
    continues_character = unit is :character and byte is 0x80..=0xBF
    if not continues_character { starts.push(at) }
    if starts.size > card_width { break }
  }

  Columns { line, starts }
}

// A column that the line doesn't reach starts at its end.
fn Columns.start_of(self, column: Int) -> Int {
  require 1 <= column <= card_width + 1

  @starts.get(column - 1) else @line.size
}

fn Columns.between(self, first: Int, last: Int) -> [u8] {
  @line[@start_of(first)..@start_of(last + 1)]
}

// Returns the column's first byte, if the line reaches it.
fn Columns.at(self, column: Int) -> u8? { @between(column, column).first() }
