// Splits COBOL source into sentences of words.
//
// A file is in card format if every line looks like a card: six columns that are blank or hold a
// sequence number, and then an indicator. Code with no sequence number also has to fit on a card.
// Only columns 8 to 72 of a card count, and only a comment may run past column 80. Any other file
// is in free format.

import ./line_ends
import ./mistake { Mistake }

const indicator_column = 6
const last_column = 72
const card_width = 80
const blanks = ascii_set(" \t")
const quotes = ascii_set("'\"")
const separators = ascii_set(".,;")
const word_ends = ascii_set(" \t'\"")
const in_starred_picture = ascii_set("*0123456789().,;/+-BCDRVbcdrv")

// The text is in capitals. No literal affects a layout, so each is just `literal`.
pub data Word { text: Text, line: Int }
pub const literal = "'…'"

pub fn sentences(source: [u8]) -> List<List<Word>> {
  is_utf8 = source.utf8() is not none
  lines = line_ends.split(source).map(bytes => Line { bytes, is_utf8 })
  is_cards = lines.all(line => looks_like_card(line.columns()))
  var sentences = List<List<Word>>(), sentence = List<Word>()
  for index, line in lines {
    code = if is_cards { card_code(line, index + 1) } else { line.bytes }
    if is_comment(code.trim(), sentence) { continue }
    if is_cards and overflows(line.columns()) {
      fail Mistake {
        line: index + 1,
        message: "there's code after column 80, so the cards may have lost their line ends",
      }
    }

    if controls_listing(code.trim()) { continue }
    for text in scan(code).words {
      word = without_separator(text, sentence)
      if not word.is_empty() { sentence.push(Word { text: word, line: index + 1 }) }
      if text.ends_with(".") and not sentence.is_empty() {
        sentences.push(replace(edit sentence, []))
      }
    }
  }

  if sentence.last() is some(word) {
    fail Mistake { line: word.line, message: "the last entry doesn't end with a period" }
  }

  sentences
}

// A picture may itself end with a period or a comma, as in `PIC ZZ9..`, so it loses only one.
fn without_separator(text: Str, earlier: [Word]) -> Str {
  if awaits_picture(earlier) and separators.has(text[text.size - 1]) {
    return text[..text.size - 1]
  }

  text.trim_end_chars(separators)
}

fn awaits_picture(earlier: [Word]) -> Bool {
  keywords = earlier.last_items(if earlier.last()?.text == "IS" { 2 } else { 1 })
  keywords.first() is some(word) and word.text is "PIC" | "PICTURE"
}

// A column is a character if the whole copybook is valid UTF-8, and otherwise a byte.
data Line { bytes: [u8], is_utf8: Bool }

// Returns the first byte of each column.
fn Line.columns(self) -> List<u8> {
  @bytes.filter(byte => not (@is_utf8 and byte is 0x80..=0xBF))
}

fn Line.first_columns(self, count: Int) -> [u8] {
  if @is_utf8 and @bytes.utf8() is some(text) {
    text.first_chars(count).bytes
  } else {
    @bytes.first_items(count)
  }
}

fn looks_like_card(columns: [u8]) -> Bool {
  sequence = columns.first_items(indicator_column)
  indicator = columns.get(indicator_column) else ' '
  is_numbered = sequence.size == indicator_column and sequence.find_in(blanks) is none
  is_unnumbered = sequence.all(byte => byte == ' ') and not overflows(columns)
  indicator is '*' | '/' or (indicator is ' ' | '-' | 'D' and (is_numbered or is_unnumbered))
}

// Whether there's anything after column 80 but blanks, a comment card's text or a `*>` comment.
fn overflows(columns: [u8]) -> Bool {
  if columns.size <= card_width or columns[indicator_column] is '*' | '/' { return false }

  // A `*>` that begins by column 72 may be inside a literal, and so not be a comment.
  if scan(columns[indicator_column + 1..last_column + 1]).has_comment { return false }
  end = last_column + columns[last_column..].cut_bytes("*>").0.size
  columns[..end].trim_end().size > card_width
}

fn card_code(card: Line, line: Int) -> [u8] {
  indicator = card.columns().get(indicator_column) else return []
  if indicator is '*' | '/' | 'D' { return [] }
  code = card.first_columns(last_column)[card.first_columns(indicator_column + 1).size..]
  if indicator == '-' and code.trim().find_in(quotes) != 0 {
    fail Mistake { line, message: "only a literal can be continued on the next line" }
  }

  code
}

// After PIC, a word such as **9.99 is the picture, but a bare row of asterisks is still a comment.
fn is_comment(code: [u8], earlier: [Word]) -> Bool {
  if not code.starts_with("*") { return false }
  word = code[..code.find_in_or_end(blanks)]
  is_picture = word.skip(0, in_starred_picture) == word.size and word.any(byte => byte != '*')
  not (is_picture and awaits_picture(earlier))
}

fn controls_listing(code: [u8]) -> Bool {
  code.trim_end_chars(".") is "EJECT" | "SKIP1" | "SKIP2" | "SKIP3"
}

// A word keeps any punctuation that follows it.
data Scanned { words: List<Text>, has_comment: Bool }

fn scan(code: [u8]) -> Scanned {
  var words = List<Text>(), rest = code.trim()
  while not rest.is_empty() and not rest.starts_with("*>") {
    end = rest.find_in_or_end(word_ends)
    if end < rest.size and quotes.has(rest[end]) {
      // This takes in a prefix, as in X'00'. A literal that's continued has no closing quote.
      words.push(literal)
      (_, after) = rest[end + 1..].cut(rest[end])
      rest = (after else []).trim_start()
    } else {
      words.push(rest[..end].upper_ascii().utf8_lossy())
      rest = rest[end..].trim_start()
    }
  }

  Scanned { words, has_comment: not rest.is_empty() }
}
