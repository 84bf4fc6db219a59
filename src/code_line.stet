// One line of COBOL code, and its words. In card format, that's columns 8 to 72.

// No literal affects a layout, so each is just this word.
pub const literal = "'…'"

pub const blanks = ascii_set(" \t")
const quotes = ascii_set("'\"")
const word_ends = ascii_set(" \t'\"")

// The default is a blank line.
pub data CodeLine {
  text: [u8] = [],       // without the blanks around it
  refusal: Str? = none,  // why the card that it's on can't be trusted
}

pub fn CodeLine.starts_with_quote(self) -> Bool { @text.first() is some(byte) and quotes.has(byte) }

// A word keeps any punctuation that follows it. The words end at any `*>` comment.
pub data Scanned { words: List<[u8]>, has_comment: Bool }

pub fn scan(code: [u8]) -> Scanned {
  var words = List<[u8]>(), rest = code.trim()
  while not rest.is_empty() and not rest.starts_with("*>") {
    end = rest.find_in_or_end(word_ends)
    if end < rest.size and quotes.has(rest[end]) {
      // This takes in a prefix, as in X'00'. A literal that's continued has no closing quote.
      words.push(literal)
      (_, after) = rest[end + 1..].cut(rest[end])
      rest = (after else []).trim_start()
    } else {
      words.push(rest[..end])
      rest = rest[end..].trim_start()
    }
  }

  Scanned { words, has_comment: not rest.is_empty() }
}
