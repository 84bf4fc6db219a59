// Splits COBOL source into sentences of words.

import ./cards
import ./code_line { CodeLine, blanks }
import ./line_ends
import ./mistake { Mistake }

const separators = ascii_set(".,;")
const in_starred_picture = ascii_set("*0123456789().,;/+-BCDRVbcdrv")

// The text is in capitals.
pub data Word { text: Text, line: Int }

pub fn sentences(source: [u8]) -> List<List<Word>> {
  var sentences = List<List<Word>>(), sentence = List<Word>()
  for index, line in code_lines(source) {
    if is_remark(line.text, sentence) { continue }
    if line.refusal is some(message) { fail Mistake { line: index + 1, message } }
    if controls_listing(line.text) { continue }
    for bytes in code_line.scan(line.text).words {
      text = bytes.upper_ascii().utf8_lossy()
      word = without_separator(text, sentence)
      if not word.is_empty() { sentence.push(Word { text: word, line: index + 1 }) }
      if text.ends_with(".") and not sentence.is_empty() {
        sentences.push(replace(edit sentence, []))
      }
    }
  }

  if sentence.last() is some(word) {
    fail Mistake { line: word.line, message: "the last entry doesn't end with a period" }
  }

  sentences
}

// A file that isn't in card format is in free format, where the whole of each line is code.
fn code_lines(source: [u8]) -> List<CodeLine> {
  lines = line_ends.split(source)
  cards.read(lines) else lines.map(line => CodeLine { text: line.trim() })
}

// A picture may itself end with a period or a comma, as in `PIC ZZ9..`, so it loses only one.
fn without_separator(text: Str, earlier: [Word]) -> Str {
  if awaits_picture(earlier) and separators.has(text[text.size - 1]) {
    return text[..text.size - 1]
  }

  text.trim_end_chars(separators)
}

fn awaits_picture(earlier: [Word]) -> Bool {
  keywords = earlier.last_items(if earlier.last()?.text == "IS" { 2 } else { 1 })
  keywords.first() is some(word) and word.text is "PIC" | "PICTURE"
}

// Code that begins with an asterisk is a comment too, whatever else is on its card. But after PIC,
// a word such as **9.99 is the picture, unless it's a bare row of asterisks.
fn is_remark(code: [u8], earlier: [Word]) -> Bool {
  if not code.starts_with("*") { return false }
  word = code[..code.find_in_or_end(blanks)]
  is_picture = word.skip(0, in_starred_picture) == word.size and word.any(byte => byte != '*')
  not (is_picture and awaits_picture(earlier))
}

fn controls_listing(code: [u8]) -> Bool {
  code.trim_end_chars(".") is "EJECT" | "SKIP1" | "SKIP2" | "SKIP3"
}
