// Parses a copybook's data description entries, such as `05 FEE PIC S9(3)V99 COMP-3.`

import ./code_line
import ./mistake { Mistake }
import ./numerals { DatePattern }
import ./picture { ByteCount, Picture }
import ./placeholder { Placeholder }
import ./source { Word }

pub type Usage = display | packed | binary | opaque(size: ByteCount)
pub data SignClause { is_leading: Bool, is_separate: Bool }

pub data Entry {
  line: Int,
  level: Int,
  name: Text = filler,
  redefines: Text? = none,
  picture: Picture? = none,
  usage: Usage? = none,
  sign: SignClause? = none,
  occurs: ByteCount? = none,
  date: DatePattern? = none,
  placeholders: List<Placeholder> = [],
  is_blank_when_zero: Bool = false,
}

pub fn Entry.mistake(self, message: Str) -> Mistake { Mistake { line: @line, message } }

pub const filler = "FILLER"

// Leaves out the entries that take no storage, which are those at levels 66 and 88.
pub fn parse(text: [u8]) -> List<Entry> {
  var entries = List<Entry>()
  for words in source.sentences(text) {
    var sentence = Sentence { words }
    level = sentence.next("a level number").parse_digits(10)
    match level {
      some(66) => sentence.skip_renaming()
      some(88) => sentence.skip_condition()
      some(number) if 1 <= number <= 49 => entries.push(sentence.parse_entry(number))
      else => fail sentence.mistake("expected a level from 01 to 49, but found {words[0].text}")
    }
  }

  entries
}

type Clause =
  | redefines
  | picture
  | usage
  | sign
  | occurs
  | date
  | null_when
  | blank
  | value
  | justified
  | sync

table clause_of(word: Str) -> Clause? {
  "REDEFINES"                       => :redefines
  "PIC" or "PICTURE"                => :picture
  "USAGE"                           => :usage
  "SIGN" or "LEADING" or "TRAILING" => :sign
  "OCCURS"                          => :occurs
  "DATE"                            => :date
  "BLANK"                           => :blank
  "VALUE" or "VALUES"               => :value
  "JUST" or "JUSTIFIED"             => :justified
  "SYNC" or "SYNCHRONIZED"          => :sync
  else                              => usage_of(word).map(_ => Clause.usage)
}

fn usage_of(word: Str) -> Usage? {
  match word.replace("COMPUTATIONAL", "COMP") {
    "DISPLAY" => :display
    "COMP-3" | "PACKED-DECIMAL" => :packed
    "COMP" | "COMP-4" | "COMP-5" | "BINARY" => :binary
    "COMP-1" | "INDEX" | "POINTER" => :opaque(4)
    "COMP-2" => :opaque(8)
    else => none
  }
}

const name_characters = ascii_set("ABCDEFGHIJKLMNOPQRSTUVWXYZ0123456789-_")

// These change the layout in some dialect, so they mustn't pass as the name of an item or an index.
const unreadable_keywords: List<Text> = [
  "BINARY-CHAR", "BINARY-DOUBLE", "BINARY-LONG", "BINARY-SHORT", "COMP-0", "COMP-6", "COMP-N",
  "COMP-X", "COPY", "DEPENDING", "DISPLAY-1", "FLOAT-LONG", "FLOAT-SHORT", "FUNCTION-POINTER",
  "GROUP-USAGE", "NATIONAL", "POINTER-32", "PROCEDURE-POINTER", "SEPARATE", "UTF-8",
]

fn is_name(word: Str) -> Bool {
  clause_of(word) is none
    and not unreadable_keywords.has(word.replace("COMPUTATIONAL", "COMP"))
    and word.skip(0, name_characters) == word.size
    and word.bytes.any(byte => byte.is_letter())
}

const number_characters = ascii_set("0123456789+-.,E")

const figurative_constants: List<Text> = [
  "HIGH-VALUE", "HIGH-VALUES", "LOW-VALUE", "LOW-VALUES", "NULL", "NULLS", "QUOTE", "QUOTES",
  "SPACE", "SPACES", "ZERO", "ZEROES", "ZEROS",
]

fn is_value(word: Str) -> Bool {
  is_number = word.skip(0, number_characters) == word.size and not is_name(word)
  is_number or word == code_line.literal or figurative_constants.has(word)
}

type Sentence { words: [Word], done: Size = 0 }

// Blames the word that was read last.
fn Sentence.mistake(self, message: Str) -> Mistake {
  Mistake { line: @words[@done - 1].line, message }
}

fn Sentence.next(edit self, expected: Str) -> Text {
  word = @words.get(@done) else fail @mistake("expected {expected}, but the entry ends")
  @done += 1
  word.text
}

// Stops at `NULL WHEN`, which a list of names or values would otherwise swallow.
fn Sentence.eat_if(edit self, is_wanted: fn(Str) -> Bool) -> Bool {
  is_found = @words.get(@done) is some(word) and is_wanted(word.text) and not @is_at_null_when()
  if is_found { @done += 1 }
  is_found
}

fn Sentence.eat(edit self, keyword: Str) -> Bool { @eat_if(word => word == keyword) }

// NULL is also a value, and may be a name, so it takes WHEN to begin the clause. In a condition,
// those two words may still be a value and the start of `WHEN SET TO FALSE`.
fn Sentence.is_at_null_when(self) -> Bool {
  @words.get(@done)?.text == "NULL"
    and @words.get(@done + 1)?.text == "WHEN"
    and not (@words.get(@done + 2) is some(word) and word.text is "SET" | "TO" | "FALSE")
}

// Passes over any of these optional words, in order.
fn Sentence.skip(edit self, keywords: [Str]) {
  for keyword in keywords { _ = @eat(keyword) }
}

// Levels 66 and 88 are read to their ends, or a missing period would hide the entry that follows.
fn Sentence.skip_renaming(edit self) {
  while @eat_if(word => is_name(word) or word == "DATE") {}
  @expect_end()
}

fn Sentence.skip_condition(edit self) {
  _ = @next("a name")
  while @eat_if(word => is_value(word) or is_condition_keyword(word)) {}
  @expect_end()
}

fn is_condition_keyword(word: Str) -> Bool {
  word is "VALUE" | "VALUES" | "IS" | "ARE" | "ALL" | "THRU" | "THROUGH" | "WHEN" | "SET" | "TO"
    | "FALSE"
}

fn Sentence.expect_end(self) {
  if @words.get(@done) is some(word) {
    fail Mistake {
      line: @words[0].line,
      message: "expected this entry to end with a period before {word.text}",
    }
  }
}

fn Sentence.parse_entry(edit self, level: Int) -> Entry {
  var entry = Entry { line: @words[0].line, level }, seen = List<Clause>()

  // DATE is a reserved word, but descriptions that were written by hand use it as a name.
  can_be_named_date = @words.get(2)?.text != "FORMAT"
  if @eat_if(word => is_name(word) or (word == "DATE" and can_be_named_date)) {
    entry.name = @words[1].text
  }

  while @done < @words.size {
    is_null_when = @is_at_null_when()
    word = @next("a clause")
    clause = if is_null_when {
      Clause.null_when
    } else {
      clause_of(word) else fail @mistake("{word} isn't a clause that can be read")
    }

    if seen.has(clause) { fail @mistake("{word} repeats an earlier clause") }
    seen.push(clause)
    @parse_clause(clause, word, edit entry)
  }

  if seen.has(:null_when) and entry.date is none {
    fail entry.mistake("NULL WHEN needs a field with a DATE FORMAT")
  }

  entry
}

fn Sentence.parse_clause(edit self, clause: Clause, first_word: Str, edit entry: Entry) {
  match clause {
    :redefines => entry.redefines = @next("a name")
    :picture => {
      @skip(["IS"])
      word = @next("a picture")
      entry.picture = picture.parse(word) else fail @mistake("can't read the picture {word}")
    }
    :usage => {
      @skip(["IS"])
      word = if first_word == "USAGE" { @next("a usage") } else { "{first_word}" }
      entry.usage = usage_of(word) else fail @mistake("can't read the usage {word}")
    }
    :sign => entry.sign = @parse_sign(first_word)
    :occurs => entry.occurs = @parse_occurs()
    :date => {
      @skip(["FORMAT", "IS"])
      entry.date = DatePattern.from_name(@next("a date's format").lower_ascii()) else {
        known = DatePattern.all.map(pattern => pattern.letters).join(", ")
        fail @mistake("a date's format is one of {known}")
      }
    }
    :null_when => entry.placeholders = @parse_placeholders()
    :blank => {
      @skip(["WHEN", "ZERO", "ZEROS", "ZEROES"])
      entry.is_blank_when_zero = true
    }
    :value => {
      @skip(["IS", "ARE", "ALL"])
      word = @next("a value")
      if not is_value(word) and not is_name(word) {
        fail @mistake("expected a value, but found {word}")
      }

      while @eat(code_line.literal) {}
    }
    :justified => @skip(["RIGHT"])
    :sync => fail @mistake("{first_word} can't be read: remove it, and add any slack as FILLER")
  }
}

fn Sentence.parse_placeholders(edit self) -> List<Placeholder> {
  @skip(["WHEN"])
  var listed = List<Placeholder>()
  while @words.get(@done) is some(word) and placeholder.named(word.text) is some(named) {
    @done += 1
    if listed.has(named) { fail @mistake("{named.word} is listed twice") }
    listed.push(named)
  }

  if listed.is_empty() {
    known = Placeholder.all.map(each => each.word).join(", ")
    fail @mistake("NULL WHEN needs one or more of {known}")
  }

  listed
}

fn Sentence.parse_sign(edit self, first_word: Str) -> SignClause {
  @skip(["IS"])
  side = if first_word == "SIGN" { @next("LEADING or TRAILING") } else { "{first_word}" }
  if side is not "LEADING" | "TRAILING" { fail @mistake("expected LEADING or TRAILING") }
  is_separate = @eat("SEPARATE")
  @skip(["CHARACTER"])
  SignClause { is_leading: side == "LEADING", is_separate }
}

fn Sentence.parse_occurs(edit self) -> ByteCount {
  count = @next("a count").parse_digits(10)
  @skip(["TIMES"])
  if @eat("TO") or @eat("DEPENDING") {
    fail @mistake("OCCURS DEPENDING ON can't be read, since records have a fixed length")
  }

  // Keys and indexes take no storage.
  while @eat_if(word => word is "ASCENDING" | "DESCENDING" | "INDEXED") {
    while @eat_if(word => is_name(word)) {}
  }

  ByteCount.of(count else 0) else fail @mistake("expected a count from 1 to {picture.max_size}")
}
