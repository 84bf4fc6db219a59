fn joined(lines: [Str]) -> Text {
  sentences(lines.join("\n")).map(sentence => sentence.map(word => word.text).join(" ")).join(" | ")
}

test "cards lose their sequence numbers, comments and last columns" {
  expect joined([
    "000100 01  REC.".pad_end(72) + "ACCT0001",
    "000200* IT'S A COMMENT.",
    "",
    "       SKIP1",
    "CHG017     05 A PIC 9(3).99,",
    "              VALUE ZERO.\r",
  ]) == "01 REC | 05 A PIC 9(3).99 VALUE ZERO"
}

test "in free format, a level number isn't taken for a sequence number" {
  expect joined(["    05 a pic x. *> note", "* note", "    05 b pic x ."])
    == "05 A PIC X | 05 B PIC X"
}

test "a picture keeps a period or a comma of its own" {
  expect joined(["05 A PIC ZZ9.. 05 B PICTURE IS 9,. 05 C PIC", "9., VALUE IS 1.."])
    == "05 A PIC ZZ9. | 05 B PICTURE IS 9, | 05 C PIC 9. VALUE IS 1"
}

test "nothing inside a literal counts" {
  expect joined([`05 A VALUE 'IT''S. *> "'. 05 B VALUE X"00".`])
    == "05 A VALUE '…' '…' | 05 B VALUE '…'"
  expect joined(["       05 A VALUE 'AB. ", "      -    'CD'."]) == "05 A VALUE '…' '…'"
}

test "source that may have lost something is refused" {
  expect joined(["01 A.", "05 B PIC X"]) fails Mistake { line: 2, .. }
  expect joined(["       05 A PIC X(1", "      -    0)."]) fails Mistake { line: 2, .. }
}

test "an indented line that's too long for a card keeps its end" {
  expect joined(["        05 A PIC S9(7)".pad_end(72) + "USAGE IS COMP-3", "           VALUE 0."])
    == "05 A PIC S9(7) USAGE IS COMP-3 VALUE 0"
}

test "whatever the indent, no word is lost from a line that's wider than a card" {
  (indent, width) = (" ".repeat(each(0..13)), each(81, 82, 90, 200))
  last = each("COMP-3", "OCCURS 12", "SIGN LEADING SEPARATE")
  first_line = "{indent}05 A PIC S9".pad_end(width - last.size) + last
  expect joined([first_line, "{indent}VALUE 0."]) == "05 A PIC S9 {last} VALUE 0"
}

test "a card may be padded, have a long comment or have accents" {
  card = each(
    "       05 A VALUE 'é'.".pad_end(72) + "ACCT0001",
    "       05 A VALUE 'e'.".pad_end(72) + "ACCT0001   ",
    "       05 A VALUE 'e'. *> ".pad_end(99, '-'),
    "000100 05 A VALUE 'e'.".pad_end(72) + "*> CHANGED IN 1987",
  )

  expect joined([card, "      *".pad_end(99, '*'), "000200 05 B."]) == "05 A VALUE '…' | 05 B"
}

test "a picture of asterisks on its own line isn't a comment" {
  expect joined(["       05 A PIC", "           **,**9.99."]) == "05 A PIC **,**9.99"
}

test "a line may be broken between any two words, with or without a comment" {
  entry = "05 A {each("PIC", "PICTURE IS")} {each("**9", "*(4).99", "-ZZ9", "/99", "$$9")} OCCURS 2"
  all = entry.words().list()
  (at, indent) = (each(1..all.size), each("", "       "))
  between = each("", "      * NOTE", "      *NOTE.", "      *******", "        *> NOTE")
  expect joined([indent + all[..at].join(" "), between, "{indent}{all[at..].join(" ")}."]) == entry
}

// A line's code, in columns 7 to 72, and how many entries end in it.
table Sample | code: Str                     | entries: Int {
  entry      | " 05 A PIC X."                | 1
  two        | " 05 A PIC X. 05 B PIC X."    | 2
  quoting    | " 05 A PIC XX VALUE '*>'."    | 1
  annotated  | " 05 A PIC X. *> 05 B PIC X." | 1
  comment    | "*05 A PIC X."                | 0
  remark     | "   * 05 A PIC X."            | 0
  debugging  | "D05 A PIC X."                | 0
  listing    | " EJECT"                      | 0
  blank      | ""                            | 0
}

type Style = numbered | tagged | unnumbered | free

fn Sample.written(self, style: Style) -> Text {
  match style {
    :numbered => "000100{@code}".pad_end(80)
    :tagged => "000100{@code}".pad_end(72) + "ACCT0001"
    :unnumbered => "      {@code}".pad_end(80)
    :free => if self is :debugging { "" } else { "{@code.trim()}" }
  }
}

test "any line ends give the same words, at the same lines" (lines: List<Sample>, style: Style) {
  written = lines.map(line => line.written(style))
  expected = sentences(written.join("\n"))
  expect expected.size == lines.sum(line => line.entries)
  expect sentences(written.join(each("\r\n", "\r"))) == expected
}

test "cards that run together lose no entry without a refusal" (lines: List<Sample>, style: Style) {
  if style is :free { return }

  // A comment may be of any length, so nothing can tell that it has swallowed a card.
  cards = lines.filter(line => line is not :annotated | :comment | :remark)
  text = cards.map(line => line.written(style)).join(each("", "\u{85}"))
  read = sentences(text) catch _ { return }
  expect read.size >= cards.sum(line => line.entries)
}

test "a card may have only blanks or a comment after column 80" {
  (line, style) = (each(Sample.all), each(Style.numbered, :tagged))
  (beyond, is_code) = each(
    (" \t ", false),
    ("*> X", false),
    ("  *>", false),
    ("X", true),
    ("  * X", true),
    (" X *> X", true),
  )
  text = ["000100 01 R.", line.written(style) + beyond].join(each("\n", "\r\n", "\r"))
  if is_code and line is not :annotated | :comment | :remark {
    expect sentences(text) fails Mistake { line: 2, .. }
  } else {
    expect sentences(text).size == 1 + line.entries
  }
}

test "a comment may begin in column 72, but not inside a word or a literal there" {
  wide = "*> THIS RUNS PAST COLUMN 80"
  expect joined(["000100 05 A PIC".pad_end(71) + wide, "000200 ."]) == "05 A PIC *"
  code = "000100 05 A VALUE".pad_end(69) + each(" X", "' ", "**")
  expect joined([code + wide, "000200 ."]) fails Mistake { line: 1, .. }
}

// Each % stands for a letter. The code ends in column `end`.
fn card_with_letters(sequence: Str, letters: Int, end: Int, tail: Str) -> Text {
  start = "{sequence} 05 A PIC X(9) VALUE '{"%".repeat(letters)}'"
  (start.pad_end(end - 10) + "OCCURS 12.").pad_end(72) + tail
}

test "any one character takes the same column as an E" {
  sequence = each("000100", "      ", "%00100")
  tail = each("", "CHG00001", "CHG%%%%1", "CHG00001*> %", "CHG000012")
  card = card_with_letters(sequence, each(0, 1, 2, 9), each(71, 72, 73), tail)

  // É in Latin-1, and then characters of two, three and four bytes in UTF-8.
  letter = each(concat([[u8(0xC9)]]), concat(["É"]), concat(["€"]), concat(["𝄞"]))
  expect outcome(card.bytes.replace("%", letter)) == outcome(card.replace("%", "E"))
}

// Returns the words, or why there are none.
fn outcome(text: [u8]) -> Text {
  read = sentences(text) catch mistake { return mistake.message }
  read.map(sentence => sentence.map(word => word.text).join(" ")).join(" | ")
}

test "where any of a copybook isn't UTF-8, each byte of it is a column" {
  card = card_with_letters(each("000100", "      "), 2, 72, "CHG00001")
  mixed = concat([card.replace("%%", "É"), "\n      * CAF", [u8(0xC9)]])
  expect sentences(mixed) == sentences(card.replace("%", "E"))
}
