fn joined(lines: [Str]) -> Text {
  sentences(lines.join("\n")).map(sentence => sentence.map(word => word.text).join(" ")).join(" | ")
}

test "cards lose their sequence numbers, comments and last columns" {
  expect joined([
    "000100 01  REC.".pad_end(72) + "ACCT0001",
    "000200* IT'S A COMMENT.",
    "",
    "       SKIP1",
    "CHG017     05 A PIC 9(3).99,",
    "              VALUE ZERO.\r",
  ]) == "01 REC | 05 A PIC 9(3).99 VALUE ZERO"
}

test "in free format, a level number isn't taken for a sequence number" {
  expect joined(["    05 a pic x. *> note", "* note", "    05 b pic x ."])
    == "05 A PIC X | 05 B PIC X"
}

test "a picture keeps a period or a comma of its own" {
  expect joined(["05 A PIC ZZ9.. 05 B PICTURE IS 9,. 05 C PIC", "9., VALUE IS 1.."])
    == "05 A PIC ZZ9. | 05 B PICTURE IS 9, | 05 C PIC 9. VALUE IS 1"
}

test "nothing inside a literal counts" {
  expect joined([`05 A VALUE 'IT''S. *> "'. 05 B VALUE X"00".`])
    == "05 A VALUE '…' '…' | 05 B VALUE '…'"
  expect joined(["       05 A VALUE 'AB. ", "      -    'CD'."]) == "05 A VALUE '…' '…'"
}

test "source that may have lost something is refused" {
  expect joined(["01 A.", "05 B PIC X"]) fails Mistake { line: 2, .. }
  expect joined(["       05 A PIC X(1", "      -    0)."]) fails Mistake { line: 2, .. }
}

test "an indented line that's too long for a card keeps its end" {
  expect joined(["        05 A PIC S9(7)".pad_end(72) + "USAGE IS COMP-3", "           VALUE 0."])
    == "05 A PIC S9(7) USAGE IS COMP-3 VALUE 0"
}

test "whatever the indent, no word is lost from a line that's wider than a card" {
  (indent, width) = (" ".repeat(each(0..13)), each(81, 82, 90, 200))
  last = each("COMP-3", "OCCURS 12", "SIGN LEADING SEPARATE")
  first_line = "{indent}05 A PIC S9".pad_end(width - last.size) + last
  expect joined([first_line, "{indent}VALUE 0."]) == "05 A PIC S9 {last} VALUE 0"
}

test "a card may be padded, have a long comment or have accents" {
  card = each(
    "       05 A VALUE 'é'.".pad_end(72) + "ACCT0001",
    "       05 A VALUE 'e'.".pad_end(72) + "ACCT0001   ",
    "       05 A VALUE 'e'. *> ".pad_end(99, '-'),
    "000100 05 A VALUE 'e'.".pad_end(72) + "CHANGED IN 1987",
  )

  expect joined([card, "      *".pad_end(99, '*'), "000200 05 B."]) == "05 A VALUE '…' | 05 B"
}

test "a picture of asterisks on its own line isn't a comment" {
  expect joined(["       05 A PIC", "           **,**9.99."]) == "05 A PIC **,**9.99"
}

test "a line may be broken between any two words, with or without a comment" {
  entry = "05 A {each("PIC", "PICTURE IS")} {each("**9", "*(4).99", "-ZZ9", "/99", "$$9")} OCCURS 2"
  all = entry.words().list()
  (at, indent) = (each(1..all.size), each("", "       "))
  between = each("", "      * NOTE", "      *NOTE.", "      *******", "        *> NOTE")
  expect joined([indent + all[..at].join(" "), between, "{indent}{all[at..].join(" ")}."]) == entry
}
