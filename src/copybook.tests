test "every clause, in its long form and its short one" {
  text = each(
    """
      05 Due REDEFINES OTHER PICTURE IS S9(5) USAGE IS COMPUTATIONAL-3 SIGN IS LEADING SEPARATE
        CHARACTER OCCURS 2 TIMES ASCENDING KEY IS DUE INDEXED BY I, J DATE FORMAT IS YYDDD
        BLANK WHEN ZERO JUSTIFIED RIGHT VALUE IS ALL 'A''B'.
      """,
    "5 DUE REDEFINES OTHER VALUE -1.5 COMP-3 PIC S9(5) LEADING SEPARATE OCCURS 2 DATE YYDDD "
      + "BLANK ZERO JUST.",
  )

  expect parse(text) == [
    Entry {
      line: 1,
      level: 5,
      name: "DUE",
      redefines: "OTHER",
      picture: :number(5, 0, true),
      usage: :packed,
      sign: SignClause { is_leading: true, is_separate: true },
      occurs: 2,
      date: :yyddd,
      is_blank_when_zero: true,
    },
  ]
}

test "a name is optional, and entries without storage are left out" {
  expect parse("05 PIC X.\n88 IS-OPEN VALUE 'A' THRU 'C'.\n66 B RENAMES A.")
    == [Entry { line: 1, level: 5, name: "FILLER", picture: :text(1) }]
}

test "what could shift the offsets is refused, with its line" {
  text = each(
    "05 A\nPIC S9(4) COMP SYNC.",
    "05 A\nPIC X OCCURS 1 TO 9 DEPENDING ON N.",
    "05 A\nPIC X OCCURS 0.",
    "05 A\nPIC N(4).",
    "05 A\nUSAGE NATIONAL.",
    "05 A\nPIC X PIC X.",
    "05 A\nPIC.",
    "05 A\nDATE FORMAT YYXX.",
    "05 A\nSIGN IS SEPARATE.",
    "05 A PIC X VALUE 0\n05 B PIC X.",
    "05 A OCCURS 2 INDEXED BY I\n10 B PIC X.",
    "05 A PIC X.\n88 B VALUE 'B'\n05 C PIC X.",
    "05 A PIC X.\nCOPY OTHER.",
    "05 A PIC X.\n77 B PIC X.",
  )

  expect parse(text) fails Mistake { line: 2, .. }
}

expect parse("05 DATE PIC 9(5) DATE FORMAT YYDDD. 05 DATE FORMAT YYDDD PIC 9(5).")
    .map(each => each.name)
  == ["DATE", "FILLER"]
