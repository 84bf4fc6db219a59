test "every clause, in its long form and its short one" {
  text = each(
    """
      05 Due REDEFINES OTHER PICTURE IS S9(5) USAGE IS COMPUTATIONAL-3 SIGN IS LEADING SEPARATE
        CHARACTER OCCURS 2 TIMES ASCENDING KEY IS DUE INDEXED BY I, J DATE FORMAT IS YYDDD
        BLANK WHEN ZERO JUSTIFIED RIGHT VALUE IS ALL 'A''B'.
      """,
    "5 DUE REDEFINES OTHER VALUE -1.5 COMP-3 PIC S9(5) LEADING SEPARATE OCCURS 2 DATE YYDDD "
      + "BLANK ZERO JUST.",
  )

  expect parse(text) == [
    Entry {
      line: 1,
      level: 5,
      name: "DUE",
      redefines: "OTHER",
      picture: :number(5, 0, true),
      usage: :packed,
      sign: SignClause { is_leading: true, is_separate: true },
      occurs: 2,
      date: :yyddd,
      is_blank_when_zero: true,
    },
  ]
}

test "a name is optional, and entries without storage are left out" {
  expect parse("05 PIC X.\n88 IS-OPEN VALUE 'A' THRU 'C'.\n66 B RENAMES A.")
    == [Entry { line: 1, level: 5, name: "FILLER", picture: :text(1) }]
}

test "conditions and renamings in all their forms are left out" {
  entry = each(
    "88 B VALUES ARE 1, 2,3 -4.5 THROUGH +7 10",
    "88 B VALUE IS ZERO ZEROS ZEROES SPACE LOW-VALUES HIGH-VALUE QUOTES NULL ALL '*'",
    "88 B VALUE 'A','B' X'00' WHEN SET TO FALSE IS 'N'",
    "88 B VALUE'A'",
    "88 B VALUE 1.5E+3",
    "66 B RENAMES A OF R THRU DATE IN R",
  )

  expect parse("05 A PIC X. {entry}. 05 C PIC X.").map(each => each.name) == ["A", "C"]
}

test "a missing period is refused, whichever entry it belongs to" {
  entries = [
    "01 R",
    "05 G",
    "10 A PIC 99 VALUE 1",
    "88 A1 VALUE 1 THRU 5",
    "88 A2 VALUE 'A'",
    "05 H OCCURS 3 INDEXED BY I",
    "10 B PIC ZZ9",
    "88 B1 VALUE SPACES",
    "05 J REDEFINES H",
    "10 PIC X",
    "10 K COMP-2",
    "66 L RENAMES A",
    "01 S",
    "05 M PIC X",
  ]

  expect parse(entries.join(".\n") + ".").size == 10
  lost = each(0..entries.size)
  var text = ""
  for i, entry in entries {
    text.add(if i == lost { "{entry}\n" } else { "{entry}.\n" })
  }

  expect parse(text) fails Mistake { .. }
}

test "what could shift the offsets is refused, with its line" {
  text = each(
    "05 A\nPIC S9(4) COMP SYNC.",
    "05 A\nPIC X OCCURS 1 TO 9 DEPENDING ON N.",
    "05 A\nPIC X OCCURS 0.",
    "05 A\nPIC N(4).",
    "05 A\nUSAGE NATIONAL.",
    "05 A\nPIC X PIC X.",
    "05 A\nPIC.",
    "05 A\nDATE FORMAT YYXX.",
    "05 A\nSIGN IS SEPARATE.",
    "05 A PIC X VALUE 0\n05 B PIC X.",
    "05 A OCCURS 2 INDEXED BY I\n10 B PIC X.",
    "05 A PIC X.\n88 B VALUE 'B'\n05 C PIC X.",
    "05 G. 10 A PIC X.\n88 A1 VALUE \"A\" 05 H OCCURS 3. 10 B PIC X.",
    "05 G. 10 A PIC 9.\n88 A1 VALUE 1 2\n05 H. 10 B PIC X.",
    "05 A PIC X.\n88 B VALUE 'B' COPY OTHER.",
    "01 R. 05 A PIC X.\n66 B RENAMES A 01 S. 05 C PIC X.",
    "05 A PIC X\nOCCURS 5 INDEXED BY I DEPENDING ON N.",
    "05 A PIC 99\nOCCURS 5 INDEXED BY I COMPUTATIONAL-6.",
    "05 A PIC X.\n05 NATIONAL PIC 99.",
    "05 A PIC 9(5)\nVALUE COMP-3.",
    "05 A PIC X.\nCOPY OTHER.",
    "05 A PIC X.\n77 B PIC X.",
  )

  expect parse(text) fails Mistake { line: 2, .. }
}

expect parse("05 DATE PIC 9(5) DATE FORMAT YYDDD. 05 DATE FORMAT YYDDD PIC 9(5).")
    .map(each => each.name)
  == ["DATE", "FILLER"]

test "NULL WHEN goes anywhere among a date's clauses" {
  var clauses: List<Text> = [
    "PIC 9(5)",
    "COMP-3",
    "VALUE NULL",
    "OCCURS 2 INDEXED BY I J",
    "DATE FORMAT YYDDD",
  ]

  clauses.insert(each(0..=5), "null when NINES, low-values ZEROS HIGH-VALUES SPACES")
  name = each("DUE", "NULL", "DATE", "")
  expect parse("05 {name} {clauses.join(" ")}.") == [
    Entry {
      line: 1,
      level: 5,
      name: if name == "" { filler } else { name },
      picture: :number(5, 0, false),
      usage: :packed,
      occurs: 2,
      date: :yyddd,
      placeholders: [:nines, :low_values, :zeros, :high_values, :spaces],
    },
  ]
}

test "a wrong NULL WHEN is refused, with its line" {
  needs_one = "NULL WHEN needs one or more of SPACES, LOW-VALUES, HIGH-VALUES, ZEROS, NINES"
  (clauses, message) = each(
    ("NULL WHEN", needs_one),
    ("NULL WHEN OCCURS 2", needs_one),
    ("NULL WHEN BLANKS", needs_one),
    ("NULL WHEN SPACES NINES SPACES", "SPACES is listed twice"),
    ("NULL WHEN SPACES NULL WHEN NINES", "NULL repeats an earlier clause"),
    ("NULL WHEN SPACES ZERO", "ZERO isn't a clause that can be read"),
    ("NULL SPACES", "NULL isn't a clause that can be read"),
  )

  expect parse("05 A PIC 9(5) DATE FORMAT YYDDD\n{clauses}.") fails Mistake { line: 2, message }
}

test "NULL is still a name or a value where it begins no clause" {
  entries = parse(
    "05 NULL PIC X VALUE NULL. 88 A VALUE NULL WHEN SET TO FALSE 'N'. 88 B VALUE NULL WHEN FALSE 0. "
      + "05 NINES REDEFINES NULL PIC X OCCURS 1 INDEXED BY NULL. 66 WHEN RENAMES NULL."
  )

  expect entries.map(each => each.name) == ["NULL", "NINES"]
}
