// Dates that list placeholders, through each command.

import server/scenarios { CommandResult, read_file, read_file_bytes, run_command, write_file }
import ../main { failure, with_tool }
import ./samples {
  Sample, address_or_date, addresses, kind, line, lines, odd_date, odd_date_in_doubt,
  placeholders_among_dates, printed, with_sample,
}

const many_placeholders = """
  01 R.
  05 OPENED PIC 9(8) DATE FORMAT YYYYMMDD NULL WHEN SPACES NINES.
  05 CLOSES PIC 9(7) COMP-3 NULL WHEN NINES LOW-VALUES SPACES DATE FORMAT YYYYDDD.
  05 PAID PIC X(6) DATE FORMAT YYMMDD NULL WHEN ZEROS OCCURS 2.
  05 SEEN PIC S9(7) COMP-3 DATE FORMAT YYYYDDD NULL WHEN HIGH-VALUES.
  """

test "layout shows a date's placeholders, and refuses them on a number" with scenarios {
  with_tool(() => {
    write_file("many.cpy", many_placeholders)
    expect run_command("layout many.cpy") == CommandResult {
      stdout: """
        offset  bytes  name    meaning
             0      8  OPENED  zoned date YYYYMMDD or SPACES or NINES
             8      4  CLOSES  packed date YYYYDDD or NINES or LOW-VALUES or SPACES
            12      6  PAID    zoned date YYMMDD or ZEROS, 2 times
            24      4  SEEN    packed date YYYYDDD or HIGH-VALUES

        A record has 28 bytes.

        """,
    }

    write_file(
      "bad.cpy",
      "01 R.\n05 DUE PIC 9(8) DATE FORMAT YYYYMMDD NULL WHEN SPACES.\n05 FEE PIC 9(8) NULL WHEN SPACES.\n",
    )

    expect run_command("layout bad.cpy")
      == failure("bad.cpy:3: NULL WHEN needs a field with a DATE FORMAT")
  })
}

const single_placeholders = """
  01 R.
  05 OPENED PIC 9(8) DATE FORMAT YYYYMMDD NULL WHEN SPACES.
  05 CLOSES PIC 9(7) COMP-3 NULL WHEN NINES DATE FORMAT YYYYDDD.
  05 PAID PIC X(6) DATE FORMAT YYMMDD NULL WHEN ZEROS OCCURS 2.
  05 SEEN PIC S9(7) COMP-3 DATE FORMAT YYYYDDD NULL WHEN HIGH-VALUES.
  """

const no_placeholders = """
  01 R.
  05 OPENED PIC 9(8) DATE FORMAT YYYYMMDD.
  05 CLOSES PIC 9(7) COMP-3 DATE FORMAT YYYYDDD.
  05 PAID PIC X(6) DATE FORMAT YYMMDD OCCURS 2.
  05 SEEN PIC S9(7) COMP-3 DATE FORMAT YYYYDDD.
  """

const date_lines: List<Text> = [
  `{"OPENED":"1987-11-01","CLOSES":"1999-365","PAID":["87-11-01","88-02-29"],"SEEN":"+1990-001"}`,
  `{"OPENED":null,"CLOSES":null,"PAID":[null,"88-02-29"],"SEEN":null}`,
  `{"OPENED":{"hex":"f1f9f8f740404040"},"CLOSES":{"hex":"9999999c"},`
    + `"PAID":[{"hex":"404040404040"},{"hex":"f9f9f9f9f9f9"}],"SEEN":{"hex":"ffffff0c"}}`,
  `{"OPENED":"0000-00-00","CLOSES":"0000-000","PAID":[null,null],"SEEN":{"hex":"00000000"}}`,
]

test "null is encoded as the first placeholder, and exported only where that's listed"
    with scenarios {
  with_tool(() => {
    write_file("many.cpy", many_placeholders)
    write_file("d.jsonl", date_lines.join("\n") + "\n")
    expect run_command("encode many.cpy d.jsonl -o d.dat") == CommandResult {}

    write_file("single.cpy", single_placeholders)
    single = run_command("export single.cpy d.dat")
    expect single.exit_code == 1 and single.stdout == read_file("d.jsonl")

    write_file("plain.cpy", no_placeholders)
    plain = run_command("export plain.cpy d.dat")
    expect plain.exit_code == 1
    expect plain.stdout.lines() == [
      date_lines[0][..],
      `{"OPENED":{"hex":"4040404040404040"},"CLOSES":{"hex":"9999999f"},`
        + `"PAID":["00-00-00","88-02-29"],"SEEN":{"hex":"ffffffff"}}`,
      date_lines[2][..],
      `{"OPENED":"0000-00-00","CLOSES":"0000-000","PAID":["00-00-00","00-00-00"],`
        + `"SEEN":{"hex":"00000000"}}`,
    ]
  })
}

test "a blank date is chosen or doubted like any valid reading" with scenarios {
  records = [".", "+", "&"].map(code => line(code, `"ADDR":""`))
    + [".", "&"].map(code => line(code, `"ADDR":"...."`))
  with_sample(
    Sample { copybook: kind + address_or_date("NULL WHEN SPACES"), lines: records },
    () => {
      write_file("rules", "overlay ADDR by KIND\n'.' DUE\n'+' ADDR unless DUE\n")
      result = run_command("export r.cpy r.dat -t rules")
      expect result.exit_code == 1
      expect result.stdout.lines() == [
        `{"KIND":".","DUE":null}`,
        `{"KIND":"+","ADDR?":{"doubt":"ambiguous","hex":"4040404040404040"}}`,
        `{"KIND":"&","ADDR?":{"doubt":"ambiguous","hex":"4040404040404040"}}`,
        `{"KIND":".","ADDR?":{"doubt":"conflict","hex":"4b4b4b4b40404040"}}`,
        `{"KIND":"&","ADDR":"...."}`,
      ]
    },
  )
}

test "any placeholder is a plain null in the list of doubts" with scenarios {
  with_sample(placeholders_among_dates, () => {
    expect run_command("export r.cpy r.dat --doubts doubts").exit_code == 1
    expect read_file("doubts")?.lines().last_items(2) == [
      `{"record":16,"offset":1,"item":"ADDR","doubt":"ambiguous",`
        + `"valid":{"ADDR":"","DUE":null},"hex":"4040404040404040"}`,
      `{"record":17,"offset":1,"item":"ADDR","doubt":"ambiguous",`
        + `"valid":{"ADDR":"99999999","DUE":null},"hex":"f9f9f9f9f9f9f9f9"}`,
    ]
  })
}

test "a code whose dates are mostly placeholders gets its rule, and is restored" with scenarios {
  with_sample(placeholders_among_dates, () => {
    proposed = run_command("analyze r.cpy r.dat")
    expect proposed == CommandResult {
      stdout: """
        # ADDR: 8 bytes at offset 1, seen 17 times
        #    17  valid as ADDR
        #     7  valid as DUE
        #     7  with several valid readings
        #     0  with none
        # Fields that predict the valid reading, best first:
        #    KIND  has 2 codes, and cuts wrong guesses from 7 to 1
        overlay ADDR by KIND
          'A'  ADDR unless DUE  # 11 records: 11 ADDR, 1 DUE
          'D'  DUE              # 6 records: 6 ADDR, 6 DUE

        """,
    }

    write_file("rules", proposed.stdout)
    expect run_command("export r.cpy r.dat -t rules -o lines").exit_code == 1
    expect read_file("lines")?.lines().last_items(7) == [
      `{"KIND":"A","ADDR?":{"doubt":"ambiguous","hex":"4040404040404040"}}`,
      `{"KIND":"D","DUE":"1987-11-01"}`,
      `{"KIND":"D","DUE":null}`,
      `{"KIND":"D","DUE":null,"DUE~NULL":{"hex":"f9f9f9f9f9f9f9f9"}}`,
      `{"KIND":"D","DUE":"1988-02-29"}`,
      `{"KIND":"D","DUE":null}`,
      `{"KIND":"D","DUE":null,"DUE~NULL":{"hex":"f9f9f9f9f9f9f9f9"}}`,
    ]

    expect run_command("encode r.cpy lines -o again") == CommandResult {}
    expect read_file_bytes("again") == read_file_bytes("r.dat")
  })
}

test "HIGH-VALUES among one code's dates don't pass another's off as addresses" with scenarios {
  copybook = kind + address_or_date("NULL WHEN HIGH-VALUES")
  dates = lines(8, "D", `"DUE":"1987-11-0#"`) + lines(2, "D", `"DUE":null`)
  with_sample(Sample { copybook, lines: addresses + odd_date + dates }, () => {
    proposed = run_command("analyze r.cpy r.dat")
    write_file("rules", proposed.stdout)
    exported = run_command("export r.cpy r.dat -t rules")
    expect exported.exit_code == 1
    expect exported.stdout == printed(addresses + odd_date_in_doubt + dates)
    expect proposed == CommandResult {
      stdout: """
        # ADDR: 8 bytes at offset 1, seen 20 times
        #    18  valid as ADDR
        #    11  valid as DUE
        #     9  with several valid readings
        #     0  with none
        # Fields that predict the valid reading, best first:
        #    KIND  has 2 codes, and cuts wrong guesses from 11 to 3
        overlay ADDR by KIND
          'A'  ADDR unless DUE  # 10 records: 10 ADDR, 1 DUE
          'D'  DUE              # 10 records: 8 ADDR, 10 DUE

        """,
    }
  })
}

test "addresses that begin with a blank field aren't proposed as blank dates" with scenarios {
  copybook = kind
    + "05 ADDR.\n10 CARE-OF PIC X(8).\n10 STREET PIC X(8).\n"
    + "05 DUE REDEFINES ADDR PIC 9(8) DATE FORMAT YYYYMMDD NULL WHEN SPACES.\n"
  full = `"ADDR":{"CARE-OF":"....","STREET":"...."}`
  only_street = `"ADDR":{"CARE-OF":"","STREET":"...."}`
  blank = `"ADDR":{"CARE-OF":"","STREET":""}`

  // The last code has a street in only half of its records.
  records = lines(4, ".", only_street)
    + lines(2, ".", blank)
    + lines(6, "+", full)
    + lines(3, "&", only_street)
    + lines(3, "&", blank)
  with_sample(Sample { copybook, lines: records }, () => {
    expect run_command("analyze r.cpy r.dat") == CommandResult {
      stdout: """
        # ADDR: 16 bytes at offset 1, seen 18 times
        #    18  valid as ADDR
        #    12  valid as DUE
        #    12  with several valid readings
        #     0  with none
        # Fields that predict the valid reading, best first:
        #    KIND  has 3 codes, and cuts wrong guesses from 6 to 0
        overlay ADDR by KIND
          '.'  ?     # 6 records: 6 ADDR, 6 DUE; the file can't tell these apart
          '+'  ADDR  # 6 records: 6 ADDR
          '&'  DUE   # 6 records: 6 ADDR, 6 DUE

        """,
    }
  })
}
