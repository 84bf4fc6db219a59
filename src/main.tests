// These tests run the real main on a simulated machine.
import server/scenarios {
  CommandResult, check_all_or_nothing, read_file, read_file_bytes, run_command, write_file,
}
import ./end_to_end/samples {
  Sample, address_or_date, addresses, date_among_addresses, hand_table, kind, kind_and_sub,
  last_subkind_lines, line, lines, mark_or_payment, odd_date, odd_date_in_doubt, payments,
  placeholders_among_dates, printed, subkinds, with_sample,
}

const accounts_copybook: [u8] = embed "../examples/accounts.cpy"
const accounts: [u8] = embed "../examples/accounts.dat"

pub fn with_tool(scene: fn()) {
  files = [("accounts.cpy", accounts_copybook), ("accounts.dat", accounts)]
  scenarios.run(main, autostart: false, files: files, scene)
}

pub fn failure(message: Str) -> CommandResult {
  CommandResult { exit_code: 2, stderr: "overlay: {message}\n" }
}

test "layout lists the fields" with scenarios {
  with_tool(() => {
    listed = run_command("layout accounts.cpy")
    expect listed.exit_code == 0
    expect listed.stdout.contains("    28      3  |   FEE          packed S9(3)V9(2)\n")
    expect listed.stdout.ends_with("A record has 48 bytes.\n")
  })
}

test "a missing or wrong copybook is named" with scenarios {
  with_tool(() => {
    write_file("bad.cpy", "01 R.\n05 A PIC Q.")
    expect run_command("layout bad.cpy") == failure("bad.cpy:2: can't read the picture Q")
    expect run_command("layout lost.cpy") == failure("lost.cpy: no such file or folder")
  })
}

test "without a table, every date is ambiguous" with scenarios {
  with_tool(() => {
    result = run_command("export accounts.cpy accounts.dat --doubts doubts")
    expect result.exit_code == 1 and result.stdout.lines().size == 200
    expect not result.stdout.contains("MATURITY")
    expect result.stderr.lines() == [
      "records: 200",
      "readings chosen: 0 by a rule, 138 as the only valid one",
      "doubtful cases: 62 ambiguous, 0 against a rule, 0 with no valid reading, 1 with an invalid field",
    ]

    expect read_file("doubts")?.lines().size == 63
  })
}

test "an export with no doubts exits with 0" with scenarios {
  with_tool(() => {
    write_file("one.cpy", "01 A PIC X.")
    write_file("one.dat", [0xC1])
    write_file("empty.dat", "")
    expect run_command("export one.cpy one.dat -o out").exit_code == 0
    expect read_file("out") == `{"A":"A"}` + "\n"
    expect run_command("export one.cpy empty.dat -o out").exit_code == 0
    expect read_file("out") == ""
  })
}

test "a file that isn't a whole number of records is refused" with scenarios {
  with_tool(() => {
    write_file("short.dat", accounts[..100])
    write_file("out", "old")
    expect run_command("export accounts.cpy short.dat -o out") == failure(
      "short.dat: 4 bytes are left after the last whole record of 48, so it's cut short or the "
        + "copybook doesn't match"
    )

    expect read_file("out") == "old"
  })
}

test "an output never replaces an input or the other output" with scenarios {
  options =
    each("-o ./accounts.dat", "--doubts accounts.cpy", "-o x --doubts x", "-o x --doubts ./x")
  with_tool(() => {
    result = run_command("export accounts.cpy accounts.dat {options}")
    expect result.exit_code == 2 and result.stderr.contains("would overwrite")
    expect read_file_bytes("accounts.dat") == accounts
    expect read_file_bytes("accounts.cpy") == accounts_copybook
    expect read_file("x") is none
  })
}

test "no command replaces any of its inputs" with scenarios {
  (command, inputs) = each(
    ("analyze one.cpy one.dat -t rules -o", "one.cpy one.dat rules"),
    ("export one.cpy one.dat -t rules -o", "one.cpy one.dat rules"),
    ("export one.cpy one.dat -t rules --doubts", "one.cpy one.dat rules"),
    ("encode one.cpy one.jsonl -o", "one.cpy one.jsonl"),
  )

  with_tool(() => {
    write_small_inputs()
    for input in inputs.words() {
      before = read_file_bytes(input)
      expect run_command("{command} ./{input}")
        == failure("writing ./{input} would overwrite {input}")
      expect read_file_bytes(input) == before
    }
  })
}

fn write_small_inputs() {
  write_file("one.cpy", "01 A PIC X. 01 B PIC 9.")
  write_file("one.dat", [0xC1, 0xF2])
  write_file("one.jsonl", `{"B":"1"}`)
  write_file("rules", "# No rules yet.")
}

test "encoding an export restores the file, doubtful records and all" with scenarios {
  with_tool(() => {
    expect run_command("export accounts.cpy accounts.dat -o lines").exit_code == 1
    expect run_command("encode accounts.cpy lines -o again") == CommandResult {}
    expect read_file_bytes("again") == accounts
  })
}

test "encode names the line that it refuses, and saves nothing" with scenarios {
  with_tool(() => {
    write_file("one.cpy", "01 A PIC 9V9.")
    write_file("lines", [`{"A":"1.2"}`, "", `{"A":"1.25"}`].join("\n"))
    expect run_command("encode one.cpy lines -o out")
      == failure("lines:3: A has too many digits after the point")
    expect read_file("out") is none
    expect run_command("encode one.cpy lines -o lines")
      == failure("writing lines would overwrite lines")
  })
}

test "export follows a table, and names a wrong line in one" with scenarios {
  with_tool(() => {
    write_file("rules", "overlay MAIL-ADDRESS by FLAG-2\n'4' MATURITY")
    result = run_command("export accounts.cpy accounts.dat -t rules")
    expect result.stdout.count(`"DUE-DATE"`) == 61
    expect result.stderr.contains("1 ambiguous, 1 against a rule")

    write_file("rules", "overlay MAIL-ADDRESS by FLAG-2\n'44' MATURITY")
    expect run_command("export accounts.cpy accounts.dat -t rules")
      == failure("rules:2: expected a code of 1 byte")
  })
}

test "analyze finds the lost code, and its table leaves only the real doubts" with scenarios {
  with_tool(() => {
    expect run_command("analyze accounts.cpy accounts.dat -o rules") == CommandResult {}
    expect read_file("rules")?.lines() == [
      "# MAIL-ADDRESS: 28 bytes at offset 18, seen 200 times",
      "#    143  valid as MAIL-ADDRESS",
      "#     62  valid as MATURITY",
      "#     57  valid as PAYMENT",
      "#     62  with several valid readings",
      "#      0  with none",
      "# Fields that predict the valid reading, best first:",
      "#    FLAG-2  has 5 codes, and cuts wrong guesses from 176 to 2",
      "overlay MAIL-ADDRESS by FLAG-2",
      "  '1'  MAIL-ADDRESS  # 53 records: 53 MAIL-ADDRESS",
      "  '2'  MAIL-ADDRESS  # 27 records: 27 MAIL-ADDRESS",
      "  '4'  MATURITY      # 62 records: 62 MAIL-ADDRESS, 61 MATURITY",
      "  '7'  PAYMENT       # 57 records: 57 PAYMENT",
      "  '9'  ?             # 1 record: 1 MAIL-ADDRESS, 1 MATURITY; a rule needs 5",
    ]

    expect run_command("export accounts.cpy accounts.dat -t rules --doubts doubts").exit_code == 1
    expect read_file("doubts")?.lines().map(doubt => doubt.cut(',').0)
      == [`{"record":57`, `{"record":101`, `{"record":160`]
  })
}

test "whatever fails, an output is the old file or the whole new one" with scenarios {
  command = each("analyze one.cpy one.dat", "export one.cpy one.dat", "encode one.cpy one.jsonl")
  with_tool(() => {
    write_file("one.cpy", "01 A PIC X. 01 B PIC 9.")
    write_file("one.dat", [0xC1, 0xC2])
    write_file("one.jsonl", `{"B":"1"}`)
    write_file("out", "old")
    check_all_or_nothing("{command} -o out")
  })
}

test "whatever fails, the list of doubts is the old file or the whole new one" with scenarios {
  with_tool(() => {
    write_small_inputs()
    write_file("doubts", "old")
    check_all_or_nothing("export one.cpy one.dat --doubts doubts")
  })
}

test "a run that can't save its doubts leaves the old export" with scenarios {
  with_tool(() => {
    write_small_inputs()
    write_file("out", "old")
    expect run_command("export one.cpy one.dat -o out --doubts lost/doubts")
      == failure("lost/doubts: no such file or folder")
    expect read_file("out") == "old"
  })
}

test "a record that `unless` holds back is exported, listed and counted as ambiguous"
    with scenarios {
  with_sample(date_among_addresses, () => {
    write_file("rules", "overlay ADDR by KIND\n  'A'  ADDR unless DUE  # as proposed\n  'P'  PAY\n")
    result = run_command("export r.cpy r.dat -t rules --doubts doubts")
    expect result.exit_code == 1
    expect result.stdout == printed(addresses + odd_date_in_doubt + payments)
    expect result.stderr.contains("14 by a rule, 0 as")
      and result.stderr.contains(" 1 ambiguous, 0 against")

    expect run_command("export r.cpy r.dat --doubts without-rules").exit_code == 1
    expect read_file("doubts") == read_file("without-rules")
  })
}

test "under `unless`, an invalid reading is still a conflict" with scenarios {
  with_sample(date_among_addresses, () => {
    write_file("rules", "overlay ADDR always ADDR unless DUE PAY\n")
    conflicts = lines(5, "P", `"ADDR?":{"doubt":"conflict","hex":"000000000000#50c"}`)
    result = run_command("export r.cpy r.dat -t rules")
    expect result.exit_code == 1
    expect result.stdout == printed(addresses + odd_date_in_doubt + conflicts)
  })
}

const address_evidence = """
  # ADDR: 8 bytes at offset 1, seen 15 times
  #    10  valid as ADDR
  #     1  valid as DUE
  #     5  valid as PAY
  #     1  with several valid readings
  #     0  with none
  """

test "analyze keeps a given rule's `unless`, and adds none" with scenarios {
  with_sample(date_among_addresses, () => {
    write_file("rules", "overlay ADDR by KIND\n'A' ADDR\n'P' PAY unless ADDR DUE\n")
    expect run_command("analyze r.cpy r.dat -t rules") == CommandResult {
      stdout: """
        {address_evidence}
        # Kept from the given table:
        overlay ADDR by KIND
          'A'  ADDR
          'P'  PAY unless ADDR DUE

        """,
    }
  })
}

test "a wrong `unless` is refused with its line" with scenarios {
  (rule, message) = each(
    ("PAY unless PAY", "PAY is the rule's own reading"),
    ("? unless DUE", "nothing can follow `?`, since it isn't a rule"),
  )

  with_sample(date_among_addresses, () => {
    write_file("rules", "overlay ADDR by KIND\n'A' ADDR unless DUE\n'P' {rule}\n")
    expect run_command("export r.cpy r.dat -t rules") == failure("rules:3: {message}")
  })
}

test "a proposed rule doesn't pass a date off as an address" with scenarios {
  with_sample(date_among_addresses, () => {
    proposed = run_command("analyze r.cpy r.dat")
    write_file("rules", proposed.stdout)
    exported = run_command("export r.cpy r.dat -t rules")
    expect exported.stdout.lines()[9] == odd_date_in_doubt[0] and exported.exit_code == 1
    expect proposed == CommandResult {
      stdout: """
        {address_evidence}
        # Fields that predict the valid reading, best first:
        #    KIND  has 2 codes, and cuts wrong guesses from 11 to 1
        overlay ADDR by KIND
          'A'  ADDR unless DUE  # 10 records: 10 ADDR, 1 DUE
          'P'  PAY              # 5 records: 5 PAY

        """,
    }
  })
}

test "a looser reading that's valid by chance raises no doubt" with scenarios {
  records = lines(10, ".", `"MARK":"."`) + lines(9, "+", `"PAY":"+2"`) + lines(1, "+", `"PAY":"+4"`)
  with_sample(Sample { copybook: kind + mark_or_payment, lines: records }, () => {
    expect run_command("analyze r.cpy r.dat") == CommandResult {
      stdout: """
        # MARK: 1 byte at offset 1, seen 20 times
        #    11  valid as MARK
        #    10  valid as PAY
        #     1  with several valid readings
        #     0  with none
        # Fields that predict the valid reading, best first:
        #    KIND  has 2 codes, and cuts wrong guesses from 19 to 1
        overlay MARK by KIND
          '.'  MARK  # 10 records: 10 MARK
          '+'  PAY   # 10 records: 1 MARK, 10 PAY

        """,
    }
  })
}

test "export gives each record its narrowest row" with scenarios {
  with_sample(subkinds, () => {
    write_file("rules", hand_table)
    result = run_command("export r.cpy r.dat -t rules")
    expect result.exit_code == 1
    doubts = lines(5, "P2", `"ADDR?":{"doubt":"conflict","hex":"000000000000#25c"}`)
      + lines(7, "A2", `"ADDR?":{"doubt":"ambiguous","hex":"f1f9f8f7f1f1f0f#"}`)
      + lines(1, "A3", `"ADDR?":{"doubt":"conflict","hex":"f840c5d3d440e2e3"}`)
    expect result.stdout == printed(doubts + last_subkind_lines)
  })
}

test "rows that cross are refused with the later one's line" with scenarios {
  with_sample(subkinds, () => {
    write_file("rules", "overlay ADDR by KIND SUB\n'A' any ADDR\nany '2' DUE\n'P' '2' PAY\n")
    expect run_command("{each("export", "analyze")} r.cpy r.dat -t rules")
      == failure("rules:3: any '2' crosses 'A' any, so 'A' '2' needs a row of its own")
  })
}

const subkind_evidence = """
  # ADDR: 8 bytes at offset 2, seen 26 times
  #    15  valid as ADDR
  #     7  valid as DUE
  #    11  valid as PAY
  #     7  with several valid readings
  #     0  with none
  """

test "analyze keeps a pair's rows in their order" with scenarios {
  with_sample(subkinds, () => {
    write_file("rules", hand_table)
    expect run_command("analyze r.cpy r.dat -t rules") == CommandResult {
      stdout: """
        {subkind_evidence}
        # Kept from the given table:
        overlay ADDR by KIND SUB
          'A' any  ADDR unless DUE
          any any  DUE
          any '3'  ?
          'P' '1'  PAY
          'A' '3'  DUE

        """,
    }
  })
}

test "under one field, `any` is for the codes that have no row" with scenarios {
  records =
    [".&", "+&", "/&", "&&"].map(codes => line(codes, `"MARK":"<"`)) + lines(1, "/&", `"MARK":"."`)
  with_sample(Sample { copybook: kind_and_sub + mark_or_payment, lines: records }, () => {
    write_file("rules", "overlay MARK by KIND\nany PAY\n'.' MARK\n'+' ?\n")
    result = run_command("export r.cpy r.dat -t rules")
    expect result.exit_code == 1
    expect result.stdout == printed([
      line(".&", `"MARK":"<"`),
      line("+&", `"MARK?":{"doubt":"ambiguous","hex":"4c"}`),
      line("/&", `"PAY":"+4"`),
      line("&&", `"PAY":"+4"`),
      line("/&", `"MARK?":{"doubt":"conflict","hex":"4b"}`),
    ])
  })
}

test "analyze finds two fields that predict nothing alone" with scenarios {
  crossed = [
    line("+/", `"MARK":"."`),
    line(".&", `"MARK":"."`),
    line("+&", `"PAY":"+2"`),
    line("./", `"PAY":"+2"`),
  ]

  records = List.filled_by(20, i => crossed[i % 4])
  with_sample(Sample { copybook: kind_and_sub + mark_or_payment, lines: records }, () => {
    expect run_command("analyze r.cpy r.dat") == CommandResult {
      stdout: """
        # MARK: 1 byte at offset 2, seen 20 times
        #    10  valid as MARK
        #    10  valid as PAY
        #     0  with several valid readings
        #     0  with none
        # Fields that predict the valid reading, best first:
        #    KIND SUB  has 4 codes, and cuts wrong guesses from 20 to 0
        overlay MARK by KIND SUB
          '.' '&'  MARK  # 5 records: 5 MARK
          '.' '/'  PAY   # 5 records: 5 PAY
          '+' '&'  PAY   # 5 records: 5 PAY
          '+' '/'  MARK  # 5 records: 5 MARK

        """,
    }
  })
}

test "analyze proposes a pair, with `any` for a kind whose subkinds agree" with scenarios {
  with_sample(subkinds, () => {
    expect run_command("analyze r.cpy r.dat") == CommandResult {
      stdout: """
        {subkind_evidence}
        # Fields that predict the valid reading, best first:
        #    KIND SUB  has 6 codes, and cuts wrong guesses from 29 to 2
        #    KIND      has 2 codes, and cuts wrong guesses from 29 to 7
        overlay ADDR by KIND SUB
          'A' '1'  ADDR  # 7 records: 7 ADDR
          'A' '2'  DUE   # 7 records: 7 ADDR, 7 DUE
          'A' '3'  ?     # 1 record: 1 ADDR; a rule needs 5
          'P' any  PAY   # 11 records: 11 PAY

        """,
    }
  })
}

test "analyze fills in a bare heading, though its field predicts nothing" with scenarios {
  with_sample(subkinds, () => {
    write_file("rules", "overlay ADDR by SUB\n")
    expect run_command("analyze r.cpy r.dat -t rules") == CommandResult {
      stdout: """
        {subkind_evidence}
        # Filled in for the given heading:
        overlay ADDR by SUB
          '1'  ?  # 12 records: 7 ADDR, 5 PAY; no reading clearly fits
          '2'  ?  # 12 records: 7 ADDR, 7 DUE, 5 PAY; no reading clearly fits
          '3'  ?  # 2 records: 1 ADDR, 1 PAY; a rule needs 5

        """,
    }
  })
}

const many_placeholders = """
  01 R.
  05 OPENED PIC 9(8) DATE FORMAT YYYYMMDD NULL WHEN SPACES NINES.
  05 CLOSES PIC 9(7) COMP-3 NULL WHEN NINES LOW-VALUES SPACES DATE FORMAT YYYYDDD.
  05 PAID PIC X(6) DATE FORMAT YYMMDD NULL WHEN ZEROS OCCURS 2.
  05 SEEN PIC S9(7) COMP-3 DATE FORMAT YYYYDDD NULL WHEN HIGH-VALUES.
  """

test "layout shows a date's placeholders, and refuses them on a number" with scenarios {
  with_tool(() => {
    write_file("many.cpy", many_placeholders)
    expect run_command("layout many.cpy") == CommandResult {
      stdout: """
        offset  bytes  name    meaning
             0      8  OPENED  zoned date YYYYMMDD or SPACES or NINES
             8      4  CLOSES  packed date YYYYDDD or NINES or LOW-VALUES or SPACES
            12      6  PAID    zoned date YYMMDD or ZEROS, 2 times
            24      4  SEEN    packed date YYYYDDD or HIGH-VALUES

        A record has 28 bytes.

        """,
    }

    write_file(
      "bad.cpy",
      "01 R.\n05 DUE PIC 9(8) DATE FORMAT YYYYMMDD NULL WHEN SPACES.\n05 FEE PIC 9(8) NULL WHEN SPACES.\n",
    )

    expect run_command("layout bad.cpy")
      == failure("bad.cpy:3: NULL WHEN needs a field with a DATE FORMAT")
  })
}

const single_placeholders = """
  01 R.
  05 OPENED PIC 9(8) DATE FORMAT YYYYMMDD NULL WHEN SPACES.
  05 CLOSES PIC 9(7) COMP-3 NULL WHEN NINES DATE FORMAT YYYYDDD.
  05 PAID PIC X(6) DATE FORMAT YYMMDD NULL WHEN ZEROS OCCURS 2.
  05 SEEN PIC S9(7) COMP-3 DATE FORMAT YYYYDDD NULL WHEN HIGH-VALUES.
  """

const no_placeholders = """
  01 R.
  05 OPENED PIC 9(8) DATE FORMAT YYYYMMDD.
  05 CLOSES PIC 9(7) COMP-3 DATE FORMAT YYYYDDD.
  05 PAID PIC X(6) DATE FORMAT YYMMDD OCCURS 2.
  05 SEEN PIC S9(7) COMP-3 DATE FORMAT YYYYDDD.
  """

const date_lines: List<Text> = [
  `{"OPENED":"1987-11-01","CLOSES":"1999-365","PAID":["87-11-01","88-02-29"],"SEEN":"+1990-001"}`,
  `{"OPENED":null,"CLOSES":null,"PAID":[null,"88-02-29"],"SEEN":null}`,
  `{"OPENED":{"hex":"f1f9f8f740404040"},"CLOSES":{"hex":"9999999c"},`
    + `"PAID":[{"hex":"404040404040"},{"hex":"f9f9f9f9f9f9"}],"SEEN":{"hex":"ffffff0c"}}`,
  `{"OPENED":"0000-00-00","CLOSES":"0000-000","PAID":[null,null],"SEEN":{"hex":"00000000"}}`,
]

test "null is encoded as the first placeholder, and exported only where that's listed"
    with scenarios {
  with_tool(() => {
    write_file("many.cpy", many_placeholders)
    write_file("d.jsonl", date_lines.join("\n") + "\n")
    expect run_command("encode many.cpy d.jsonl -o d.dat") == CommandResult {}

    write_file("single.cpy", single_placeholders)
    single = run_command("export single.cpy d.dat")
    expect single.exit_code == 1 and single.stdout == read_file("d.jsonl")

    write_file("plain.cpy", no_placeholders)
    plain = run_command("export plain.cpy d.dat")
    expect plain.exit_code == 1
    expect plain.stdout.lines() == [
      date_lines[0][..],
      `{"OPENED":{"hex":"4040404040404040"},"CLOSES":{"hex":"9999999f"},`
        + `"PAID":["00-00-00","88-02-29"],"SEEN":{"hex":"ffffffff"}}`,
      date_lines[2][..],
      `{"OPENED":"0000-00-00","CLOSES":"0000-000","PAID":["00-00-00","00-00-00"],`
        + `"SEEN":{"hex":"00000000"}}`,
    ]
  })
}

test "a code whose dates are mostly placeholders gets its rule, and is restored" with scenarios {
  with_sample(placeholders_among_dates, () => {
    proposed = run_command("analyze r.cpy r.dat")
    expect proposed == CommandResult {
      stdout: """
        # ADDR: 8 bytes at offset 1, seen 17 times
        #    17  valid as ADDR
        #     7  valid as DUE
        #     7  with several valid readings
        #     0  with none
        # Fields that predict the valid reading, best first:
        #    KIND  has 2 codes, and cuts wrong guesses from 7 to 1
        overlay ADDR by KIND
          'A'  ADDR unless DUE  # 11 records: 11 ADDR, 1 DUE
          'D'  DUE              # 6 records: 6 ADDR, 6 DUE

        """,
    }

    write_file("rules", proposed.stdout)
    expect run_command("export r.cpy r.dat -t rules -o lines").exit_code == 1
    expect read_file("lines")?.lines().last_items(7) == [
      `{"KIND":"A","ADDR?":{"doubt":"ambiguous","hex":"4040404040404040"}}`,
      `{"KIND":"D","DUE":"1987-11-01"}`,
      `{"KIND":"D","DUE":null}`,
      `{"KIND":"D","DUE":null,"DUE~NULL":{"hex":"f9f9f9f9f9f9f9f9"}}`,
      `{"KIND":"D","DUE":"1988-02-29"}`,
      `{"KIND":"D","DUE":null}`,
      `{"KIND":"D","DUE":null,"DUE~NULL":{"hex":"f9f9f9f9f9f9f9f9"}}`,
    ]

    expect run_command("encode r.cpy lines -o again") == CommandResult {}
    expect read_file_bytes("again") == read_file_bytes("r.dat")
  })
}

test "any placeholder is a plain null in the list of doubts" with scenarios {
  with_sample(placeholders_among_dates, () => {
    expect run_command("export r.cpy r.dat --doubts doubts").exit_code == 1
    expect read_file("doubts")?.lines().last_items(2) == [
      `{"record":16,"offset":1,"item":"ADDR","doubt":"ambiguous",`
        + `"valid":{"ADDR":"","DUE":null},"hex":"4040404040404040"}`,
      `{"record":17,"offset":1,"item":"ADDR","doubt":"ambiguous",`
        + `"valid":{"ADDR":"99999999","DUE":null},"hex":"f9f9f9f9f9f9f9f9"}`,
    ]
  })
}

test "a blank date is chosen or doubted like any valid reading" with scenarios {
  records = [".", "+", "&"].map(code => line(code, `"ADDR":""`))
    + [".", "&"].map(code => line(code, `"ADDR":"...."`))
  with_sample(
    Sample { copybook: kind + address_or_date("NULL WHEN SPACES"), lines: records },
    () => {
      write_file("rules", "overlay ADDR by KIND\n'.' DUE\n'+' ADDR unless DUE\n")
      result = run_command("export r.cpy r.dat -t rules")
      expect result.exit_code == 1
      expect result.stdout.lines() == [
        `{"KIND":".","DUE":null}`,
        `{"KIND":"+","ADDR?":{"doubt":"ambiguous","hex":"4040404040404040"}}`,
        `{"KIND":"&","ADDR?":{"doubt":"ambiguous","hex":"4040404040404040"}}`,
        `{"KIND":".","ADDR?":{"doubt":"conflict","hex":"4b4b4b4b40404040"}}`,
        `{"KIND":"&","ADDR":"...."}`,
      ]
    },
  )
}

test "HIGH-VALUES among one code's dates don't pass another's off as addresses" with scenarios {
  copybook = kind + address_or_date("NULL WHEN HIGH-VALUES")
  dates = lines(8, "D", `"DUE":"1987-11-0#"`) + lines(2, "D", `"DUE":null`)
  with_sample(Sample { copybook, lines: addresses + odd_date + dates }, () => {
    proposed = run_command("analyze r.cpy r.dat")
    write_file("rules", proposed.stdout)
    exported = run_command("export r.cpy r.dat -t rules")
    expect exported.exit_code == 1
    expect exported.stdout == printed(addresses + odd_date_in_doubt + dates)
    expect proposed == CommandResult {
      stdout: """
        # ADDR: 8 bytes at offset 1, seen 20 times
        #    18  valid as ADDR
        #    11  valid as DUE
        #     9  with several valid readings
        #     0  with none
        # Fields that predict the valid reading, best first:
        #    KIND  has 2 codes, and cuts wrong guesses from 11 to 3
        overlay ADDR by KIND
          'A'  ADDR unless DUE  # 10 records: 10 ADDR, 1 DUE
          'D'  DUE              # 10 records: 8 ADDR, 10 DUE

        """,
    }
  })
}

test "addresses that begin with a blank field aren't proposed as blank dates" with scenarios {
  copybook = kind
    + "05 ADDR.\n10 CARE-OF PIC X(8).\n10 STREET PIC X(8).\n"
    + "05 DUE REDEFINES ADDR PIC 9(8) DATE FORMAT YYYYMMDD NULL WHEN SPACES.\n"
  full = `"ADDR":{"CARE-OF":"....","STREET":"...."}`
  only_street = `"ADDR":{"CARE-OF":"","STREET":"...."}`
  blank = `"ADDR":{"CARE-OF":"","STREET":""}`

  // The last code has a street in only half of its records.
  records = lines(4, ".", only_street)
    + lines(2, ".", blank)
    + lines(6, "+", full)
    + lines(3, "&", only_street)
    + lines(3, "&", blank)
  with_sample(Sample { copybook, lines: records }, () => {
    expect run_command("analyze r.cpy r.dat") == CommandResult {
      stdout: """
        # ADDR: 16 bytes at offset 1, seen 18 times
        #    18  valid as ADDR
        #    12  valid as DUE
        #    12  with several valid readings
        #     0  with none
        # Fields that predict the valid reading, best first:
        #    KIND  has 3 codes, and cuts wrong guesses from 6 to 0
        overlay ADDR by KIND
          '.'  ?     # 6 records: 6 ADDR, 6 DUE; the file can't tell these apart
          '+'  ADDR  # 6 records: 6 ADDR
          '&'  DUE   # 6 records: 6 ADDR, 6 DUE

        """,
    }
  })
}

test "an input with no records doesn't empty the records file" with scenarios {
  with_tool(() => {
    write_file("none.jsonl", "\n")
    result = run_command("encode accounts.cpy none.jsonl -o accounts.dat")
    expect read_file_bytes("accounts.dat") == accounts
    expect result == failure("none.jsonl has no records, so accounts.dat is left as it is")
  })
}

test "whatever encode is given, a file that had bytes is left with some" with scenarios {
  (given, has_record) = each(
    ("", false),
    ("\n \t\r\n\n", false),
    ("\u{FEFF}", false),
    (`{"B":"1"}`, true),
    ("\n" + `{"B":"1"}` + "\n\n", true),
  )

  // The old file needn't be a whole record.
  had: Text? = each(none, "", "x", "old records")
  with_tool(() => {
    write_small_inputs()
    write_file("lines", given)
    if had is some(text) { write_file("out", text) }
    result = run_command("encode one.cpy lines -o out")
    if not has_record and had is some(text) and not text.is_empty() {
      expect read_file("out") == text
      expect result == failure("lines has no records, so out is left as it is")
    } else {
      expect result == CommandResult {}
      expect read_file_bytes("out") == List.filled(Int(has_record), u8(0xF1))
    }
  })
}

const three_cards = [
  "000100 05 ACCT PIC X(8).",
  "000200 05 BRANCH PIC X(4).",
  "000300 05 NAME PIC X(12).",
].map(card => card.pad_end(80))

test "cards that run together in one line are refused" with scenarios {
  with_tool(() => {
    write_file("flat.cpy", three_cards.join(each("", "\u{85}")))
    expect run_command("layout flat.cpy") == failure(
      "flat.cpy:1: there's code after column 80, so the cards may have lost their line ends"
    )
  })
}

test "a carriage return ends a card, or a comment in free format" with scenarios {
  copybook = each(
    three_cards.join("\r") + "\r",
    "05 ACCT PIC X(8). *> the key\r05 BRANCH PIC X(4).\r05 NAME PIC X(12).",
  )

  with_tool(() => {
    write_file("cr.cpy", copybook)
    expect run_command("layout cr.cpy") == CommandResult {
      stdout: """
        offset  bytes  name    meaning
             0      8  ACCT    text
             8      4  BRANCH  text
            12     12  NAME    text

        A record has 24 bytes.

        """,
    }
  })
}

test "an accent doesn't cut off the end of a card" with scenarios {
  with_tool(() => {
    write_file(
      "accent.cpy",
      """
        000100 01  R.
        000200     05 A PIC X(4) VALUE 'CAFÉ'                          OCCURS 12CHG00001
        000300        TIMES.
        000350*{" A comment may run on.".repeat(5)}
        000400     05 B PIC X(3)                                    VALUE 'ÉTÉ'.CHG00002
        000500     05 C PIC XX.

        """,
    )

    expect run_command("layout accent.cpy") == CommandResult {
      stdout: """
        offset  bytes  name  meaning
             0      4  A     text, 12 times
            48      3  B     text
            51      2  C     text

        A record has 53 bytes.

        """,
    }
  })
}
