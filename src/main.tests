// These tests run the real main on a simulated machine.
import server/scenarios { CommandResult, read_file, run_command, write_file }
import ./end_to_end/samples {
  Sample, addresses, date_among_addresses, hand_table, kind, kind_and_sub, last_subkind_lines, line,
  lines, mark_or_payment, odd_date_in_doubt, payments, printed, subkinds, with_sample,
}

pub const accounts_copybook: [u8] = embed "../examples/accounts.cpy"
pub const accounts: [u8] = embed "../examples/accounts.dat"

pub fn with_tool(scene: fn()) {
  files = [("accounts.cpy", accounts_copybook), ("accounts.dat", accounts)]
  scenarios.run(main, autostart: false, files: files, scene)
}

pub fn failure(message: Str) -> CommandResult {
  CommandResult { exit_code: 2, stderr: "overlay: {message}\n" }
}

test "without a table, every date is ambiguous" with scenarios {
  with_tool(() => {
    result = run_command("export accounts.cpy accounts.dat --doubts doubts")
    expect result.exit_code == 1 and result.stdout.lines().size == 200
    expect not result.stdout.contains("MATURITY")
    expect result.stderr.lines() == [
      "records: 200",
      "readings chosen: 0 by a rule, 138 as the only valid one",
      "doubtful cases: 62 ambiguous, 0 against a rule, 0 with no valid reading, 1 with an invalid field",
    ]

    expect read_file("doubts")?.lines().size == 63
  })
}

test "an export with no doubts exits with 0" with scenarios {
  with_tool(() => {
    write_file("one.cpy", "01 A PIC X.")
    write_file("one.dat", [0xC1])
    write_file("empty.dat", "")
    expect run_command("export one.cpy one.dat -o out").exit_code == 0
    expect read_file("out") == `{"A":"A"}` + "\n"
    expect run_command("export one.cpy empty.dat -o out").exit_code == 0
    expect read_file("out") == ""
  })
}

test "a file that isn't a whole number of records is refused" with scenarios {
  with_tool(() => {
    write_file("short.dat", accounts[..100])
    write_file("out", "old")
    expect run_command("export accounts.cpy short.dat -o out") == failure(
      "short.dat: 4 bytes are left after the last whole record of 48, so it's cut short or the "
        + "copybook doesn't match"
    )

    expect read_file("out") == "old"
  })
}

pub fn write_small_inputs() {
  write_file("one.cpy", "01 A PIC X. 01 B PIC 9.")
  write_file("one.dat", [0xC1, 0xF2])
  write_file("one.jsonl", `{"B":"1"}`)
  write_file("rules", "# No rules yet.")
}

test "export follows a table, and names a wrong line in one" with scenarios {
  with_tool(() => {
    write_file("rules", "overlay MAIL-ADDRESS by FLAG-2\n'4' MATURITY")
    result = run_command("export accounts.cpy accounts.dat -t rules")
    expect result.stdout.count(`"DUE-DATE"`) == 61
    expect result.stderr.contains("1 ambiguous, 1 against a rule")

    write_file("rules", "overlay MAIL-ADDRESS by FLAG-2\n'44' MATURITY")
    expect run_command("export accounts.cpy accounts.dat -t rules")
      == failure("rules:2: expected a code of 1 byte")
  })
}

test "analyze finds the lost code, and its table leaves only the real doubts" with scenarios {
  with_tool(() => {
    expect run_command("analyze accounts.cpy accounts.dat -o rules") == CommandResult {}
    expect read_file("rules")?.lines() == [
      "# MAIL-ADDRESS: 28 bytes at offset 18, seen 200 times",
      "#    143  valid as MAIL-ADDRESS",
      "#     62  valid as MATURITY",
      "#     57  valid as PAYMENT",
      "#     62  with several valid readings",
      "#      0  with none",
      "# Fields that predict the valid reading, best first:",
      "#    FLAG-2  has 5 codes, and cuts wrong guesses from 176 to 2",
      "overlay MAIL-ADDRESS by FLAG-2",
      "  '1'  MAIL-ADDRESS  # 53 records: 53 MAIL-ADDRESS",
      "  '2'  MAIL-ADDRESS  # 27 records: 27 MAIL-ADDRESS",
      "  '4'  MATURITY      # 62 records: 62 MAIL-ADDRESS, 61 MATURITY",
      "  '7'  PAYMENT       # 57 records: 57 PAYMENT",
      "  '9'  ?             # 1 record: 1 MAIL-ADDRESS, 1 MATURITY; a rule needs 5",
    ]

    expect run_command("export accounts.cpy accounts.dat -t rules --doubts doubts").exit_code == 1
    expect read_file("doubts")?.lines().map(doubt => doubt.cut(',').0)
      == [`{"record":57`, `{"record":101`, `{"record":160`]
  })
}

test "a record that `unless` holds back is exported, listed and counted as ambiguous"
    with scenarios {
  with_sample(date_among_addresses, () => {
    write_file("rules", "overlay ADDR by KIND\n  'A'  ADDR unless DUE  # as proposed\n  'P'  PAY\n")
    result = run_command("export r.cpy r.dat -t rules --doubts doubts")
    expect result.exit_code == 1
    expect result.stdout == printed(addresses + odd_date_in_doubt + payments)
    expect result.stderr.contains("14 by a rule, 0 as")
      and result.stderr.contains(" 1 ambiguous, 0 against")

    expect run_command("export r.cpy r.dat --doubts without-rules").exit_code == 1
    expect read_file("doubts") == read_file("without-rules")
  })
}

test "under `unless`, an invalid reading is still a conflict" with scenarios {
  with_sample(date_among_addresses, () => {
    write_file("rules", "overlay ADDR always ADDR unless DUE PAY\n")
    conflicts = lines(5, "P", `"ADDR?":{"doubt":"conflict","hex":"000000000000#50c"}`)
    result = run_command("export r.cpy r.dat -t rules")
    expect result.exit_code == 1
    expect result.stdout == printed(addresses + odd_date_in_doubt + conflicts)
  })
}

const address_evidence = """
  # ADDR: 8 bytes at offset 1, seen 15 times
  #    10  valid as ADDR
  #     1  valid as DUE
  #     5  valid as PAY
  #     1  with several valid readings
  #     0  with none
  """

test "analyze keeps a given rule's `unless`, and adds none" with scenarios {
  with_sample(date_among_addresses, () => {
    write_file("rules", "overlay ADDR by KIND\n'A' ADDR\n'P' PAY unless ADDR DUE\n")
    expect run_command("analyze r.cpy r.dat -t rules") == CommandResult {
      stdout: """
        {address_evidence}
        # Kept from the given table:
        overlay ADDR by KIND
          'A'  ADDR
          'P'  PAY unless ADDR DUE

        """,
    }
  })
}

test "a wrong `unless` is refused with its line" with scenarios {
  (rule, message) = each(
    ("PAY unless PAY", "PAY is the rule's own reading"),
    ("? unless DUE", "nothing can follow `?`, since it isn't a rule"),
  )

  with_sample(date_among_addresses, () => {
    write_file("rules", "overlay ADDR by KIND\n'A' ADDR unless DUE\n'P' {rule}\n")
    expect run_command("export r.cpy r.dat -t rules") == failure("rules:3: {message}")
  })
}

test "a proposed rule doesn't pass a date off as an address" with scenarios {
  with_sample(date_among_addresses, () => {
    proposed = run_command("analyze r.cpy r.dat")
    write_file("rules", proposed.stdout)
    exported = run_command("export r.cpy r.dat -t rules")
    expect exported.stdout.lines()[9] == odd_date_in_doubt[0] and exported.exit_code == 1
    expect proposed == CommandResult {
      stdout: """
        {address_evidence}
        # Fields that predict the valid reading, best first:
        #    KIND  has 2 codes, and cuts wrong guesses from 11 to 1
        overlay ADDR by KIND
          'A'  ADDR unless DUE  # 10 records: 10 ADDR, 1 DUE
          'P'  PAY              # 5 records: 5 PAY

        """,
    }
  })
}

test "a looser reading that's valid by chance raises no doubt" with scenarios {
  records = lines(10, ".", `"MARK":"."`) + lines(9, "+", `"PAY":"+2"`) + lines(1, "+", `"PAY":"+4"`)
  with_sample(Sample { copybook: kind + mark_or_payment, lines: records }, () => {
    expect run_command("analyze r.cpy r.dat") == CommandResult {
      stdout: """
        # MARK: 1 byte at offset 1, seen 20 times
        #    11  valid as MARK
        #    10  valid as PAY
        #     1  with several valid readings
        #     0  with none
        # Fields that predict the valid reading, best first:
        #    KIND  has 2 codes, and cuts wrong guesses from 19 to 1
        overlay MARK by KIND
          '.'  MARK  # 10 records: 10 MARK
          '+'  PAY   # 10 records: 1 MARK, 10 PAY

        """,
    }
  })
}

test "export gives each record its narrowest row" with scenarios {
  with_sample(subkinds, () => {
    write_file("rules", hand_table)
    result = run_command("export r.cpy r.dat -t rules")
    expect result.exit_code == 1
    doubts = lines(5, "P2", `"ADDR?":{"doubt":"conflict","hex":"000000000000#25c"}`)
      + lines(7, "A2", `"ADDR?":{"doubt":"ambiguous","hex":"f1f9f8f7f1f1f0f#"}`)
      + lines(1, "A3", `"ADDR?":{"doubt":"conflict","hex":"f840c5d3d440e2e3"}`)
    expect result.stdout == printed(doubts + last_subkind_lines)
  })
}

test "rows that cross are refused with the later one's line" with scenarios {
  with_sample(subkinds, () => {
    write_file("rules", "overlay ADDR by KIND SUB\n'A' any ADDR\nany '2' DUE\n'P' '2' PAY\n")
    expect run_command("{each("export", "analyze")} r.cpy r.dat -t rules")
      == failure("rules:3: any '2' crosses 'A' any, so 'A' '2' needs a row of its own")
  })
}

const subkind_evidence = """
  # ADDR: 8 bytes at offset 2, seen 26 times
  #    15  valid as ADDR
  #     7  valid as DUE
  #    11  valid as PAY
  #     7  with several valid readings
  #     0  with none
  """

test "analyze keeps a pair's rows in their order" with scenarios {
  with_sample(subkinds, () => {
    write_file("rules", hand_table)
    expect run_command("analyze r.cpy r.dat -t rules") == CommandResult {
      stdout: """
        {subkind_evidence}
        # Kept from the given table:
        overlay ADDR by KIND SUB
          'A' any  ADDR unless DUE
          any any  DUE
          any '3'  ?
          'P' '1'  PAY
          'A' '3'  DUE

        """,
    }
  })
}

test "under one field, `any` is for the codes that have no row" with scenarios {
  records =
    [".&", "+&", "/&", "&&"].map(codes => line(codes, `"MARK":"<"`)) + lines(1, "/&", `"MARK":"."`)
  with_sample(Sample { copybook: kind_and_sub + mark_or_payment, lines: records }, () => {
    write_file("rules", "overlay MARK by KIND\nany PAY\n'.' MARK\n'+' ?\n")
    result = run_command("export r.cpy r.dat -t rules")
    expect result.exit_code == 1
    expect result.stdout == printed([
      line(".&", `"MARK":"<"`),
      line("+&", `"MARK?":{"doubt":"ambiguous","hex":"4c"}`),
      line("/&", `"PAY":"+4"`),
      line("&&", `"PAY":"+4"`),
      line("/&", `"MARK?":{"doubt":"conflict","hex":"4b"}`),
    ])
  })
}

test "analyze finds two fields that predict nothing alone" with scenarios {
  crossed = [
    line("+/", `"MARK":"."`),
    line(".&", `"MARK":"."`),
    line("+&", `"PAY":"+2"`),
    line("./", `"PAY":"+2"`),
  ]

  records = List.filled_by(20, i => crossed[i % 4])
  with_sample(Sample { copybook: kind_and_sub + mark_or_payment, lines: records }, () => {
    expect run_command("analyze r.cpy r.dat") == CommandResult {
      stdout: """
        # MARK: 1 byte at offset 2, seen 20 times
        #    10  valid as MARK
        #    10  valid as PAY
        #     0  with several valid readings
        #     0  with none
        # Fields that predict the valid reading, best first:
        #    KIND SUB  has 4 codes, and cuts wrong guesses from 20 to 0
        overlay MARK by KIND SUB
          '.' '&'  MARK  # 5 records: 5 MARK
          '.' '/'  PAY   # 5 records: 5 PAY
          '+' '&'  PAY   # 5 records: 5 PAY
          '+' '/'  MARK  # 5 records: 5 MARK

        """,
    }
  })
}

test "analyze proposes a pair, with `any` for a kind whose subkinds agree" with scenarios {
  with_sample(subkinds, () => {
    expect run_command("analyze r.cpy r.dat") == CommandResult {
      stdout: """
        {subkind_evidence}
        # Fields that predict the valid reading, best first:
        #    KIND SUB  has 6 codes, and cuts wrong guesses from 29 to 2
        #    KIND      has 2 codes, and cuts wrong guesses from 29 to 7
        overlay ADDR by KIND SUB
          'A' '1'  ADDR  # 7 records: 7 ADDR
          'A' '2'  DUE   # 7 records: 7 ADDR, 7 DUE
          'A' '3'  ?     # 1 record: 1 ADDR; a rule needs 5
          'P' any  PAY   # 11 records: 11 PAY

        """,
    }
  })
}

test "analyze fills in a bare heading, though its field predicts nothing" with scenarios {
  with_sample(subkinds, () => {
    write_file("rules", "overlay ADDR by SUB\n")
    expect run_command("analyze r.cpy r.dat -t rules") == CommandResult {
      stdout: """
        {subkind_evidence}
        # Filled in for the given heading:
        overlay ADDR by SUB
          '1'  ?  # 12 records: 7 ADDR, 5 PAY; no reading clearly fits
          '2'  ?  # 12 records: 7 ADDR, 7 DUE, 5 PAY; no reading clearly fits
          '3'  ?  # 2 records: 1 ADDR, 1 PAY; a rule needs 5

        """,
    }
  })
}
