// The command `export`: first with no table, then with one, and then with one that's wrong.

import server/scenarios { read_file, run_command, write_file }
import ../main { accounts, failure, with_tool }
import ./samples {
  Sample, addresses, date_among_addresses, hand_table, kind_and_sub, last_subkind_lines, line,
  lines, mark_or_payment, odd_date_in_doubt, payments, printed, subkinds, with_sample,
}

test "an export with no doubts exits with 0" with scenarios {
  with_tool(() => {
    write_file("one.cpy", "01 A PIC X.")
    write_file("one.dat", [0xC1])
    write_file("empty.dat", "")
    expect run_command("export one.cpy one.dat -o out").exit_code == 0
    expect read_file("out") == `{"A":"A"}` + "\n"
    expect run_command("export one.cpy empty.dat -o out").exit_code == 0
    expect read_file("out") == ""
  })
}

test "without a table, every date is ambiguous" with scenarios {
  with_tool(() => {
    result = run_command("export accounts.cpy accounts.dat --doubts doubts")
    expect result.exit_code == 1 and result.stdout.lines().size == 200
    expect not result.stdout.contains("MATURITY")
    expect result.stderr.lines() == [
      "records: 200",
      "readings chosen: 0 by a rule, 138 as the only valid one",
      "doubtful cases: 62 ambiguous, 0 against a rule, 0 with no valid reading, 1 with an invalid field",
    ]

    expect read_file("doubts")?.lines().size == 63
  })
}

test "a file that isn't a whole number of records is refused" with scenarios {
  with_tool(() => {
    write_file("short.dat", accounts[..100])
    write_file("out", "old")
    expect run_command("export accounts.cpy short.dat -o out") == failure(
      "short.dat: 4 bytes are left after the last whole record of 48, so it's cut short or the "
        + "copybook doesn't match"
    )

    expect read_file("out") == "old"
  })
}

test "export follows a table, and names a wrong line in one" with scenarios {
  with_tool(() => {
    write_file("rules", "overlay MAIL-ADDRESS by FLAG-2\n'4' MATURITY")
    result = run_command("export accounts.cpy accounts.dat -t rules")
    expect result.stdout.count(`"DUE-DATE"`) == 61
    expect result.stderr.contains("1 ambiguous, 1 against a rule")

    write_file("rules", "overlay MAIL-ADDRESS by FLAG-2\n'44' MATURITY")
    expect run_command("export accounts.cpy accounts.dat -t rules")
      == failure("rules:2: expected a code of 1 byte")
  })
}

test "export gives each record its narrowest row" with scenarios {
  with_sample(subkinds, () => {
    write_file("rules", hand_table)
    result = run_command("export r.cpy r.dat -t rules")
    expect result.exit_code == 1
    doubts = lines(5, "P2", `"ADDR?":{"doubt":"conflict","hex":"000000000000#25c"}`)
      + lines(7, "A2", `"ADDR?":{"doubt":"ambiguous","hex":"f1f9f8f7f1f1f0f#"}`)
      + lines(1, "A3", `"ADDR?":{"doubt":"conflict","hex":"f840c5d3d440e2e3"}`)
    expect result.stdout == printed(doubts + last_subkind_lines)
  })
}

test "under one field, `any` is for the codes that have no row" with scenarios {
  records =
    [".&", "+&", "/&", "&&"].map(codes => line(codes, `"MARK":"<"`)) + lines(1, "/&", `"MARK":"."`)
  with_sample(Sample { copybook: kind_and_sub + mark_or_payment, lines: records }, () => {
    write_file("rules", "overlay MARK by KIND\nany PAY\n'.' MARK\n'+' ?\n")
    result = run_command("export r.cpy r.dat -t rules")
    expect result.exit_code == 1
    expect result.stdout == printed([
      line(".&", `"MARK":"<"`),
      line("+&", `"MARK?":{"doubt":"ambiguous","hex":"4c"}`),
      line("/&", `"PAY":"+4"`),
      line("&&", `"PAY":"+4"`),
      line("/&", `"MARK?":{"doubt":"conflict","hex":"4b"}`),
    ])
  })
}

test "a record that `unless` holds back is exported, listed and counted as ambiguous"
    with scenarios {
  with_sample(date_among_addresses, () => {
    write_file("rules", "overlay ADDR by KIND\n  'A'  ADDR unless DUE  # as proposed\n  'P'  PAY\n")
    result = run_command("export r.cpy r.dat -t rules --doubts doubts")
    expect result.exit_code == 1
    expect result.stdout == printed(addresses + odd_date_in_doubt + payments)
    expect result.stderr.contains("14 by a rule, 0 as")
      and result.stderr.contains(" 1 ambiguous, 0 against")

    expect run_command("export r.cpy r.dat --doubts without-rules").exit_code == 1
    expect read_file("doubts") == read_file("without-rules")
  })
}

test "under `unless`, an invalid reading is still a conflict" with scenarios {
  with_sample(date_among_addresses, () => {
    write_file("rules", "overlay ADDR always ADDR unless DUE PAY\n")
    conflicts = lines(5, "P", `"ADDR?":{"doubt":"conflict","hex":"000000000000#50c"}`)
    result = run_command("export r.cpy r.dat -t rules")
    expect result.exit_code == 1
    expect result.stdout == printed(addresses + odd_date_in_doubt + conflicts)
  })
}

test "a wrong `unless` is refused with its line" with scenarios {
  (rule, message) = each(
    ("PAY unless PAY", "PAY is the rule's own reading"),
    ("? unless DUE", "nothing can follow `?`, since it isn't a rule"),
  )

  with_sample(date_among_addresses, () => {
    write_file("rules", "overlay ADDR by KIND\n'A' ADDR unless DUE\n'P' {rule}\n")
    expect run_command("export r.cpy r.dat -t rules") == failure("rules:3: {message}")
  })
}

test "rows that cross are refused with the later one's line" with scenarios {
  with_sample(subkinds, () => {
    write_file("rules", "overlay ADDR by KIND SUB\n'A' any ADDR\nany '2' DUE\n'P' '2' PAY\n")
    expect run_command("{each("export", "analyze")} r.cpy r.dat -t rules")
      == failure("rules:3: any '2' crosses 'A' any, so 'A' '2' needs a row of its own")
  })
}
