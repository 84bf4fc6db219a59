// The command `analyze`: first what it proposes, and then what it does with a given table.

import server/scenarios { CommandResult, read_file, run_command, write_file }
import ../main { with_tool }
import ./samples {
  Sample, date_among_addresses, hand_table, kind, kind_and_sub, line, lines, mark_or_payment,
  odd_date_in_doubt, subkinds, with_sample,
}

test "analyze finds the lost code, and its table leaves only the real doubts" with scenarios {
  with_tool(() => {
    expect run_command("analyze accounts.cpy accounts.dat -o rules") == CommandResult {}
    expect read_file("rules")?.lines() == [
      "# MAIL-ADDRESS: 28 bytes at offset 18, seen 200 times",
      "#    143  valid as MAIL-ADDRESS",
      "#     62  valid as MATURITY",
      "#     57  valid as PAYMENT",
      "#     62  with several valid readings",
      "#      0  with none",
      "# Fields that predict the valid reading, best first:",
      "#    FLAG-2  has 5 codes, and cuts wrong guesses from 176 to 2",
      "overlay MAIL-ADDRESS by FLAG-2",
      "  '1'  MAIL-ADDRESS  # 53 records: 53 MAIL-ADDRESS",
      "  '2'  MAIL-ADDRESS  # 27 records: 27 MAIL-ADDRESS",
      "  '4'  MATURITY      # 62 records: 62 MAIL-ADDRESS, 61 MATURITY",
      "  '7'  PAYMENT       # 57 records: 57 PAYMENT",
      "  '9'  ?             # 1 record: 1 MAIL-ADDRESS, 1 MATURITY; a rule needs 5",
    ]

    expect run_command("export accounts.cpy accounts.dat -t rules --doubts doubts").exit_code == 1
    expect read_file("doubts")?.lines().map(doubt => doubt.cut(',').0)
      == [`{"record":57`, `{"record":101`, `{"record":160`]
  })
}

const address_evidence = """
  # ADDR: 8 bytes at offset 1, seen 15 times
  #    10  valid as ADDR
  #     1  valid as DUE
  #     5  valid as PAY
  #     1  with several valid readings
  #     0  with none
  """

const subkind_evidence = """
  # ADDR: 8 bytes at offset 2, seen 26 times
  #    15  valid as ADDR
  #     7  valid as DUE
  #    11  valid as PAY
  #     7  with several valid readings
  #     0  with none
  """

test "a proposed rule doesn't pass a date off as an address" with scenarios {
  with_sample(date_among_addresses, () => {
    proposed = run_command("analyze r.cpy r.dat")
    write_file("rules", proposed.stdout)
    exported = run_command("export r.cpy r.dat -t rules")
    expect exported.stdout.lines()[9] == odd_date_in_doubt[0] and exported.exit_code == 1
    expect proposed == CommandResult {
      stdout: """
        {address_evidence}
        # Fields that predict the valid reading, best first:
        #    KIND  has 2 codes, and cuts wrong guesses from 11 to 1
        overlay ADDR by KIND
          'A'  ADDR unless DUE  # 10 records: 10 ADDR, 1 DUE
          'P'  PAY              # 5 records: 5 PAY

        """,
    }
  })
}

test "a looser reading that's valid by chance raises no doubt" with scenarios {
  records = lines(10, ".", `"MARK":"."`) + lines(9, "+", `"PAY":"+2"`) + lines(1, "+", `"PAY":"+4"`)
  with_sample(Sample { copybook: kind + mark_or_payment, lines: records }, () => {
    expect run_command("analyze r.cpy r.dat") == CommandResult {
      stdout: """
        # MARK: 1 byte at offset 1, seen 20 times
        #    11  valid as MARK
        #    10  valid as PAY
        #     1  with several valid readings
        #     0  with none
        # Fields that predict the valid reading, best first:
        #    KIND  has 2 codes, and cuts wrong guesses from 19 to 1
        overlay MARK by KIND
          '.'  MARK  # 10 records: 10 MARK
          '+'  PAY   # 10 records: 1 MARK, 10 PAY

        """,
    }
  })
}

test "analyze finds two fields that predict nothing alone" with scenarios {
  crossed = [
    line("+/", `"MARK":"."`),
    line(".&", `"MARK":"."`),
    line("+&", `"PAY":"+2"`),
    line("./", `"PAY":"+2"`),
  ]

  records = List.filled_by(20, i => crossed[i % 4])
  with_sample(Sample { copybook: kind_and_sub + mark_or_payment, lines: records }, () => {
    expect run_command("analyze r.cpy r.dat") == CommandResult {
      stdout: """
        # MARK: 1 byte at offset 2, seen 20 times
        #    10  valid as MARK
        #    10  valid as PAY
        #     0  with several valid readings
        #     0  with none
        # Fields that predict the valid reading, best first:
        #    KIND SUB  has 4 codes, and cuts wrong guesses from 20 to 0
        overlay MARK by KIND SUB
          '.' '&'  MARK  # 5 records: 5 MARK
          '.' '/'  PAY   # 5 records: 5 PAY
          '+' '&'  PAY   # 5 records: 5 PAY
          '+' '/'  MARK  # 5 records: 5 MARK

        """,
    }
  })
}

test "analyze proposes a pair, with `any` for a kind whose subkinds agree" with scenarios {
  with_sample(subkinds, () => {
    expect run_command("analyze r.cpy r.dat") == CommandResult {
      stdout: """
        {subkind_evidence}
        # Fields that predict the valid reading, best first:
        #    KIND SUB  has 6 codes, and cuts wrong guesses from 29 to 2
        #    KIND      has 2 codes, and cuts wrong guesses from 29 to 7
        overlay ADDR by KIND SUB
          'A' '1'  ADDR  # 7 records: 7 ADDR
          'A' '2'  DUE   # 7 records: 7 ADDR, 7 DUE
          'A' '3'  ?     # 1 record: 1 ADDR; a rule needs 5
          'P' any  PAY   # 11 records: 11 PAY

        """,
    }
  })
}

test "analyze keeps a given rule's `unless`, and adds none" with scenarios {
  with_sample(date_among_addresses, () => {
    write_file("rules", "overlay ADDR by KIND\n'A' ADDR\n'P' PAY unless ADDR DUE\n")
    expect run_command("analyze r.cpy r.dat -t rules") == CommandResult {
      stdout: """
        {address_evidence}
        # Kept from the given table:
        overlay ADDR by KIND
          'A'  ADDR
          'P'  PAY unless ADDR DUE

        """,
    }
  })
}

test "analyze keeps a pair's rows in their order" with scenarios {
  with_sample(subkinds, () => {
    write_file("rules", hand_table)
    expect run_command("analyze r.cpy r.dat -t rules") == CommandResult {
      stdout: """
        {subkind_evidence}
        # Kept from the given table:
        overlay ADDR by KIND SUB
          'A' any  ADDR unless DUE
          any any  DUE
          any '3'  ?
          'P' '1'  PAY
          'A' '3'  DUE

        """,
    }
  })
}

test "analyze fills in a bare heading, though its field predicts nothing" with scenarios {
  with_sample(subkinds, () => {
    write_file("rules", "overlay ADDR by SUB\n")
    expect run_command("analyze r.cpy r.dat -t rules") == CommandResult {
      stdout: """
        {subkind_evidence}
        # Filled in for the given heading:
        overlay ADDR by SUB
          '1'  ?  # 12 records: 7 ADDR, 5 PAY; no reading clearly fits
          '2'  ?  # 12 records: 7 ADDR, 7 DUE, 5 PAY; no reading clearly fits
          '3'  ?  # 2 records: 1 ADDR, 1 PAY; a rule needs 5

        """,
    }
  })
}
