// Takes a file through several commands, as a user would.

import server/scenarios { CommandResult, read_file, run_command, write_file }
import ../main { failure, with_tool }
import ./samples { Sample, printed, with_sample }

const record_types = Sample {
  copybook: """
    01 HEAD.
    05 KIND PIC X.
    05 TOTAL PIC S9(15)V99 COMP-3.
    01 ACCT.
    05 KIND PIC X.
    05 SUB PIC X.
    05 ADDR PIC X(8).
    05 DUE REDEFINES ADDR PIC 9(8) DATE FORMAT YYYYMMDD NULL WHEN SPACES NINES.
    """,
  lines: [
    `{"HEAD":{"KIND":"H","TOTAL":"+12.5"}}`,
    `{"ACCT":{"KIND":"A","SUB":"1","ADDR":"1 OAK ST"}}`,
    `{"ACCT":{"KIND":"A","SUB":"1","ADDR":"2 ELM ST"}}`,
    `{"ACCT":{"KIND":"A","SUB":"2","DUE":"1987-11-01"}}`,
    `{"ACCT":{"KIND":"A","SUB":"2","DUE":null}}`,
    `{"ACCT":{"KIND":"A","SUB":"2","DUE":null,"DUE~NULL":{"hex":"f9f9f9f9f9f9f9f9"}}}`,
    `{"HEAD":{"KIND":"H","TOTAL":-3}}`,
  ],
}

test "with a lower --min-records, a small file gets rules for its types and inside one"
    with scenarios {
  with_sample(record_types, () => {
    expect run_command("analyze r.cpy r.dat --min-records 2") == CommandResult {
      stdout: """
        # HEAD: 10 bytes at offset 0, seen 7 times
        #    2  valid as HEAD
        #    5  valid as ACCT
        #    0  with several valid readings
        #    0  with none
        # Fields that predict the valid reading, best first:
        #    HEAD.KIND  has 2 codes, and cuts wrong guesses from 4 to 0
        overlay HEAD by HEAD.KIND
          'A'  ACCT  # 5 records: 5 ACCT
          'H'  HEAD  # 2 records: 2 HEAD

        # ACCT.ADDR: 8 bytes at offset 2, seen 5 times
        #    5  valid as ADDR
        #    3  valid as DUE
        #    3  with several valid readings
        #    0  with none
        # Fields that predict the valid reading, best first:
        #    ACCT.SUB  has 2 codes, and cuts wrong guesses from 2 to 0
        overlay ACCT.ADDR by ACCT.SUB
          '1'  ADDR  # 2 records: 2 ADDR
          '2'  DUE   # 3 records: 3 ADDR, 3 DUE

        """,
    }
  })
}

test "where no field predicts, analyze shows how to name a reading by hand" with scenarios {
  with_sample(record_types, () => {
    expect run_command("analyze r.cpy r.dat") == CommandResult {
      stdout: """
        # HEAD: 10 bytes at offset 0, seen 7 times
        #    2  valid as HEAD
        #    5  valid as ACCT
        #    0  with several valid readings
        #    0  with none
        # No field predicts the valid reading. One needs at most 256 codes, with 5 or more records for most.
        # If you know that one reading always applies, name it in a line like this:
        #   overlay HEAD always HEAD

        # ACCT.ADDR: 8 bytes at offset 2, seen 5 times
        #    5  valid as ADDR
        #    3  valid as DUE
        #    3  with several valid readings
        #    0  with none
        # No field predicts the valid reading. One needs at most 256 codes, with 5 or more records for most.
        # If you know that one reading always applies, name it in a line like this:
        #   overlay ACCT.ADDR always ADDR

        """,
    }
  })
}

test "a table for just the inner overlay exports each record, and isn't overwritten"
    with scenarios {
  with_sample(record_types, () => {
    rules = "overlay ACCT.ADDR by ACCT.SUB\n'1' ADDR\n'2' DUE\n"
    write_file("rules", rules)
    result = run_command("export r.cpy r.dat -t rules")
    expect result.exit_code == 0
    expect result.stdout == printed([
      `{"HEAD":{"KIND":"H","TOTAL":"+000000000000012.50"}}`,
      `{"ACCT":{"KIND":"A","SUB":"1","ADDR":"1 OAK ST"}}`,
      `{"ACCT":{"KIND":"A","SUB":"1","ADDR":"2 ELM ST"}}`,
      `{"ACCT":{"KIND":"A","SUB":"2","DUE":"1987-11-01"}}`,
      `{"ACCT":{"KIND":"A","SUB":"2","DUE":null}}`,
      `{"ACCT":{"KIND":"A","SUB":"2","DUE":null,"DUE~NULL":{"hex":"f9f9f9f9f9f9f9f9"}}}`,
      `{"HEAD":{"KIND":"H","TOTAL":"-000000000000003.00"}}`,
    ])

    expect run_command("export r.cpy r.dat -t rules --doubts ./rules")
      == failure("writing ./rules would overwrite rules")
    expect read_file("rules") == rules
  })
}

const odd_cards = """
  000100 01  LOAN.                                                        LOAN0001
  000200*    05 OLD PIC X(9).                                             LOAN0001
  000300D    05 TRACE PIC X(9).                                           LOAN0001
  000400     05 TAG PIC XX VALUE '*>'. 05 FILLER PIC X.                   LOAN0001
  000500     05 MEMO PIC X(4) VALUE 'A.                                   LOAN0001
  000600-       'B'. *> 05 LOST PIC X.                                    LOAN0001
  000700        88 NO-MEMO VALUE SPACES.                                  LOAN0001
  000800 EJECT                                                            LOAN0001
  000900     05 TERM OCCURS 2.                                            LOAN0001
  001000        10 RATE PIC S9V99 SIGN LEADING SEPARATE.                  LOAN0001
  001100        10 DAYS PIC S9(4) COMP.                                   LOAN0001
  001200     05 SHOWN PIC                                                 LOAN0001
  001300        **9.99CR.                                                 LOAN0001
  001400     05 FILLER PIC XX.                                            LOAN0001
  """

test "cards of every kind are listed, encoded and exported" with scenarios {
  with_tool(() => {
    write_file("r.cpy", odd_cards + "\n")
    expect run_command("layout r.cpy") == CommandResult {
      stdout: """
        offset  bytes  name      meaning
             0      2  TAG       text
             2      1  FILLER    filler
             3      4  MEMO      text
             7      6  TERM      group, 2 times
             7      4    RATE    zoned, sign leading separate, S9(1)V9(2)
            11      2    DAYS    binary S9(4)
            19      8  SHOWN     edited number
            27      2  FILLER~2  filler

        A record has 29 bytes.

        """,
    }

    lines = [
      `{"TAG":"é","MEMO":null,"TERM":[{"RATE":"-1.5","DAYS":-2},`
        + `{"RATE":"+0.07","DAYS":32767}],"SHOWN":"*12.50CR","FILLER~2":{"hex":"0001"}}`,
      `{"TAG":"AB","FILLER":"*","MEMO":"OK","TERM":[{"RATE":"+9.99","DAYS":0},`
        + `{"RATE":{"hex":"40404040"},"DAYS":30}],"SHOWN":"**0.00"}`,
    ]

    write_file("r.jsonl", printed(lines))
    expect run_command("encode r.cpy r.jsonl -o r.dat") == CommandResult {}
    result = run_command("export r.cpy r.dat")
    expect result.exit_code == 1
    expect result.stdout == printed([
      `{"TAG":"é","MEMO":null,"TERM":[{"RATE":"-1.50","DAYS":"-0002"},`
        + `{"RATE":"+0.07","DAYS":"+32767"}],"SHOWN":"*12.50CR","FILLER~2":{"hex":"0001"}}`,
      `{"TAG":"AB","FILLER":"*","MEMO":"OK","TERM":[{"RATE":"+9.99","DAYS":"+0000"},`
        + `{"RATE":{"hex":"40404040"},"DAYS":"+0030"}],"SHOWN":"**0.00"}`,
    ])
  })
}
