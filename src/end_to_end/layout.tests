// The command `layout`, and so how a copybook is read.

import server/scenarios { CommandResult, run_command, write_file }
import ../main { failure, with_tool }

test "layout lists the fields" with scenarios {
  with_tool(() => {
    listed = run_command("layout accounts.cpy")
    expect listed.exit_code == 0
    expect listed.stdout.contains("    28      3  |   FEE          packed S9(3)V9(2)\n")
    expect listed.stdout.ends_with("A record has 48 bytes.\n")
  })
}

test "a missing or wrong copybook is named" with scenarios {
  with_tool(() => {
    write_file("bad.cpy", "01 R.\n05 A PIC Q.")
    expect run_command("layout bad.cpy") == failure("bad.cpy:2: can't read the picture Q")
    expect run_command("layout lost.cpy") == failure("lost.cpy: no such file or folder")
  })
}

const three_cards = [
  "000100 05 ACCT PIC X(8).",
  "000200 05 BRANCH PIC X(4).",
  "000300 05 NAME PIC X(12).",
].map(card => card.pad_end(80))

test "cards that run together in one line are refused" with scenarios {
  with_tool(() => {
    write_file("flat.cpy", three_cards.join(each("", "\u{85}")))
    expect run_command("layout flat.cpy") == failure(
      "flat.cpy:1: there's code after column 80, so the cards may have lost their line ends"
    )
  })
}

test "a carriage return ends a card, or a comment in free format" with scenarios {
  copybook = each(
    three_cards.join("\r") + "\r",
    "05 ACCT PIC X(8). *> the key\r05 BRANCH PIC X(4).\r05 NAME PIC X(12).",
  )

  with_tool(() => {
    write_file("cr.cpy", copybook)
    expect run_command("layout cr.cpy") == CommandResult {
      stdout: """
        offset  bytes  name    meaning
             0      8  ACCT    text
             8      4  BRANCH  text
            12     12  NAME    text

        A record has 24 bytes.

        """,
    }
  })
}

test "an accent doesn't cut off the end of a card" with scenarios {
  with_tool(() => {
    write_file(
      "accent.cpy",
      """
        000100 01  R.
        000200     05 A PIC X(4) VALUE 'CAFÉ'                          OCCURS 12CHG00001
        000300        TIMES.
        000350*{" A comment may run on.".repeat(5)}
        000400     05 B PIC X(3)                                    VALUE 'ÉTÉ'.CHG00002
        000500     05 C PIC XX.

        """,
    )

    expect run_command("layout accent.cpy") == CommandResult {
      stdout: """
        offset  bytes  name  meaning
             0      4  A     text, 12 times
            48      3  B     text
            51      2  C     text

        A record has 53 bytes.

        """,
    }
  })
}
