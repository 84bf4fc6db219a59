// The command `encode`.

import server/scenarios { CommandResult, read_file, read_file_bytes, run_command, write_file }
import ../main { accounts, failure, with_tool, write_small_inputs }

test "encoding an export restores the file, doubtful records and all" with scenarios {
  with_tool(() => {
    expect run_command("export accounts.cpy accounts.dat -o lines").exit_code == 1
    expect run_command("encode accounts.cpy lines -o again") == CommandResult {}
    expect read_file_bytes("again") == accounts
  })
}

test "encode names the line that it refuses, and saves nothing" with scenarios {
  with_tool(() => {
    write_file("one.cpy", "01 A PIC 9V9.")
    write_file("lines", [`{"A":"1.2"}`, "", `{"A":"1.25"}`].join("\n"))
    expect run_command("encode one.cpy lines -o out")
      == failure("lines:3: A has too many digits after the point")
    expect read_file("out") is none
    expect run_command("encode one.cpy lines -o lines")
      == failure("writing lines would overwrite lines")
  })
}

test "an input with no records doesn't empty the records file" with scenarios {
  with_tool(() => {
    write_file("none.jsonl", "\n")
    result = run_command("encode accounts.cpy none.jsonl -o accounts.dat")
    expect read_file_bytes("accounts.dat") == accounts
    expect result == failure("none.jsonl has no records, so accounts.dat is left as it is")
  })
}

test "whatever encode is given, a file that had bytes is left with some" with scenarios {
  (given, has_record) = each(
    ("", false),
    ("\n \t\r\n\n", false),
    ("\u{FEFF}", false),
    (`{"B":"1"}`, true),
    ("\n" + `{"B":"1"}` + "\n\n", true),
  )

  // The old file needn't be a whole record.
  had: Text? = each(none, "", "x", "old records")
  with_tool(() => {
    write_small_inputs()
    write_file("lines", given)
    if had is some(text) { write_file("out", text) }
    result = run_command("encode one.cpy lines -o out")
    if not has_record and had is some(text) and not text.is_empty() {
      expect read_file("out") == text
      expect result == failure("lines has no records, so out is left as it is")
    } else {
      expect result == CommandResult {}
      expect read_file_bytes("out") == List.filled(Int(has_record), u8(0xF1))
    }
  })
}
