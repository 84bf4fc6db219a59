// What every command does to keep its inputs and its old outputs safe.

import server/scenarios {
  check_all_or_nothing, read_file, read_file_bytes, run_command, write_file,
}
import ../main { accounts, accounts_copybook, failure, with_tool, write_small_inputs }

test "an output never replaces an input or the other output" with scenarios {
  options =
    each("-o ./accounts.dat", "--doubts accounts.cpy", "-o x --doubts x", "-o x --doubts ./x")
  with_tool(() => {
    result = run_command("export accounts.cpy accounts.dat {options}")
    expect result.exit_code == 2 and result.stderr.contains("would overwrite")
    expect read_file_bytes("accounts.dat") == accounts
    expect read_file_bytes("accounts.cpy") == accounts_copybook
    expect read_file("x") is none
  })
}

test "no command replaces any of its inputs" with scenarios {
  (command, inputs) = each(
    ("analyze one.cpy one.dat -t rules -o", "one.cpy one.dat rules"),
    ("export one.cpy one.dat -t rules -o", "one.cpy one.dat rules"),
    ("export one.cpy one.dat -t rules --doubts", "one.cpy one.dat rules"),
    ("encode one.cpy one.jsonl -o", "one.cpy one.jsonl"),
  )

  with_tool(() => {
    write_small_inputs()
    for input in inputs.words() {
      before = read_file_bytes(input)
      expect run_command("{command} ./{input}")
        == failure("writing ./{input} would overwrite {input}")
      expect read_file_bytes(input) == before
    }
  })
}

test "whatever fails, an output is the old file or the whole new one" with scenarios {
  command = each("analyze one.cpy one.dat", "export one.cpy one.dat", "encode one.cpy one.jsonl")
  with_tool(() => {
    write_file("one.cpy", "01 A PIC X. 01 B PIC 9.")
    write_file("one.dat", [0xC1, 0xC2])
    write_file("one.jsonl", `{"B":"1"}`)
    write_file("out", "old")
    check_all_or_nothing("{command} -o out")
  })
}

test "whatever fails, the list of doubts is the old file or the whole new one" with scenarios {
  with_tool(() => {
    write_small_inputs()
    write_file("doubts", "old")
    check_all_or_nothing("export one.cpy one.dat --doubts doubts")
  })
}

test "a run that can't save its doubts leaves the old export" with scenarios {
  with_tool(() => {
    write_small_inputs()
    write_file("out", "old")
    expect run_command("export one.cpy one.dat -o out --doubts lost/doubts")
      == failure("lost/doubts: no such file or folder")
    expect read_file("out") == "old"
  })
}
