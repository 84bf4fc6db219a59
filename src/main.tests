// These tests run the real main on a simulated machine.
import server/scenarios { CommandResult, run_command, write_file }

const accounts_copybook: [u8] = embed "../examples/accounts.cpy"

fn with_tool(scene: fn()) {
  scenarios.run(main, autostart: false, files: [("accounts.cpy", accounts_copybook)], scene)
}

fn failure(message: Str) -> CommandResult {
  CommandResult { exit_code: 2, stderr: "overlay: {message}\n" }
}

test "layout lists the fields" with scenarios {
  with_tool(() => {
    listed = run_command("layout accounts.cpy")
    expect listed.exit_code == 0
    expect listed.stdout.contains("    28      3  |   FEE          packed S9(3)V9(2)\n")
    expect listed.stdout.ends_with("A record has 48 bytes.\n")
  })
}

test "a missing or wrong copybook is named" with scenarios {
  with_tool(() => {
    write_file("bad.cpy", "01 R.\n05 A PIC Q.")
    expect run_command("layout bad.cpy") == failure("bad.cpy:2: can't read the picture Q")
    expect run_command("layout lost.cpy") == failure("lost.cpy: no such file or folder")
  })
}
