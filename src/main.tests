// Runs the real main on a simulated machine, for the tests in end_to_end/.

import server/scenarios { CommandResult, write_file }

pub const accounts_copybook: [u8] = embed "../examples/accounts.cpy"
pub const accounts: [u8] = embed "../examples/accounts.dat"

// The machine starts with the example's two files.
pub fn with_tool(scene: fn()) {
  files = [("accounts.cpy", accounts_copybook), ("accounts.dat", accounts)]
  scenarios.run(main, autostart: false, files: files, scene)
}

pub fn failure(message: Str) -> CommandResult {
  CommandResult { exit_code: 2, stderr: "overlay: {message}\n" }
}

pub fn write_small_inputs() {
  write_file("one.cpy", "01 A PIC X. 01 B PIC 9.")
  write_file("one.dat", [0xC1, 0xF2])
  write_file("one.jsonl", `{"B":"1"}`)
  write_file("rules", "# No rules yet.")
}
