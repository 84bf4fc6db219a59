// Small files for the commands to work on. Each is written as its copybook and its export.

import server/scenarios { CommandResult, run_command, write_file }
import ../main { with_tool }

pub data Sample { copybook: Text, lines: List<Text> }

// Runs the scene with the sample's copybook in r.cpy, and its records in r.dat.
pub fn with_sample(sample: Sample, scene: fn()) {
  with_tool(() => {
    write_file("r.cpy", sample.copybook)
    write_file("r.jsonl", sample.lines.join("\n"))
    expect run_command("encode r.cpy r.jsonl -o r.dat") == CommandResult {}
    scene()
  })
}

// Returns a line of an export. `codes` has the record's KIND, and then its SUB if it has one.
// `member` is the overlay's, as JSON.
pub fn line(codes: Str, member: Str) -> Text {
  sub = if codes.size > 1 { "\"SUB\":\"{codes[1..]}\"," } else { "" }
  "\{\"KIND\":\"{codes[..1]}\",{sub}{member}}"
}

// The member may have a # for the line's number, from 1.
pub fn lines(count: Int, codes: Str, member: Str) -> List<Text> {
  List.filled_by(count, i => line(codes, member.replace("#", "{i + 1}")))
}

pub fn printed(all: [Text]) -> Text { all.join("\n") + "\n" }

// A copybook is one of these headers, and then an overlay.
pub const kind = "01 R.\n05 KIND PIC X.\n"
pub const kind_and_sub = "{kind}05 SUB PIC X.\n"

pub fn address_or_date(null_when: Str) -> Text {
  "05 ADDR PIC X(8).\n05 DUE REDEFINES ADDR PIC 9(8) DATE FORMAT YYYYMMDD {null_when}.\n"
}

const address_date_or_payment =
  address_or_date("") + "05 PAY REDEFINES ADDR PIC S9(13)V99 COMP-3.\n"

// The mark "." isn't a payment, and the payment +2 isn't text. But +4 is the same byte as "<".
pub const mark_or_payment = "05 MARK PIC X.\n05 PAY REDEFINES MARK PIC S9 COMP-3.\n"

pub const addresses = lines(9, "A", `"ADDR":"# OAK ST"`)
pub const payments = lines(5, "P", `"PAY":"+000000000000#.50"`)

// A date under the code for addresses, and how it's exported when that leaves it in doubt.
pub const odd_date = lines(1, "A", `"DUE":"1987-11-30"`)

pub const odd_date_in_doubt =
  lines(1, "A", `"ADDR?":{"doubt":"ambiguous","hex":"f1f9f8f7f1f1f3f0"}`)

pub const date_among_addresses = Sample {
  copybook: kind + address_date_or_payment,
  lines: addresses + odd_date + payments,
}

pub const last_subkind_lines = lines(7, "A1", `"ADDR":"# OAK ST"`)
  + lines(5, "P1", `"PAY":"+000000000000#.50"`)
  + lines(1, "P3", `"PAY":"-0000000000009.75"`)

// Kind P has payments, and kind A has dates or addresses according to its subkind.
pub const subkinds = Sample {
  copybook: kind_and_sub + address_date_or_payment,
  lines: lines(5, "P2", `"PAY":"+000000000000#.25"`)
    + lines(7, "A2", `"DUE":"1987-11-0#"`)
    + lines(1, "A3", `"ADDR":"8 ELM ST"`)
    + last_subkind_lines,
}

// A table for `subkinds` that has each kind of row.
pub const hand_table = """
  overlay ADDR by KIND SUB
  'A' any ADDR unless DUE
  ANY ANY DUE  # all the rest
  any '3' ?
  X'D7' '1' PAY
  'A' '3' DUE
  """

// Code A has ten addresses and a blank, and code D has mostly placeholders.
pub const placeholders_among_dates = Sample {
  copybook: kind + address_or_date("NULL WHEN SPACES NINES"),
  lines: addresses
    + ["MILL RD", ""].map(text => line("A", "\"ADDR\":\"{text}\""))
    + ["19871101", "", "99999999", "19880229", "", "99999999"].map(
      text => line("D", "\"ADDR\":\"{text}\"")
    ),
}
