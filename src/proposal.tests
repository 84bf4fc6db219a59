// The proposal_*.tests files have the other subjects, and share the helpers that are here.

import random
import tasks
import ./helpers { bytes_of }
import ./sieve

// Returns the proposal, once it has checked that it parses.
pub fn proposal_for(
  copybook: Str,
  records: [List<u8>],
  min_records: MinRecords = 5,
  settled: Str = "",
) -> Text {
  described = layout.parse(copybook)
  table = selection.parse(settled, sites.of(described))
  text = propose(described, table, min_records, visit => {
    for record in records { visit(record) }
  })

  _ = selection.parse(text, sites.of(described))
  text
}

// Returns the proposal's rules without their comments.
pub fn rules_for(
  copybook: Str,
  records: [Text],
  min_records: MinRecords = 5,
  settled: Str = "",
) -> Text {
  text = proposal_for(copybook, records.map(bytes_of), min_records, settled)
  text.lines().flat_map(line => line.cut('#').0.words().list()).join(" ")
}

pub fn repeated(records: [Text], times: Int) -> List<Text> {
  List.filled_by(records.size * times, i => records[i % records.size])
}

pub const two_flags = "05 F PIC X. 05 K PIC X. 05 L PIC XX. 05 D REDEFINES L PIC 99."

// Under `two_flags`, neither field says anything without the other.
pub const crossed_records: List<Text> = ["AAab", "AB12", "BA12", "BBab"]
pub const crossed_rows = "'A' 'A' L 'A' 'B' D 'B' 'A' D 'B' 'B' L"

test "the field that predicts is found among others" {
  records = repeated(["YAab", "NAcd", "YB12", "NB34"], 5) + ["YC56"]
  expect rules_for(two_flags, records) == "overlay L by K 'A' L 'B' D 'C' ?"
  expect rules_for(two_flags, records, 1) == "overlay L by K 'A' L 'B' D 'C' D"
  expect rules_for(two_flags, records, 11) == ""
}

expect rules_for(two_flags, []) == "" and rules_for("05 A PIC X.", ["a"]) == ""

test "a file whose codes are noise gets no rules" (seed: u64, tenths_numeric: u8) {
  var rng = random.new(seed), records = List<Text>()
  for _ in 0..300 {
    body = if rng.below(10) < tenths_numeric % 11 { "12" } else { "ab" }
    records.push("{rng.below(2)}{rng.below(10)}{body}")
  }

  expect rules_for(two_flags, records) == ""
}

test "a code that gets no rule says why" {
  records = repeated(["YAab", "YB12", "YCab", "YC12"], 5) + repeated(["YAab", "YB12"], 20)
  text = proposal_for(two_flags, records.map(bytes_of))
  expect text.contains("'C'  ?  # 10 records: 10 L, 5 D; no reading clearly fits\n")
}

test "record types are told apart by their shared header" {
  copybook = "01 A. 05 K PIC X. 05 L PIC XX. 01 B. 05 K PIC X. 05 D PIC 99."
  expect rules_for(copybook, repeated(["Hab", "T12"], 5)) == "overlay A by A.K 'H' A 'T' B"
}

test "a code is found in a header that other record types skip with one filler" {
  copybook = "01 A. 05 K PIC X. 05 N PIC 9. 05 L PIC XX. 01 B. 05 FILLER PIC XX. 05 D PIC 99."
  expect rules_for(copybook, repeated(["H1ab", "T112"], 5)) == "overlay A by A.K 'H' A 'T' B"
}

test "a code is found in a key's redefinition" {
  copybook = "05 KEY-X PIC X(9). 05 PARTS REDEFINES KEY-X. 10 K PIC X. 10 N PIC 9(8). "
    + "05 L PIC XX. 05 D REDEFINES L PIC 99."
  expect rules_for(copybook, repeated(["A00000001ab", "B0000000112"], 5))
    == "overlay L by PARTS.K 'A' L 'B' D"
}

test "an inner overlay gets rules from the records that have it" {
  copybook = "02 K PIC X. 02 A PIC X(4). 02 B REDEFINES A. 03 N PIC 9. "
    + "03 M PIC X. 03 L PIC XX. 03 D REDEFINES L PIC 99."
  expect rules_for(copybook, repeated(["AxQab", "AyP12", "B1Pab", "B2Q12", "B2Pab", "B1Q12"], 5))
    == "overlay A by K 'A' A 'B' B overlay B.L by B.M 'P' L 'Q' D"
}

test "a person's rules are kept, and open the way to an inner overlay" {
  copybook = "02 K PIC X. 02 A PIC XXX. 02 B REDEFINES A. "
    + "03 M PIC X. 03 L PIC XX. 03 D REDEFINES L PIC 99."
  records = repeated(["BPab", "BQ12"], 5)
  inner = "overlay B.L by B.M 'P' L 'Q' D"
  expect rules_for(copybook, records) == ""
  expect rules_for(copybook, records, settled: "overlay A always B") == "overlay A always B {inner}"
  expect rules_for(copybook, records, settled: "overlay A by K\n'B' B\n'C' ?")
    == "overlay A by K 'B' B 'C' ? {inner}"
}

test "a bare heading is filled in by just its fields, in its order" {
  (heading, rows) = each(
    ("F", "'X' ? 'Y' ?"),
    ("K F", "'A' any L 'B' any D"),
    ("F K", "'X' 'A' L 'X' 'B' D 'Y' 'A' L 'Y' 'B' D"),
  )

  records = repeated(["YAab", "XAab", "YB12", "XB12"], 5)
  expect rules_for(two_flags, records, settled: "overlay L by {heading}\n# 'A' D")
    == "overlay L by {heading} {rows}"
}

test "a bare heading is filled in even if nothing varies, but a lone `?` is a row and is kept" {
  records = repeated(["YAab"], 5)
  expect rules_for(two_flags, records, settled: "overlay L by K") == "overlay L by K 'A' L"
  expect rules_for(two_flags, records, settled: "overlay L by F K") == "overlay L by F K 'Y' any L"
  expect rules_for(two_flags, records, settled: "overlay L by K\nany ?") == "overlay L by K any ?"
}

test "the rules that are filled in open the way to an inner overlay" {
  copybook = "02 K PIC X. 02 J PIC X. 02 A PIC X(5). 02 B REDEFINES A. 05 N PIC 9. {two_flags}"
  records = repeated(crossed_records.map(rest => "BB1{rest}") + ["AAxAAab"], 5)
  outer = "overlay A by J 'A' A 'B' B"
  expect rules_for(copybook, records, settled: "overlay A by J")
    == "{outer} overlay B.L by B.F B.K {crossed_rows}"
  expect rules_for(copybook, records, settled: "overlay B.L by K\noverlay A by J")
    == "{outer} overlay B.L by K 'B' ?"
}

test "with no codes to list, a heading stays bare and says why" {
  copybook = "05 N PIC 999. 05 K PIC X. 05 L PIC XX. 05 D REDEFINES L PIC 99."
  heading = "overlay L by {each("N", "K N", "N K")}"
  (count, reason) = each(
    (0, "no record has a valid reading here"),
    (300, "of over 256 values, the common ones cover fewer than 99 records in 100"),
  )

  records = List.filled_by(count, i => "{i.zero_pad(3)}{["Aab", "B12"][i % 2]}")
  expect proposal_for(copybook, records.map(bytes_of), settled: heading).ends_with(
    "# Filled in for the given heading:\n{heading}\n# There are no codes to list: {reason}.\n"
  )
}

// This calls `propose` itself, since `proposal_for` gives each pass the same records.
test "a file that grows between passes still gets counts that add up" {
  var times = 5
  text = propose(layout.parse(two_flags), Table {}, 5, visit => {
    times += 1
    for record in repeated(crossed_records, times) { visit(bytes_of(record)) }
  })

  expect text.ends_with("'B' 'B'  L  # {times} records: {times} L\n")
}

// Each overlay has its own code, and a number beside it that takes `values` values.
fn analyze_wide_record(overlays: Int, values: Int) {
  parts = List.filled_by(overlays, i => {
    "05 K{i} PIC X. 05 N{i} PIC 999. 05 L{i} PIC X(9). 05 D{i} REDEFINES L{i} PIC 9(9)."
  })

  var rng = random.new(1)
  records = List.filled_by(max(values, 60), n => {
    number = (n % values).zero_pad(3)
    parts
      .map(_ => if rng.below(2) == 0 { "A{number}MAIN ROAD" } else { "B{number}123456789" })
      .join("")
  })

  limits = tasks.Limits { memory: 100_000_000 }
  rules = tasks.isolated(limits: limits, () => rules_for(parts.join("\n"), records))
  expect rules == List.filled_by(overlays, i => "overlay L{i} by K{i} 'A' L{i} 'B' D{i}").join(" ")
}

test "a record with 80 overlays is analyzed in 100 MB" { analyze_wide_record(80, 300) }

test "a record whose fields have the most codes, or with 900 overlays, is analyzed in 100 MB" {
  set_time_limit(120s)
  (overlays, values) = each((100, sieve.max_codes), (900, 1))
  analyze_wide_record(overlays, values)
}
