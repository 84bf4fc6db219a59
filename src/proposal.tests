import random
import ./ebcdic

// Returns the proposal's rules without their comments, once it has checked that they parse.
fn rules_for(
  copybook: Str,
  records: [Text],
  min_records: MinRecords = 5,
  settled: Str = "",
) -> Text {
  described = layout.parse(copybook)
  table = selection.parse(settled, sites.of(described))
  text = propose(
    described,
    table,
    min_records,
    visit => for record in records { visit(ebcdic.encode(record) else panic("not EBCDIC")) },
  )

  _ = selection.parse(text, sites.of(described))
  text.lines().flat_map(line => line.cut('#').0.words().list()).join(" ")
}

fn repeated(records: [Text], times: Int) -> List<Text> {
  List.filled_by(records.size * times, i => records[i % records.size])
}

const two_flags = "05 F PIC X. 05 K PIC X. 05 L PIC XX. 05 D REDEFINES L PIC 99."

test "the field that predicts is found among others" {
  records = repeated(["YAab", "NAcd", "YB12", "NB34"], 5) + ["YC56"]
  expect rules_for(two_flags, records) == "overlay L by K 'A' L 'B' D 'C' ?"
  expect rules_for(two_flags, records, 1) == "overlay L by K 'A' L 'B' D 'C' D"
  expect rules_for(two_flags, records, 11) == ""
}

expect rules_for(two_flags, []) == "" and rules_for("05 A PIC X.", ["a"]) == ""

test "a file whose codes are noise gets no rules" (seed: u64, tenths_numeric: u8) {
  var rng = random.new(seed), records = List<Text>()
  for _ in 0..300 {
    body = if rng.below(10) < tenths_numeric % 11 { "12" } else { "ab" }
    records.push("{rng.below(2)}{rng.below(10)}{body}")
  }

  expect rules_for(two_flags, records) == ""
}

test "record types are told apart by their shared header" {
  copybook = "01 A. 05 K PIC X. 05 L PIC XX. 01 B. 05 K PIC X. 05 D PIC 99."
  expect rules_for(copybook, repeated(["Hab", "T12"], 5)) == "overlay A by A.K 'H' A 'T' B"
}

test "an inner overlay gets rules from the records that have it" {
  copybook = "02 K PIC X. 02 A PIC X(4). 02 B REDEFINES A. 03 N PIC 9. "
    + "03 M PIC X. 03 L PIC XX. 03 D REDEFINES L PIC 99."
  expect rules_for(copybook, repeated(["AxQab", "AyP12", "B1Pab", "B2Q12", "B2Pab", "B1Q12"], 5))
    == "overlay A by K 'A' A 'B' B overlay B.L by B.M 'P' L 'Q' D"
}

test "a person's rules are kept, and open the way to an inner overlay" {
  copybook = "02 K PIC X. 02 A PIC XXX. 02 B REDEFINES A. "
    + "03 M PIC X. 03 L PIC XX. 03 D REDEFINES L PIC 99."
  records = repeated(["BPab", "BQ12"], 5)
  inner = "overlay B.L by B.M 'P' L 'Q' D"
  expect rules_for(copybook, records) == ""
  expect rules_for(copybook, records, settled: "overlay A always B") == "overlay A always B {inner}"
  expect rules_for(copybook, records, settled: "overlay A by K\n'B' B\n'C' ?")
    == "overlay A by K 'B' B 'C' ? {inner}"
}
