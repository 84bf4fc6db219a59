import ./helpers { bytes_of }

// With `is_paired`, an overlay's first two code fields are counted together, and none alone.
fn surveyed(
  copybook: Str,
  records: [Text],
  rules: Str = "",
  depth: Int = 0,
  is_paired: Bool = false,
) -> List<Evidence> {
  described = layout.parse(copybook)
  all_sites = sites.of(described)
  table = selection.parse(rules, all_sites)
  ids = List.filled_by(all_sites.size, id => id)
  encoded = records.map(bytes_of)
  var totals = Survey.new(all_sites, ids)
  for record in encoded { totals.add_record(described, table, depth, record) }
  var survey = totals.follow_up(ids, id => if is_paired {
    [Heading { first: all_sites[id].code_fields[0], second: all_sites[id].code_fields[1] }]
  } else {
    all_sites[id].lone_fields()
  })

  loop {
    for record in encoded { survey.add_record(described, table, depth, record) }
    if survey.end_pass() { break }
  }

  ids.map(id => survey.evidence_for(id))
}

test "valid readings are counted for each code" {
  copybook = "05 K PIC X. 05 S PIC S9. 05 U REDEFINES S PIC 9."
  [evidence] = surveyed(copybook, ["AJ", "A1", "B2", "B."]) else panic("expected one overlay")
  expect evidence.totals == Counts { records: 3, valid: [3, 2] }
  expect evidence.ambiguous == 2 and evidence.unreadable == 1
  expect evidence.fields[0].by_code.values()
    == [Counts { records: 2, valid: [2, 1] }, Counts { records: 1, valid: [1, 1] }]
}

test "a field with too many values is dropped" {
  copybook = "05 SERIAL PIC 9(4). 05 K PIC X. 05 L PIC X. 05 D REDEFINES L PIC 9."
  records = List.filled_by(sieve.max_codes + 1, i => "{i.zero_pad(4)}KL")
  expect surveyed(copybook, records[1..])[0].fields.size == 2
  expect surveyed(copybook, records)[0].fields.map(each => each.heading.text()) == ["K"]
}

test "an inner overlay is counted only where its reading is chosen" {
  copybook = "02 K PIC X. 02 A PIC XX. 02 B REDEFINES A. 03 T OCCURS 2. "
    + "05 L PIC X. 05 D REDEFINES L PIC 9."
  evidence = surveyed(copybook, ["A11", "B1X", "C11"], "overlay A by K\n'A' A\n'B' B", 1)
  expect evidence[0].totals.records == 0
  expect evidence[1].totals == Counts { records: 2, valid: [2, 1] }
}

test "an inner overlay isn't counted where `unless` leaves the outer one in doubt" {
  copybook = "02 A PIC 99. 02 B REDEFINES A. 03 M PIC X. 03 L PIC X. 03 D REDEFINES L PIC 9."
  evidence = surveyed(copybook, ["11", "X1", "1X"], "overlay A always B unless A", 1)
  expect evidence[1].totals == Counts { records: 2, valid: [2, 1] }
}

const long_codes = "05 K PIC X(8). 05 S PIC X(8). 05 L PIC X. 05 D REDEFINES L PIC 9."

test "a pair's value is all the bytes of both fields" {
  (one, other) = ("AAAAAAAA", each("BAAAAAAA", "AAAAAAAB"))
  records: List<Text> = ["{one}{one}L", "{one}{other}1", "{other}{one}L", "{one}{other}L"]
  expect surveyed(long_codes, records, is_paired: true)[0].fields[0].by_code
      .values()
      .map(counts => counts.valid)
    == [[1, 0], [2, 1], [1, 0]]
}

test "a pair with too many combinations keeps its common ones, if they cover enough" {
  rare = List.filled_by(17 * 16, i => "{(i / 16).zero_pad(8)}{(i % 16).zero_pad(8)}L")
  (usual, codes) = each((99 * 272, 1), (99 * 272 - 1, 0))
  records = rare + List.filled(usual, "K".repeat(17))
  expect surveyed(long_codes, records, is_paired: true)[0].fields.sum(each => each.by_code.size)
    == codes
}
