import random
import tasks
import ./export { Exporter }
import ./helpers { bytes_of }
import ./selection { Pattern }
import ./sieve

// Returns the proposal, once it has checked that it parses.
fn proposal_for(
  copybook: Str,
  records: [List<u8>],
  min_records: MinRecords = 5,
  settled: Str = "",
) -> Text {
  described = layout.parse(copybook)
  table = selection.parse(settled, sites.of(described))
  text = propose(described, table, min_records, visit => {
    for record in records { visit(record) }
  })

  _ = selection.parse(text, sites.of(described))
  text
}

// Returns the proposal's rules without their comments.
fn rules_for(
  copybook: Str,
  records: [Text],
  min_records: MinRecords = 5,
  settled: Str = "",
) -> Text {
  text = proposal_for(copybook, records.map(bytes_of), min_records, settled)
  text.lines().flat_map(line => line.cut('#').0.words().list()).join(" ")
}

fn repeated(records: [Text], times: Int) -> List<Text> {
  List.filled_by(records.size * times, i => records[i % records.size])
}

const two_flags = "05 F PIC X. 05 K PIC X. 05 L PIC XX. 05 D REDEFINES L PIC 99."

test "the field that predicts is found among others" {
  records = repeated(["YAab", "NAcd", "YB12", "NB34"], 5) + ["YC56"]
  expect rules_for(two_flags, records) == "overlay L by K 'A' L 'B' D 'C' ?"
  expect rules_for(two_flags, records, 1) == "overlay L by K 'A' L 'B' D 'C' D"
  expect rules_for(two_flags, records, 11) == ""
}

expect rules_for(two_flags, []) == "" and rules_for("05 A PIC X.", ["a"]) == ""

test "a file whose codes are noise gets no rules" (seed: u64, tenths_numeric: u8) {
  var rng = random.new(seed), records = List<Text>()
  for _ in 0..300 {
    body = if rng.below(10) < tenths_numeric % 11 { "12" } else { "ab" }
    records.push("{rng.below(2)}{rng.below(10)}{body}")
  }

  expect rules_for(two_flags, records) == ""
}

test "record types are told apart by their shared header" {
  copybook = "01 A. 05 K PIC X. 05 L PIC XX. 01 B. 05 K PIC X. 05 D PIC 99."
  expect rules_for(copybook, repeated(["Hab", "T12"], 5)) == "overlay A by A.K 'H' A 'T' B"
}

test "an inner overlay gets rules from the records that have it" {
  copybook = "02 K PIC X. 02 A PIC X(4). 02 B REDEFINES A. 03 N PIC 9. "
    + "03 M PIC X. 03 L PIC XX. 03 D REDEFINES L PIC 99."
  expect rules_for(copybook, repeated(["AxQab", "AyP12", "B1Pab", "B2Q12", "B2Pab", "B1Q12"], 5))
    == "overlay A by K 'A' A 'B' B overlay B.L by B.M 'P' L 'Q' D"
}

test "a person's rules are kept, and open the way to an inner overlay" {
  copybook = "02 K PIC X. 02 A PIC XXX. 02 B REDEFINES A. "
    + "03 M PIC X. 03 L PIC XX. 03 D REDEFINES L PIC 99."
  records = repeated(["BPab", "BQ12"], 5)
  inner = "overlay B.L by B.M 'P' L 'Q' D"
  expect rules_for(copybook, records) == ""
  expect rules_for(copybook, records, settled: "overlay A always B") == "overlay A always B {inner}"
  expect rules_for(copybook, records, settled: "overlay A by K\n'B' B\n'C' ?")
    == "overlay A by K 'B' B 'C' ? {inner}"
}

// What an overlay of text, a zoned number and a packed one holds, and which of those it's valid as.
table Body       | word: u16 | valid_as: Str {
  letters        | 0xC1C2    | "L"
  digits         | 0xF1F2    | "LD"
  packed         | 0x012C    | "P"
  packed_or_text | 0x404C    | "LP"
  damaged        | 0x0123    | ""
}

const three_readings =
  "05 K PIC X. 05 L PIC XX. 05 D REDEFINES L PIC 99. 05 P REDEFINES L PIC S999 COMP-3."

fn count_valid(bodies: [Body], reading: u8) -> Int {
  bodies.count(body => body.valid_as.has(reading))
}

fn record_of(code: Int, body: Body) -> List<u8> {
  [u8(0xC1 + code), u8(body.word / 256), u8(body.word % 256)]
}

fn file_of(by_code: [List<Body>]) -> List<List<u8>> {
  var records = List<List<u8>>()
  for code, bodies in by_code { records += bodies.map(body => record_of(code, body)) }
  records
}

// Draws a file with four codes, and recounts the evidence for each rule that's proposed for it.
// Returns how many rules there were, and how many of those had to break a tie.
fn check_proposal(seed: u64) -> (Int, Int) {
  var rng = random.new(seed), by_code = List<List<Body>>()
  for _ in 0..4 {
    // These sizes fall on both sides of five records, and of nine in ten.
    usual = List.filled([1, 4, 5, 8, 9, 18][rng.below(6)], Body.all[rng.below(4)])
    by_code.push(usual + List.filled([0, 0, 1, 2, 9][rng.below(5)], Body.all[rng.below(5)]))
  }

  text = proposal_for(three_readings, file_of(by_code))
  table = selection.parse(text, sites.of(layout.parse(three_readings)))
  readable = by_code.map(bodies => bodies.filter(body => body is not :damaged))
  var rules = 0, ties = 0
  for code, bodies in readable {
    index = table.rule(0, [u8(0xC1 + code), 0, 0], 0)?.reading else continue
    chosen = "LDP"[index]
    rules += 1
    expect bodies.size >= 5 and 10 * count_valid(bodies, chosen) >= 9 * bodies.size
    expect text.contains("# {bodies.size} records: ")
    for rival in "LDP".bytes {
      if rival == chosen or 10 * count_valid(bodies, rival) < 9 * bodies.size { continue }
      ties += 1
      expect readable.any(
        other => other.size >= 5
          and 10 * count_valid(other, rival) >= 9 * other.size
          and 10 * count_valid(other, chosen) <= other.size
      )
    }
  }

  (rules, ties)
}

test "each proposed rule is borne out by a recount of the file" (seed: u64) {
  _ = check_proposal(seed)
}

test "a recount bears out the rules for 300 fixed files, many of which break ties" {
  counts = List.filled_by(300, seed => check_proposal(u64(seed)))
  expect counts.count(each => each.0 > 0) >= 100 and counts.count(each => each.1 > 0) >= 20
}

fn is_fit(bodies: [Body], reading: u8) -> Bool {
  bodies.size >= 5 and 10 * count_valid(bodies, reading) >= 9 * bodies.size
}

// Draws a file whose codes have a few odd records, and exports each record by the proposed table.
// Returns how many were held back from a rule, and how many went by one despite a looser reading.
fn check_doubts(seed: u64) -> (Int, Int) {
  var rng = random.new(seed), by_code = List<List<Body>>()
  for _ in 0..4 {
    usual = List.filled([2, 4, 9, 18, 30][rng.below(5)], Body.all[rng.below(4)])
    by_code.push(usual + List.filled_by(rng.below(4), _ => Body.all[rng.below(5)]))
  }

  described = layout.parse(three_readings)
  text = proposal_for(three_readings, file_of(by_code))
  table = selection.parse(text, sites.of(described))
  readable = by_code.map(bodies => bodies.filter(body => body is not :damaged))
  var held_back = 0, let_through = 0
  for code, bodies in readable {
    rule = table.rule(0, record_of(code, :letters), 0) else continue
    chosen = "LDP"[rule.reading]
    stricter = "LDP".bytes.filter(rival => {
      rival != chosen
        and not readable.any(other => is_fit(other, rival) and not is_fit(other, chosen))
    })

    for body in bodies.filter(each => each.valid_as.has(chosen)) {
      var exporter = Exporter { table, lists_doubts: false }
      exporter.add_record(described, record_of(code, body))
      if stricter.any(rival => body.valid_as.has(rival)) {
        expect exporter.tally == export.Tally { records: 1, ambiguous: 1 }
        held_back += 1
      } else {
        expect exporter.tally == export.Tally { records: 1, by_rule: 1 }
        let_through += Int(body.valid_as.size > 1)
      }
    }

    expect rule.unless.map(rival => "LDP"[rival])
      == stricter.filter(rival => count_valid(bodies, rival) > 0)
  }

  (held_back, let_through)
}

test "a proposed rule leaves in doubt just the records with a stricter reading" (seed: u64) {
  _ = check_doubts(seed)
}

test "in 300 fixed files, stricter readings raise doubts and looser ones don't" {
  counts = List.filled_by(300, seed => check_doubts(u64(seed)))
  expect counts.count(each => each.0 > 0) >= 30 and counts.count(each => each.1 > 0) >= 30
}

test "a code that gets no rule says why" {
  records = repeated(["YAab", "YB12", "YCab", "YC12"], 5) + repeated(["YAab", "YB12"], 20)
  text = proposal_for(two_flags, records.map(bytes_of))
  expect text.contains("'C'  ?  # 10 records: 10 L, 5 D; no reading clearly fits\n")
}

test "a code is found in a key's redefinition" {
  copybook = "05 KEY-X PIC X(9). 05 PARTS REDEFINES KEY-X. 10 K PIC X. 10 N PIC 9(8). "
    + "05 L PIC XX. 05 D REDEFINES L PIC 99."
  expect rules_for(copybook, repeated(["A00000001ab", "B0000000112"], 5))
    == "overlay L by PARTS.K 'A' L 'B' D"
}

test "a code is found in a header that other record types skip with one filler" {
  copybook = "01 A. 05 K PIC X. 05 N PIC 9. 05 L PIC XX. 01 B. 05 FILLER PIC XX. 05 D PIC 99."
  expect rules_for(copybook, repeated(["H1ab", "T112"], 5)) == "overlay A by A.K 'H' A 'T' B"
}

// Each overlay has its own code, and a number beside it that takes `values` values.
fn analyze_wide_record(overlays: Int, values: Int) {
  parts = List.filled_by(overlays, i => {
    "05 K{i} PIC X. 05 N{i} PIC 999. 05 L{i} PIC X(9). 05 D{i} REDEFINES L{i} PIC 9(9)."
  })

  var rng = random.new(1)
  records = List.filled_by(max(values, 60), n => {
    number = (n % values).zero_pad(3)
    parts
      .map(_ => if rng.below(2) == 0 { "A{number}MAIN ROAD" } else { "B{number}123456789" })
      .join("")
  })

  limits = tasks.Limits { memory: 100_000_000 }
  rules = tasks.isolated(limits: limits, () => rules_for(parts.join("\n"), records))
  expect rules == List.filled_by(overlays, i => "overlay L{i} by K{i} 'A' L{i} 'B' D{i}").join(" ")
}

test "a record with 80 overlays is analyzed in 100 MB" { analyze_wide_record(80, 300) }

test "a record whose fields have the most codes, or with 900 overlays, is analyzed in 100 MB" {
  set_time_limit(120s)
  (overlays, values) = each((100, sieve.max_codes), (900, 1))
  analyze_wide_record(overlays, values)
}

// A record with a two-byte code.
data Coded { code: u16, body: Body }

// Returns `total` records. Each of the first `strays` has a value of its own, the next `borderline`
// share one, and the rest take turns among `codes` values that predict their bodies.
fn coded_records(total: Int, codes: Int, strays: Int, borderline: Int) -> List<Coded> {
  List.filled_by(total, i => {
    code = if i < strays { 1000 + i } else if i < strays + borderline { 999 } else { i % codes }
    Coded { code: u16(code), body: if code % 3 == 0 { :digits } else { :letters } }
  })
}

// Checks the proposal against a plain count of every value. Returns how many rows it has.
fn check_codes(records: [Coded]) -> Int {
  copybook = "05 K PIC XX. 05 L PIC XX. 05 D REDEFINES L PIC 99."
  file = records.map(record => concat([record.code.be_bytes(), record.body.word.be_bytes()]))
  text = proposal_for(copybook, file)
  readable = records.filter(record => record.body is not :damaged)
  var seen = Map<u16, Int>()
  for record in readable { seen.increment(record.code) }
  if seen.size > 256 { seen.retain((_, count) => 256 * count >= readable.size) }
  others = readable.count(record => not seen.has(record.code))
  selector = selection.parse(text, sites.of(layout.parse(copybook))).by_overlay.get(0)
  expect (selector is not none) == (100 * (readable.size - others) >= 99 * readable.size)
  some(:by_code(_, rules)) = selector else return 0
  expect rules.keys() == seen.keys().sorted().map(code => Pattern { first: u64(code) })

  // Each value has one body, so a guess is only wrong where it's the guess for the whole file.
  guesses_digits = 2 * readable.count(record => record.body is :digits) >= readable.size
  misses = readable.count(record => {
    (seen.get(record.code) else 0) < 5 and (record.body is :digits) != guesses_digits
  })

  expect text.contains("has {seen.size} codes, ") and text.contains(" to {misses.with_commas()}\n")
  if others == 0 {
    expect not text.contains("too rare")
  } else {
    expect text.ends_with(
      "\n# {others.with_noun("other record has", "other records have")} a value that's too rare to be a code.\n"
    )
  }

  rules.size
}

type Order = strays_first | strays_last | shuffled | sorted

test "a field's codes depend on how many records have each value, and not on their order" {
  set_time_limit(120s)
  (total, codes, strays, borderline, rows) = each(
    (1000, 2, 254, 0, 256),  // With 256 values, each is a code.
    (1000, 2, 255, 0, 0),
    (25_500, 2, 255, 0, 2),  // The codes cover just 99 in 100.
    (25_499, 2, 255, 0, 0),
    (2560, 250, 10, 10, 251),  // One value is in just one record of 256.
    (2561, 200, 57, 10, 0),
    (51_200, 2, 300, 200, 3),
    (51_201, 2, 300, 200, 2),
    (51_200, 250, 512, 200, 251),  // The most values are competing with the codes.
    (51_200, 250, 513, 200, 0),
    (51_200, 250, 313, 199, 250),
    (51_200, 250, 314, 199, 0),
    (153_600, 252, 1536, 600, 253),
    (153_600, 252, 1537, 600, 0),
    (25_700, 257, 0, 0, 0),  // No value is common.
    (20_000, 2, 10_000, 0, 0),
  )

  var records = coded_records(total, codes, strays, borderline), rng = random.new(1)

  // These have no valid reading, so neither they nor their values count.
  records += List.filled_by(300, i => Coded { code: u16(900 + i), body: :damaged })
  match each(Order.all) {
    :strays_first => {}
    :strays_last => records.reverse()
    :shuffled => rng.shuffle(edit records)
    :sorted => records.sort_by(record => record.code)
  }

  expect check_codes(records) == rows
}

test "a field's codes match a plain count in drawn files that are near each limit" {
  set_time_limit(120s)
  var rng = random.new(u64(each(0..60)))
  total = 20_000 + rng.below(60_000)
  borderline = total / 256 + rng.below(2)
  strays = total / 100 - rng.below(2) * borderline + rng.below(3) - 1
  var records = coded_records(total, 2 + rng.below(253), strays, borderline)
  rng.shuffle(edit records[..rng.below(total)])
  _ = check_codes(records)
}

// Under `two_flags`, neither field says anything without the other.
const crossed_records: List<Text> = ["AAab", "AB12", "BA12", "BBab"]
const crossed_rows = "'A' 'A' L 'A' 'B' D 'B' 'A' D 'B' 'B' L"

// Returns what's listed as predicting the valid reading, best first.
fn listed(copybook: Str, records: [Text]) -> List<Text> {
  proposal_for(copybook, records.map(bytes_of))
    .lines()
    .filter(line => line.contains("cuts wrong guesses"))
    .map(line => "{line[1..].cut_text(" has ").0.trim()}")
}

test "a pair has to leave at most a quarter of the wrong guesses" {
  odd = repeated(["AA12", "ABab", "BAab", "BB12"], 2)
  expect listed(two_flags, repeated(crossed_records, 14) + odd) == ["F K"]  // 8 of 32
  expect listed(two_flags, repeated(crossed_records, 13) + odd) == []       // 8 of 30
}

test "a pair has to cost less than the best field" {
  // F alone has two codes, and misses the dates of code A. The pair has a code for each K too.
  (subkinds, best) = each((5, "F K"), (6, "F"))
  records = repeated(["A0ab"], 20)
    + repeated(["A112"], 5)
    + repeated(List.filled_by(subkinds - 1, k => "B{k}12"), 20)
  expect listed(two_flags, records)[0] == best
}

test "only the best pair is listed, and it heads four fields at most" {
  copybook = List.filled_by(6, i => "05 G{i} PIC X. ").join("") + two_flags
  records = repeated(["AAAAAAAAab", "BBBBBBBA12", "BBBBBBBB12"], 50) + repeated(["AAAAAAAB12"], 10)
  expect listed(copybook, records) == ["G0 K", "G0", "G1", "G2", "G3"]
}

test "the best field is paired with each other, and the rest only among the best eight" {
  // Every flag is as bad as the next, so they rank by place. The constant field has no rank.
  copybook = "05 C PIC X. "
    + List.filled_by(9, i => "05 G{i} PIC X. ").join("")
    + "05 L PIC XX. 05 D REDEFINES L PIC 99."
  (first, second, is_found) = each((0, 8, true), (6, 7, true), (1, 7, true), (1, 8, false))
  records = List.filled_by(512, n => {
    flags = n.to_radix(2, 9)
    "C{flags}{if flags[first] == flags[second] { "ab" } else { "12" }}"
  })

  expect listed(copybook, records) == if is_found { ["G{first} G{second}"] } else { [] }
}

test "a pair names its better field first, and of two equals the one that's first in the record" {
  expect listed(two_flags, repeated(crossed_records + ["CAab", "CB12"], 5)) == ["K F"]
  header = "05 A. 10 K PIC X. 10 L PIC XX. 05 B REDEFINES A. 10 K PIC X. 10 D PIC 99. 05 T PIC X."
  expect listed(header, repeated(["AabA", "A12B", "B12A", "BabB"], 5)) == ["A.K T"]
}

test "pairs are tried for an inner overlay, in the records that the outer pair gives it" {
  copybook = "02 J PIC X. 02 M PIC X. 02 A PIC X(5). 02 B REDEFINES A. 05 N PIC 9. {two_flags}"
  records = ["ABxAAab", "BAxAAab"].flat_map(record => repeated([record], 4))
    + ["AA1", "BB1"].flat_map(start => crossed_records.map(rest => start + rest))
  expect rules_for(copybook, repeated(records, 5))
    == "overlay A by J M 'A' 'A' B 'A' 'B' A 'B' 'A' A 'B' 'B' B overlay B.L by B.F B.K {crossed_rows}"
}

// Returns the rules for one more code of F, which has these records, beside the crossed ones.
fn rules_for_third_kind(records: [Text]) -> Text {
  // These make F the better field.
  others = repeated(["DAab", "DBab", "EA12", "EB12"], 50)
  rules = rules_for(two_flags, repeated(crossed_records, 100) + others + records)
  "{rules.strip_prefix("overlay L by F K {crossed_rows} 'D' any L 'E' any D ") else panic("another pair was found")}"
}

test "an `any` row needs enough records as a whole, and the pair's codes break its tie" {
  expect rules_for_third_kind(["ZA12", "ZB12", "ZC12", "ZD12", "ZD12"]) == "'Z' any D"
  expect rules_for_third_kind(["ZA12", "ZB12", "ZB12", "ZB12"]) == "'Z' 'A' ? 'Z' 'B' ?"
}

test "an `any` row doesn't hide a stricter reading in a rare combination" {
  expect rules_for_third_kind(repeated(["ZAab"], 36) + repeated(["ZB12"], 4))
    == "'Z' any L unless D"
  expect rules_for_third_kind(repeated(["ZAab"], 35) + repeated(["ZB12"], 4))
    == "'Z' 'A' L 'Z' 'B' ?"
}

test "a combination with enough records keeps `any` away, if it has another rule or none" {
  usual = repeated(["ZAab"], 95)
  expect rules_for_third_kind(usual + repeated(["ZB12"], 5)) == "'Z' 'A' L 'Z' 'B' D"
  expect rules_for_third_kind(usual + repeated(["ZB12", "ZBab"], 3)) == "'Z' 'A' L 'Z' 'B' ?"
}

test "an `any` row takes in the combinations that are too rare to be codes" {
  copybook = "05 F PIC X. 05 K PIC XXX. 05 L PIC XX. 05 D REDEFINES L PIC 99."
  usual = repeated(["AONEab", "ATWO12", "BONE12", "BTWO12", "BSIX12", "CONEab", "CTWOab"], 5000)
  rare = List.filled_by(300, i => "{["A", "C", "Z"][i % 3]}{(i / 3).zero_pad(3)}ab")
  records = usual + rare + ["C99912"]
  expect proposal_for(copybook, records.map(bytes_of)).lines().last_items(7) == [
    "overlay L by F K",
    "  'A' 'ONE'  L           # 5,000 records: 5,000 L",
    "  'A' 'TWO'  D           # 5,000 records: 5,000 L, 5,000 D",
    "  'B' any    D           # 15,000 records: 15,000 L, 15,000 D",
    "  'C' any    L unless D  # 10,101 records: 10,101 L, 1 D",
    "  'Z' any    L           # 100 records: 100 L",
    "# 100 other records have a value that's too rare to be a code.",
  ]
}

// This calls `propose` itself, since `proposal_for` gives each pass the same records.
test "a file that grows between passes still gets counts that add up" {
  var times = 5
  text = propose(layout.parse(two_flags), Table {}, 5, visit => {
    times += 1
    for record in repeated(crossed_records, times) { visit(bytes_of(record)) }
  })

  expect text.ends_with("'B' 'B'  L  # {times} records: {times} L\n")
}

test "a bare heading is filled in by just its fields, in its order" {
  (heading, rows) = each(
    ("F", "'X' ? 'Y' ?"),
    ("K F", "'A' any L 'B' any D"),
    ("F K", "'X' 'A' L 'X' 'B' D 'Y' 'A' L 'Y' 'B' D"),
  )

  records = repeated(["YAab", "XAab", "YB12", "XB12"], 5)
  expect rules_for(two_flags, records, settled: "overlay L by {heading}\n# 'A' D")
    == "overlay L by {heading} {rows}"
}

test "a bare heading is filled in even if nothing varies, but a lone `?` is a row and is kept" {
  records = repeated(["YAab"], 5)
  expect rules_for(two_flags, records, settled: "overlay L by K") == "overlay L by K 'A' L"
  expect rules_for(two_flags, records, settled: "overlay L by F K") == "overlay L by F K 'Y' any L"
  expect rules_for(two_flags, records, settled: "overlay L by K\nany ?") == "overlay L by K any ?"
}

test "the rules that are filled in open the way to an inner overlay" {
  copybook = "02 K PIC X. 02 J PIC X. 02 A PIC X(5). 02 B REDEFINES A. 05 N PIC 9. {two_flags}"
  records = repeated(crossed_records.map(rest => "BB1{rest}") + ["AAxAAab"], 5)
  outer = "overlay A by J 'A' A 'B' B"
  expect rules_for(copybook, records, settled: "overlay A by J")
    == "{outer} overlay B.L by B.F B.K {crossed_rows}"
  expect rules_for(copybook, records, settled: "overlay B.L by K\noverlay A by J")
    == "{outer} overlay B.L by K 'B' ?"
}

test "with no codes to list, a heading stays bare and says why" {
  copybook = "05 N PIC 999. 05 K PIC X. 05 L PIC XX. 05 D REDEFINES L PIC 99."
  heading = "overlay L by {each("N", "K N", "N K")}"
  (count, reason) = each(
    (0, "no record has a valid reading here"),
    (300, "of over 256 values, the common ones cover fewer than 99 records in 100"),
  )

  records = List.filled_by(count, i => "{i.zero_pad(3)}{["Aab", "B12"][i % 2]}")
  expect proposal_for(copybook, records.map(bytes_of), settled: heading).ends_with(
    "# Filled in for the given heading:\n{heading}\n# There are no codes to list: {reason}.\n"
  )
}

fn address_or_date(null_when: Str) -> Text {
  "05 KIND PIC X. 05 ADDR PIC X(8).\n"
    + "05 DUE REDEFINES ADDR PIC 9(8) DATE FORMAT YYYYMMDD NULL WHEN {null_when}."
}

test "a code that's three tenths dates gets no rule, though the placeholder isn't text" {
  (null_when, no_date) = each(("HIGH-VALUES", "^^^^^^^^"), ("NINES", "99999999"))
  records = repeated(["A1 OAK ST"], 700)
    + repeated(["A19871130"], 300)
    + repeated(["B2 OAK ST"], 2000)
    + repeated(["D19871101"], 1600)
    + repeated(["D{no_date}"], 400)
  expect rules_for(address_or_date(null_when), records)
    == "overlay ADDR by KIND 'A' ? 'B' ADDR 'D' DUE"
}

// Each fills the eight bytes of a zoned date.
table NoDate  | word: Str     | text: Str {
  spaces      | "SPACES"      | "        "
  low_values  | "LOW-VALUES"  | "________"
  high_values | "HIGH-VALUES" | "^^^^^^^^"
  zeros       | "ZEROS"       | "00000000"
  nines       | "NINES"       | "99999999"
}

// Returns the lines that the records are exported as, under the table that's proposed for them.
fn export_as_proposed(copybook: Str, records: [Text], settled: Str = "") -> List<Text> {
  described = layout.parse(copybook)
  file = records.map(bytes_of)
  table = selection.parse(proposal_for(copybook, file, settled: settled), sites.of(described))
  var exporter = Exporter { table, lists_doubts: false }
  for record in file { exporter.add_record(described, record) }
  exporter.lines.lines().map(line => "{line}")
}

// LOW-VALUES is valid as a whole text, so it takes a number in the address to make that invalid.
const address_shapes: List<Text> = ["PIC X(8).", ". 10 NO PIC 9. 10 STREET PIC X(7)."]

// Draws a file whose codes mix addresses, dates and placeholders in any shares. Returns how many
// records were exported as addresses, and how many were left in doubt.
fn check_dates_are_kept(seed: u64, no_date: NoDate) -> (Int, Int) {
  var rng = random.new(seed), records = List<Text>()
  for code in "ABCD".chars {
    usual = ["1 OAK ST", "19871130"][rng.below(2)]
    records += repeated(["{code}{usual}"], 5 + rng.below(40))
    for odd in ["1 OAK ST", "19871130", no_date.text] {
      records += repeated(["{code}{odd}"], [0, 0, 0, 1, 3, 12][rng.below(6)])
    }
  }

  // The date may be a reading by itself, in a group, in a table or in another overlay.
  date = "PIC 9(8) DATE FORMAT YYYYMMDD NULL WHEN {no_date.word}"
  due = [date, ". 10 D {date}", "OCCURS 1. 10 D {date}", ". 10 D {date}. 10 P REDEFINES D PIC 9(8)"]
  copybook = "05 KIND PIC X. 05 ADDR {address_shapes[rng.below(2)]}\n"
    + "05 DUE REDEFINES ADDR {due[rng.below(due.size)]}."
  lines = export_as_proposed(copybook, records)
  for i, line in lines {
    if not records[i].ends_with("OAK ST") { expect not line.contains(`"ADDR":`) }
  }

  (lines.count(line => line.contains(`"ADDR":`)), lines.count(line => line.contains(`"ADDR?":`)))
}

test "whatever the placeholder, no date is exported as an address" (seed: u64, no_date: NoDate) {
  _ = check_dates_are_kept(seed, no_date)
}

test "no date is exported as an address in 200 fixed files, most of which have doubts" {
  no_date = each(NoDate.all)
  counts = List.filled_by(200, seed => check_dates_are_kept(u64(seed), no_date))
  expect counts.count(each => each.0 > 0 and each.1 > 0) >= 100
}

test "placeholders that aren't text never win a tie for the date" {
  records = repeated(["A1 OAK ST", "C19871101", "D19871101", "D^^^^^^^^"], 10)
  expect rules_for(address_or_date("HIGH-VALUES"), records)
    == "overlay ADDR by KIND 'A' ADDR 'C' ? 'D' DUE"
}

// Each declares dates in the first 8 of 16 bytes, and leaves the rest unnamed.
const short_dates: List<Text> = [
  "PIC 9(8) DATE FORMAT YYYYMMDD CLAUSE",
  ". 10 D PIC X(8) DATE FORMAT YYYYMMDD CLAUSE. 10 FILLER PIC X(8)",
  ". 10 D PIC 9(8) DATE FORMAT YYYYMMDD CLAUSE. 10 FILLER OCCURS 4. 15 FILLER PIC XX",
  ". 10 D PIC 9(8) DATE FORMAT YYYYMMDD CLAUSE. 10 P REDEFINES D PIC 9(8)",
  "OCCURS 1. 10 D PIC 9(8) DATE FORMAT YYYYMMDD CLAUSE",
]

// Code A's addresses mostly begin with what a date would take for a placeholder.
test "whatever the layout, a code's addresses aren't exported as no date" (seed: u64) {
  var rng = random.new(seed)
  no_date = [NoDate.spaces, :zeros, :nines][rng.below(3)]
  due = short_dates[rng.below(short_dates.size)].replace("CLAUSE", "NULL WHEN {no_date.word}")
  copybook = "05 KIND PIC X. 05 SUB PIC X. 05 ADDR. 10 CARE-OF PIC X(8). 10 STREET PIC X(8).\n"
    + "05 DUE REDEFINES ADDR {due}."

  streets = 5 + rng.below(40)
  street = " ".repeat(rng.below(8)).pad_end(8, 'W')
  addresses = List.filled_by(streets, i => "A{i % 3}{no_date.text}{street}")
    + repeated(["A0{no_date.text}        "], rng.below(3))
    + repeated(["A0C/O DOE {street}"], rng.below(3))
  dates = repeated(["D019871101        "], 5 + rng.below(40))
    + repeated(["D1{no_date.text}{["        ", "________"][rng.below(2)]}"], rng.below(90))
  others = repeated(["B0C/O DOE 2 OAK ST"], 100)

  settled = "overlay ADDR by {["KIND", "KIND SUB"][rng.below(2)]}"
  lines = export_as_proposed(copybook, addresses + dates + others, settled)
  expect lines[..streets].all(line => not line.contains(`"DUE":`))

  // Dates still get their rule, however many are placeholders.
  expect lines[addresses.size..][..dates.size].all(line => line.contains(`"DUE":`))
}

test "a reading that's all placeholders keeps its rule where no other fits" {
  copybook = "05 KIND PIC X. 05 ADDR PIC X(9). "
    + "05 DUE REDEFINES ADDR PIC 9(8) DATE FORMAT YYYYMMDD NULL WHEN HIGH-VALUES."
  expect rules_for(copybook, repeated(["A10 OAK ST", "D^^^^^^^^X"], 5))
    == "overlay ADDR by KIND 'A' ADDR 'D' DUE"
}
