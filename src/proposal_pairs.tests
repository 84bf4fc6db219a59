// Which pair of fields is proposed, and when its rows become an `any` row.

import ./helpers { bytes_of }
import ./proposal { crossed_records, crossed_rows, proposal_for, repeated, rules_for, two_flags }

// Returns what's listed as predicting the valid reading, best first.
fn listed(copybook: Str, records: [Text]) -> List<Text> {
  proposal_for(copybook, records.map(bytes_of))
    .lines()
    .filter(line => line.contains("cuts wrong guesses"))
    .map(line => "{line[1..].cut_text(" has ").0.trim()}")
}

test "a pair has to leave at most a quarter of the wrong guesses" {
  odd = repeated(["AA12", "ABab", "BAab", "BB12"], 2)
  expect listed(two_flags, repeated(crossed_records, 14) + odd) == ["F K"]  // 8 of 32
  expect listed(two_flags, repeated(crossed_records, 13) + odd) == []       // 8 of 30
}

test "a pair has to cost less than the best field" {
  // F alone has two codes, and misses the dates of code A. The pair has a code for each K too.
  (subkinds, best) = each((5, "F K"), (6, "F"))
  records = repeated(["A0ab"], 20)
    + repeated(["A112"], 5)
    + repeated(List.filled_by(subkinds - 1, k => "B{k}12"), 20)
  expect listed(two_flags, records)[0] == best
}

test "only the best pair is listed, and it heads four fields at most" {
  copybook = List.filled_by(6, i => "05 G{i} PIC X. ").join("") + two_flags
  records = repeated(["AAAAAAAAab", "BBBBBBBA12", "BBBBBBBB12"], 50) + repeated(["AAAAAAAB12"], 10)
  expect listed(copybook, records) == ["G0 K", "G0", "G1", "G2", "G3"]
}

test "the best field is paired with each other, and the rest only among the best eight" {
  // Every flag is as bad as the next, so they rank by place. The constant field has no rank.
  copybook = "05 C PIC X. "
    + List.filled_by(9, i => "05 G{i} PIC X. ").join("")
    + "05 L PIC XX. 05 D REDEFINES L PIC 99."
  (first, second, is_found) = each((0, 8, true), (6, 7, true), (1, 7, true), (1, 8, false))
  records = List.filled_by(512, n => {
    flags = n.to_radix(2, 9)
    "C{flags}{if flags[first] == flags[second] { "ab" } else { "12" }}"
  })

  expect listed(copybook, records) == if is_found { ["G{first} G{second}"] } else { [] }
}

test "a pair names its better field first, and of two equals the one that's first in the record" {
  expect listed(two_flags, repeated(crossed_records + ["CAab", "CB12"], 5)) == ["K F"]
  header = "05 A. 10 K PIC X. 10 L PIC XX. 05 B REDEFINES A. 10 K PIC X. 10 D PIC 99. 05 T PIC X."
  expect listed(header, repeated(["AabA", "A12B", "B12A", "BabB"], 5)) == ["A.K T"]
}

test "pairs are tried for an inner overlay, in the records that the outer pair gives it" {
  copybook = "02 J PIC X. 02 M PIC X. 02 A PIC X(5). 02 B REDEFINES A. 05 N PIC 9. {two_flags}"
  records = ["ABxAAab", "BAxAAab"].flat_map(record => repeated([record], 4))
    + ["AA1", "BB1"].flat_map(start => crossed_records.map(rest => start + rest))
  expect rules_for(copybook, repeated(records, 5))
    == "overlay A by J M 'A' 'A' B 'A' 'B' A 'B' 'A' A 'B' 'B' B overlay B.L by B.F B.K {crossed_rows}"
}

// Returns the rules for one more code of F, which has these records, beside the crossed ones.
fn rules_for_third_kind(records: [Text]) -> Text {
  // These make F the better field.
  others = repeated(["DAab", "DBab", "EA12", "EB12"], 50)
  rules = rules_for(two_flags, repeated(crossed_records, 100) + others + records)
  "{rules.strip_prefix("overlay L by F K {crossed_rows} 'D' any L 'E' any D ") else panic("another pair was found")}"
}

test "an `any` row needs enough records as a whole, and the pair's codes break its tie" {
  expect rules_for_third_kind(["ZA12", "ZB12", "ZC12", "ZD12", "ZD12"]) == "'Z' any D"
  expect rules_for_third_kind(["ZA12", "ZB12", "ZB12", "ZB12"]) == "'Z' 'A' ? 'Z' 'B' ?"
}

test "an `any` row doesn't hide a stricter reading in a rare combination" {
  expect rules_for_third_kind(repeated(["ZAab"], 36) + repeated(["ZB12"], 4))
    == "'Z' any L unless D"
  expect rules_for_third_kind(repeated(["ZAab"], 35) + repeated(["ZB12"], 4))
    == "'Z' 'A' L 'Z' 'B' ?"
}

test "a combination with enough records keeps `any` away, if it has another rule or none" {
  usual = repeated(["ZAab"], 95)
  expect rules_for_third_kind(usual + repeated(["ZB12"], 5)) == "'Z' 'A' L 'Z' 'B' D"
  expect rules_for_third_kind(usual + repeated(["ZB12", "ZBab"], 3)) == "'Z' 'A' L 'Z' 'B' ?"
}

test "an `any` row takes in the combinations that are too rare to be codes" {
  copybook = "05 F PIC X. 05 K PIC XXX. 05 L PIC XX. 05 D REDEFINES L PIC 99."
  usual = repeated(["AONEab", "ATWO12", "BONE12", "BTWO12", "BSIX12", "CONEab", "CTWOab"], 5000)
  rare = List.filled_by(300, i => "{["A", "C", "Z"][i % 3]}{(i / 3).zero_pad(3)}ab")
  records = usual + rare + ["C99912"]
  expect proposal_for(copybook, records.map(bytes_of)).lines().last_items(7) == [
    "overlay L by F K",
    "  'A' 'ONE'  L           # 5,000 records: 5,000 L",
    "  'A' 'TWO'  D           # 5,000 records: 5,000 L, 5,000 D",
    "  'B' any    D           # 15,000 records: 15,000 L, 15,000 D",
    "  'C' any    L unless D  # 10,101 records: 10,101 L, 1 D",
    "  'Z' any    L           # 100 records: 100 L",
    "# 100 other records have a value that's too rare to be a code.",
  ]
}
