// Proposals for dates that list placeholders, which mustn't mislead them.

import random
import ./export { Exporter }
import ./helpers { bytes_of }
import ./layout
import ./proposal { proposal_for, repeated, rules_for }
import ./selection
import ./sites

fn address_or_date(null_when: Str) -> Text {
  "05 KIND PIC X. 05 ADDR PIC X(8).\n"
    + "05 DUE REDEFINES ADDR PIC 9(8) DATE FORMAT YYYYMMDD NULL WHEN {null_when}."
}

test "a code that's three tenths dates gets no rule, though the placeholder isn't text" {
  (null_when, placeholder) = each(("HIGH-VALUES", "^^^^^^^^"), ("NINES", "99999999"))
  records = repeated(["A1 OAK ST"], 700)
    + repeated(["A19871130"], 300)
    + repeated(["B2 OAK ST"], 2000)
    + repeated(["D19871101"], 1600)
    + repeated(["D{placeholder}"], 400)
  expect rules_for(address_or_date(null_when), records)
    == "overlay ADDR by KIND 'A' ? 'B' ADDR 'D' DUE"
}

// Each fills the eight bytes of a zoned date.
table ZonedPlaceholder | word: Str     | text: Str {
  spaces               | "SPACES"      | "        "
  low_values           | "LOW-VALUES"  | "________"
  high_values          | "HIGH-VALUES" | "^^^^^^^^"
  zeros                | "ZEROS"       | "00000000"
  nines                | "NINES"       | "99999999"
}

// Returns the lines that the records are exported as, under the table that's proposed for them.
fn export_as_proposed(copybook: Str, records: [Text], settled: Str = "") -> List<Text> {
  described = layout.parse(copybook)
  file = records.map(bytes_of)
  table = selection.parse(proposal_for(copybook, file, settled: settled), sites.of(described))
  var exporter = Exporter { table, lists_doubts: false }
  for record in file { exporter.add_record(described, record) }
  exporter.lines.lines().map(line => "{line}")
}

// LOW-VALUES is valid as a whole text, so it takes a number in the address to make that invalid.
const address_shapes: List<Text> = ["PIC X(8).", ". 10 NO PIC 9. 10 STREET PIC X(7)."]

// Draws a file whose codes mix addresses, dates and placeholders in any shares. Returns how many
// records were exported as addresses, and how many were left in doubt.
fn check_dates_are_kept(seed: u64, placeholder: ZonedPlaceholder) -> (Int, Int) {
  var rng = random.new(seed), records = List<Text>()
  for code in "ABCD".chars {
    usual = ["1 OAK ST", "19871130"][rng.below(2)]
    records += repeated(["{code}{usual}"], 5 + rng.below(40))
    for odd in ["1 OAK ST", "19871130", placeholder.text] {
      records += repeated(["{code}{odd}"], [0, 0, 0, 1, 3, 12][rng.below(6)])
    }
  }

  // The date may be a reading by itself, in a group, in a table or in another overlay.
  date = "PIC 9(8) DATE FORMAT YYYYMMDD NULL WHEN {placeholder.word}"
  due = [date, ". 10 D {date}", "OCCURS 1. 10 D {date}", ". 10 D {date}. 10 P REDEFINES D PIC 9(8)"]
  copybook = "05 KIND PIC X. 05 ADDR {address_shapes[rng.below(2)]}\n"
    + "05 DUE REDEFINES ADDR {due[rng.below(due.size)]}."
  lines = export_as_proposed(copybook, records)
  for i, line in lines {
    if not records[i].ends_with("OAK ST") { expect not line.contains(`"ADDR":`) }
  }

  (lines.count(line => line.contains(`"ADDR":`)), lines.count(line => line.contains(`"ADDR?":`)))
}

test "whatever the placeholder, no date is exported as an address" (
  seed: u64,
  placeholder: ZonedPlaceholder,
) {
  _ = check_dates_are_kept(seed, placeholder)
}

test "no date is exported as an address in 200 fixed files, most of which have doubts" {
  placeholder = each(ZonedPlaceholder.all)
  counts = List.filled_by(200, seed => check_dates_are_kept(u64(seed), placeholder))
  expect counts.count(each => each.0 > 0 and each.1 > 0) >= 100
}

test "placeholders that aren't text never win a tie for the date" {
  records = repeated(["A1 OAK ST", "C19871101", "D19871101", "D^^^^^^^^"], 10)
  expect rules_for(address_or_date("HIGH-VALUES"), records)
    == "overlay ADDR by KIND 'A' ADDR 'C' ? 'D' DUE"
}

// Each declares dates in the first 8 of 16 bytes, and leaves the rest unnamed.
const short_dates: List<Text> = [
  "PIC 9(8) DATE FORMAT YYYYMMDD CLAUSE",
  ". 10 D PIC X(8) DATE FORMAT YYYYMMDD CLAUSE. 10 FILLER PIC X(8)",
  ". 10 D PIC 9(8) DATE FORMAT YYYYMMDD CLAUSE. 10 FILLER OCCURS 4. 15 FILLER PIC XX",
  ". 10 D PIC 9(8) DATE FORMAT YYYYMMDD CLAUSE. 10 P REDEFINES D PIC 9(8)",
  "OCCURS 1. 10 D PIC 9(8) DATE FORMAT YYYYMMDD CLAUSE",
]

// Code A's addresses mostly begin with what a date would take for a placeholder.
test "whatever the layout, a code's addresses aren't exported as no date" (seed: u64) {
  var rng = random.new(seed)
  placeholder = [ZonedPlaceholder.spaces, :zeros, :nines][rng.below(3)]
  due = short_dates[rng.below(short_dates.size)].replace("CLAUSE", "NULL WHEN {placeholder.word}")
  copybook = "05 KIND PIC X. 05 SUB PIC X. 05 ADDR. 10 CARE-OF PIC X(8). 10 STREET PIC X(8).\n"
    + "05 DUE REDEFINES ADDR {due}."

  streets = 5 + rng.below(40)
  street = " ".repeat(rng.below(8)).pad_end(8, 'W')
  addresses = List.filled_by(streets, i => "A{i % 3}{placeholder.text}{street}")
    + repeated(["A0{placeholder.text}        "], rng.below(3))
    + repeated(["A0C/O DOE {street}"], rng.below(3))
  dates = repeated(["D019871101        "], 5 + rng.below(40))
    + repeated(["D1{placeholder.text}{["        ", "________"][rng.below(2)]}"], rng.below(90))
  others = repeated(["B0C/O DOE 2 OAK ST"], 100)

  settled = "overlay ADDR by {["KIND", "KIND SUB"][rng.below(2)]}"
  lines = export_as_proposed(copybook, addresses + dates + others, settled)
  expect lines[..streets].all(line => not line.contains(`"DUE":`))

  // Dates still get their rule, however many are placeholders.
  expect lines[addresses.size..][..dates.size].all(line => line.contains(`"DUE":`))
}

test "a reading that's all placeholders keeps its rule where no other fits" {
  copybook = "05 KIND PIC X. 05 ADDR PIC X(9). "
    + "05 DUE REDEFINES ADDR PIC 9(8) DATE FORMAT YYYYMMDD NULL WHEN HIGH-VALUES."
  expect rules_for(copybook, repeated(["A10 OAK ST", "D^^^^^^^^X"], 5))
    == "overlay ADDR by KIND 'A' ADDR 'D' DUE"
}
