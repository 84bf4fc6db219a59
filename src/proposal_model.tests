// A slow, plain model of a proposal for one overlay. It keeps every record, tries each pair that it
// should, and recounts the records for each question. No field here has over 256 values.

import codec
import random
import ./export { Exporter }
import ./layout
import ./proposal
import ./selection
import ./sites

// What the overlay holds, and whether that's valid as text, a zoned number, a packed one or a date
// that's a byte shorter. `is_placeholder` says that the date holds one.
table Body        | hex: Str       | valid_as: Str | is_placeholder: Bool {
  letters         | "c1c2c3c4c5c6" | "L"           | false
  digits          | "f1f2f7f8f9f0" | "LD"          | false
  packed          | "00000000012c" | "P"           | false
  packed_or_text  | "41414141414c" | "LP"          | false
  damaged         | "000000000123" | ""            | false
  day             | "f8f7f0f0f140" | "LT"          | false
  blank           | "404040404040" | "LT"          | true
  high            | "ffffffffff00" | "T"           | true
  blank_then_data | "4040404040c1" | "LT"          | true
  high_then_data  | "ffffffffffc1" | "T"           | true
}

const undated: List<Body> = [:letters, :digits, :packed, :packed_or_text]
const dated: List<Body> = [:letters, :letters, :day, :day, :blank, :high, :blank_then_data]

const readings: [u8] = "LDPT".bytes
const enough = 5

// Field number i is named Gi, and holds the digit `codes[i]`.
data Record { codes: List<Int>, body: Body }

fn Record.bytes(self) -> List<u8> {
  concat([@codes.map(code => u8(0xF0 + code)), codec.from_hex(@body.hex) else panic("bad hex")])
}

fn Record.value(self, fields: [Int]) -> List<Int> { fields.map(field => @codes[field]) }

fn groups(records: [Record], fields: [Int]) -> List<List<Record>> {
  records
    .group_by(record => record.value(fields))
    .values()
    .sorted_by(group => group[0].value(fields))
}

fn valid(group: [Record], reading: u8) -> Int {
  group.count(each => each.body.valid_as.has(reading))
}

fn fits(group: [Record], reading: u8) -> Bool { 10 * valid(group, reading) >= 9 * group.size }
fn is_rare(group: [Record], reading: u8) -> Bool { 10 * valid(group, reading) <= group.size }

// `misses` has the wrong guesses for each reading.
data Score { fields: List<Int>, codes: Int, misses: List<Int> }

fn score(records: [Record], fields: [Int]) -> Score {
  all = groups(records, fields)
  misses = readings.map(reading => all.sum(group => {
    basis = if group.size >= enough { group[..] } else { records }
    guess = 2 * valid(basis, reading) >= basis.size
    group.count(each => each.body.valid_as.has(reading) != guess)
  }))

  Score { fields, codes: all.size, misses }
}

fn Score.sum(self) -> Int { @misses.sum() + @codes }

fn Score.improves_on(self, others: [Score]) -> Bool {
  [0, 1, 2, 3].any(
    i => others.all(other => other.misses[i] > 0 and 4 * @misses[i] <= other.misses[i])
  )
}

fn predictors(records: [Record], field_count: Int) -> List<Score> {
  blind = score(records, [])
  alone =
    List.filled_by(field_count, field => score(records, [field])).sorted_by(each => each.sum())
  var listed = alone.filter(each => each.improves_on([blind])), best: Score? = none
  ranked = alone.filter(each => each.codes >= 2)
  for i, first in ranked {
    for j, second in ranked {
      if j <= i or (i > 0 and j >= 8) { continue }
      pair = score(records, first.fields + second.fields)
      if pair.improves_on([first, second]) and (best is not some(had) or pair.sum() < had.sum()) {
        best = pair
      }
    }
  }

  if best is some(pair) and listed.all(each => pair.sum() < each.sum()) { listed.insert(0, pair) }
  listed.truncate(5)
  listed
}

// `common` has the records of each code that has enough.
fn is_stricter(
  rival: u8,
  reading: u8,
  common: [List<Record>],
  counts_placeholders: Bool = true,
) -> Bool {
  rival != reading and not common.any(group => {
    passed = group.count(
      each => each.body.valid_as.has(reading) or (counts_placeholders and each.body.is_placeholder)
    )
    fits(group, rival) and 10 * passed < 9 * group.size
  })
}

fn is_mostly_placeholders_beside_data(group: [Record], reading: u8) -> Bool {
  reading == 'T'
    and 2 * group.count(each => each.body is :blank_then_data | :high_then_data) > group.size
}

fn chosen(group: [Record], common: [List<Record>]) -> u8? {
  if group.size < enough { return none }
  readings.first_where(
    reading => fits(group, reading) and readings.all(rival => {
      if rival == reading or is_rare(group, rival) { return true }
      if is_stricter(rival, reading, common) { return false }
      not fits(group, rival)
        or (is_stricter(reading, rival, common, counts_placeholders: false)
          and not is_mostly_placeholders_beside_data(group, reading)
          and common.any(other => fits(other, rival) and is_rare(other, reading)))
    })
  )
}

fn row(codes: Str, group: [Record], common: [List<Record>]) -> Text {
  count = "# {Int(group.size).with_noun("record", "records")}"
  reading = chosen(group, common) else return "{codes} ? {count}"
  rivals = readings.filter(rival => valid(group, rival) > 0 and is_stricter(rival, reading, common))
  unless = rivals.map(rival => " {Char(rival)}").join("")
  "{codes} {Char(reading)}{if rivals.is_empty() { "" } else { " unless{unless}" }} {count}"
}

fn heading(fields: [Int]) -> Text { fields.map(field => "G{field}").join(" ") }

fn common_groups(records: [Record], fields: [Int]) -> List<List<Record>> {
  groups(records, fields).filter(group => group.size >= enough)
}

fn table_lines(records: [Record], fields: [Int]) -> List<Text> {
  common = common_groups(records, fields)
  var lines: List<Text> = ["overlay L by {heading(fields)}"]
  for whole in groups(records, fields[..1]) {
    parts = groups(whole, fields)
    reading = chosen(whole, common)
    if fields.size == 2
        and reading is not none
        and parts.all(part => part.size < enough or chosen(part, common) == reading) {
      lines.push(row("'{whole[0].codes[fields[0]]}' any", whole, common))
      continue
    }

    for part in parts {
      lines.push(row(part[0].value(fields).map(code => "'{code}'").join(" "), part, common))
    }
  }

  lines
}

// Two of the fields decide the body, apart from a few odd records. Another may copy one of them.
fn draw_records(edit rng: random.Rng, field_count: Int, usual: [Body]) -> List<Record> {
  sizes = List.filled_by(field_count, _ => 1 + rng.below(4))
  (kind, subkind, twin) = (rng.below(field_count), rng.below(field_count), rng.below(field_count))
  bodies = List.filled_by(4, _ => {
    if rng.below(2) == 0 {
      List.filled(4, usual[rng.below(usual.size)])
    } else {
      List.filled_by(4, _ => usual[rng.below(usual.size)])
    }
  })

  // Digits and days are the stricter readings that an `any` row for text could hide.
  odd_bodies = if usual.has(:day) {
    List.filled(5, Body.day) + Body.all
  } else {
    List.filled(5, Body.digits) + undated + [Body.damaged]
  }

  odd_percent = [0, 2, 5][rng.below(3)]
  List.filled_by(20 + rng.below(200), _ => {
    // The higher codes are rarer.
    var codes = sizes.map(size => min(rng.below(size + 1), rng.below(size + 1)))
    codes[twin] = codes[subkind]
    is_odd = rng.below(100) < odd_percent
    Record {
      codes,
      body: if is_odd {
        odd_bodies[rng.below(odd_bodies.size)]
      } else {
        bodies[codes[kind] % 4][codes[subkind] % 4]
      },
    }
  })
}

// Compares the proposal for a drawn file with the model's, and returns its lines.
fn compare(seed: u64, usual: [Body]) -> List<Text> {
  var rng = random.new(seed)
  field_count = [2, 3, 5, 11][rng.below(4)]
  records = draw_records(edit rng, field_count, usual)
  readable = records.filter(record => record.body is not :damaged)
  described = layout.parse(
    List.filled_by(field_count, field => "05 G{field} PIC X. ").join("")
      + "05 L PIC X(6). 05 D REDEFINES L PIC 9(6). 05 P REDEFINES L PIC S9(11) COMP-3. "
      + "05 T REDEFINES L PIC 9(5) DATE FORMAT YYDDD NULL WHEN SPACES HIGH-VALUES."
  )

  // One time in four, a heading is given.
  var fields = List.filled_by(field_count, field => field), given = "", expected = List<Text>()
  if rng.below(4) == 0 {
    rng.shuffle(edit fields)
    fields.truncate(1 + rng.below(2))
    given = "overlay L by {heading(fields)}"
  } else {
    listed = predictors(readable, field_count)
    fields = listed.first()?.fields else []
    expected = listed.map(each => {
      "# {heading(each.fields)} has {each.codes} codes, and cuts wrong guesses from "
        + "{score(readable, []).misses.sum()} to {each.misses.sum()}"
    })
  }

  if not fields.is_empty() { expected += table_lines(readable, fields) }
  text = proposal.propose(described, selection.parse(given, sites.of(described)), enough, visit => {
    for record in records { visit(record.bytes()) }
  })

  lines = text.lines()
    .filter(line => not line.starts_with("#") or line.contains("cuts") or line.contains("too rare"))
    .map(line => line.cut(':').0.words().list().join(" "))
  expect lines == expected

  // No rule lets through a record that's also valid in a stricter reading.
  table = selection.parse(text, sites.of(described))
  common = common_groups(readable, fields)
  for record in readable {
    rule = table.rule(0, record.bytes(), 0) else continue
    var exporter = Exporter { table, lists_doubts: false }
    exporter.add_record(described, record.bytes())
    if record.body.valid_as.bytes.any(rival => is_stricter(rival, readings[rule.reading], common)) {
      expect exporter.tally.doubts() == 1
    }
  }

  lines
}

test "a proposal agrees with the model" (seed: u64) { _ = compare(seed, undated) }

test "600 fixed proposals agree with the model, and many have pairs, `any` rows and `unless`" {
  set_time_limit(120s)
  proposals = List.filled_by(600, seed => compare(u64(seed), undated))
  pairs = proposals.filter(lines => lines.any(line => line.words().get(3) == "has"))
  expect pairs.size >= 50
  expect pairs.count(lines => lines.any(line => line.contains(" any "))) >= 30
  expect pairs.count(lines => lines.any(line => line.contains(" any L unless"))) >= 3
}

test "a proposal for dates and placeholders agrees with the model" (seed: u64) {
  _ = compare(seed, dated)
}

test "600 fixed proposals for dates agree with the model, and many choose or name the date" {
  set_time_limit(120s)
  proposals = List.filled_by(600, seed => compare(u64(seed), dated))
  expect proposals.count(lines => lines.any(line => line.contains("' T #"))) >= 100
  expect proposals.count(lines => lines.any(line => line.contains(" L unless T"))) >= 50
}
