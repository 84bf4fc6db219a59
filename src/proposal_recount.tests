// Proposals for drawn files, each checked against a plain recount of that file.

import random
import ./export { Exporter }
import ./layout
import ./proposal { proposal_for }
import ./selection { Pattern }
import ./sites

// What an overlay of text, a zoned number and a packed one holds, and which of those it's valid as.
table Body       | word: u16 | valid_as: Str {
  letters        | 0xC1C2    | "L"
  digits         | 0xF1F2    | "LD"
  packed         | 0x012C    | "P"
  packed_or_text | 0x404C    | "LP"
  damaged        | 0x0123    | ""
}

const three_readings =
  "05 K PIC X. 05 L PIC XX. 05 D REDEFINES L PIC 99. 05 P REDEFINES L PIC S999 COMP-3."

fn count_valid(bodies: [Body], reading: u8) -> Int {
  bodies.count(body => body.valid_as.has(reading))
}

fn record_of(code: Int, body: Body) -> List<u8> {
  [u8(0xC1 + code), u8(body.word / 256), u8(body.word % 256)]
}

fn file_of(by_code: [List<Body>]) -> List<List<u8>> {
  var records = List<List<u8>>()
  for code, bodies in by_code { records += bodies.map(body => record_of(code, body)) }
  records
}

// Draws a file with four codes, and recounts the evidence for each rule that's proposed for it.
// Returns how many rules there were, and how many of those had to break a tie.
fn check_proposal(seed: u64) -> (Int, Int) {
  var rng = random.new(seed), by_code = List<List<Body>>()
  for _ in 0..4 {
    // These sizes fall on both sides of five records, and of nine in ten.
    usual = List.filled([1, 4, 5, 8, 9, 18][rng.below(6)], Body.all[rng.below(4)])
    by_code.push(usual + List.filled([0, 0, 1, 2, 9][rng.below(5)], Body.all[rng.below(5)]))
  }

  text = proposal_for(three_readings, file_of(by_code))
  table = selection.parse(text, sites.of(layout.parse(three_readings)))
  readable = by_code.map(bodies => bodies.filter(body => body is not :damaged))
  var rules = 0, ties = 0
  for code, bodies in readable {
    index = table.rule(0, [u8(0xC1 + code), 0, 0], 0)?.reading else continue
    chosen = "LDP"[index]
    rules += 1
    expect bodies.size >= 5 and 10 * count_valid(bodies, chosen) >= 9 * bodies.size
    expect text.contains("# {bodies.size} records: ")
    for rival in "LDP".bytes {
      if rival == chosen or 10 * count_valid(bodies, rival) < 9 * bodies.size { continue }
      ties += 1
      expect readable.any(
        other => other.size >= 5
          and 10 * count_valid(other, rival) >= 9 * other.size
          and 10 * count_valid(other, chosen) <= other.size
      )
    }
  }

  (rules, ties)
}

test "each proposed rule is borne out by a recount of the file" (seed: u64) {
  _ = check_proposal(seed)
}

test "a recount bears out the rules for 300 fixed files, many of which break ties" {
  counts = List.filled_by(300, seed => check_proposal(u64(seed)))
  expect counts.count(each => each.0 > 0) >= 100 and counts.count(each => each.1 > 0) >= 20
}

fn is_fit(bodies: [Body], reading: u8) -> Bool {
  bodies.size >= 5 and 10 * count_valid(bodies, reading) >= 9 * bodies.size
}

// Draws a file whose codes have a few odd records, and exports each record by the proposed table.
// Returns how many were held back from a rule, and how many went by one despite a looser reading.
fn check_doubts(seed: u64) -> (Int, Int) {
  var rng = random.new(seed), by_code = List<List<Body>>()
  for _ in 0..4 {
    usual = List.filled([2, 4, 9, 18, 30][rng.below(5)], Body.all[rng.below(4)])
    by_code.push(usual + List.filled_by(rng.below(4), _ => Body.all[rng.below(5)]))
  }

  described = layout.parse(three_readings)
  text = proposal_for(three_readings, file_of(by_code))
  table = selection.parse(text, sites.of(described))
  readable = by_code.map(bodies => bodies.filter(body => body is not :damaged))
  var held_back = 0, let_through = 0
  for code, bodies in readable {
    rule = table.rule(0, record_of(code, :letters), 0) else continue
    chosen = "LDP"[rule.reading]
    stricter = "LDP".bytes.filter(rival => {
      rival != chosen
        and not readable.any(other => is_fit(other, rival) and not is_fit(other, chosen))
    })

    for body in bodies.filter(each => each.valid_as.has(chosen)) {
      var exporter = Exporter { table, lists_doubts: false }
      exporter.add_record(described, record_of(code, body))
      if stricter.any(rival => body.valid_as.has(rival)) {
        expect exporter.tally == export.Tally { records: 1, ambiguous: 1 }
        held_back += 1
      } else {
        expect exporter.tally == export.Tally { records: 1, by_rule: 1 }
        let_through += Int(body.valid_as.size > 1)
      }
    }

    expect rule.unless.map(rival => "LDP"[rival])
      == stricter.filter(rival => count_valid(bodies, rival) > 0)
  }

  (held_back, let_through)
}

test "a proposed rule leaves in doubt just the records with a stricter reading" (seed: u64) {
  _ = check_doubts(seed)
}

test "in 300 fixed files, stricter readings raise doubts and looser ones don't" {
  counts = List.filled_by(300, seed => check_doubts(u64(seed)))
  expect counts.count(each => each.0 > 0) >= 30 and counts.count(each => each.1 > 0) >= 30
}

// A record with a two-byte code.
data Coded { code: u16, body: Body }

// Returns `total` records. Each of the first `strays` has a value of its own, the next `borderline`
// share one, and the rest take turns among `codes` values that predict their bodies.
fn coded_records(total: Int, codes: Int, strays: Int, borderline: Int) -> List<Coded> {
  List.filled_by(total, i => {
    code = if i < strays { 1000 + i } else if i < strays + borderline { 999 } else { i % codes }
    Coded { code: u16(code), body: if code % 3 == 0 { :digits } else { :letters } }
  })
}

// Checks the proposal against a plain count of every value. Returns how many rows it has.
fn check_codes(records: [Coded]) -> Int {
  copybook = "05 K PIC XX. 05 L PIC XX. 05 D REDEFINES L PIC 99."
  file = records.map(record => concat([record.code.be_bytes(), record.body.word.be_bytes()]))
  text = proposal_for(copybook, file)
  readable = records.filter(record => record.body is not :damaged)
  var seen = Map<u16, Int>()
  for record in readable { seen.increment(record.code) }
  if seen.size > 256 { seen.retain((_, count) => 256 * count >= readable.size) }
  others = readable.count(record => not seen.has(record.code))
  selector = selection.parse(text, sites.of(layout.parse(copybook))).by_overlay.get(0)
  expect (selector is not none) == (100 * (readable.size - others) >= 99 * readable.size)
  some(:by_code(_, rules)) = selector else return 0
  expect rules.keys() == seen.keys().sorted().map(code => Pattern { first: u64(code) })

  // Each value has one body, so a guess is only wrong where it's the guess for the whole file.
  guesses_digits = 2 * readable.count(record => record.body is :digits) >= readable.size
  misses = readable.count(record => {
    (seen.get(record.code) else 0) < 5 and (record.body is :digits) != guesses_digits
  })

  expect text.contains("has {seen.size} codes, ") and text.contains(" to {misses.with_commas()}\n")
  if others == 0 {
    expect not text.contains("too rare")
  } else {
    expect text.ends_with(
      "\n# {others.with_noun("other record has", "other records have")} a value that's too rare to be a code.\n"
    )
  }

  rules.size
}

type Order = strays_first | strays_last | shuffled | sorted

test "a field's codes depend on how many records have each value, and not on their order" {
  set_time_limit(120s)
  (total, codes, strays, borderline, rows) = each(
    (1000, 2, 254, 0, 256),  // With 256 values, each is a code.
    (1000, 2, 255, 0, 0),
    (25_500, 2, 255, 0, 2),  // The codes cover just 99 in 100.
    (25_499, 2, 255, 0, 0),
    (2560, 250, 10, 10, 251),  // One value is in just one record of 256.
    (2561, 200, 57, 10, 0),
    (51_200, 2, 300, 200, 3),
    (51_201, 2, 300, 200, 2),
    (51_200, 250, 512, 200, 251),  // The most values are competing with the codes.
    (51_200, 250, 513, 200, 0),
    (51_200, 250, 313, 199, 250),
    (51_200, 250, 314, 199, 0),
    (153_600, 252, 1536, 600, 253),
    (153_600, 252, 1537, 600, 0),
    (25_700, 257, 0, 0, 0),  // No value is common.
    (20_000, 2, 10_000, 0, 0),
  )

  var records = coded_records(total, codes, strays, borderline), rng = random.new(1)

  // These have no valid reading, so neither they nor their values count.
  records += List.filled_by(300, i => Coded { code: u16(900 + i), body: :damaged })
  match each(Order.all) {
    :strays_first => {}
    :strays_last => records.reverse()
    :shuffled => rng.shuffle(edit records)
    :sorted => records.sort_by(record => record.code)
  }

  expect check_codes(records) == rows
}

test "a field's codes match a plain count in drawn files that are near each limit" {
  set_time_limit(120s)
  var rng = random.new(u64(each(0..60)))
  total = 20_000 + rng.below(60_000)
  borderline = total / 256 + rng.below(2)
  strays = total / 100 - rng.below(2) * borderline + rng.below(3) - 1
  var records = coded_records(total, 2 + rng.below(253), strays, borderline)
  rng.shuffle(edit records[..rng.below(total)])
  _ = check_codes(records)
}
