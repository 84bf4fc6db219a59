// A selection table says which reading of an overlay applies. People review and edit it as text:
//
//   overlay DETAIL by KIND     # a comment
//     'A'    ADDRESS unless DUE-DATE
//     X'00'  PAYMENT
//     'Q'    ?                 # no rule yet, like a code that isn't listed
//   overlay TERMS by KIND SUB
//     'A' '1'  FIXED
//     'A' any  FLOATING        # for each other SUB
//   overlay OPENED always OPENED-PARTS

import codec
import ./choice { Rule }
import ./ebcdic
import ./line_ends
import ./mistake { Mistake }
import ./sites { Code, CodeField, Heading, Site, Value }

// A row's codes, where none stands for `any`. Under one field, `second` is always none.
pub data Pattern { first: Code?, second: Code? = none }

pub type Selector = always(Rule) | by_code(heading: Heading, rules: Map<Pattern, Rule?>)

pub data Table { by_overlay: Map<Int, Selector> = Map() }

const undecided = "?"
const wildcard = "ANY"

// Returns the rule that the table gives for this record, if it gives one.
pub fn Table.rule(self, overlay_id: Int, record: [u8], shift: Int) -> read Rule? {
  claim result == rule_for_record(self, overlay_id, record, shift)

  match try @by_overlay.get(overlay_id) {
    :always(rule) => rule
    :by_code(heading, rules) => narrowest_rule(rules, heading.value(record, shift))
  }
}

// The matching row with the fewest `any` decides, even if it says `?`.
fn narrowest_rule(rules: Map<Pattern, Rule?>, value: Value) -> read Rule? {
  // A record gets what its narrowest row says, so long as no rows cross.
  claim every pattern, rule in rules {
    if is_uncrossed(rules) and is_narrowest(pattern, rules, value) { result == rule }
  }

  // No other row ever gives it a rule.
  claim if result is some(given) {
    any pattern, rule in rules { is_narrowest(pattern, rules, value) and rule == given }
  }

  if rules.get(Pattern { first: value.first, second: value.second }) is some(rule) { return rule }
  if value.second is not none {
    if rules.get(Pattern { first: value.first }) is some(rule) { return rule }
    if rules.get(Pattern { first: none, second: value.second }) is some(rule) { return rule }
  }

  try rules.get(Pattern { first: none })
}

// Maps are equal if they have the same rows, in whatever order.
pub proof fn row_order_is_ignored(
  rules: Map<Pattern, Rule?>,
  reordered: Map<Pattern, Rule?>,
  value: Value,
) {
  require rules == reordered

  claim narrowest_rule(rules, value) == narrowest_rule(reordered, value)
}

spec fn is_narrowest(pattern: Pattern, rules: Map<Pattern, Rule?>, value: Value) -> Bool {
  matches(pattern, value) and every other, _ in rules {
    if matches(other, value) { width(pattern) <= width(other) }
  }
}

spec fn matches(pattern: Pattern, value: Value) -> Bool {
  (pattern.first is none or pattern.first == value.first)
    and (pattern.second is none or pattern.second == value.second)
}

spec fn width(pattern: Pattern) -> Int { Int(pattern.first is none) + Int(pattern.second is none) }

spec fn is_uncrossed(rules: Map<Pattern, Rule?>) -> Bool {
  every one, _ in rules {
    every other, _ in rules {
      if one.first is not none
          and one.second is none
          and other.first is none
          and other.second is not none {
        rules.has(Pattern { first: one.first, second: other.second })
      }
    }
  }
}

pub spec fn rule_for_record(table: Table, overlay_id: Int, record: [u8], shift: Int) -> Rule? {
  match table.by_overlay.get(overlay_id) {
    none => none
    some(:always(rule)) => rule
    some(:by_code(heading, rules)) => narrowest_rule(rules, try value_in(heading, record, shift))
  }
}

spec fn value_in(heading: Heading, record: [u8], shift: Int) -> Value? {
  first = try u64.of(sites.code_in(heading.first, record, shift))
  field = heading.second else return Value { first }
  Value { first, second: try u64.of(sites.code_in(field, record, shift)) }
}

// Writes a code as COBOL writes a literal.
pub fn literal(code: Code, size: Int) -> Text {
  word = code.be_bytes()
  bytes = word[word.size - size..]
  text = ebcdic.decode(bytes)
  is_plain = ebcdic.is_text(bytes) and text.bytes.is_ascii() and not text.has('\'')
  if is_plain { "'{text}'" } else { "X'{codec.hex(bytes).upper_ascii()}'" }
}

pub fn Pattern.text(self, heading: Heading) -> Text {
  first = code_text(@first, heading.first)
  if heading.second is some(field) { "{first} {code_text(@second, field)}" } else { first }
}

fn code_text(code: Code?, field: CodeField) -> Text {
  if code is some(given) { literal(given, field.size) } else { wildcard.lower_ascii() }
}

pub fn rule_text(given: read Rule?, site: Site) -> Text {
  rule = given else return undecided
  name = site.readings[rule.reading]
  if rule.unless.is_empty() { return name }
  "{name} unless {rule.unless.map(rival => site.readings[rival]).join(" ")}"
}

pub fn Selector.text(self, site: Site) -> Text {
  match self {
    :always(rule) => "overlay {site.path} always {rule_text(rule, site)}\n"
    :by_code(heading, rules) => {
      var text = "overlay {site.path} by {heading.text()}\n"
      for pattern, rule in rules {
        text.add("  {pattern.text(heading)}  {rule_text(rule, site)}\n")
      }

      text
    }
  }
}

// Why a line is wrong.
data Problem { message: Text }

pub fn parse(text: Str, all_sites: [Site]) -> Table fails Mistake {
  claim if succeeds {
    every _, selector in result.by_overlay {
      if selector is :by_code(_, rules) { is_uncrossed(rules) }
    }
  }

  var table = Table {}, current: Int? = none, row_lines = Map<(Int, Pattern), Int>()
  for index, bytes in line_ends.split(text) {
    line = bytes.utf8() else panic("a line end is never inside a character")
    added = table.add_line(line.trim(), all_sites, edit current) catch problem {
      fail Mistake { line: index + 1, message: problem.message }
    }

    if added is some(row) { row_lines[row] = index + 1 }
  }

  for id, selector in table.by_overlay {
    if selector is :by_code(heading, rules) and first_crossing(rules) is some(crossing) {
      fail Mistake {
        line: row_lines.get((id, crossing.later)) else panic("each row has a line"),
        message: crossing.text(heading),
      }
    }
  }

  table
}

// Two rows with one `any` each, which both match a combination that has no row of its own.
data Crossing { earlier: Pattern, later: Pattern }

fn first_crossing(rules: Map<Pattern, Rule?>) -> Crossing? {
  claim (result is none) == is_uncrossed(rules)

  var firsts = List<Code>(), seconds = List<Code>()
  for later, _ in rules {
    // Each row so far that has one `any` has its code in a list, and no two of those cross.
    invariant every first in firsts { rules.has(Pattern { first }) }
    invariant every second in seconds { rules.has(Pattern { first: none, second }) }
    invariant every row, _ in rules {
      if not _rest.has(row) {
        (if row.first is some(first) and row.second is none { firsts.has(first) })
          and if row.first is none and row.second is some(second) { seconds.has(second) }
      }
    }

    invariant every first in firsts {
      every second in seconds { rules.has(Pattern { first, second }) }
    }

    match (later.first, later.second) {
      (some(first), none) => {
        if seconds.first_where(second => not rules.has(Pattern { first, second })) is some(second) {
          return Crossing { earlier: Pattern { first: none, second }, later }
        }

        firsts.push(first)
      }
      (none, some(second)) => {
        if firsts.first_where(first => not rules.has(Pattern { first, second })) is some(first) {
          return Crossing { earlier: Pattern { first }, later }
        }

        seconds.push(second)
      }
      else => {}
    }
  }

  none
}

fn Crossing.text(self, heading: Heading) -> Text {
  both = Pattern {
    first: @earlier.first else @later.first,
    second: @earlier.second else @later.second,
  }

  "{@later.text(heading)} crosses {@earlier.text(heading)}, "
    + "so {both.text(heading)} needs a row of its own"
}

// `current` is the overlay that the latest heading named. If the line is a row, this returns that
// overlay and the row's codes.
fn Table.add_line(edit self, line: Str, all_sites: [Site], edit current: Int?) -> (Int, Pattern)? {
  if starts_with_literal(line) or starts_with_wildcard(line) {
    if current is some(id) and edit @by_overlay.get(id) is some(:by_code(heading, rules)) {
      return (id, add_rule(edit rules, line, all_sites[id], heading))
    }

    fail Problem { message: "a code has to follow `overlay NAME by FIELD`" }
  }

  words = words_of(line)
  match words {
    [] => {}
    ["OVERLAY", path, how, name, ..] if how is "ALWAYS" | "BY" => {
      id = all_sites.find_where(site => site.path == path)
        else fail unknown(path, "overlays", all_sites.map(site => site.path))
      if @by_overlay.has(id) { fail Problem { message: "{path} is listed twice" } }
      @by_overlay[id] = if how == "BY" {
        :by_code(parse_heading(all_sites[id], words[3..]), Map())
      } else {
        :always(parse_rule(all_sites[id], name, words[4..]))
      }

      current = id
    }
    else => fail Problem {
      message: "expected `overlay NAME by FIELD`, `overlay NAME always READING` or a quoted code",
    }
  }

  none
}

fn words_of(line: Str) -> List<Text> { line.cut('#').0.words().map(word => word.upper_ascii()) }

fn parse_heading(site: Site, paths: [Text]) -> Heading {
  match paths {
    [only] => Heading { first: find_code_field(site, only) }
    [first, second] if first == second => fail Problem { message: "{first} is listed twice" }
    [first, second] => Heading {
      first: find_code_field(site, first),
      second: find_code_field(site, second),
    }
    else => fail Problem { message: "a heading names one field or two" }
  }
}

fn add_rule(edit rules: Map<Pattern, Rule?>, line: Str, site: Site, heading: Heading) -> Pattern {
  var rest = line
  var pattern = Pattern { first: take_code(edit rest, heading.first, heading) }
  if heading.second is some(field) { pattern.second = take_code(edit rest, field, heading) }
  words = words_of(rest)
  [name, ..] = words else fail misshapen_row(heading)
  if starts_with_literal(rest) or (name == wildcard and not site.readings.has(name)) {
    fail misshapen_row(heading)
  }

  if rules.has(pattern) {
    fail Problem { message: "{pattern.text(heading)} is listed twice" }
  }

  if name == undecided and words.size > 1 {
    fail Problem { message: "nothing can follow `{undecided}`, since it isn't a rule" }
  }

  rules[pattern] = if name == undecided { none } else { parse_rule(site, name, words[1..]) }
  pattern
}

fn misshapen_row(heading: Heading) -> Problem {
  codes = if heading.second is none { "a code" } else { "two codes" }
  Problem { message: "expected {codes} and a reading" }
}

fn starts_with_literal(text: Str) -> Bool {
  text.starts_with("'") or text.starts_with("X'") or text.starts_with("x'")
}

fn starts_with_wildcard(text: Str) -> Bool { words_of(text).first() == wildcard }

// Reads the code for one of the heading's fields, which is none for `any`, and leaves `rest` at the
// next word.
fn take_code(edit rest: Str, field: CodeField, heading: Heading) -> Code? {
  if starts_with_wildcard(rest) {
    rest = rest[wildcard.size..].trim_start()
    return none
  }

  if not starts_with_literal(rest) { fail misshapen_row(heading) }
  (prefix, quoted) = rest.cut('\'')
  (inside, some(after)) = (quoted else "").cut('\'') else fail misshapen_row(heading)

  // As in COBOL, short text is padded with spaces.
  bytes = if prefix.is_empty() {
    ebcdic.encode(inside.pad_end(field.size))
  } else {
    codec.from_hex(inside)
  }

  if bytes is not some(given) or given.size != field.size {
    fail Problem { message: "expected a code of {Int(field.size).with_noun("byte", "bytes")}" }
  }

  rest = after.trim_start()
  sites.code_of(given)
}

// `rest` has the words after the reading's name.
fn parse_rule(site: Site, name: Text, rest: [Text]) -> Rule {
  var rule = Rule { reading: find_reading(site, name) }
  if rest.is_empty() { return rule }
  if rest is not ["UNLESS", _, ..] {
    fail Problem { message: "only `unless` and one or more readings can follow {name}" }
  }

  for other in rest[1..] {
    rival = find_reading(site, other)
    if rival == rule.reading {
      fail Problem { message: "{other} is the rule's own reading" }
    }

    if rule.unless.has(rival) { fail Problem { message: "{other} is listed twice" } }
    rule.unless.push(rival)
  }

  rule
}

fn find_reading(site: Site, name: Text) -> Int {
  site.readings.find(name) else fail unknown(name, "readings of {site.path}", site.readings)
}

fn find_code_field(site: Site, path: Str) -> Frozen<CodeField> {
  site.code_fields.first_where(field => field.path == path) else fail unknown(
    path,
    "code fields for {site.path}",
    site.code_fields.map(field => field.path),
  )
}

fn unknown(name: Str, what: Str, known: [Text]) -> Problem {
  listed = if known.is_empty() { "there are none" } else { known.join(", ") }
  Problem { message: "{name} isn't among the {what}: {listed}" }
}
