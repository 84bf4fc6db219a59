// A selection table says which reading of an overlay applies. People review and edit it as text:
//
//   overlay DETAIL by KIND     # a comment
//     'A'    ADDRESS unless DUE-DATE
//     X'00'  PAYMENT
//     'Q'    ?                 # no rule yet, like a code that isn't listed
//   overlay TERMS by KIND SUB
//     'A' '1'  FIXED
//   overlay OPENED always OPENED-PARTS

import codec
import ./choice { Rule }
import ./ebcdic
import ./mistake { Mistake }
import ./sites { Code, CodeField, Heading, Site, Value }

pub type Selector = always(Rule) | by_code(heading: Heading, rules: Map<Value, Rule?>)

pub data Table { by_overlay: Map<Int, Selector> = Map() }

const undecided = "?"

// Returns the rule that the table gives for this record, if it gives one.
pub fn Table.rule(self, overlay_id: Int, record: [u8], shift: Int) -> read Rule? {
  claim result == rule_for_record(self, overlay_id, record, shift)

  match try @by_overlay.get(overlay_id) {
    :always(rule) => rule
    :by_code(heading, rules) => try rules.get(heading.value(record, shift))
  }
}

pub spec fn rule_for_record(table: Table, overlay_id: Int, record: [u8], shift: Int) -> Rule? {
  match table.by_overlay.get(overlay_id) {
    none => none
    some(:always(rule)) => rule
    some(:by_code(heading, rules)) => try rules.get(try value_in(heading, record, shift))
  }
}

spec fn value_in(heading: Heading, record: [u8], shift: Int) -> Value? {
  first = try u64.of(sites.code_in(heading.first, record, shift))
  field = heading.second else return Value { first }
  Value { first, second: try u64.of(sites.code_in(field, record, shift)) }
}

// Writes a code as COBOL writes a literal.
pub fn literal(code: Code, size: Int) -> Text {
  word = code.be_bytes()
  bytes = word[word.size - size..]
  text = ebcdic.decode(bytes)
  is_plain = ebcdic.is_text(bytes) and text.bytes.is_ascii() and not text.has('\'')
  if is_plain { "'{text}'" } else { "X'{codec.hex(bytes).upper_ascii()}'" }
}

pub fn codes_text(value: Value, heading: Heading) -> Text {
  first = literal(value.first, heading.first.size)
  (some(code), some(field)) = (value.second, heading.second) else return first
  "{first} {literal(code, field.size)}"
}

pub fn rule_text(given: read Rule?, site: Site) -> Text {
  rule = given else return undecided
  name = site.readings[rule.reading]
  if rule.unless.is_empty() { return name }
  "{name} unless {rule.unless.map(rival => site.readings[rival]).join(" ")}"
}

pub fn Selector.text(self, site: Site) -> Text {
  match self {
    :always(rule) => "overlay {site.path} always {rule_text(rule, site)}\n"
    :by_code(heading, rules) => {
      var text = "overlay {site.path} by {heading.text()}\n"
      for value, rule in rules {
        text.add("  {codes_text(value, heading)}  {rule_text(rule, site)}\n")
      }

      text
    }
  }
}

// Why a line is wrong.
data Problem { message: Text }

pub fn parse(text: Str, all_sites: [Site]) -> Table fails Mistake {
  var table = Table {}, current: Int? = none
  for index, line in text.lines() {
    table.add_line(line.trim(), all_sites, edit current) catch problem {
      fail Mistake { line: index + 1, message: problem.message }
    }
  }

  table
}

// `current` is the overlay that the latest heading named.
fn Table.add_line(edit self, line: Str, all_sites: [Site], edit current: Int?) {
  if starts_with_literal(line) {
    if current is some(id) and edit @by_overlay.get(id) is some(:by_code(heading, rules)) {
      return add_rule(edit rules, line, all_sites[id], heading)
    }

    fail Problem { message: "a code has to follow `overlay NAME by FIELD`" }
  }

  words = words_of(line)
  match words {
    [] => {}
    ["OVERLAY", path, how, name, ..] if how is "ALWAYS" | "BY" => {
      id = all_sites.find_where(site => site.path == path)
        else fail unknown(path, "overlays", all_sites.map(site => site.path))
      if @by_overlay.has(id) { fail Problem { message: "{path} is listed twice" } }
      @by_overlay[id] = if how == "BY" {
        :by_code(parse_heading(all_sites[id], words[3..]), Map())
      } else {
        :always(parse_rule(all_sites[id], name, words[4..]))
      }

      current = id
    }
    else => fail Problem {
      message: "expected `overlay NAME by FIELD`, `overlay NAME always READING` or a quoted code",
    }
  }
}

fn words_of(line: Str) -> List<Text> { line.cut('#').0.words().map(word => word.upper_ascii()) }

fn parse_heading(site: Site, paths: [Text]) -> Heading {
  match paths {
    [only] => Heading { first: find_code_field(site, only) }
    [first, second] if first == second => fail Problem { message: "{first} is listed twice" }
    [first, second] => Heading {
      first: find_code_field(site, first),
      second: find_code_field(site, second),
    }
    else => fail Problem { message: "a heading names one field or two" }
  }
}

fn add_rule(edit rules: Map<Value, Rule?>, line: Str, site: Site, heading: Heading) {
  var rest = line
  var value = Value { first: take_code(edit rest, heading.first, heading) }
  if heading.second is some(field) { value.second = take_code(edit rest, field, heading) }
  words = words_of(rest)
  [name, ..] = words else fail misshapen_row(heading)
  if starts_with_literal(rest) { fail misshapen_row(heading) }
  if rules.has(value) {
    fail Problem { message: "{codes_text(value, heading)} is listed twice" }
  }

  if name == undecided and words.size > 1 {
    fail Problem { message: "nothing can follow `{undecided}`, since it isn't a rule" }
  }

  rules[value] = if name == undecided { none } else { parse_rule(site, name, words[1..]) }
}

fn misshapen_row(heading: Heading) -> Problem {
  codes = if heading.second is none { "a code" } else { "two codes" }
  Problem { message: "expected {codes} and a reading" }
}

fn starts_with_literal(text: Str) -> Bool {
  text.starts_with("'") or text.starts_with("X'") or text.starts_with("x'")
}

// Reads the code for one of the heading's fields, and leaves `rest` at the next word.
fn take_code(edit rest: Str, field: CodeField, heading: Heading) -> Code {
  if not starts_with_literal(rest) { fail misshapen_row(heading) }
  (prefix, quoted) = rest.cut('\'')
  (inside, some(after)) = (quoted else "").cut('\'') else fail misshapen_row(heading)

  // As in COBOL, short text is padded with spaces.
  bytes = if prefix.is_empty() {
    ebcdic.encode(inside.pad_end(field.size))
  } else {
    codec.from_hex(inside)
  }

  if bytes is not some(given) or given.size != field.size {
    fail Problem { message: "expected a code of {Int(field.size).with_noun("byte", "bytes")}" }
  }

  rest = after.trim_start()
  sites.code_of(given)
}

// `rest` has the words after the reading's name.
fn parse_rule(site: Site, name: Text, rest: [Text]) -> Rule {
  var rule = Rule { reading: find_reading(site, name) }
  if rest.is_empty() { return rule }
  if rest is not ["UNLESS", _, ..] {
    fail Problem { message: "only `unless` and one or more readings can follow {name}" }
  }

  for other in rest[1..] {
    rival = find_reading(site, other)
    if rival == rule.reading {
      fail Problem { message: "{other} is the rule's own reading" }
    }

    if rule.unless.has(rival) { fail Problem { message: "{other} is listed twice" } }
    rule.unless.push(rival)
  }

  rule
}

fn find_reading(site: Site, name: Text) -> Int {
  site.readings.find(name) else fail unknown(name, "readings of {site.path}", site.readings)
}

fn find_code_field(site: Site, path: Str) -> Frozen<CodeField> {
  site.code_fields.first_where(field => field.path == path) else fail unknown(
    path,
    "code fields for {site.path}",
    site.code_fields.map(field => field.path),
  )
}

fn unknown(name: Str, what: Str, known: [Text]) -> Problem {
  listed = if known.is_empty() { "there are none" } else { known.join(", ") }
  Problem { message: "{name} isn't among the {what}: {listed}" }
}
