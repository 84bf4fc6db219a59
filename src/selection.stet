// A selection table says which reading of an overlay applies. People review and edit it as text:
//
//   overlay DETAIL by KIND     # a comment
//     'A'    ADDRESS unless DUE-DATE
//     X'00'  PAYMENT
//     'Q'    ?                 # no rule yet, like a code that isn't listed
//   overlay OPENED always OPENED-PARTS

import codec
import ./choice { Rule }
import ./ebcdic
import ./mistake { Mistake }
import ./sites { Code, CodeField, Site }

pub type Selector = always(Rule) | by_code(field: CodeField, rules: Map<Code, Rule?>)

pub data Table { by_overlay: Map<Int, Selector> = Map() }

const undecided = "?"

// Returns the rule that the table gives for this record, if it gives one.
pub fn Table.rule(self, overlay_id: Int, record: [u8], shift: Int) -> read Rule? {
  claim result == rule_for_record(self, overlay_id, record, shift)

  match try @by_overlay.get(overlay_id) {
    :always(rule) => rule
    :by_code(field, rules) => try rules.get(field.code(record, shift))
  }
}

pub spec fn rule_for_record(table: Table, overlay_id: Int, record: [u8], shift: Int) -> Rule? {
  match table.by_overlay.get(overlay_id) {
    none => none
    some(:always(rule)) => rule
    some(:by_code(field, rules)) => try rules.get(try u64.of(sites.code_in(field, record, shift)))
  }
}

// Writes a code as COBOL writes a literal.
pub fn literal(code: Code, size: Int) -> Text {
  word = code.be_bytes()
  bytes = word[word.size - size..]
  text = ebcdic.decode(bytes)
  is_plain = ebcdic.is_text(bytes) and text.bytes.is_ascii() and not text.has('\'')
  if is_plain { "'{text}'" } else { "X'{codec.hex(bytes).upper_ascii()}'" }
}

pub fn rule_text(given: read Rule?, site: Site) -> Text {
  rule = given else return undecided
  name = site.readings[rule.reading]
  if rule.unless.is_empty() { return name }
  "{name} unless {rule.unless.map(rival => site.readings[rival]).join(" ")}"
}

pub fn Selector.text(self, site: Site) -> Text {
  match self {
    :always(rule) => "overlay {site.path} always {rule_text(rule, site)}\n"
    :by_code(field, rules) => {
      var text = "overlay {site.path} by {field.path}\n"
      for code, rule in rules {
        text.add("  {literal(code, field.size)}  {rule_text(rule, site)}\n")
      }

      text
    }
  }
}

// Why a line is wrong.
data Problem { message: Text }

pub fn parse(text: Str, all_sites: [Site]) -> Table fails Mistake {
  var table = Table {}, current: Int? = none
  for index, line in text.lines() {
    table.add_line(line.trim(), all_sites, edit current) catch problem {
      fail Mistake { line: index + 1, message: problem.message }
    }
  }

  table
}

// `current` is the overlay that the latest heading named.
fn Table.add_line(edit self, line: Str, all_sites: [Site], edit current: Int?) {
  if line.starts_with("'") or line.starts_with("X'") or line.starts_with("x'") {
    if current is some(id) and edit @by_overlay.get(id) is some(:by_code(field, rules)) {
      return add_rule(edit rules, line, all_sites[id], field.size)
    }

    fail Problem { message: "a code has to follow `overlay NAME by FIELD`" }
  }

  words = words_of(line)
  match words {
    [] => {}
    ["OVERLAY", path, how, name, ..] if how == "ALWAYS" or (how == "BY" and words.size == 4) => {
      id = all_sites.find_where(site => site.path == path)
        else fail unknown(path, "overlays", all_sites.map(site => site.path))
      if @by_overlay.has(id) { fail Problem { message: "{path} is listed twice" } }
      @by_overlay[id] = if how == "BY" {
        :by_code(find_code_field(all_sites[id], name), Map())
      } else {
        :always(parse_rule(all_sites[id], name, words[4..]))
      }

      current = id
    }
    else => fail Problem {
      message: "expected `overlay NAME by FIELD`, `overlay NAME always READING` or a quoted code",
    }
  }
}

fn words_of(line: Str) -> List<Text> { line.cut('#').0.words().map(word => word.upper_ascii()) }

fn add_rule(edit rules: Map<Code, Rule?>, line: Str, site: Site, size: Int) {
  (prefix, quoted) = line.cut('\'')
  (inside, rest) = (quoted else "").cut('\'')
  words = words_of(rest else "")
  [name, ..] = words else fail Problem { message: "expected a code and a reading" }

  // As in COBOL, short text is padded with spaces.
  bytes = if prefix.is_empty() {
    ebcdic.encode(inside.pad_end(size))
  } else {
    codec.from_hex(inside)
  }

  if bytes is not some(given) or given.size != size {
    fail Problem { message: "expected a code of {size.with_noun("byte", "bytes")}" }
  }

  code = sites.code_of(given)
  if rules.has(code) {
    fail Problem { message: "{literal(code, size)} is listed twice" }
  }

  if name == undecided and words.size > 1 {
    fail Problem { message: "nothing can follow `{undecided}`, since it isn't a rule" }
  }

  rules[code] = if name == undecided { none } else { parse_rule(site, name, words[1..]) }
}

// `rest` has the words after the reading's name.
fn parse_rule(site: Site, name: Text, rest: [Text]) -> Rule {
  var rule = Rule { reading: find_reading(site, name) }
  if rest.is_empty() { return rule }
  if rest is not ["UNLESS", _, ..] {
    fail Problem { message: "only `unless` and one or more readings can follow {name}" }
  }

  for other in rest[1..] {
    rival = find_reading(site, other)
    if rival == rule.reading {
      fail Problem { message: "{other} is the rule's own reading" }
    }

    if rule.unless.has(rival) { fail Problem { message: "{other} is listed twice" } }
    rule.unless.push(rival)
  }

  rule
}

fn find_reading(site: Site, name: Text) -> Int {
  site.readings.find(name) else fail unknown(name, "readings of {site.path}", site.readings)
}

fn find_code_field(site: Site, path: Str) -> CodeField {
  site.code_fields.first_where(field => field.path == path) else fail unknown(
    path,
    "code fields for {site.path}",
    site.code_fields.map(field => field.path),
  )
}

fn unknown(name: Str, what: Str, known: [Text]) -> Problem {
  listed = if known.is_empty() { "there are none" } else { known.join(", ") }
  Problem { message: "{name} isn't among the {what}: {listed}" }
}
