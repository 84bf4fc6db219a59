// Proposes a selection table for a file, with the evidence for each line in its comments.

import unicode
import ./choice { Rule }
import ./inference { MinRecords, Predictor, Verdict }
import ./layout { Layout }
import ./selection { Pattern, Selector, Table }
import ./sieve
import ./sites { Heading, Site, Value }
import ./survey { Counts, Evidence, FieldCounts, Survey }

const max_predictors_shown = 5

// Each overlay has its own counts for each field and pair. A batch of overlays keeps about this
// many of those, which bounds the memory however wide the record is.
const counts_per_batch = 2048

// `each_record` is called several times, and has to go through the same records each time.
//
// The overlays in `settled` keep their rules, which lets a person's choices open the way to the
// overlays inside them. A heading there that has no rows is filled in.
pub fn propose<E>(
  layout: Layout,
  settled: Table,
  min_records: MinRecords,
  each_record: fn(fn([u8])) fails E,
) -> Text {
  all_sites = sites.of(layout)
  var table = settled
  var sections: List<Text> = List.filled(all_sites.size, "")
  for depth in 0..=(all_sites.map(site => site.depth).max() else 0) {
    ids = List.filled_by(all_sites.size, id => id).filter(id => all_sites[id].depth == depth)

    // Counting every field against every overlay is slow in a wide record, and most overlays are
    // only two views of one value. So a first pass finds those that need it.
    var totals = Survey.new(all_sites, ids), to_count = List<Int>()
    each_record(record => totals.add_record(layout, table, depth, record))
    for id in ids {
      site = all_sites[id]
      evidence = totals.evidence_for(id)
      sections[id] = describe_evidence(site, evidence)
      if settled.bare_heading(id) is not none {
        to_count.push(id)
      } else if settled.by_overlay.get(id) is some(selector) {
        sections[id].add("# Kept from the given table:\n{selector.text(site)}")
      } else if evidence.varies() {
        to_count.push(id)
      } else {
        sections[id].add(find(evidence, min_records).describe(site, evidence))
      }
    }

    most_fields = to_count.map(id => all_sites[id].code_fields.size).max() else continue
    most_counts = most_fields + inference.most_pairs(most_fields)
    for batch in to_count.chunks(counts_per_batch.ceil_div(most_counts)) {
      var counted = totals.follow_up(batch, id => match settled.bare_heading(id) {
        none => all_sites[id].lone_fields()
        some(given) if given.second is none => [given]
        some(given) => [given.first_alone(), given]
      })

      count_codes(edit counted, layout, table, depth, each_record)
      has_pairs = counted.add_headings((id, alone) => {
        if settled.by_overlay.has(id) { [] } else { inference.pairs_to_try(alone, min_records) }
      })

      if has_pairs { count_codes(edit counted, layout, table, depth, each_record) }
      for id in batch {
        evidence = counted.evidence_for(id)
        finding = match settled.bare_heading(id) {
          none => find(evidence, min_records)
          some(given) => fill_in(given, evidence, min_records)
        }

        if finding.selector() is some(selector) { table.by_overlay[id] = selector }
        sections[id].add(finding.describe(all_sites[id], evidence))
      }
    }
  }

  if sections.is_empty() { return "# The copybook has no overlays.\n" }
  sections.join("\n")
}

fn count_codes<E>(
  edit survey: Survey,
  layout: Layout,
  table: Table,
  depth: Int,
  each_record: fn(fn([u8])) fails E,
) {
  loop {
    each_record(record => survey.add_record(layout, table, depth, record))
    if survey.end_pass() { break }
  }
}

// The heading is the best predictor's, or else one that was given.
data Finding { heading: Heading?, predictors: List<Predictor>, rows: List<Row>, min_records: Int }

// Under a pair, a row with only a first code says `any`.
data Row { code: Value, counts: Counts, verdict: Verdict, unless: List<Int> }

fn find(evidence: Evidence, min_records: MinRecords) -> Finding {
  claim every row in result.rows {
    result.predictors.first() is some(best)
      and 0 <= best.field < evidence.fields.size
      and is_supported(row, evidence.fields[best.field], evidence, min_records)
  }

  predictors = inference.predictors(evidence, min_records)
  best = predictors.first() else return Finding { heading: none, predictors, rows: [], min_records }
  field = evidence.fields[best.field]
  Finding {
    heading: field.heading,
    predictors,
    rows: rows_for(field, evidence, min_records),
    min_records,
  }
}

fn fill_in(heading: Heading, evidence: Evidence, min_records: MinRecords) -> Finding {
  claim every row in result.rows {
    any field in evidence.fields {
      field.heading == heading and is_supported(row, field, evidence, min_records)
    }
  }

  rows = evidence.counts_for(heading).map(field => rows_for(field, evidence, min_records)) else []
  Finding { heading, predictors: [], rows, min_records }
}

fn rows_for(field: FieldCounts, evidence: Evidence, min_records: MinRecords) -> List<Row> {
  // A rule rests on its own row's counts, and only a code with enough records can break a tie.
  claim every row in result { is_supported(row, field, evidence, min_records) }
  claim every row in result { hides_nothing(row, field, min_records) }

  common = field.by_code.values().filter(counts => counts.records >= min_records)
  var rows = List<Row>()
  for code, counts in field.by_code {
    invariant every row in rows { is_supported(row, field, evidence, min_records) }
    invariant every row in rows { hides_nothing(row, field, min_records) }

    rows.push(Row.new(code, counts, common, min_records))
  }

  if field.heading.second is not none {
    first_alone = evidence.counts_for(field.heading.first_alone())
      else panic("a pair's first field is counted too")
    for code, counts in first_alone.by_code {
      invariant every row in rows { is_supported(row, field, evidence, min_records) }
      invariant every row in rows { hides_nothing(row, field, min_records) }

      whole = Row.new(code, counts, common, min_records)
      if whole.can_replace(rows) {
        rows.retain(row => row.code.first != code.first)
        rows.push(whole)
      }
    }
  }

  rows.sort_by(row => (row.code.first, row.code.second else 0))
  rows
}

fn Row.new(code: Value, counts: Counts, common: [Counts], min_records: MinRecords) -> Row {
  verdict = inference.verdict(counts, common, min_records)
  unless: List<Int> = if verdict is :reading(chosen) {
    inference.stricter_rivals(chosen, counts, common)
  } else {
    []
  }

  Row { code, counts, verdict, unless }
}

// Whether this `any` row has a rule, which each of its combinations with enough records agrees
// with.
fn Row.can_replace(self, rows: [Row]) -> Bool {
  @verdict is :reading(_)
    and rows.all(
      row => row.code.first != @code.first or row.verdict is :too_few or row.verdict == @verdict
    )
}

spec fn is_supported(row: Row, field: FieldCounts, evidence: Evidence, min_records: Int) -> Bool {
  (field.by_code.get(row.code) == row.counts or any alone in evidence.fields {
    alone.heading == Heading { first: field.heading.first }
      and alone.by_code.get(row.code) == row.counts
  })
    and if row.verdict is :reading(chosen) {
      row.counts.records >= min_records
        and ten_times_valid(row.counts, chosen) >= 9 * row.counts.records
        and every rival in 0..row.counts.valid.size {
          if rival != chosen and ten_times_valid(row.counts, rival) >= 9 * row.counts.records {
            2 * row.counts.hollow(chosen) <= row.counts.records
              and any other in field.by_code.values() {
                other.records >= min_records
                  and ten_times_valid(other, rival) >= 9 * other.records
                  and ten_times_valid(other, chosen) <= other.records
              }
          }
        }
    }
}

// A reading that's valid in any of a rule's records is after its `unless`, or else isn't stricter:
// some code with enough records fits it, and doesn't fit the rule's own even with its placeholders.
spec fn hides_nothing(row: Row, field: FieldCounts, min_records: Int) -> Bool {
  if row.verdict is :reading(chosen) {
    every rival in 0..row.counts.valid.size {
      if rival != chosen and row.counts.valid[rival] > 0 and not row.unless.has(rival) {
        any other in field.by_code.values() {
          other.records >= min_records
            and ten_times_valid(other, rival) >= 9 * other.records
            and ten_times_valid(other, chosen) + 10 * other.excused(chosen) < 9 * other.records
        }
      }
    }
  }
}

spec fn ten_times_valid(counts: Counts, reading: Int) -> Int {
  10 * Int(counts.valid.get(reading) else 0)
}

fn Row.pattern(self) -> Pattern { Pattern { first: @code.first, second: @code.second } }

fn Row.rule(self) -> Rule? {
  if @verdict is :reading(reading) { Rule { reading, unless: @unless } } else { none }
}

fn Finding.selector(self) -> Selector? {
  :by_code(try @heading, Map.of(@rows, row => (row.pattern(), row.rule())))
}

fn describe_evidence(site: Site, evidence: Evidence) -> Text {
  var rows = List<List<Text>>()
  for reading, name in site.readings {
    rows.push(["#  ", Int(evidence.totals.valid[reading]).with_commas(), "valid as {name}"])
  }

  rows.push(["#  ", evidence.ambiguous.with_commas(), "with several valid readings"])
  rows.push(["#  ", evidence.unreadable.with_commas(), "with none"])
  seen = evidence.totals.records + evidence.unreadable
  "# {site.path}: {Int(site.size).with_noun("byte", "bytes")} at offset {site.offset}, "
    + "seen {seen.with_noun("time", "times")}\n"
    + unicode.format_table(rows, [:left, :right])
}

fn Finding.describe(self, site: Site, evidence: Evidence) -> Text {
  heading = @heading
    else return "# No field predicts the valid reading. One needs at most {sieve.max_codes} codes, "
      + "with {@min_records} or more records for most.\n"
      + "# If you know that one reading always applies, name it in a line like this:\n"
      + "#   overlay {site.path} always {site.readings[0]}\n"

  code_rows = @rows.map(row => @describe_row(row, site, heading))
  strays = evidence.totals.records - @rows.sum(row => row.counts.records)
  @describe_source(evidence)
    + "overlay {site.path} by {heading.text()}\n"
    + unicode.format_table(code_rows, [])
    + if @rows.is_empty() { describe_no_codes(evidence) } else { describe_strays(strays) }
}

fn Finding.describe_source(self, evidence: Evidence) -> Text {
  if @predictors.is_empty() { return "# Filled in for the given heading:\n" }
  rows =
    @predictors.first_items(max_predictors_shown).map(each => describe_predictor(each, evidence))
  "# Fields that predict the valid reading, best first:\n" + unicode.format_table(rows, [])
}

fn describe_no_codes(evidence: Evidence) -> Text {
  "# There are no codes to list: "
    + if evidence.totals.records == 0 {
      "no record has a valid reading here.\n"
    } else {
      "of over {sieve.max_codes} values, the common ones cover fewer than 99 records in 100.\n"
    }
}

// `count` is how many records no row matches.
fn describe_strays(count: Int) -> Text {
  if count == 0 { return "" }
  "# {count.with_noun("other record has", "other records have")} "
    + "a value that's too rare to be a code.\n"
}

fn describe_predictor(predictor: Predictor, evidence: Evidence) -> List<Text> {
  counts = evidence.fields[predictor.field]
  [
    "#  ",
    counts.heading.text(),
    "has {Int(counts.by_code.size).with_noun("code", "codes")}, "
      + "and cuts wrong guesses from {predictor.blind_misses.with_commas()} "
      + "to {predictor.misses.with_commas()}",
  ]
}

fn Finding.describe_row(self, row: Row, site: Site, heading: Heading) -> List<Text> {
  var valid = List<Text>()
  for reading, count in row.counts.valid {
    if count > 0 {
      valid.push("{Int(count).with_commas()} {site.readings[reading]}")
    }
  }

  reason = match row.verdict {
    :reading(_) => ""
    :too_few => "; a rule needs {@min_records}"
    :mixed => "; no reading clearly fits"
    :tied => "; the file can't tell these apart"
  }

  records = Int(row.counts.records).with_noun("record", "records")
  [
    "  " + row.pattern().text(heading),
    selection.rule_text(row.rule(), site),
    "# {records}: {valid.join(", ")}{reason}",
  ]
}
