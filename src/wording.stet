// Writes a proposed table. Each overlay has a section, with its evidence and then its rules.

import unicode
import ./finding { Finding, Row }
import ./inference { Predictor }
import ./selection { Selector }
import ./sieve
import ./sites { Heading, Site }
import ./survey { Evidence }

const max_predictors_shown = 5

pub fn join_sections(sections: [Text]) -> Text {
  if sections.is_empty() { "# The copybook has no overlays.\n" } else { sections.join("\n") }
}

pub fn describe_evidence(site: Site, evidence: Evidence) -> Text {
  var rows = List<List<Text>>()
  for reading, name in site.readings {
    rows.push(["#  ", Int(evidence.totals.valid[reading]).with_commas(), "valid as {name}"])
  }

  rows.push(["#  ", evidence.ambiguous.with_commas(), "with several valid readings"])
  rows.push(["#  ", evidence.unreadable.with_commas(), "with none"])
  seen = evidence.totals.records + evidence.unreadable
  "# {site.path}: {Int(site.size).with_noun("byte", "bytes")} at offset {site.offset}, "
    + "seen {seen.with_noun("time", "times")}\n"
    + unicode.format_table(rows, [:left, :right])
}

pub fn describe_kept(site: Site, selector: Selector) -> Text {
  "# Kept from the given table:\n{selector.text(site)}"
}

pub fn describe_finding(site: Site, found: Finding, evidence: Evidence, min_records: Int) -> Text {
  match found {
    :predicted(heading, rows, predictors) => describe_predictors(predictors, evidence)
      + describe_rules(site, heading, rows, evidence, min_records)
    :filled_in(heading, rows) => "# Filled in for the given heading:\n"
      + describe_rules(site, heading, rows, evidence, min_records)
    :no_predictor => describe_no_predictor(site, min_records)
  }
}

fn describe_no_predictor(site: Site, min_records: Int) -> Text {
  "# No field predicts the valid reading. One needs at most {sieve.max_codes} codes, "
    + "with {min_records} or more records for most.\n"
    + "# If you know that one reading always applies, name it in a line like this:\n"
    + "#   overlay {site.path} always {site.readings[0]}\n"
}

fn describe_predictors(predictors: [Predictor], evidence: Evidence) -> Text {
  shown = predictors.first_items(max_predictors_shown)
  "# Fields that predict the valid reading, best first:\n"
    + unicode.format_table(shown.map(each => describe_predictor(each, evidence)), [])
}

fn describe_predictor(predictor: Predictor, evidence: Evidence) -> List<Text> {
  counts = evidence.fields[predictor.field]
  [
    "#  ",
    counts.heading.text(),
    "has {Int(counts.by_code.size).with_noun("code", "codes")}, "
      + "and cuts wrong guesses from {predictor.blind_misses.with_commas()} "
      + "to {predictor.misses.with_commas()}",
  ]
}

fn describe_rules(
  site: Site,
  heading: Heading,
  rows: [Row],
  evidence: Evidence,
  min_records: Int,
) -> Text {
  strays = evidence.totals.records - rows.sum(row => row.counts.records)
  "overlay {site.path} by {heading.text()}\n"
    + unicode.format_table(rows.map(row => describe_row(site, heading, row, min_records)), [])
    + if rows.is_empty() { describe_no_codes(evidence) } else { describe_strays(strays) }
}

fn describe_row(site: Site, heading: Heading, row: Row, min_records: Int) -> List<Text> {
  var valid = List<Text>()
  for reading, count in row.counts.valid {
    if count > 0 {
      valid.push("{Int(count).with_commas()} {site.readings[reading]}")
    }
  }

  reason = match row.verdict {
    :reading(_) => ""
    :too_few => "; a rule needs {min_records}"
    :mixed => "; no reading clearly fits"
    :tied => "; the file can't tell these apart"
  }

  records = Int(row.counts.records).with_noun("record", "records")
  [
    "  " + row.pattern().text(heading),
    selection.rule_text(row.rule(), site),
    "# {records}: {valid.join(", ")}{reason}",
  ]
}

fn describe_no_codes(evidence: Evidence) -> Text {
  "# There are no codes to list: "
    + if evidence.totals.records == 0 {
      "no record has a valid reading here.\n"
    } else {
      "of over {sieve.max_codes} values, the common ones cover fewer than 99 records in 100.\n"
    }
}

// `count` is how many records no row matches.
fn describe_strays(count: Int) -> Text {
  if count == 0 { return "" }
  "# {count.with_noun("other record has", "other records have")} "
    + "a value that's too rare to be a code.\n"
}
