// Proposes a selection table for a file, with the evidence for each line in its comments.

import ./finding
import ./inference { MinRecords }
import ./layout { Layout }
import ./selection { Table }
import ./sites
import ./survey { Survey }
import ./wording

// Each overlay has its own counts for each field and pair. A batch of overlays keeps about this
// many of those, which bounds the memory however wide the record is.
const counts_per_batch = 2048

// `each_record` is called several times, and has to go through the same records each time.
//
// The overlays in `settled` keep their rules, which lets a person's choices open the way to the
// overlays inside them. A heading there that has no rows is filled in.
pub fn propose<E>(
  layout: Layout,
  settled: Table,
  min_records: MinRecords,
  each_record: fn(fn([u8])) fails E,
) -> Text {
  all_sites = sites.of(layout)
  var table = settled
  var sections: List<Text> = List.filled(all_sites.size, "")
  for depth in 0..=(all_sites.map(site => site.depth).max() else 0) {
    ids = List.filled_by(all_sites.size, id => id).filter(id => all_sites[id].depth == depth)

    // Counting every field against every overlay is slow in a wide record, and most overlays are
    // only two views of one value. So a first pass finds those that need it.
    var totals = Survey.new(all_sites, ids), to_count = List<Int>()
    each_record(record => totals.add_record(layout, table, depth, record))
    for id in ids {
      site = all_sites[id]
      evidence = totals.evidence_for(id)
      sections[id] = wording.describe_evidence(site, evidence)
      if settled.bare_heading(id) is not none {
        to_count.push(id)
      } else if settled.by_overlay.get(id) is some(selector) {
        sections[id].add(wording.describe_kept(site, selector))
      } else if evidence.varies() {
        to_count.push(id)
      } else {
        sections[id].add(wording.describe_finding(site, :no_predictor, evidence, min_records))
      }
    }

    most_fields = to_count.map(id => all_sites[id].code_fields.size).max() else continue
    most_counts = most_fields + inference.most_pairs(most_fields)
    for batch in to_count.chunks(counts_per_batch.ceil_div(most_counts)) {
      var counted = totals.follow_up(batch, id => match settled.bare_heading(id) {
        none => all_sites[id].lone_fields()
        some(given) if given.second is none => [given]
        some(given) => [given.first_alone(), given]
      })

      count_codes(edit counted, layout, table, depth, each_record)
      has_pairs = counted.add_headings((id, alone) => {
        if settled.by_overlay.has(id) { [] } else { inference.pairs_to_try(alone, min_records) }
      })

      if has_pairs { count_codes(edit counted, layout, table, depth, each_record) }
      for id in batch {
        evidence = counted.evidence_for(id)
        found = match settled.bare_heading(id) {
          none => finding.search(evidence, min_records)
          some(given) => finding.fill_in(given, evidence, min_records)
        }

        if found.selector() is some(selector) { table.by_overlay[id] = selector }
        sections[id].add(wording.describe_finding(all_sites[id], found, evidence, min_records))
      }
    }
  }

  wording.join_sections(sections)
}

fn count_codes<E>(
  edit survey: Survey,
  layout: Layout,
  table: Table,
  depth: Int,
  each_record: fn(fn([u8])) fails E,
) {
  loop {
    each_record(record => survey.add_record(layout, table, depth, record))
    if survey.end_pass() { break }
  }
}
