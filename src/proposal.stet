// Proposes a selection table for a file, with the evidence for each line in its comments.
//
// This module plans the passes over the file. In each pass survey.stet counts, and from the counts
// finding.stet decides an overlay's rows, which wording.stet writes.

import ./finding
import ./inference { MinRecords }
import ./layout { Layout }
import ./selection { Selector, Table }
import ./sites { Heading, Site }
import ./survey { Evidence, Survey }
import ./wording

// Each overlay has its own counts for each field and pair. A batch of overlays keeps about this
// many of those, which bounds the memory however wide the record is.
const counts_per_batch = 2048

// `each_record` is called several times, and has to go through the same records each time.
//
// The overlays in `settled` keep their rules, which lets a person's choices open the way to the
// overlays inside them. A heading there that has no rows is filled in.
pub fn propose<E>(
  layout: Layout,
  settled: Table,
  min_records: MinRecords,
  each_record: fn(fn([u8])) fails E,
) -> Text {
  var draft = Draft.new(layout, settled, min_records)

  // An inner overlay is only in the records that the outer rules give it, so those come first.
  deepest = draft.all_sites.map(site => site.depth).max() else 0
  for depth in 0..=deepest { draft.add_depth(depth, each_record) }

  wording.join_sections(draft.sections)
}

// What the given table leaves to do for one overlay.
type Task = keep(read Selector) | fill_in(Heading) | search

fn task_for(settled: Table, id: Int) -> Task {
  match settled.by_overlay.get(id) {
    none => :search
    some(:by_code(heading, rules)) if rules.is_empty() => :fill_in(heading)
    some(selector) => :keep(selector)
  }
}

// Counting every field against every overlay is slow in a wide record, and most overlays are only
// two views of one value. So a search is spared that unless the valid readings vary.
fn Task.needs_codes(self, totals: Evidence) -> Bool {
  match self {
    :keep(_) => false
    :fill_in(_) => true
    :search => totals.varies()
  }
}

// A given pair's first field is also counted alone, for the `any` rows.
fn Task.headings_to_count(self, site: Site) -> List<Heading> {
  match self {
    :keep(_) => []
    :fill_in(given) if given.second is none => [given]
    :fill_in(given) => [given.first_alone(), given]
    :search => site.lone_fields()
  }
}

// A proposal so far. Each list is indexed by an overlay's id, and `table` has both the given rules
// and those that have been found.
type Draft {
  layout: read Layout,
  min_records: MinRecords,
  all_sites: List<Site>,
  tasks: List<Task>,
  sections: List<Text>,
  table: Table,
}

fn Draft.new(layout: Layout, settled: Table, min_records: MinRecords) -> Draft {
  all_sites = sites.of(layout)
  tasks = List.filled_by(all_sites.size, id => task_for(settled, id))
  sections: List<Text> = List.filled(all_sites.size, "")
  Draft { layout, min_records, all_sites, tasks, sections, table: settled }
}

// Adds the section of each overlay that's inside `depth` others.
fn Draft.add_depth<E>(edit self, depth: Int, each_record: fn(fn([u8])) fails E) {
  ids = List.filled_by(@all_sites.size, id => id).filter(id => @all_sites[id].depth == depth)
  var totals = Survey.new(@all_sites, ids), to_count = List<Int>()
  @complete(edit totals, depth, each_record)
  for id in ids {
    evidence = totals.evidence_for(id)
    @sections[id] = wording.describe_evidence(@all_sites[id], evidence)
    if @tasks[id].needs_codes(evidence) { to_count.push(id) } else { @conclude(id, evidence) }
  }

  for batch in to_count.chunks(@batch_size(to_count)) {
    counted = @count_codes(totals, batch, depth, each_record)
    for id in batch { @conclude(id, counted.evidence_for(id)) }
  }
}

// How many of these overlays can have their codes counted at once.
fn Draft.batch_size(self, ids: [Int]) -> Int {
  most_fields = ids.map(id => @all_sites[id].code_fields.size).max() else 0
  counts_per_batch.ceil_div(most_fields + inference.most_pairs(most_fields))
}

// A search ranks its fields to choose the pairs, so those take a pass of their own.
fn Draft.count_codes<E>(
  self,
  totals: Survey,
  batch: [Int],
  depth: Int,
  each_record: fn(fn([u8])) fails E,
) -> Survey {
  var counted = totals.follow_up(batch, id => @tasks[id].headings_to_count(@all_sites[id]))
  @complete(edit counted, depth, each_record)
  has_pairs = counted.add_headings((id, alone) => {
    if @tasks[id] is :search { inference.pairs_to_try(alone, @min_records) } else { [] }
  })

  if has_pairs { @complete(edit counted, depth, each_record) }
  counted
}

// Goes through the file as many times as the survey needs.
fn Draft.complete<E>(self, edit survey: Survey, depth: Int, each_record: fn(fn([u8])) fails E) {
  loop {
    each_record(record => survey.add_record(@layout, @table, depth, record))
    if survey.end_pass() { break }
  }
}

// Ends the overlay's section with its rules, and adds any new ones to the table.
fn Draft.conclude(edit self, id: Int, evidence: Evidence) {
  site = @all_sites[id]
  found = match @tasks[id] {
    :keep(selector) => return @sections[id].add(wording.describe_kept(site, selector))
    :fill_in(heading) => finding.fill_in(heading, evidence, @min_records)
    :search => finding.search(evidence, @min_records)
  }

  if found.selector() is some(selector) { @table.by_overlay[id] = selector }
  @sections[id].add(wording.describe_finding(site, found, evidence, @min_records))
}
