import unicode

import ./learning/evidence { Placement }
import ./learning/tally { Tally }
import ./memory/totals { Totals }

pub data Report {
  totals: Totals,
  // Old memory in use now, including dead objects that await a full collection.
  old_bytes: Int,
  // In the order that they were added.
  sites: List<SiteReport>,
}

pub data SiteReport {
  name: Text,
  // The placement for every caller that hasn't been separated.
  placement: Placement,
  // Whether some caller has been separated, and has the other placement.
  is_mixed: Bool,
  // How many times `placement` has changed.
  switches: Int,
  tally: Tally,
  // Those that have had a sample counted at this site.
  callers: List<CallerReport>,
}

pub data CallerReport { name: Text, placement: Placement, tally: Tally }

Report is Shown {
  fn text(self) -> Text { totals_table(self) + "\n" + sites_table(@sites) }
}

fn totals_table(report: Report) -> Text {
  totals = report.totals
  figures = [
    ("young collections", totals.young_collections),
    ("full collections", totals.full_collections),
    ("bytes copied to old memory", totals.copied_bytes),
    ("bytes placed straight there", totals.pretenured_bytes),
    ("  copying saved", totals.saved_bytes),
    ("  old space wasted", totals.wasted_bytes),
    ("bytes compacted", totals.compacted_bytes),
    ("old bytes in use", report.old_bytes),
  ]

  unicode.format_table(figures.map(((label, figure)) => [label, figure.with_commas()]), [
    :left,
    :right,
  ])
}

// A mixed site has a row for each of its callers.
fn sites_table(sites: [SiteReport]) -> Text {
  var rows: List<List<Text>> = [["site", "placed", "samples", "survivors"]]
  for site in sites {
    rows.push(row(site.name, site.placement, site.tally))
    if not site.is_mixed { continue }
    for caller in site.callers {
      rows.push(row("  for {caller.name}", caller.placement, caller.tally))
    }
  }

  unicode.format_table(rows, [:left, :left, :right, :right])
}

fn row(name: Str, placement: Placement, tally: Tally) -> List<Text> {
  [name, placement.name, tally.samples.with_commas(), tally.survivors.with_commas()]
}
