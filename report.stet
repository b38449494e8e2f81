import unicode

import ./learning/evidence { Placement }
import ./learning/tally { Tally }
import ./memory/totals { Totals }

pub data Report {
  totals: Totals,
  // Old memory in use now, including dead objects that await a full collection.
  old_bytes: Int,
  // In the order that they were added.
  sites: List<SiteReport>,
}

// All but `name` and `larger_bands` describe the site's small band.
pub data SiteReport {
  name: Text,
  // The greatest size in the small band.
  small_bytes: Int,
  // The placement for every caller that hasn't been separated.
  placement: Placement,
  // Whether some caller has been separated, and has the other placement.
  is_mixed: Bool,
  // How many times `placement` has changed.
  switches: Int,
  tally: Tally,
  // Those that have had a sample counted in this band.
  callers: List<CallerReport>,
  // Those that have had a sample counted, smallest first.
  larger_bands: List<BandReport>,
}

// A band's sizes, and the same fields that a site has for its small band.
pub data BandReport {
  least_size: Int,
  greatest_size: Int,
  placement: Placement,
  is_mixed: Bool,
  switches: Int,
  tally: Tally,
  callers: List<CallerReport>,
}

pub data CallerReport { name: Text, placement: Placement, tally: Tally }

Report is Shown {
  fn text(self) -> Text { totals_table(self) + "\n" + sites_table(@sites) }
}

fn totals_table(report: Report) -> Text {
  totals = report.totals
  figures = [
    ("young collections", totals.young_collections),
    ("full collections", totals.full_collections),
    ("bytes copied to old memory", totals.copied_bytes),
    ("bytes placed straight there", totals.pretenured_bytes),
    ("  copying saved", totals.saved_bytes),
    ("  old space wasted", totals.wasted_bytes),
    ("bytes compacted", totals.compacted_bytes),
    ("old bytes in use", report.old_bytes),
  ]

  unicode.format_table(figures.map(((label, figure)) => [label, figure.with_commas()]), [
    :left,
    :right,
  ])
}

// A site with larger bands has a row for each band, and a mixed band has one for each caller.
fn sites_table(sites: [SiteReport]) -> Text {
  var rows: List<List<Text>> = [["site", "placed", "samples", "survivors"]]
  for site in sites {
    if site.larger_bands.is_empty() {
      rows.push(row(site.name, site.placement, site.tally))
      if site.is_mixed { rows.append(caller_rows("  ", site.callers)) }
      continue
    }

    rows.push([site.name])
    if site.tally.samples > 0 {
      rows.push(row("  up to {site.small_bytes.with_commas()} bytes", site.placement, site.tally))
      if site.is_mixed { rows.append(caller_rows("    ", site.callers)) }
    }

    for band in site.larger_bands {
      sizes = "{band.least_size.with_commas()} to {band.greatest_size.with_commas()} bytes"
      rows.push(row("  {sizes}", band.placement, band.tally))
      if band.is_mixed { rows.append(caller_rows("    ", band.callers)) }
    }
  }

  unicode.format_table(rows, [:left, :left, :right, :right])
}

fn caller_rows(indent: Str, callers: [CallerReport]) -> List<List<Text>> {
  callers.map(caller => row("{indent}for {caller.name}", caller.placement, caller.tally))
}

fn row(name: Str, placement: Placement, tally: Tally) -> List<Text> {
  [name, placement.name, tally.samples.with_commas(), tally.survivors.with_commas()]
}
