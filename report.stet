import ./learning/evidence { Placement }
import ./learning/tally { Tally }
import ./memory/totals { Totals }

pub data Report {
  totals: Totals,
  // Old memory in use now, including dead objects that await a full collection.
  old_bytes: Int,
  // In the order that they were added.
  sites: List<SiteReport>,
}

pub data SiteReport {
  name: Text,
  // The placement for every caller that hasn't been separated.
  placement: Placement,
  // Whether some caller has been separated, and has the other placement.
  is_mixed: Bool,
  // How many times `placement` has changed.
  switches: Int,
  tally: Tally,
  // Those that have had a sample counted at this site.
  callers: List<CallerReport>,
}

pub data CallerReport { name: Text, placement: Placement, tally: Tally }
