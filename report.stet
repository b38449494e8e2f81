import ./learning/evidence { Placement }
import ./learning/tally { Tally }
import ./memory/totals { Totals }

pub data Report {
  totals: Totals,
  // Old memory in use now, including dead objects that await a full collection.
  old_bytes: Int,
  // In the order that they were added.
  sites: List<SiteReport>,
}

// `callers` has those that have had a sample counted at this site.
pub data SiteReport {
  name: Text,
  placement: Placement,
  switches: Int,
  tally: Tally,
  callers: List<CallerReport>,
}

pub data CallerReport { name: Text, tally: Tally }
