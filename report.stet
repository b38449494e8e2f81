import ./memory/totals { Totals }

pub data Report {
  totals: Totals,
  // Old memory in use now, including dead objects that await a full collection.
  old_bytes: Int,
}
