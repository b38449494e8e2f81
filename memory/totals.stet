// What a heap has done since it was made. Sizes include headers and padding.
pub data Totals {
  young_collections: Int = 0,
  full_collections: Int = 0,
  // Copied from young memory to old.
  copied_bytes: Int = 0,
  // Moved within old memory by full collections.
  compacted_bytes: Int = 0,
}
