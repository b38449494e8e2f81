// What a heap has done since it was made. Sizes include headers and padding.
pub data Totals {
  young_collections: Int = 0,
  full_collections: Int = 0,
  // Copied from young memory to old.
  copied_bytes: Int = 0,
  // Placed straight into old memory, by choice and not because of their size.
  pretenured_bytes: Int = 0,
  // The pretenured bytes that lived through their first collection, and so would have been copied.
  saved_bytes: Int = 0,
  // The pretenured bytes that didn't, and so would never have taken up old memory.
  wasted_bytes: Int = 0,
  // Moved within old memory by full collections.
  compacted_bytes: Int = 0,
}
