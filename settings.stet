pub type Positive = Int where 1 <= it <= 1 << 48

pub data Settings {
  // The size of young memory. A young collection runs each time this much has been allocated.
  young_bytes: Positive = 1 << 20,
}
