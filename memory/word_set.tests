test "a set has just the words of the ranges that were added" (
  ranges: [(u8, u8)],
  from: u8,
  count: u8,
  words_before: u16,
) {
  base = Int(words_before) * word_size
  end = base + 512 * word_size
  var set = WordSet.new(base, end), plain = Set<Int>()
  for (first, words) in ranges.first_items(4) {
    (low, high) = (base + Int(first) * word_size, base + (Int(first) + words) * word_size)
    set.add_range(low, high)
    for address in low..high by word_size { plain.add(address) }
  }

  (start, stop) = (base + Int(from) * word_size, base + (Int(from) + count) * word_size)
  later = List.filled_by(512 - Int(from), word => start + word * word_size)
  expect later.all(address => set.has(address) == plain.has(address))
  expect set.next(start) == later.first_where(address => plain.has(address))
  expect set.next_absent(start) == later.first_where(address => not plain.has(address))

  var visited = List<Int>()
  while set.next((visited.last() else (start - word_size)) + word_size) is some(address)
      and address < stop {
    visited.push(address)
  }

  expect visited == later.filter(address => address < stop and plain.has(address))
}
