import ./word_set { block_span }

test "live words are counted across groups, even when a group is full" {
  end = 3 * group_blocks * block_span
  var live = WordSet.new(8, end)
  live.add_range(24, end)
  map = LiveMap.new(8, live)
  expect map.live_bytes == end - 24
  for address in 24..end by 488 { expect map.new_address(address) == address - 16 }
}
