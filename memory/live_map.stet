// Finds a live word's address after compaction by counting the live words before it, so that needs
// no room in the object.
import ./layout { word_size }
import ./word_set { WordSet, bit_of, block_span }

// A group of this many blocks has few enough words to count in a u16.
const group_blocks = 1024

// The counts are of the live words before each group, and before each block within its group.
pub type LiveMap {
  start: Size,
  blocks: [u64],
  before_group: List<Size>,
  before_block: List<u16>,
  pub readonly live_bytes: Size,
}

pub fn LiveMap.new(start: Size, live: WordSet) -> LiveMap {
  var before_group = List<Size>(), before_block = List.filled(live.blocks.size, u16(0)), total = 0
  for first in 0..live.blocks.size by group_blocks {
    before_group.push(total)
    var count = 0
    for block in first..min(first + group_blocks, live.blocks.size) {
      before_block[block] = u16(count)
      count += live.blocks[block].count_ones()
    }

    total += count
  }

  LiveMap { start, blocks: live.blocks, before_group, before_block, live_bytes: total * word_size }
}

// Where a live word will be once all of them have slid down to `start`.
pub inline fn LiveMap.new_address(self, address: Size) -> Size {
  block = address / block_span
  earlier = @blocks[block] & ((u64(1) << bit_of(address)) - 1)
  words = @before_group[block / group_blocks] + @before_block[block] + earlier.count_ones()
  @start + words * word_size
}
