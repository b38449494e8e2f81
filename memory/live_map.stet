// Finds a live word's address after compaction by counting the live words before it, so that needs
// no room in the object.
part proofs/counting

import ./layout { word_size }
import ./word_set { WordSet, bit_of }

// A group of this many blocks has few enough words to count in a u16.
const group_blocks = 1024

// The counts are of the live words before each group, and before each block within its group.
pub type LiveMap {
  start: Size,
  live: read WordSet,
  before_group: List<Size>,
  before_block: List<u16>,
  pub readonly live_bytes: Size,
}
  claim @before_block.size == @live.blocks.size
  claim every block in 0..@live.blocks.size {
    block / group_blocks < @before_group.size
      and @before_group[block / group_blocks] + @before_block[block]
        == words_below(@live, @live.start_of(block))
  }

// How many of the words below an address are in a set.
pub spec fn words_below(live: WordSet, address: Int) -> Int {
  opaque

  claim result >= 0
  decreases address

  if address <= 0 { return 0 }
  words_below(live, address - word_size) + Int(live.contains(address - word_size))
}

pub spec fn LiveMap.is_of(self, start: Int, live: WordSet) -> Bool {
  @start == start and identical(@live, live)
}

pub spec fn LiveMap.sends(self, address: Int, to: Int) -> Bool {
  address % word_size != 0 or to == @start + words_below(@live, address) * word_size
}

pub fn LiveMap.new(start: Size, live: WordSet) -> LiveMap {
  claim result.is_of(start, live)
  claim result.live_bytes == words_below(live, live.start_of(live.blocks.size)) * word_size

  var before_group = List<Size>(), before_block = List.filled(live.blocks.size, u16(0)), total = 0
  for group in 0..live.blocks.size.ceil_div(group_blocks) {
    spec done = min(group * group_blocks, live.blocks.size)

    invariant before_group.size == group and before_block.size == live.blocks.size
    invariant total == words_below(live, live.start_of(done))

    before_group.push(total)
    var count = 0
    first = group * group_blocks
    for block in first..min(first + group_blocks, live.blocks.size) {
      invariant total + count == words_below(live, live.start_of(block))

      before_block[block] = u16(count)
      count += live.blocks[block].count_ones()
      proof counts_a_block(live, block)
    }

    total += count
  }

  LiveMap { start, live, before_group, before_block, live_bytes: total * word_size }
}

// Where a live word will be once all of them have slid down to `start`.
pub inline fn LiveMap.new_address(self, address: Size) -> Size {
  claim @sends(address, result)

  block = @live.block_of(address)
  earlier = @live.blocks[block] & ((u64(1) << bit_of(address)) - 1)
  proof counts_low_bits(@live, block, bit_of(address))
  words = @before_group[block / group_blocks] + @before_block[block] + earlier.count_ones()
  @start + words * word_size
}
