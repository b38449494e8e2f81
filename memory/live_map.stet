// Finds a live word's address after compaction by counting the live words before it, so that needs
// no room in the object.
import ./layout { word_size }
import ./word_set { WordSet, bit_of, block_span, has_word }

// A group of this many blocks has few enough words to count in a u16.
const group_blocks = 1024

// The counts are of the live words before each group, and before each block within its group.
pub type LiveMap {
  start: Size,
  blocks: [u64],
  before_group: List<Size>,
  before_block: List<u16>,
  pub readonly live_bytes: Size,
}
  claim @before_block.size == @blocks.size
  claim every block in 0..@blocks.size {
    block / group_blocks < @before_group.size
      and @before_group[block / group_blocks] + @before_block[block]
        == words_below(@blocks, block * block_span)
  }

// How many of the words below an address are in a set.
pub spec fn words_below(blocks: [u64], address: Int) -> Int {
  opaque

  claim result >= 0
  decreases address

  if address <= 0 { return 0 }
  words_below(blocks, address - word_size) + Int(has_word(blocks, address - word_size))
}

pub spec fn LiveMap.is_of(self, start: Int, live: WordSet) -> Bool {
  @start == start and @blocks == live.blocks
}

pub spec fn LiveMap.sends(self, address: Int, to: Int) -> Bool {
  address % word_size != 0 or to == @start + words_below(@blocks, address) * word_size
}

pub fn LiveMap.new(start: Size, live: WordSet) -> LiveMap {
  claim result.is_of(start, live)
  claim result.live_bytes == words_below(live.blocks, live.blocks.size * block_span) * word_size

  var before_group = List<Size>(), before_block = List.filled(live.blocks.size, u16(0)), total = 0
  for group in 0..live.blocks.size.ceil_div(group_blocks) {
    spec done = min(group * group_blocks, live.blocks.size)

    invariant before_group.size == group and before_block.size == live.blocks.size
    invariant total == words_below(live.blocks, done * block_span)
    invariant has_counts(live.blocks, before_group, before_block, done)

    before_group.push(total)
    var count = 0
    first = group * group_blocks
    for block in first..min(first + group_blocks, live.blocks.size) {
      invariant before_block.size == live.blocks.size
      invariant total + count == words_below(live.blocks, block * block_span)
      invariant has_counts(live.blocks, before_group, before_block, block)

      before_block[block] = u16(count)
      count += live.blocks[block].count_ones()
      proof counts_a_block(live.blocks, block)
    }

    total += count
  }

  LiveMap { start, blocks: live.blocks, before_group, before_block, live_bytes: total * word_size }
}

spec fn has_counts(blocks: [u64], before_group: [Size], before_block: [u16], end: Int) -> Bool {
  end <= before_block.size and every block in 0..end {
    block / group_blocks < before_group.size
      and before_group[block / group_blocks] + before_block[block]
        == words_below(blocks, block * block_span)
  }
}

// Where a live word will be once all of them have slid down to `start`.
pub inline fn LiveMap.new_address(self, address: Size) -> Size {
  claim @sends(address, result)

  block = address / block_span
  earlier = @blocks[block] & ((u64(1) << bit_of(address)) - 1)
  proof counts_low_bits(@blocks, block, bit_of(address))
  words = @before_group[block / group_blocks] + @before_block[block] + earlier.count_ones()
  @start + words * word_size
}

proof fn counts_low_bits(blocks: [u64], block: Int, bits: Int) {
  require 0 <= block < blocks.size, 0 <= bits < 64
  decreases bits
  claim words_below(blocks, block * block_span + bits * word_size)
    == words_below(blocks, block * block_span)
      + (blocks[block] & ((u64(1) << bits) - 1)).count_ones()

  if bits > 0 {
    counts_low_bits(blocks, block, bits - 1)
    counts_one_more_bit(blocks[block], bits - 1)
    unfold words_below(blocks, block * block_span + bits * word_size)
    unfold has_word(blocks, block * block_span + bits * word_size - word_size)
  }
}

proof fn counts_a_block(blocks: [u64], block: Int) {
  require 0 <= block < blocks.size
  claim words_below(blocks, (block + 1) * block_span)
    == words_below(blocks, block * block_span) + blocks[block].count_ones()

  counts_low_bits(blocks, block, 63)
  prove blocks[block].count_ones()
    == (blocks[block] & ((u64(1) << 63) - 1)).count_ones() + Int(has_bit(blocks[block], 63)) by bits
  unfold words_below(blocks, (block + 1) * block_span)
  unfold has_word(blocks, (block + 1) * block_span - word_size)
}

proof fn counts_one_more_bit(word: u64, bit: Int) {
  require 0 <= bit < 63
  claim (word & ((u64(1) << (bit + 1)) - 1)).count_ones()
    == (word & ((u64(1) << bit) - 1)).count_ones() + Int(has_bit(word, bit))
}

// A stretch has from none to all of its words in the set.
pub proof fn counts_a_stretch(live: WordSet, start: Int, end: Int) {
  spec bytes = (words_below(live.blocks, end) - words_below(live.blocks, start)) * word_size

  require 0 <= start <= end, start % word_size == 0, end % word_size == 0
  decreases end - start

  claim 0 <= bytes <= end - start
  claim (bytes == end - start) == live.contains_all(start, end)
  claim (bytes == 0) == every address in start..end { not live.contains(address) }

  if start < end {
    counts_a_stretch(live, start, end - word_size)
    unfold words_below(live.blocks, end)
  }
}

pub proof fn counts_none_below_zero(live: WordSet) {
  claim words_below(live.blocks, 0) == 0

  unfold words_below(live.blocks, 0)
}

// Returns the word of the set that has this many below it.
pub spec fn nth_word(live: WordSet, count: Int, end: Int) -> Int {
  opaque

  decreases end
  claim if end % word_size == 0 and 0 <= count < words_below(live.blocks, end) {
    live.contains(result) and words_below(live.blocks, result) == count
  } by {
    unfold words_below(live.blocks, end)
  }

  if end <= 0 { return 0 }
  last = end - word_size
  if words_below(live.blocks, last) <= count { last } else { nth_word(live, count, last) }
}
