// Facts about how many words of a set lie below an address.
part of live_map

proof fn counts_low_bits(blocks: [u64], block: Int, bits: Int) {
  require 0 <= block < blocks.size, 0 <= bits < 64
  decreases bits
  claim words_below(blocks, block * block_span + bits * word_size)
    == words_below(blocks, block * block_span)
      + (blocks[block] & ((u64(1) << bits) - 1)).count_ones()

  if bits > 0 {
    counts_low_bits(blocks, block, bits - 1)
    counts_one_more_bit(blocks[block], bits - 1)
  }
}

proof fn counts_a_block(blocks: [u64], block: Int) {
  require 0 <= block < blocks.size
  claim words_below(blocks, (block + 1) * block_span)
    == words_below(blocks, block * block_span) + blocks[block].count_ones()

  counts_low_bits(blocks, block, 63)
  prove blocks[block].count_ones()
    == (blocks[block] & ((u64(1) << 63) - 1)).count_ones() + Int(has_bit(blocks[block], 63)) by bits
}

proof fn counts_one_more_bit(word: u64, bit: Int) {
  require 0 <= bit < 63
  claim (word & ((u64(1) << (bit + 1)) - 1)).count_ones()
    == (word & ((u64(1) << bit) - 1)).count_ones() + Int(has_bit(word, bit))
}

// A stretch has from none to all of its words in the set.
pub proof fn counts_a_stretch(live: WordSet, start: Int, end: Int) {
  spec bytes = (words_below(live.blocks, end) - words_below(live.blocks, start)) * word_size

  require 0 <= start <= end, start % word_size == 0, end % word_size == 0
  decreases end - start

  claim 0 <= bytes <= end - start
  claim (bytes == end - start) == live.contains_all(start, end)
  claim (bytes == 0) == every address in start..end { not live.contains(address) }

  if start < end { counts_a_stretch(live, start, end - word_size) }
}

// Returns the word of the set that has this many below it.
pub spec fn nth_word(live: WordSet, count: Int, end: Int) -> Int {
  opaque

  decreases end
  claim if end % word_size == 0 and 0 <= count < words_below(live.blocks, end) {
    live.contains(result) and words_below(live.blocks, result) == count
  } by {
    unfold words_below(live.blocks, end)
  }

  if end <= 0 { return 0 }
  last = end - word_size
  if words_below(live.blocks, last) <= count { last } else { nth_word(live, count, last) }
}
