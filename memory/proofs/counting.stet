// Facts about how many words of a set lie below an address.
part of live_map

proof fn counts_low_bits(live: WordSet, block: Int, bits: Int) {
  require 0 <= block < live.blocks.size, 0 <= bits < 64
  decreases bits
  claim words_below(live, live.start_of(block) + bits * word_size)
    == words_below(live, live.start_of(block))
      + (live.blocks[block] & ((u64(1) << bits) - 1)).count_ones()

  if bits > 0 {
    counts_low_bits(live, block, bits - 1)
    counts_one_more_bit(live.blocks[block], bits - 1)
  }
}

proof fn counts_a_block(live: WordSet, block: Int) {
  require 0 <= block < live.blocks.size
  claim words_below(live, live.start_of(block + 1))
    == words_below(live, live.start_of(block)) + live.blocks[block].count_ones()

  counts_low_bits(live, block, 63)
  prove live.blocks[block].count_ones()
    == (live.blocks[block] & ((u64(1) << 63) - 1)).count_ones()
      + Int(has_bit(live.blocks[block], 63)) by bits
}

proof fn counts_one_more_bit(word: u64, bit: Int) {
  require 0 <= bit < 63
  claim (word & ((u64(1) << (bit + 1)) - 1)).count_ones()
    == (word & ((u64(1) << bit) - 1)).count_ones() + Int(has_bit(word, bit))
}

// A stretch has from none to all of its words in the set.
pub proof fn counts_a_stretch(live: WordSet, start: Int, end: Int) {
  spec bytes = (words_below(live, end) - words_below(live, start)) * word_size

  require 0 <= start <= end, start % word_size == 0, end % word_size == 0
  decreases end - start

  claim 0 <= bytes <= end - start
  claim (bytes == end - start) == live.contains_all(start, end)
  claim (bytes == 0) == every address in start..end { not live.contains(address) }

  if start < end { counts_a_stretch(live, start, end - word_size) }
}

// Returns the word of the set that has this many below it.
pub spec fn nth_word(live: WordSet, count: Int, end: Int) -> Int {
  opaque

  decreases end
  claim if end % word_size == 0 and 0 <= count < words_below(live, end) {
    live.contains(result) and words_below(live, result) == count
  } by {
    unfold words_below(live, end)
  }

  if end <= 0 { return 0 }
  last = end - word_size
  if words_below(live, last) <= count { last } else { nth_word(live, count, last) }
}
