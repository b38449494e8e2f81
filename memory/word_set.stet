// A set of the words in memory, named by their addresses, with a bit for each.
import ./layout { max_address, word_size }

// A block is the 64 bits for this much memory.
pub const block_span = 64 * word_size

const full_block = u64.max_value()

// Memory before `first_block` has no bits, so young memory costs a full collection nothing.
pub type WordSet { pub readonly first_block: Size, pub readonly blocks: List<u64> }
  claim @first_block * block_span <= max_address

pub spec fn WordSet.contains(self, address: Int) -> Bool {
  opaque

  claim if result {
    @start_of(0) <= address < @start_of(@blocks.size) and address % word_size == 0
  }

  @start_of(0) <= address < @start_of(@blocks.size)
    and address % word_size == 0
    and has_bit(@blocks[address / block_span - @first_block], address / word_size % 64)
}

pub spec fn WordSet.contains_all(self, start: Int, end: Int) -> Bool {
  every address in start..end { address % word_size != 0 or @contains(address) }
}

// The first address that one of `blocks` is for.
pub spec fn WordSet.start_of(self, block: Int) -> Int { (@first_block + block) * block_span }

// It can hold the addresses from `start` up to `end`.
pub fn WordSet.new(start: Size, end: Size) -> WordSet {
  claim every address: Int { not result.contains(address) }

  first_block = start / block_span
  WordSet { first_block, blocks: List.filled(end / block_span - first_block + 1, 0) }
}

pub inline fn WordSet.block_of(self, address: Size) -> Int { address / block_span - @first_block }

pub fn bit_of(address: Size) -> Int { address / word_size % 64 }

pub inline fn WordSet.has(self, address: Size) -> Bool {
  claim address % word_size != 0 or result == @contains(address)

  ((@blocks[@block_of(address)] >> bit_of(address)) & 1) != 0
}

pub inline fn WordSet.add(edit self, address: Size) {
  claim if address % word_size == 0 {
    every other: Int {
      @contains(other) == (other == address or (old self).contains(other))
    }
  }

  @blocks[@block_of(address)] |= u64(1) << bit_of(address)
}

pub inline fn WordSet.add_range(edit self, start: Size, end: Size) {
  claim if start % word_size == 0 and end % word_size == 0 and start <= end {
    every address: Int {
      @contains(address)
        == ((start <= address < end and address % word_size == 0) or (old self).contains(address))
    }
  }

  first = @block_of(start)
  last = @block_of(end)
  from_start = full_block <<% bit_of(start)
  below_end = ~(full_block <<% bit_of(end))
  if first == last {
    @blocks[first] |= from_start & below_end
  } else {
    @blocks[first] |= from_start
    spec before = @blocks
    for block in first + 1..last {
      invariant every at, bits in @blocks {
        bits == if first < at < block { full_block } else { before[at] }
      }

      @blocks[block] = full_block
    }

    @blocks[last] |= below_end
  }
}

// The first address from this one on that's in the set.
pub inline fn WordSet.next(self, address: Size) -> Size? {
  claim if address % word_size == 0 {
    (result is none or (result is some(found) and found >= address and @contains(found)))
      and every other: Int {
        if other >= address and @contains(other) { result is some(found) and found <= other }
      }
  }

  @next_unlike(0, address)
}

// The first that isn't.
pub fn WordSet.next_absent(self, address: Size) -> Size {
  claim if address % word_size == 0 {
    result >= address
      and result % word_size == 0
      and not @contains(result)
      and every other in address..result { other % word_size != 0 or @contains(other) }
  }

  @next_unlike(full_block, address) else panic("the word at the end is never added")
}

inline fn WordSet.next_unlike(self, skipped: u64, address: Size) -> Size? {
  spec skips_members = skipped != 0

  require skipped == 0 or skipped == full_block
  claim if address % word_size == 0 {
    end = result else @start_of(@blocks.size)
    end >= address
      and end % word_size == 0
      and (result is none or @contains(end) != skips_members)
      and every other in address..end {
        other % word_size != 0 or @contains(other) == skips_members
      }
  }

  var block = @block_of(address)
  var bits = (@blocks[block] ^ skipped) & (full_block <<% bit_of(address))
  while bits == 0 {
    invariant @block_of(address) <= block < @blocks.size
    invariant every at in 0..64 {
      has_bit(bits, at)
        == (has_bit(@blocks[block], at) != skips_members
          and (@first_block + block) * 64 + at >= address / word_size)
    }

    invariant every other in address..@start_of(block) {
      other % word_size != 0 or @contains(other) == skips_members
    }

    block += 1
    bits = (try @blocks.get(block)) ^ skipped
  }

  (@first_block + block) * block_span + bits.trailing_zeros() * word_size
}
