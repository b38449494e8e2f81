// A set of the words in memory, named by their addresses, with a bit for each.
import ./layout { word_size }

// A block is the 64 bits for this much memory.
pub const block_span = 64 * word_size

const full_block = u64.max_value()

pub type WordSet { pub readonly blocks: List<u64> }

// It can hold the addresses below `end`.
pub fn WordSet.new(end: Size) -> WordSet {
  WordSet { blocks: List.filled(end / block_span + 1, 0) }
}

pub fn bit_of(address: Size) -> Int { address / word_size % 64 }

pub inline fn WordSet.has(self, address: Size) -> Bool {
  ((@blocks[address / block_span] >> bit_of(address)) & 1) != 0
}

pub inline fn WordSet.add(edit self, address: Size) {
  @blocks[address / block_span] |= u64(1) << bit_of(address)
}

pub inline fn WordSet.add_range(edit self, start: Size, end: Size) {
  first = start / block_span
  last = end / block_span
  from_start = full_block <<% bit_of(start)
  below_end = ~(full_block <<% bit_of(end))
  if first == last {
    @blocks[first] |= from_start & below_end
  } else {
    @blocks[first] |= from_start
    for block in first + 1..last { @blocks[block] = full_block }
    @blocks[last] |= below_end
  }
}

// The first address from this one on that's in the set.
pub fn WordSet.next(self, address: Size) -> Size? { @next_unlike(0, address) }

// The first that isn't.
pub fn WordSet.next_absent(self, address: Size) -> Size {
  @next_unlike(full_block, address) else panic("the word at the end is never added")
}

inline fn WordSet.next_unlike(self, skipped: u64, address: Size) -> Size? {
  var block = address / block_span
  var bits = (@blocks[block] ^ skipped) & (full_block <<% bit_of(address))
  while bits == 0 {
    block += 1
    bits = (try @blocks.get(block)) ^ skipped
  }

  block * block_span + bits.trailing_zeros() * word_size
}

pub inline fn WordSet.each_in(self, start: Size, end: Size, visit: fn(Size)) {
  last = end / block_span
  var wanted = full_block <<% bit_of(start)
  for block in start / block_span..=last {
    if block == last { wanted &= ~(full_block <<% bit_of(end)) }
    var bits = @blocks[block] & wanted
    while bits != 0 {
      visit(block * block_span + bits.trailing_zeros() * word_size)
      bits &= bits - 1
    }

    wanted = full_block
  }
}
