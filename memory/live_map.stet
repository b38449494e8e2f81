// Which words of old memory are live. An object's address after compaction is found by counting the
// live words before it, so it needs no room in the object.
import bitset { BitSet }
import ./layout { word_size }

const block_words = 64

// Word 0 is the one at `start`. `live_before` counts the live words before each block.
pub type LiveMap { start: Int, live: BitSet, live_before: List<Int> }

pub fn LiveMap.new(start: Int, take live: BitSet) -> LiveMap {
  var live_before = List<Int>(), total = 0
  for block in live.key() {
    live_before.push(total)
    total += block.count_ones()
  }

  LiveMap { start, live, live_before }
}

// The address of the first live word from this one on.
pub fn LiveMap.next_live(self, address: Int) -> Int? {
  @start + (try @live.first_from((address - @start) / word_size)) * word_size
}

// Where a live object will be once all of them have slid down to `start`.
pub fn LiveMap.new_address(self, object: Int) -> Int {
  require object >= @start

  word = (object - @start) / word_size
  block = word / block_words
  earlier = @live.key()[block] & ((u64(1) << (word % block_words)) - 1)
  @start + (@live_before[block] + earlier.count_ones()) * word_size
}
