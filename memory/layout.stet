// How an object lies in memory: a header word, a word for each link, and then its bytes, padded to
// a whole word. An address is the offset of a header. A link holds the distance from itself to its
// target, so objects that move together needn't have the links between them changed.
// A target is a header, and so never at a distance of 0, which means that the link is empty.

pub const word_size = 8

// An address is a `Size`, and this is the greatest of those. The proofs' numbers have no limit, so
// they have to say that an address is within it.
pub const max_address = 1 << 56

// Each half of a header has a count in its upper 31 bits. The header's lowest bit is the
// collector's.
const count_bits = 31
pub const max_count = (1 << count_bits) - 1

pub type Count = Int where 0 <= it <= max_count

// How many links and bytes an object has.
pub data Shape { links: Count = 0, bytes: Count = 0 }

// The bytes that such an object takes up, with its header and padding.
pub fn Shape.size(self) -> Size {
  claim result % word_size == 0
  claim 0 <= result - (word_size + @links * word_size + @bytes) < word_size

  word_size + @links * word_size + (@bytes + word_size - 1) / word_size * word_size
}

pub fn Shape.header(self) -> u64 {
  claim shape_in(result) == self and not is_flagged(result)

  (u64(@links) << 1) | (u64(@bytes) << (64 - count_bits))
}

pub fn shape_of(header: u64) -> Shape {
  claim result == shape_in(header)

  Shape { links: Int(u32.wrap(header) >> 1), bytes: Int(header >> (64 - count_bits)) }
}

// Where an object's link is stored. Its bytes start where the link after its last would be.
pub fn link_at(object: Size, index: Count) -> Int { object + word_size + index * word_size }

// Addresses and distances are whole words, which leaves the lowest bit of each word for a flag.
// - A young object's header has it once the object has been copied, and then holds its new address.
// - A fresh object's has it once a young collection has reached the object. It means nothing on a
//   settled one, so it's never cleared.
// - A link has it while it's on the list for the next young collection, so that it's listed once.
const flag_bit: u64 = 1

pub inline fn has_flag(word: u64) -> Bool {
  claim result == is_flagged(word)

  (word & flag_bit) != 0
}

pub inline fn with_flag(word: u64, flag: Bool) -> u64 {
  claim is_flagged(result) == (flag or is_flagged(word))
  claim shape_in(result) == shape_in(word) and number_in(result) == number_in(word)

  word | u64(flag)
}

pub fn forwarding_header(new_address: Int) -> u64 {
  claim is_flagged(result) and (new_address % 2 != 0 or number_in(result) == new_address)

  u64(new_address) | flag_bit
}

pub fn forwarded_to(header: u64) -> Int? {
  claim result == if is_flagged(header) { some(number_in(header)) } else { none }

  if has_flag(header) { Int(header & ~flag_bit) } else { none }
}

pub fn distance_of(link: u64) -> Int {
  claim result == number_in(link)

  Int.wrap(link & ~flag_bit)
}

// This is a little quicker, for a link that's known not to be listed.
pub fn unlisted_distance_of(link: u64) -> Int {
  claim is_flagged(link) or result == number_in(link)

  Int.wrap(link)
}

pub fn link_over(distance: Int) -> u64 {
  claim if distance % 2 == 0 { number_in(result) == distance and not is_flagged(result) }

  u64.wrap(distance)
}

// What a word holds, for the proofs.
pub spec fn is_flagged(word: u64) -> Bool {
  opaque

  word % 2 == 1
}

pub spec fn shape_in(header: u64) -> Shape {
  opaque

  Shape { links: Int(header) % (1 << 32) / 2, bytes: Int(header) / (1 << 33) }
}

pub spec fn number_in(word: u64) -> Int {
  opaque

  Int(word) - Int(word) % 2 - if word < 1 << 63 { 0 } else { 1 << 64 }
}

const cache_line = 64
const read_distance = 4096

// Objects tend to be read in the order that they lie in, so on reaching one, it pays to ask for
// some memory beyond it.
pub inline fn read_ahead(memory: [u8], object: Size) {
  for line in 0..4 { memory.prefetch(object + read_distance + line * cache_line) }
}
