// How an object lies in memory: a header word, a word for each link, and then its bytes, padded to
// a whole word. An address is the offset of a header. A link holds the distance from itself to its
// target, so objects that move together needn't have the links between them changed.
// A target is a header, and so never at a distance of 0, which means that the link is empty.

pub const word_size = 8

// Each half of a header has a count in its upper 31 bits. The header's lowest bit is the
// collector's.
const count_bits = 31
pub const max_count = (1 << count_bits) - 1

pub type Count = Int where 0 <= it <= max_count

// How many links and bytes an object has.
pub data Shape { links: Count = 0, bytes: Count = 0 }

// The bytes that such an object takes up, with its header and padding.
pub fn Shape.size(self) -> Size {
  claim result % word_size == 0
  claim 0 <= result - (word_size + @links * word_size + @bytes) < word_size

  word_size + @links * word_size + (@bytes + word_size - 1) / word_size * word_size
}

pub fn Shape.header(self) -> u64 { (u64(@links) << 1) | (u64(@bytes) << (64 - count_bits)) }

pub fn shape_of(header: u64) -> Shape {
  Shape { links: Int(u32.wrap(header) >> 1), bytes: Int(header >> (64 - count_bits)) }
}

pub proof fn header_keeps_the_shape(shape: Shape) {
  claim shape_of(shape.header()) == shape by bits
  claim shape_of(shape.header() | reached_bit) == shape by bits
}

// Where an object's link is stored. Its bytes start where the link after its last would be.
pub fn link_at(object: Size, index: Count) -> Int { object + word_size + index * word_size }

// Once an object has been copied, its header is replaced by its new address and this bit.
const moved_bit: u64 = 1

pub fn forwarding_header(new_address: Int) -> u64 { u64(new_address) | moved_bit }

pub fn forwarded_to(header: u64) -> Int? {
  if (header & moved_bit) != 0 { Int(header & ~moved_bit) } else { none }
}

// Set on a fresh object once a young collection has reached it. It means nothing on a settled one,
// so it's never cleared.
pub const reached_bit: u64 = 1

// Distances are whole words, which leaves a spare bit in a link. It's set while that link is on the
// list for the next young collection, so that it's only listed once.
pub const listed_bit: u64 = 1

pub fn distance_of(link: u64) -> Int { Int.wrap(link & ~listed_bit) }

pub fn link_over(distance: Int) -> u64 { u64.wrap(distance) }

const cache_line = 64
const read_distance = 4096

// Objects tend to be read in the order that they lie in, so on reaching one, it pays to ask for
// some memory beyond it.
pub inline fn read_ahead(memory: [u8], object: Size) {
  for line in 0..4 { memory.prefetch(object + read_distance + line * cache_line) }
}
