// The memory that objects live in. It's one block, whose old end grows:
//
//     | null | young objects ... | settled objects ... | fresh objects ... |
//                                young_end             fresh_start         old_top
//
// Old memory has the settled objects, which have met a collection, and the fresh ones, which were
// placed there since the last. Young and fresh objects are both called new.
//
// Memory that holds no object is kept zeroed, so an allocation only has to write a header.
part young, old

import hint
import ./layout {
  Count, Shape, forwarded_to, forwarding_header, link_at, listed_bit, null, reached_bit, shape_of,
  distance_of, link_over, word_size,
}
import ../origin { Origin }
import ./live_map { LiveMap }
import ./marking { Marks }
import ./roots { Roots }
import ./totals { Totals }
import ./word_set { WordSet }

const young_start = word_size

// Old memory is extended by at least this much at a time.
const growth_step = 1 << 16

// Old memory isn't worth collecting until it's this many times the size of young memory.
const min_old_ratio = 8

// Tags are kept beside young memory, so an object that has none pays nothing for them.
data Tag { object: Int, origin: Origin }

pub type Space {
  memory: List<u8>,
  young_top: Size,
  young_end: Size,
  fresh_start: Size,
  old_top: Size,
  // The bytes that may be allocated before the next young collection. Fresh objects use it up too.
  // Otherwise, placing nearly everything in old memory would put off the collection that shows that
  // the job has changed.
  allowance: Int,
  // The links of settled objects that may lead to new ones.
  remembered: List<Int> = [],
  tags: List<Tag> = [],
  // The fresh objects that a young collection has reached and has yet to scan.
  unscanned: List<Int> = [],
  // The young objects with links that it has copied, in that order.
  copied: List<Int> = [],
  // What the last full collection left in old memory.
  last_live_bytes: Int = 0,
  pub readonly totals: Totals = Totals {},
}

pub fn Space.new(young_bytes: Size) -> Space {
  young_end = young_start + young_bytes.round_up(word_size)
  Space {
    memory: List.filled(young_end, u8(0)),
    young_top: young_start,
    young_end,
    fresh_start: young_end,
    old_top: young_end,
    allowance: young_end - young_start,
  }
}

pub fn Space.young_capacity(self) -> Int { @young_end - young_start }

pub fn Space.old_bytes(self) -> Int { @old_top - @young_end }

pub fn Space.is_young(self, address: Int) -> Bool { young_start <= address < @young_end }

fn Space.is_settled(self, address: Int) -> Bool { @young_end <= address < @fresh_start }

// Whether such an object can be allocated without a young collection first.
pub fn Space.has_room(self, shape: Shape) -> Bool { shape.size() <= @allowance }

// Whether such an object is too large for young memory, even when that's empty.
pub fn Space.is_large(self, shape: Shape) -> Bool { shape.size() > @young_capacity() }

pub inline fn Space.allocate_young(edit self, shape: Shape) -> Size {
  require @has_room(shape)

  object = @young_top
  @young_top += shape.size()
  @allowance -= shape.size()
  @memory.store_le64(object, shape.header())
  object
}

// Makes a young object whose fate the next young collection will report.
pub fn Space.allocate_sample(edit self, shape: Shape, origin: Origin) -> Size {
  object = @allocate_young(shape)
  @tags.push(Tag { object, origin })
  object
}

pub inline fn Space.allocate_old(edit self, shape: Shape) -> Size {
  object = @extend_old(shape.size())
  if not @is_large(shape) { @totals.pretenured_bytes += shape.size() }
  @allowance -= shape.size()
  @memory.store_le64(object, shape.header())
  object
}

inline fn Space.extend_old(edit self, size: Size) -> Size {
  start = @old_top
  @old_top += size
  if @old_top > @memory.size { @memory.grow_to(@old_top + growth_step, 0) }
  start
}

pub inline fn Space.header(self, object: Size) -> u64 { @memory.load_le64(object) }

fn Space.shape(self, object: Size) -> Shape { shape_of(@header(object)) }

pub inline fn Space.bytes(self, object: Size, shape: Shape) -> edit [u8] {
  start = link_at(object, shape.links)
  @memory[start..start + shape.bytes]
}

// Here and below, the caller has checked that the object has such a link.
pub inline fn Space.link(self, object: Size, index: Count) -> Size? {
  at = link_at(object, index)
  distance = distance_of(@memory.load_le64(at))
  if distance == 0 { none } else { at + distance }
}

// Every link is set through here, which is the write barrier.
pub inline fn Space.set_link(edit self, object: Size, index: Count, target: Size) {
  at = link_at(object, index)
  if @is_settled(object) {
    @set_settled_link(at, target)
  } else {
    @memory.store_le64(at, link_over(target - at))
  }
}

fn Space.set_settled_link(edit self, at: Int, target: Size) {
  hint.no_inline()
  var listed = @memory.load_le64(at) & listed_bit
  if listed == 0 and not @is_settled(target) {
    @remembered.push(at)
    listed = listed_bit
  }

  @memory.store_le64(at, link_over(target - at) | listed)
}

pub fn Space.clear_link(edit self, object: Size, index: Count) {
  at = link_at(object, index)
  @memory.store_le64(at, @memory.load_le64(at) & listed_bit)
}
