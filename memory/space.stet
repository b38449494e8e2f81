// The memory that objects live in. It's one block, whose old end grows:
//
//     | null | young objects ... | settled objects ... | fresh objects ... |
//                                young_end             fresh_start         old_top
//
// Old memory has the settled objects, which have met a collection, and the fresh ones, which were
// placed there since the last. Young and fresh objects are both called new.
//
// Memory that holds no object is kept zeroed, so an allocation only has to write a header.
part young, old

import ./layout {
  Shape, forwarded_to, forwarding_header, link_at, listed_bit, null, reached_bit, shape_of,
  distance_of, link_over, word_size,
}
import ../origin { Origin }
import ./live_map { LiveMap }
import ./marking { Marks }
import ./roots { Roots }
import ./totals { Totals }
import ./word_set { WordSet }

const young_start = word_size

// Old memory is extended by at least this much at a time.
const growth_step = 1 << 16

// Old memory isn't worth collecting until it's this many times the size of young memory.
const min_old_ratio = 8

// Tags are kept beside young memory, so an object that has none pays nothing for them.
data Tag { object: Int, origin: Origin }

pub type Space {
  memory: List<u8>,
  young_top: Int,
  young_end: Int,
  fresh_start: Int,
  old_top: Int,
  // The bytes that may be allocated before the next young collection. Fresh objects use it up too.
  // Otherwise, placing nearly everything in old memory would put off the collection that shows that
  // the job has changed.
  allowance: Int,
  // The links of settled objects that may lead to new ones.
  remembered: List<Int> = [],
  tags: List<Tag> = [],
  // The fresh objects that a young collection has reached and has yet to scan.
  unscanned: List<Int> = [],
  // The young objects with links that it has copied, in that order.
  copied: List<Int> = [],
  // What the last full collection left in old memory.
  last_live_bytes: Int = 0,
  pub readonly totals: Totals = Totals {},
}

pub fn Space.new(young_bytes: Size) -> Space {
  young_end = young_start + young_bytes.round_up(word_size)
  Space {
    memory: List.filled(young_end, u8(0)),
    young_top: young_start,
    young_end,
    fresh_start: young_end,
    old_top: young_end,
    allowance: young_end - young_start,
  }
}

pub fn Space.young_capacity(self) -> Int { @young_end - young_start }

pub fn Space.old_bytes(self) -> Int { @old_top - @young_end }

pub fn Space.is_young(self, address: Int) -> Bool { young_start <= address < @young_end }

fn Space.is_new(self, address: Int) -> Bool { @is_young(address) or address >= @fresh_start }

// Whether such an object can be allocated without a young collection first.
pub fn Space.has_room(self, shape: Shape) -> Bool { shape.size() <= @allowance }

// Whether such an object is too large for young memory, even when that's empty.
pub fn Space.is_large(self, shape: Shape) -> Bool { shape.size() > @young_capacity() }

pub fn Space.allocate_young(edit self, shape: Shape) -> Int {
  require @has_room(shape)

  object = @young_top
  @young_top += shape.size()
  @allowance -= shape.size()
  @memory.store_le64(object, shape.header())
  object
}

// Makes a young object whose fate the next young collection will report.
pub fn Space.allocate_sample(edit self, shape: Shape, origin: Origin) -> Int {
  object = @allocate_young(shape)
  @tags.push(Tag { object, origin })
  object
}

pub fn Space.allocate_old(edit self, shape: Shape) -> Int {
  object = @extend_old(shape.size())
  if not @is_large(shape) { @totals.pretenured_bytes += shape.size() }
  @allowance -= shape.size()
  @memory.store_le64(object, shape.header())
  object
}

fn Space.extend_old(edit self, size: Size) -> Int {
  start = @old_top
  @old_top += size
  if @old_top > @memory.size { @memory.grow_to(@old_top + growth_step, 0) }
  start
}

pub fn Space.shape(self, object: Int) -> Shape { shape_of(@memory.load_le64(object)) }

pub fn Space.bytes(self, object: Int) -> edit [u8] {
  shape = @shape(object)
  start = link_at(object, shape.links)
  @memory[start..start + shape.bytes]
}

pub fn Space.link(self, object: Int, index: Int) -> Int {
  require 0 <= index < @shape(object).links

  @target_at(link_at(object, index))
}

fn Space.target_at(self, at: Int) -> Int {
  distance = distance_of(@memory.load_le64(at))
  if distance == 0 { null } else { at + distance }
}

// Every change to a link comes through here, which is the write barrier.
pub fn Space.set_link(edit self, object: Int, index: Int, target: Int) {
  require 0 <= index < @shape(object).links

  at = link_at(object, index)
  var listed = @memory.load_le64(at) & listed_bit
  if listed == 0 and not @is_new(object) and @is_new(target) {
    @remembered.push(at)
    listed = listed_bit
  }

  @memory.store_le64(at, link_over(if target == null { 0 } else { target - at }) | listed)
}
