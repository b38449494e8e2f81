// The memory that objects live in.
import ./layout { Shape, link_at, null, shape_of, word_size }

pub type Space { memory: List<u8> }

pub fn Space.new() -> Space { Space { memory: List.filled(word_size, u8(0)) } }

// Makes an object whose links are empty and whose bytes are zero.
pub fn Space.allocate(edit self, shape: Shape) -> Int {
  object = @memory.size
  @memory.grow_by(shape.size(), 0)
  @memory.store_le64(object, shape.header())
  object
}

pub fn Space.shape(self, object: Int) -> Shape { shape_of(@memory.load_le64(object)) }

pub fn Space.bytes(self, object: Int) -> edit [u8] {
  shape = @shape(object)
  start = link_at(object, shape.links)
  @memory[start..start + shape.bytes]
}

pub fn Space.link(self, object: Int, index: Int) -> Int {
  require 0 <= index < @shape(object).links

  Int(@memory.load_le64(link_at(object, index)))
}

pub fn Space.set_link(edit self, object: Int, index: Int, target: Int) {
  require 0 <= index < @shape(object).links

  @memory.store_le64(link_at(object, index), u64(target))
}
