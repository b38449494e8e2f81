// Every change to memory goes through here, apart from a caller's own to its object's bytes. Each
// says what it leaves alone, in the terms that the collector's proofs use.
import ./layout { max_address }

// Memory is taken to go on with zeros, so that growing it changes nothing.
pub spec fn span(memory: [u8], start: Int, size: Int) -> [u8] {
  opaque

  claim result.size == max(size, 0)
  claim every at in 0..size { result[at] == (memory.get(start + at) else 0) }

  range_list(0, size).map(at => memory.get(start + at) else 0)
}

pub spec fn word(memory: [u8], at: Int) -> u64 { number_of(span(memory, at, 8)) }

spec fn number_of(bytes: [u8]) -> u64 {
  opaque

  if bytes.size == 8 { bytes.load_le64(0) } else { 0 }
}

pub spec fn zeros(size: Int) -> [u8] {
  opaque

  claim result.size == max(size, 0)
  claim every at in 0..size { result[at] == 0 }

  range_list(0, size).map(_ => u8(0))
}

pub proof fn zero_word() { claim number_of(zeros(8)) == 0 }

pub spec fn is_zero(memory: [u8], low: Int, high: Int) -> Bool {
  every start: Int {
    every size: Int {
      if low <= start and start + size <= high { span(memory, start, size) == zeros(size) }
    }
  }
}

// Whether nothing has changed outside low..high.
pub spec fn is_same_outside(memory: [u8], before: [u8], low: Int, high: Int) -> Bool {
  every start: Int {
    every size: Int {
      if start + size <= low or high <= start {
        span(memory, start, size) == span(before, start, size)
      }
    }
  }
}

pub spec fn is_same(memory: [u8], before: [u8]) -> Bool {
  every start: Int {
    every size: Int { span(memory, start, size) == span(before, start, size) }
  }
}

// Whether `size` bytes at `to` are the ones that were at `from`.
pub spec fn is_copy(memory: [u8], before: [u8], from: Int, to: Int, size: Int) -> Bool {
  every start: Int {
    every count: Int {
      if to <= start and start + count <= to + size {
        span(memory, start, count) == span(before, start - to + from, count)
      }
    }
  }
}

pub inline fn load(memory: [u8], at: Int) -> u64 {
  claim result == word(memory, at) and 0 <= at <= memory.size - 8

  memory.load_le64(at)
}

pub inline fn store(edit memory: [u8], at: Int, value: u64) {
  claim word(memory, at) == value and is_same_outside(memory, old memory, at, at + 8)
  claim 0 <= at <= memory.size - 8

  memory.store_le64(at, value)
}

pub inline fn move(edit memory: [u8], from: Int, to: Int, size: Int) {
  claim is_copy(memory, old memory, from, to, size)
    and is_same_outside(memory, old memory, to, to + size)

  memory.copy_items(from, to, size)
}

pub inline fn zero(edit memory: [u8], low: Int, high: Int) {
  claim is_zero(memory, low, high) and is_same_outside(memory, old memory, low, high)

  memory[low..high].fill(0)
}

pub inline fn grow(edit memory: List<u8>, size: Int) {
  claim memory.size == max(size, old memory.size) and is_same(memory, old memory)

  memory.grow_to(size, 0)
}

pub fn cut(edit memory: List<u8>, size: Int) {
  claim memory.size == size and size <= old memory.size
  claim is_same_outside(memory, old memory, size, Int.max_value())
    and is_zero(memory, size, Int.max_value())

  memory.remove_range(size, memory.size)
}

pub proof fn zeros_join(memory: [u8], low: Int, middle: Int, high: Int) {
  require 0 <= low <= middle <= high <= max_address,
    is_zero(memory, low, middle),
    is_zero(memory, middle, high)
  claim is_zero(memory, low, high)

  prove span(memory, low, middle - low) == zeros(middle - low)
    and span(memory, middle, high - middle) == zeros(high - middle)
}

pub proof fn same_words_are_same_bytes(memory: [u8], before: [u8], from: Int, to: Int, size: Int) {
  require every at in from..from + size {
    (at - from) % 8 != 0 or span(memory, at - from + to, 8) == span(before, at, 8)
  }

  claim span(memory, to, size) == span(before, from, size)

  prove every at in 0..size { span(memory, to, size)[at] == span(before, from, size)[at] } by {
    spec start = at - at % 8
    prove span(memory, to + start, 8) == span(before, from + start, 8)
  }
}
