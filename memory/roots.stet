// The objects that the program holds. It names each by a slot in this table, so that the collector
// is free to move them.
import ./layout { Shape, max_count }
import ./live_map { LiveMap }

// A slot's word has its flags in its low byte. Above them is its object's address, or if it's
// vacant, the next vacant slot. An object's shape never changes, so a copy here spares most calls a
// read of its header. It isn't kept in the handle, which may have come from another heap.
data Slot { word: u64, links: PackedCount = 0, bytes: PackedCount = 0 }

const slot_bytes = 16
const flag_bits = 8
const recent_flag: u64 = 1
const held_flag: u64 = 2

type Number = Size where it < 1 << (64 - flag_bits)
type PackedCount = u32 where it <= max_count

// Only a slot that was filled since the last young collection can hold a young object. Those are
// listed in `recent`, so a million old roots cost a young collection nothing. The chain of vacant
// slots ends at the one that would be added next.
pub type Roots {
  slots: List<Slot> = [],
  first_vacant: Number = 0,
  pub readonly recent: List<Size> = [],
}
  // A slot is listed once if it has the flag, and otherwise not at all.
  claim every slot in @recent { slot < @slots.size }
  claim every slot, entry in @slots { @recent.has(slot) == entry.is_recent() }
  claim every j in 0..@recent.size {
    every i in 0..j { @recent[i] != @recent[j] }
  }
  // The chain has only vacant slots, and none twice.
  claim is_vacant(@slots, @first_vacant)
  claim every entry in @slots {
    entry.is_held() or (is_vacant(@slots, entry.number()) and entry.number() != @first_vacant)
  }
  claim every a in 0..@slots.size {
    every b in 0..@slots.size {
      a == b
        or @slots[a].is_held()
        or @slots[b].is_held()
        or @slots[a].number() != @slots[b].number()
    }
  }

spec fn is_vacant(slots: [Slot], slot: Int) -> Bool {
  slot == slots.size or (0 <= slot < slots.size and not slots[slot].is_held())
}

// The address of a slot's object, or none if it's vacant.
pub spec fn Roots.object(self, slot: Int) -> Size? {
  if @has(slot) { @slots[slot].number() } else { none }
}

pub spec fn Roots.shape_in(self, slot: Int) -> Shape {
  if @slots.get(slot) is some(entry) { entry.shape() } else { Shape {} }
}

pub spec fn Roots.has_shapes_of(self, before: Roots) -> Bool {
  every slot: Size { @shape_in(slot) == before.shape_in(slot) }
}

// Whether the next young collection will look at this slot.
pub spec fn Roots.is_listed(self, slot: Int) -> Bool { @recent.has(slot) }

pub fn Roots.new() -> Roots {
  claim every slot: Size { result.object(slot) is none }

  Roots {}
}

pub inline fn Roots.add(edit self, object: Size, shape: Shape) -> Size {
  claim (old self).object(result) is none and @object(result) == object and @is_listed(result)
  claim @shape_in(result) == shape
  claim every other: Size {
    other == result
      or (@object(other) == (old self).object(other)
        and @shape_in(other) == (old self).shape_in(other)
        and @is_listed(other) == (old self).is_listed(other))
  }

  slot = @first_vacant
  if slot < @slots.size and @slots[slot].is_recent() {
    @first_vacant = @slots[slot].fill(object, shape)
  } else {
    @list_and_fill(object, shape)
  }

  slot
}

fn Roots.list_and_fill(edit self, object: Size, shape: Shape) {
  require @first_vacant >= @slots.size or not @slots[@first_vacant].is_recent()

  slot = @first_vacant
  if slot == @slots.size { @slots.push(Slot { word: u64(slot + 1) << flag_bits }) }
  @recent.push(slot)
  @first_vacant = @slots[slot].fill(object, shape)
}

pub inline fn Roots.has(self, slot: Int) -> Bool {
  0 <= slot < @slots.size and @slots[slot].is_held()
}

pub inline fn Roots.get(self, slot: Size) -> Size {
  require @has(slot)
  claim @object(slot) == result

  @slots[slot].number()
}

pub inline fn Roots.shape(self, slot: Size) -> Shape {
  require @has(slot)
  claim result == @shape_in(slot)

  @slots[slot].shape()
}

pub inline fn Roots.remove(edit self, slot: Size) {
  require @has(slot)
  claim @object(slot) is none and @has_shapes_of(old self)
  claim every other: Size { other == slot or @object(other) == (old self).object(other) }
  claim every other: Size { @is_listed(other) == (old self).is_listed(other) }

  edit entry = @slots[slot]
  entry.set(@first_vacant, is_held: false, is_recent: entry.is_recent())
  @first_vacant = slot
}

// Gives each recent root its object's new address, after which it's no longer recent.
pub fn Roots.move_recent(edit self, new_address: fn(Size) -> Size) {
  claim @has_shapes_of(old self)
  claim every slot: Size { not @is_listed(slot) and @has(slot) == (old self).has(slot) }
  claim every slot: Size {
    (old self).is_listed(slot) or @object(slot) == (old self).object(slot)
  }

  claim every slot: Size {
    if (old self).is_listed(slot) and (old self).object(slot) is some(object) {
      @object(slot) == new_address(object)
    }
  }

  for done, slot in @recent {
    invariant every other, entry in @slots {
      before = (old @slots)[other]
      if @recent[..done].has(other) {
        not entry.is_recent()
          and entry.shape() == before.shape()
          and entry.is_held() == before.is_held()
          and (entry.is_held() or entry.number() == before.number())
      } else {
        entry == before
      }
    }

    edit entry = @slots[slot]
    number = if entry.is_held() { new_address(entry.number()) } else { entry.number() }
    entry.set(number, entry.is_held(), is_recent: false)
  }

  @recent.clear()
}

pub fn Roots.slot_count(self) -> Size {
  claim every slot: Size { slot < result or @object(slot) is none }

  @slots.size
}

pub fn Roots.table_bytes(self) -> Int { slot_bytes * @slots.size }

// Gives every root its object's new address.
pub fn Roots.move_all(edit self, map: LiveMap) {
  require @recent.is_empty()
  claim @has_shapes_of(old self)
  claim every slot: Size {
    match (old self).object(slot) {
      some(object) => @object(slot) is some(moved) and map.sends(object, moved)
      none => @object(slot) is none
    }
  }

  for edit entry in @slots {
    if entry.is_held() {
      entry.set(map.new_address(entry.number()), is_held: true, is_recent: false)
    }
  }
}

inline fn Slot.is_held(self) -> Bool { (@word & held_flag) != 0 }

inline fn Slot.is_recent(self) -> Bool { (@word & recent_flag) != 0 }

inline fn Slot.number(self) -> Number { Int(@word >> flag_bits) }

inline fn Slot.shape(self) -> Shape { Shape { links: @links, bytes: @bytes } }

inline fn Slot.set(edit self, number: Size, is_held: Bool, is_recent: Bool) {
  claim @number() == number and @is_held() == is_held and @is_recent() == is_recent

  @word = (u64(number) << flag_bits) | (u64(is_held) * held_flag) | (u64(is_recent) * recent_flag)
}

// Returns the next vacant slot.
inline fn Slot.fill(edit self, object: Size, shape: Shape) -> Number {
  next = @number()
  @set(object, is_held: true, is_recent: true)
  (@links, @bytes) = (u32(shape.links), u32(shape.bytes))
  next
}
