// The objects that the program holds. It names each by a slot in this table, so that the collector
// is free to move them.
import ./live_map { LiveMap }

// A slot has its flags in its low byte. Above them is its object's address, or if it's vacant, the
// next vacant slot.
const flag_bits = 8
const recent_flag: u64 = 1
const held_flag: u64 = 2

// Only a slot that was filled since the last young collection can hold a young object. Those are
// listed in `recent`, so a million old roots cost a young collection nothing. The chain of vacant
// slots ends at the one that would be added next.
pub type Roots {
  slots: List<u64> = [],
  first_vacant: Size = 0,
  pub readonly recent: List<Size> = [],
}
  // A slot is listed once if it has the flag, and otherwise not at all.
  claim every slot in @recent { slot < @slots.size }
  claim every slot, word in @slots { @recent.has(slot) == is_recent(word) }
  claim every j in 0..@recent.size {
    every i in 0..j { @recent[i] != @recent[j] }
  }
  // The chain has only vacant slots, and none twice.
  claim is_vacant(@slots, @first_vacant)
  claim every word in @slots {
    is_held(word) or (is_vacant(@slots, number_in(word)) and number_in(word) != @first_vacant)
  }
  claim every a in 0..@slots.size {
    every b in 0..@slots.size {
      a == b
        or is_held(@slots[a])
        or is_held(@slots[b])
        or number_in(@slots[a]) != number_in(@slots[b])
    }
  }

spec fn is_vacant(slots: [u64], slot: Int) -> Bool {
  slot == slots.size or (0 <= slot < slots.size and not is_held(slots[slot]))
}

// The address of a slot's object, or none if it's vacant.
pub spec fn Roots.object(self, slot: Int) -> Size? {
  if @has(slot) { number_in(@slots[slot]) } else { none }
}

// Whether the next young collection will look at this slot.
pub spec fn Roots.is_listed(self, slot: Int) -> Bool { @recent.has(slot) }

pub fn Roots.new() -> Roots {
  claim every slot: Size { result.object(slot) is none }

  Roots {}
}

pub inline fn Roots.add(edit self, object: Size) -> Size {
  claim (old self).object(result) is none and @object(result) == object and @is_listed(result)
  claim every other: Size {
    other == result
      or (@object(other) == (old self).object(other)
        and @is_listed(other) == (old self).is_listed(other))
  }

  slot = @first_vacant
  if slot < @slots.size and is_recent(@slots[slot]) {
    @first_vacant = fill(edit @slots[slot], object)
  } else {
    @list_and_fill(object)
  }

  slot
}

fn Roots.list_and_fill(edit self, object: Size) {
  proved require not @is_listed(@first_vacant)

  slot = @first_vacant
  if slot == @slots.size { @slots.push(packed(slot + 1, false, false)) }
  @recent.push(slot)
  @first_vacant = fill(edit @slots[slot], object)
}

// Returns the next vacant slot.
inline fn fill(edit word: u64, object: Size) -> Size {
  number_in(replace(edit word, packed(object, true, true)))
}

pub inline fn Roots.has(self, slot: Int) -> Bool {
  0 <= slot < @slots.size and is_held(@slots[slot])
}

pub inline fn Roots.get(self, slot: Size) -> Size {
  require @has(slot)
  claim @object(slot) == result

  number_in(@slots[slot])
}

pub inline fn Roots.remove(edit self, slot: Size) {
  require @has(slot)
  claim @object(slot) is none
  claim every other: Size { other == slot or @object(other) == (old self).object(other) }
  claim every other: Size { @is_listed(other) == (old self).is_listed(other) }

  @slots[slot] = packed(@first_vacant, false, is_recent(@slots[slot]))
  @first_vacant = slot
}

// Gives each recent root its object's new address, after which it's no longer recent.
pub fn Roots.move_recent(edit self, new_address: fn(Size) -> Size) {
  claim every slot: Size { not @is_listed(slot) and @has(slot) == (old self).has(slot) }
  claim every slot: Size {
    (old self).is_listed(slot) or @object(slot) == (old self).object(slot)
  }

  claim every slot: Size {
    if (old self).is_listed(slot) and (old self).object(slot) is some(object) {
      @object(slot) == new_address(object)
    }
  }

  for done, slot in @recent {
    invariant @slots.size == old @slots.size
    invariant every other, word in @slots {
      before = (old @slots)[other]
      if @recent[..done].has(other) {
        not is_recent(word)
          and is_held(word) == is_held(before)
          and (is_held(word) or number_in(word) == number_in(before))
      } else {
        word == before
      }
    }

    prove not @recent[..done].has(slot)
    word = @slots[slot]
    number = if is_held(word) { new_address(number_in(word)) } else { number_in(word) }
    @slots[slot] = packed(number, is_held(word), false)
  }

  @recent.clear()
}

pub fn Roots.slot_count(self) -> Size {
  claim every slot: Size { slot < result or @object(slot) is none }

  @slots.size
}

// Gives every root its object's new address.
pub fn Roots.move_all(edit self, map: LiveMap) {
  require @recent.is_empty()
  claim every slot: Size {
    match (old self).object(slot) {
      some(object) => @object(slot) is some(moved) and map.sends(object, moved)
      none => @object(slot) is none
    }
  }

  for edit word in @slots {
    if is_held(word) { word = packed(map.new_address(number_in(word)), true, false) }
  }
}

inline fn is_held(word: u64) -> Bool { (word & held_flag) != 0 }

inline fn is_recent(word: u64) -> Bool { (word & recent_flag) != 0 }

inline fn number_in(word: u64) -> Size { Int(word >> flag_bits) }

inline fn packed(number: Size, held: Bool, recent: Bool) -> u64 {
  claim number_in(result) == number and is_held(result) == held and is_recent(result) == recent

  (u64(number) << flag_bits) | (u64(held) * held_flag) | (u64(recent) * recent_flag)
}
