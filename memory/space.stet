// The memory that objects live in. It's one block, whose old end grows:
//
//     | young objects ... | settled objects ... | fresh objects ... |
//                         young_end             fresh_start         old_window.top
//
// Old memory has the settled objects, which have met a collection, and the fresh ones, which were
// placed there since the last. Young and fresh objects are both called new.
//
// Young and old memory each have a small zeroed window after their last object, so most allocations
// only have to write a header.
part young, old, sound, proofs/changes, proofs/tracing, proofs/sliding

import ./layout {
  Count, Shape, distance_of, forwarded_to, forwarding_header, has_flag, is_flagged, link_at,
  link_over, max_address, number_in, read_ahead, shape_in, shape_of, unlisted_distance_of,
  with_flag, word_size,
}
import ../origin { Fate, Origin }
import ./live_map { LiveMap, counts_a_stretch, words_below }
import ./marking { Graph, Marks }
import ./objects {
  Object, distance_to, id_at, is_closed, is_graph, is_in_object, is_laid_out, is_link, is_reachable,
  with_link,
}
import ./roots { Roots }
import ./totals { Totals }
import ./words { is_copy, is_same_outside, is_zero, load, span, store, word, zero_word, zeros }

// Memory is zeroed this much at a time, so that it's still in the nearest cache when it's used.
const window_size = 4096

// How far beyond a new object to ask for memory, so that it has arrived before it's zeroed.
const write_ahead = 2 * window_size

// A program that follows a link as short as this is probably reading objects in order.
const near_distance = 4096

// Old memory isn't worth collecting until it's this many times the size of young memory.
const min_old_ratio = 8

// Tags are kept beside young memory, so an object that has none pays nothing for them.
pub data Tag { object: Int, origin: Origin }

// Where an object's links lie.
data Links { start: Int, end: Int }

data Move { from: Size, to: Size }

// The next object goes at `top`. Memory is zeroed from there to `limit`.
data Window { top: Size, limit: Size }

fn Window.empty(top: Size) -> Window { Window { top, limit: top } }

fn Window.room(self) -> Int { @limit - @top }

// Widens this window to at least `size`. The two windows together stay within the allowance.
fn Window.widen(edit self, size: Size, edit other: Window, allowance: Int) {
  room = max(size, min(window_size, allowance - other.room()))
  @limit = @top + room
  other.limit = other.top + min(other.room(), allowance - room)
}

inline fn Window.allocate(edit self, edit memory: [u8], shape: Shape) -> Size {
  object = @top
  store(edit memory, object, shape.header())
  memory.prefetch(object + write_ahead)
  @top = object + shape.size()
  object
}

pub type Space {
  // Whatever it has beyond the last old object is zero.
  memory: List<u8>,
  young_window: Window,
  old_window: Window,
  young_end: Size,
  fresh_start: Size,
  // The links of settled objects that may lead to new ones.
  remembered: List<Int> = [],
  pub readonly tags: List<Tag> = [],
  // The fresh objects that a young collection has reached and has yet to scan.
  unscanned: List<Links> = [],
  // The young objects with links that it has copied, in that order.
  copied: List<Move> = [],
  // The size of the fresh objects that it has reached.
  reached_bytes: Int = 0,
  // What the last full collection left in old memory.
  last_live_bytes: Int = 0,
  // These leave out the objects that are still fresh.
  totals: Totals = Totals {},
  pub readonly objects: ProofOnly<List<Object>> = proof_only([]),
  // These two are for the proof of a young collection.
  snapshot: ProofOnly<List<u8>> = proof_only([]),
  scan: ProofOnly<Scan> = proof_only(Scan {}),
}
  claim 0 <= @young_window.top <= @young_window.limit <= @young_end <= @fresh_start
  claim @fresh_start <= @old_window.top <= @old_window.limit <= @memory.size
  claim @old_window.limit - @old_window.top <= @young_end

pub fn Space.new(young_bytes: Size) -> Space {
  claim result.is_sound() and result.objects.is_empty()

  young_end = young_bytes.round_up(word_size)
  Space {
    memory: List.filled(young_end, u8(0)),
    young_window: Window.empty(0),
    old_window: Window.empty(young_end),
    young_end,
    fresh_start: young_end,
  }
}

pub fn Space.young_capacity(self) -> Int { @young_end }

pub fn Space.old_bytes(self) -> Int { @old_window.top - @young_end }

pub fn Space.is_young(self, address: Int) -> Bool { address < @young_end }

fn Space.is_settled(self, address: Int) -> Bool { @young_end <= address < @fresh_start }

// The bytes that may be allocated before the next young collection. Fresh objects use it up too.
// Otherwise, placing nearly everything in old memory would put off the collection that shows that
// the job has changed.
fn Space.allowance(self) -> Int { @young_end - @young_window.top - @fresh_bytes() }

fn Space.fresh_bytes(self) -> Int { @old_window.top - @fresh_start }

// A large object has a collection just before it and another before the next allocation, so it's
// never fresh together with any other.
fn Space.pretenured_fresh_bytes(self) -> Int {
  if @fresh_bytes() > @young_capacity() { 0 } else { @fresh_bytes() }
}

pub fn Space.current_totals(self) -> Totals {
  Totals { ..@totals, pretenured_bytes: @totals.pretenured_bytes + @pretenured_fresh_bytes() }
}

// Whether such an object can be allocated without a young collection first.
pub fn Space.has_room(self, shape: Shape) -> Bool { shape.size() <= @allowance() }

// Whether such an object is too large for young memory, even when that's empty.
pub fn Space.is_large(self, shape: Shape) -> Bool { shape.size() > @young_capacity() }

pub inline fn Space.fits_young(self, shape: Shape) -> Bool {
  @young_window.top + shape.size() <= @young_window.limit
}

pub inline fn Space.fits_old(self, shape: Shape) -> Bool {
  @old_window.top + shape.size() <= @old_window.limit
}

// These two are for an object that fits its window.
pub inline fn Space.bump_young(edit self, shape: Shape) -> Size {
  require @fits_young(shape)
  claim @has_allocated(old self, result, shape)

  @allocate(shape, is_young: true, must_widen: false)
}

pub inline fn Space.bump_old(edit self, shape: Shape) -> Size {
  require @fits_old(shape)
  claim @has_allocated(old self, result, shape)

  @allocate(shape, is_young: false, must_widen: false)
}

pub fn Space.allocate_young(edit self, shape: Shape) -> Size {
  require @has_room(shape)
  claim result == old @young_window.top and result < @young_window.top
  claim @is_young(result) and @has_allocated(old self, result, shape)

  @allocate(shape, is_young: true, must_widen: not @fits_young(shape))
}

// Makes a young object whose fate the next young collection will report.
pub fn Space.allocate_sample(edit self, shape: Shape, origin: Origin) -> Size {
  claim @has_allocated(old self, result, shape)

  object = @allocate_young(shape)
  @tags.push(Tag { object, origin })
  object
}

pub fn Space.allocate_old(edit self, shape: Shape) -> Size {
  claim not @is_young(result) and @has_allocated(old self, result, shape)

  @allocate(shape, is_young: false, must_widen: not @fits_old(shape))
}

// Every object is made here. It's inlined, and is told whether to widen the window, so that the two
// bumps bring no code for that into a user's loop. Widening can't be a method of its own, since a
// window for a large object breaks Space's claims until the object is in it.
inline fn Space.allocate(edit self, shape: Shape, is_young: Bool, must_widen: Bool) -> Size {
  require must_widen != if is_young { @fits_young(shape) } else { @fits_old(shape) }
  require not (is_young and must_widen) or @has_room(shape)
  claim @has_allocated(old self, result, shape)

  spec before = self
  if must_widen and is_young {
    zeroed = @young_window.limit
    allowance = @allowance()
    @young_window.widen(shape.size(), edit @old_window, allowance)
    words.zero(edit @memory, zeroed, @young_window.limit)
    proof if before.is_sound() {
      words.zeros_join(@memory, @young_window.top, zeroed, @young_window.limit)
    }
  } else if must_widen {
    allowance = max(@allowance(), shape.size())
    @old_window.widen(shape.size(), edit @young_window, allowance)
    words.grow(edit @memory, @old_window.limit)
  }

  edit window = if is_young { @young_window } else { @old_window }
  object = window.allocate(edit @memory, shape)
  @objects = proof_only(@objects + [Object.new(object, shape)])
  proof if before.is_sound() { allocating_is_sound(before, self, object, shape) }
  object
}

pub inline fn Space.shape(self, object: Size) -> Shape { shape_of(load(@memory, object)) }

pub inline fn Space.bytes(self, object: Size, shape: Shape) -> edit [u8] {
  start = link_at(object, shape.links)
  @memory[start..start + shape.bytes]
}

// Here and below, the caller has checked that the object has such a link.
pub inline fn Space.link(self, object: Size, index: Count) -> Size? {
  claim if @is_sound() and @has_link(object, index) {
    match @objects[@id_at(object)].links[index] {
      some(id) => result is some(target) and id >= 0 and @id_at(target) == id
      none => result is none
    }
  }

  proof if @is_sound() and @has_link(object, index) { link_is_sound(self, object, index) }
  at = link_at(object, index)
  distance = distance_of(load(@memory, at))
  if distance == 0 { return none }
  target: Size = at +% distance
  if 0 < distance < near_distance { read_ahead(@memory, target) }
  target
}

// Every link is set through here, which is the write barrier.
pub inline fn Space.set_link(edit self, object: Size, index: Count, target: Size) {
  spec before = old self
  spec is_valid = before.is_sound() and before.has_link(object, index) and before.id_at(target) >= 0

  claim if is_valid { @has_linked(before, object, index, before.id_at(target)) }

  at = link_at(object, index)
  if @is_settled(object) {
    @set_settled_link(at, target)
  } else {
    store(edit @memory, at, link_over(target - at))
  }

  @objects = proof_only(with_link(@objects, @id_at(object), index, @id_at(target)))
  proof if is_valid {
    linking_is_sound(before, self, object, index, before.id_at(target))
  }
}

fn Space.set_settled_link(edit self, at: Int, target: Size) {
  var is_listed = has_flag(load(@memory, at))
  if not is_listed and not @is_settled(target) {
    @remembered.push(at)
    is_listed = true
  }

  store(edit @memory, at, with_flag(link_over(target - at), is_listed))
}

pub fn Space.clear_link(edit self, object: Size, index: Count) {
  spec before = old self
  spec is_valid = before.is_sound() and before.has_link(object, index)

  claim if is_valid { @has_linked(before, object, index, none) }

  proof if is_valid { link_is_sound(self, object, index) }
  at = link_at(object, index)
  is_listed = has_flag(load(@memory, at))
  store(edit @memory, at, with_flag(link_over(0), is_listed))
  @objects = proof_only(with_link(@objects, @id_at(object), index, none))
  proof if is_valid { linking_is_sound(before, self, object, index, none) }
}
