// The young collection, which copies survivors to the end of old memory, breadth first.
//
// It also traces through fresh objects, without moving them. If it took them all to be alive, a
// dead letter in old memory would keep its sampled paragraph alive, and a site that had switched
// would go on looking reliable. As it is, the same objects survive wherever they were placed.
part of space

// Returns each sample's fate. The sample loses its tag then, so no later collection can count it
// again.
pub fn Space.collect_young(edit self, edit roots: Roots) -> List<Fate> {
  claim result.map(fate => fate.origin) == (old @tags).map(tag => tag.origin)
  claim @tags.is_empty()

  pretenured = @pretenured_fresh_bytes()
  first_copy = @old_window.top
  @young_window = Window.empty(0)
  @old_window = Window.empty(first_copy)
  @keep_roots(edit roots)
  @scan_remembered()
  while not (@copied.is_empty() and @unscanned.is_empty()) {
    @scan_copies()
    @scan_fresh()
  }

  fates = @tags.map(tag => Fate {
    origin: tag.origin,
    survived: forwarded_to(@memory.load_le64(tag.object)) is not none,
  })

  @tags.clear()

  @totals.young_collections += 1
  @totals.copied_bytes += @old_window.top - first_copy
  @totals.pretenured_bytes += pretenured

  // If nothing was pretenured, only a large object can have been reached, and that is no saving.
  if pretenured > 0 { @totals.saved_bytes += @reached_bytes }
  @reached_bytes = 0
  @totals.wasted_bytes = @totals.pretenured_bytes - @totals.saved_bytes
  @fresh_start = @old_window.top
  fates
}

fn Space.keep_roots(edit self, edit roots: Roots) {
  for slot in roots.recent {
    if roots.has(slot) { _ = @keep(roots.get(slot)) }
  }

  roots.move_recent(object => @new_address(object))
}

// Where an object that has been kept is from now on.
inline fn Space.new_address(self, object: Size) -> Size {
  if @is_young(object) {
    forwarded_to(@memory.load_le64(object)) else panic("it was copied")
  } else {
    object
  }
}

fn Space.scan_remembered(edit self) {
  while @remembered.pop() is some(at) { @keep_target(at, at) }
}

fn Space.scan_copies(edit self) {
  var scanned = 0
  while scanned < @copied.size {
    Move { from, to } = @copied[scanned]
    for index in 0..@shape(to).links { @keep_target(link_at(from, index), link_at(to, index)) }

    scanned += 1
  }

  @copied.clear()
}

// A fresh object doesn't move, so only its links to young objects change, and those are few.
fn Space.scan_fresh(edit self) {
  var rest = Links { start: 0, end: 0 }
  while @scan_to_young(rest) is some(Links { start, end }) {
    @keep_target(start, start)
    rest = Links { start: start + word_size, end }
  }
}

// Scans these links and then the unscanned objects', until a link leads to a young object. Returns
// that link and those after it. Memory can't grow here, which lets the loop stay in registers.
fn Space.scan_to_young(edit self, first: Links) -> Links? {
  edit memory = @memory[..]
  var at = first.start, end = first.end, reached = @reached_bytes
  loop {
    while at < end {
      // Only a settled object's links are ever listed.
      target = at + unlisted_distance_of(memory.load_le64(at))
      if target >= @fresh_start {
        if target != at { reached += reach(edit memory, target, edit @unscanned) }
      } else if target < @young_end {
        @reached_bytes = reached
        return Links { start: at, end }
      }

      at += word_size
    }

    next = @unscanned.pop() else break
    (at, end) = (next.start, next.end)
  }

  @reached_bytes = reached
  none
}

// Keeps the target of a link that was at `from` when it was set.
inline fn Space.keep_target(edit self, from: Int, at: Int) {
  distance = distance_of(@memory.load_le64(at))
  @memory.store_le64(at, link_over(if distance == 0 { 0 } else { @keep(from + distance) - at }))
}

// Makes an object survive, and returns its address from now on.
inline fn Space.keep(edit self, object: Int) -> Int {
  if object < @young_end { return @promote(object) }
  if object >= @fresh_start {
    @reached_bytes += reach(edit @memory, object, edit @unscanned)
  }

  object
}

// Marks a fresh object as reached. Returns its size the first time, and 0 after that.
inline fn reach(edit memory: [u8], object: Int, edit unscanned: List<Links>) -> Size {
  header = memory.load_le64(object)
  if has_flag(header) { return 0 }
  memory.store_le64(object, with_flag(header, true))

  shape = shape_of(header)
  if shape.links > 0 {
    read_ahead(memory, object)
    unscanned.push(Links { start: link_at(object, 0), end: link_at(object, shape.links) })
  }

  shape.size()
}

inline fn Space.promote(edit self, object: Int) -> Int {
  header = @memory.load_le64(object)
  if forwarded_to(header) is some(new_address) { return new_address }

  shape = shape_of(header)
  new_address = @old_window.top
  @old_window = Window.empty(new_address + shape.size())
  if @old_window.top > @memory.size { @memory.grow_to(@old_window.top + window_size, 0) }
  @memory.copy_items(object, new_address, shape.size())
  @memory.prefetch(new_address + write_ahead)
  @memory.store_le64(object, forwarding_header(new_address))
  if shape.links > 0 { @copied.push(Move { from: object, to: new_address }) }
  new_address
}
