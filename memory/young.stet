// The young collection, which copies survivors to the end of old memory, breadth first.
//
// It also traces through fresh objects, without moving them. If it took them all to be alive, a
// dead letter in old memory would keep its sampled paragraph alive, and a site that had switched
// would go on looking reliable. As it is, the same objects survive wherever they were placed.
part of space

// Returns each sample's fate. The sample loses its tag then, so no later collection can count it
// again.
pub fn Space.collect_young(edit self, edit roots: Roots) -> List<Fate> {
  spec before = old self
  spec is_valid = before.is_sound() and before.has_roots(old roots)

  claim if is_valid { @has_collected(roots, before, old roots) }
  claim result.map(fate => fate.origin) == before.tags.map(tag => tag.origin) and @tags.is_empty()

  // A sample is counted as a survivor exactly when it's kept.
  claim if is_valid {
    every at, tag in before.tags {
      id = before.id_at(tag.object)
      id >= 0 and at < result.size and result[at].survived == @objects[id].is_kept
    }
  }

  pretenured = @pretenured_fresh_bytes()
  first_copy = @old_window.top
  (@snapshot, @scan) = (proof_only(@memory), proof_only(Scan {}))
  proof if is_valid { starting_is_valid(before, @trace()) }
  @keep_roots(edit roots)
  spec rooted = @trace()
  @scan_remembered()
  while not (@copied.is_empty() and @unscanned.is_empty()) {
    invariant if is_valid { @is_between_scans(rooted) }

    @scan_copies()
    @scan_fresh()
  }

  fates =
    @tags.map(tag => Fate { origin: tag.origin, survived: has_flag(load(@memory, tag.object)) })
  @tags.clear()

  @totals.young_collections += 1
  @totals.copied_bytes += @old_window.top - first_copy
  @totals.pretenured_bytes += pretenured

  // If nothing was pretenured, only a large object can have been reached, and that is no saving.
  if pretenured > 0 { @totals.saved_bytes += @reached_bytes }
  @reached_bytes = 0
  @totals.wasted_bytes = @totals.pretenured_bytes - @totals.saved_bytes

  spec traced = @trace()
  @fresh_start = @old_window.top
  @old_window = Window.empty(@fresh_start)
  @young_window = Window.empty(0)
  @objects = proof_only(traced.survivors())
  proof if is_valid {
    unfold before.has_objects()
    finishing_is_sound(traced, self)
  }

  fates
}

spec fn Space.is_between_scans(self, before: Trace) -> Bool {
  @trace().follows(before) and @scan.is_idle() and @scan.copies == 0
}

fn Space.keep_roots(edit self, edit roots: Roots) {
  spec before = (old self).trace()
  spec is_valid = before.is_valid() and (old self).has_roots(old roots)

  claim roots.has_shapes_of(old roots)
  claim if is_valid { @trace().follows(before) }
  claim if is_valid {
    every slot: Size {
      match (old roots).object(slot) {
        some(earlier) => roots.object(slot) is some(home) and @trace().has_kept(earlier, home)
        none => roots.object(slot) is none
      }
    }
  }

  for done, slot in roots.recent {
    invariant if is_valid { @trace().follows(before) }
    invariant if is_valid {
      every kept in roots.recent[..done] {
        if roots.object(kept) is some(object) { @trace().is_reached(@objects[@id_at(object)]) }
      }
    }

    if roots.has(slot) { _ = @keep(roots.get(slot)) }
  }

  roots.move_recent(object => @home(object))
}

// Where an object that has been kept is from now on.
inline fn Space.home(self, object: Size) -> Size {
  if not @is_young(object) { return object }
  forwarded_to(load(@memory, object)) else panic("a young object that's kept is copied")
}

fn Space.scan_remembered(edit self) {
  spec before = (old self).trace()
  spec is_valid = (old self).is_between_scans(before)

  claim @remembered.is_empty()
  claim if is_valid { @is_between_scans(before) }

  loop {
    invariant if is_valid { @is_between_scans(before) }

    spec listed = @trace()
    at = @remembered.pop() else break
    @scan = proof_only(listed.scan_of_link(at))
    proof if is_valid { taking_a_link_is_valid(listed, @trace(), at) }
    @keep_target(at, at)
  }
}

fn Space.scan_copies(edit self) {
  spec before = (old self).trace()
  spec is_valid = (old self).is_between_scans(before)

  claim if is_valid { @is_between_scans(before) }

  var scanned = 0
  while scanned < @copied.size {
    invariant if is_valid {
      @trace().follows(before) and @scan.is_idle() and @scan.copies == scanned
    }

    Move { from, to } = @copied[scanned]
    scanned += 1
    spec listed = @trace()
    @scan = proof_only(listed.scan_of_object(from, scanned))
    proof if is_valid { taking_a_copy_is_valid(listed, @trace()) }
    spec taken = @scan
    for index in 0..@shape(to).links {
      invariant if is_valid {
        @trace().follows(before)
          and @trace().has_kept(from, to)
          and @scan == Scan { ..taken, index }
      }

      @keep_target(link_at(from, index), link_at(to, index))
    }
  }

  spec finished = @trace()
  @copied.clear()
  @scan = proof_only(Scan {})
  proof if is_valid { clearing_copies_is_valid(finished, @trace()) }
}

// A fresh object doesn't move, so only its links to young objects change, and those are few.
fn Space.scan_fresh(edit self) {
  spec before = (old self).trace()
  spec is_valid = (old self).is_between_scans(before)

  claim if is_valid { @is_between_scans(before) }

  var rest = Links { start: 0, end: 0 }
  while @scan_to_young(rest) is some(Links { start, end }) {
    invariant if is_valid { @is_scanning_fresh(before, rest.start, rest.end) }

    @keep_target(start, start)
    rest = Links { start: start + word_size, end }
  }
}

spec fn Space.is_scanning_fresh(self, before: Trace, start: Int, end: Int) -> Bool {
  @trace().follows(before) and @trace().has_fresh_in_hand(start, end) and @scan.copies == 0
}

// Scans these links and then the unscanned objects', until a link leads to a young object. Returns
// that link and those after it. Memory can't grow here, which lets the loop stay in registers.
fn Space.scan_to_young(edit self, first: Links) -> Links? {
  spec before = (old self).trace()
  spec is_valid = (old self).is_scanning_fresh(before, first.start, first.end)

  claim if is_valid {
    match result {
      some(rest) => rest.start < rest.end and @is_scanning_fresh(before, rest.start, rest.end)
      none => @is_between_scans(before)
    }
  }

  edit memory = @memory[..]
  var at = first.start, end = first.end, reached = @reached_bytes
  loop {
    invariant if is_valid { @is_scanning_fresh(before, at, end) }

    while at < end {
      invariant if is_valid { @is_scanning_fresh(before, at, end) }

      spec unread = @trace()
      proof if is_valid { next_link_is_valid(unread, at, at) }
      target = at + unlisted_distance_of(load(memory, at))
      if target >= @fresh_start {
        if target != at {
          reached += reach(edit memory, target, edit @unscanned)
          proof if is_valid {
            reaching_is_valid(unread, @trace(), target)
            next_link_is_valid(@trace(), at, at)
          }
        }
      } else if target < @young_end {
        @reached_bytes = reached
        return Links { start: at, end }
      }

      spec unmended = @trace()
      @scan = proof_only(@scan.next())
      proof if is_valid { mending_is_valid(unmended, @trace(), at, at) }
      at += word_size
    }

    spec listed = @trace()
    next = @unscanned.pop() else break
    @scan = proof_only(listed.scan_of_object(next.start - word_size, 0))
    proof if is_valid { taking_a_fresh_object_is_valid(listed, @trace(), next) }
    (at, end) = (next.start, next.end)
  }

  @reached_bytes = reached
  none
}

// Keeps the target of a link that was at `from` when it was set.
inline fn Space.keep_target(edit self, from: Int, at: Int) {
  spec before = (old self).trace()
  spec is_valid = before.is_valid() and before.is_next(from, at)

  claim if is_valid { @trace().follows(before) and @scan == before.scan.next() }

  proof if is_valid { next_link_is_valid(before, from, at) }
  distance = distance_of(load(@memory, at))
  mended = if distance == 0 { 0 } else { @keep(from + distance) - at }
  spec unmended = @trace()
  proof if is_valid and distance != 0 { home_is_aligned(unmended, from + distance) }
  store(edit @memory, at, link_over(mended))
  @scan = proof_only(@scan.next())
  proof if is_valid { mending_is_valid(unmended, @trace(), from, at) }
}

// Makes an object survive, and returns its address from now on.
inline fn Space.keep(edit self, object: Int) -> Int {
  spec before = (old self).trace()
  spec is_valid = before.is_valid() and (old self).id_at(object) >= 0

  claim if is_valid {
    @trace().follows(before) and @trace().has_kept(object, result)
  }

  if object < @young_end { return @promote(object) }
  if object >= @fresh_start {
    @reached_bytes += reach(edit @memory, object, edit @unscanned)
    proof if is_valid { reaching_is_valid(before, @trace(), object) }
  }

  object
}

// Marks a fresh object as reached. Returns its size the first time, and 0 after that.
inline fn reach(edit memory: [u8], object: Int, edit unscanned: List<Links>) -> Size {
  spec earlier = word(old memory, object)

  claim has_reached(old memory, memory, old unscanned, unscanned, object)
  claim result == if is_flagged(earlier) { 0 } else { shape_in(earlier).size() }

  header = load(memory, object)
  if has_flag(header) { return 0 }
  store(edit memory, object, with_flag(header, true))

  shape = shape_of(header)
  if shape.links > 0 {
    read_ahead(memory, object)
    unscanned.push(Links { start: link_at(object, 0), end: link_at(object, shape.links) })
  }

  shape.size()
}

inline fn Space.promote(edit self, object: Int) -> Int {
  spec before = (old self).trace()
  spec is_valid = before.is_valid() and (old self).id_at(object) >= 0 and object < before.young_end

  claim if is_valid {
    @trace().follows(before) and @trace().has_kept(object, result)
  }

  header = load(@memory, object)
  if forwarded_to(header) is some(new_address) { return new_address }

  proof if is_valid { header_is_valid(before, object) }
  shape = shape_of(header)
  new_address = @old_window.top
  @old_window = Window.empty(new_address + shape.size())
  if @old_window.top > @memory.size { words.grow(edit @memory, @old_window.top + window_size) }
  words.move(edit @memory, object, new_address, shape.size())
  spec copy_made = @memory
  @memory.prefetch(new_address + write_ahead)
  store(edit @memory, object, forwarding_header(new_address))
  if shape.links > 0 { @copied.push(Move { from: object, to: new_address }) }
  proof if is_valid { promoting_is_valid(before, @trace(), object, copy_made) }
  new_address
}
