// What's true partway through a young collection, and why each of its steps keeps that true.
//
// Each object has a home, which is its copy once it has one. A link is waiting while it's on one of
// the collector's lists or in hand. Until it's mended, it holds the distance that it had at the
// start, and from then on it leads to its target's home.
part of space

// The links from `index` to `end` of object `id` are in hand, and the copies before `copies` have
// been taken off their list.
spec data Scan { copies: Int = 0, id: Int = -1, index: Int = 0, end: Int = 0 }

spec fn Scan.is_idle(self) -> Bool { @index >= @end }

spec fn Scan.next(self) -> Scan { Scan { ..self, index: @index + 1 } }

// The parts of a space that the collection works on. `objects` and `snapshot` are as at its start.
spec data Trace {
  objects: List<Object>,
  snapshot: List<u8>,
  young_end: Int,
  fresh_start: Int,
  memory: List<u8>,
  top: Int,
  remembered: List<Int>,
  copied: List<Move>,
  unscanned: List<Links>,
  scan: Scan,
}

spec fn Space.trace(self) -> Trace {
  Trace {
    objects: @objects,
    snapshot: @snapshot,
    young_end: @young_end,
    fresh_start: @fresh_start,
    memory: @memory,
    top: @old_window.top,
    remembered: @remembered,
    copied: @copied,
    unscanned: @unscanned,
    scan: @scan,
  }
}

spec fn Trace.is_settled(self, object: Object) -> Bool {
  @young_end <= object.address < @fresh_start
}

spec fn Trace.is_reached(self, object: Object) -> Bool {
  @is_settled(object) or is_flagged(word(@memory, object.address))
}

spec fn Trace.home(self, object: Object) -> Int {
  header = word(@memory, object.address)
  if object.address < @young_end and is_flagged(header) {
    number_in(header)
  } else {
    object.address
  }
}

spec fn Trace.is_queued(self, object: Object) -> Bool {
  (any k, move in @copied { k >= @scan.copies and move.from == object.address })
    or any links in @unscanned { links.start == object.link_at(0) }
}

spec fn Trace.is_valid(self) -> Bool {
  opaque

  @has_homes() and @has_links() and @has_lists()
}

// Each object's shape and bytes are at its home, and no two homes overlap.
spec fn Trace.has_homes(self) -> Bool {
  is_graph(@objects)
    and 0 <= @young_end <= @fresh_start <= @top <= max_address
    and @top % 8 == 0
    and is_zero(@memory, @top, Int.max_value())
    and (every object in @objects {
      if object.is_kept { @is_at_home(object) }
    })
    and every id, a in @objects {
      every other, b in @objects {
        if id != other and a.is_kept and b.is_kept {
          @home(a) + a.shape.size() <= @home(b) or @home(b) + b.shape.size() <= @home(a)
        }
      }
    }
}

spec fn Trace.is_at_home(self, object: Object) -> Bool {
  home = @home(object)
  object.end()
      <= (if object.address < @young_end {
        @young_end
      } else if @is_settled(object) {
        @fresh_start
      } else {
        @top
      })
    and (object.address >= @young_end or not @is_reached(object) or home >= @fresh_start)
    and home % 8 == 0
    and home + object.shape.size() <= @top
    and shape_in(word(@memory, home)) == object.shape
    and span(@memory, home + 8 + 8 * object.shape.links, object.shape.bytes)
      == object.bytes_in(@snapshot)
}

spec fn Trace.has_links(self) -> Bool {
  every id, object in @objects {
    every index, link in object.links {
      if object.is_kept { @has_link(id, object, index, link) }
    }
  }
}

spec fn Trace.has_link(self, id: Int, object: Object, index: Int, link: Int?) -> Bool {
  from = object.link_at(index)
  at = @home(object) + 8 + 8 * index
  held = word(@memory, at)
  is_waiting = (id == @scan.id and @scan.index <= index < @scan.end)
    or @remembered.has(from)
    or @is_queued(object)
  if is_waiting or not @is_reached(object) {
    number_in(held) == distance_to(@objects, link, from)
      and (@is_settled(object) or not is_flagged(held))
  } else if link is some(target) and 0 <= target < @objects.size {
    not is_flagged(held)
      and @is_reached(@objects[target])
      and at + number_in(held) == @home(@objects[target])
  } else {
    not is_flagged(held) and number_in(held) == 0
  }
}

// Only the links of objects that have been reached are waiting, and none is waiting twice.
spec fn Trace.has_lists(self) -> Bool {
  0 <= @scan.copies <= @copied.size
    and (every at in @remembered { is_link(@objects, at) and @young_end <= at < @fresh_start })
    and (every j in 0..@remembered.size {
      every i in 0..j { @remembered[i] != @remembered[j] }
    })
    and (every move in @copied {
      id = id_at(@objects, move.from)
      id >= 0
        and move.from < @young_end
        and @is_reached(@objects[id])
        and @home(@objects[id]) == move.to
    })
    and (every j in 0..@copied.size {
      every i in 0..j { @copied[i].from != @copied[j].from }
    })
    and (every links in @unscanned {
      id = id_at(@objects, links.start - 8)
      id >= 0
        and links.start - 8 >= @fresh_start
        and @is_reached(@objects[id])
        and links.end == @objects[id].link_at(@objects[id].shape.links)
    })
    and (every j in 0..@unscanned.size {
      every i in 0..j { @unscanned[i].start != @unscanned[j].start }
    })
    and (@scan.is_idle()
      or (@has_in_hand()
        and not @is_queued(@objects[@scan.id])
        and every index in @scan.index..@scan.end {
          not @remembered.has(@objects[@scan.id].link_at(index))
        }))
}

spec fn Trace.has_in_hand(self) -> Bool {
  0 <= @scan.id < @objects.size
    and @objects[@scan.id].is_kept
    and @is_reached(@objects[@scan.id])
    and 0 <= @scan.index < @scan.end <= @objects[@scan.id].links.size
}

// Whether the next link in hand was at `from` at the start, and is at `at` now.
spec fn Trace.is_next(self, from: Int, at: Int) -> Bool {
  @has_in_hand()
    and from == @objects[@scan.id].link_at(@scan.index)
    and at == @home(@objects[@scan.id]) + 8 + 8 * @scan.index
}

// Whether the links in hand are these, of a fresh object.
spec fn Trace.has_fresh_in_hand(self, start: Int, end: Int) -> Bool {
  if start >= end { return @scan.is_idle() }
  @is_next(start, start)
    and @objects[@scan.id].address >= @fresh_start
    and end == @objects[@scan.id].link_at(@scan.end)
}

// Whether this is valid, and each object that had been reached still has the same home.
spec fn Trace.follows(self, before: Trace) -> Bool {
  @is_valid() and every object in @objects {
    if object.is_kept and before.is_reached(object) {
      @is_reached(object) and @home(object) == before.home(object)
    }
  }
}

// Whether the object that was at this address has been reached, and has this home.
spec fn Trace.has_kept(self, address: Int, home: Int) -> Bool {
  id = id_at(@objects, address)
  id >= 0 and @is_reached(@objects[id]) and @home(@objects[id]) == home
}

// What a valid trace has in an object's header.
proof fn header_is_valid(trace: Trace, address: Int) {
  spec object = trace.objects[id_at(trace.objects, address)]

  require trace.is_valid(), id_at(trace.objects, address) >= 0

  claim shape_in(word(trace.memory, trace.home(object))) == object.shape
    and object.links.size == object.shape.links
  claim trace.top % 8 == 0 and object.end() <= trace.top
}

// What a valid trace has in the next link in hand.
proof fn next_link_is_valid(trace: Trace, from: Int, at: Int) {
  spec link = trace.objects[trace.scan.id].links[trace.scan.index]
  spec held = word(trace.memory, at)

  require trace.is_valid(), trace.is_next(from, at)

  claim at % 8 == 0 and (trace.is_settled(trace.objects[trace.scan.id]) or not is_flagged(held))
  claim match link {
    some(id) =>
      number_in(held) != 0 and id >= 0 and id_at(trace.objects, from + number_in(held)) == id
    none => number_in(held) == 0
  }

  unfold trace.is_valid()
}

proof fn home_is_aligned(trace: Trace, address: Int) {
  require trace.is_valid(), id_at(trace.objects, address) >= 0
  claim trace.home(trace.objects[id_at(trace.objects, address)]) % 8 == 0
}

proof fn promoting_is_valid(before: Trace, after: Trace, address: Int, copy_made: [u8]) {
  spec id = id_at(before.objects, address)
  spec object = before.objects[id]
  spec size = object.shape.size()

  require before.is_valid(), id >= 0, address < before.young_end, not before.is_reached(object)
  require identical(after, Trace {
    ..before,
    memory: after.memory,
    top: before.top + size,
    copied: after.copied,
  })

  require after.top <= max_address
  require if object.shape.links == 0 {
    after.copied == before.copied
  } else {
    after.copied.size == before.copied.size + 1
      and after.copied[..before.copied.size] == before.copied
      and after.copied[before.copied.size].from == address
      and after.copied[before.copied.size].to == before.top
  }

  require is_copy(copy_made, before.memory, address, before.top, size)
  require is_same_outside(copy_made, before.memory, before.top, after.top)
  require is_same_outside(after.memory, copy_made, address, address + 8)
  require is_flagged(word(after.memory, address)),
    number_in(word(after.memory, address)) == before.top

  claim after.follows(before)

  unfold before.is_valid()
  prove every other, each in before.objects {
    if each.is_kept and other != id {
      word(after.memory, each.address) == word(before.memory, each.address)
    }
  }

  prove every other, each in before.objects {
    if each.is_kept and other != id { after.is_queued(each) == before.is_queued(each) }
  }

  prove every each in after.objects {
    if each.is_kept { after.is_at_home(each) }
  }

  prove after.has_homes()
  prove object.shape.links == 0 or after.is_queued(object)
  prove after.has_links()
  prove after.has_lists()
}

proof fn reaching_is_valid(before: Trace, after: Trace, address: Int) {
  spec id = id_at(before.objects, address)
  spec object = before.objects[id]

  require before.is_valid(), id >= 0, address >= before.fresh_start
  require identical(after, Trace { ..before, memory: after.memory, unscanned: after.unscanned })
  require has_reached(before.memory, after.memory, before.unscanned, after.unscanned, address)

  claim after.follows(before) and after.has_kept(address, address)

  if not before.is_reached(object) {
    unfold before.is_valid()
    prove every other, each in before.objects {
      if each.is_kept and other != id {
        word(after.memory, each.address) == word(before.memory, each.address)
      }
    }

    prove every other, each in before.objects {
      if each.is_kept and other != id { after.is_queued(each) == before.is_queued(each) }
    }

    prove every each in after.objects {
      if each.is_kept { after.is_at_home(each) }
    }

    prove after.has_homes()
    prove object.shape.links == 0 or after.is_queued(object)
    prove after.has_links()
    prove after.has_lists()
  }
}

// Whether an object's header has the flag, and its links have been queued if it hadn't before.
spec fn has_reached(
  before: [u8],
  after: [u8],
  was_queued: [Links],
  queued: [Links],
  object: Int,
) -> Bool {
  shape = shape_in(word(before, object))
  if is_flagged(word(before, object)) { return after == before and queued == was_queued }
  is_flagged(word(after, object))
    and shape_in(word(after, object)) == shape
    and is_same_outside(after, before, object, object + 8)
    and if shape.links == 0 {
      queued == was_queued
    } else {
      queued.size == was_queued.size + 1
        and queued[..was_queued.size] == was_queued
        and queued[was_queued.size].start == object + 8
        and queued[was_queued.size].end == object + 8 + 8 * shape.links
    }
}

// The next link in hand is done with once it leads to its target's home.
proof fn mending_is_valid(before: Trace, after: Trace, from: Int, at: Int) {
  spec link = before.objects[before.scan.id].links[before.scan.index]
  spec held = word(after.memory, at)

  require before.is_valid(), before.is_next(from, at)
  require identical(after, Trace { ..before, memory: after.memory, scan: before.scan.next() })
  require is_same_outside(after.memory, before.memory, at, at + 8), not is_flagged(held)
  require match link {
    some(id) => 0 <= id < before.objects.size
      and before.is_reached(before.objects[id])
      and before.home(before.objects[id]) == at + number_in(held)
    none => number_in(held) == 0
  }

  claim after.follows(before)

  unfold before.is_valid()
  prove every each in before.objects {
    if each.is_kept {
      word(after.memory, each.address) == word(before.memory, each.address)
    }
  }

  prove every each in after.objects {
    if each.is_kept { after.is_at_home(each) }
  }

  prove after.has_homes()
  prove after.has_links()
  prove after.has_lists()
  unfold after.is_valid()
}

spec fn Trace.scan_of_link(self, at: Int) -> Scan {
  id = @objects.find_where(object => object.is_kept and object.address < at < object.end())
    else return Scan {}
  index = (at - @objects[id].link_at(0)) / 8
  Scan { copies: @scan.copies, id, index, end: index + 1 }
}

spec fn Trace.scan_of_object(self, address: Int, copies: Int) -> Scan {
  id = id_at(@objects, address)
  Scan { copies, id, index: 0, end: if id >= 0 { @objects[id].links.size } else { 0 } }
}

proof fn taking_a_link_is_valid(before: Trace, after: Trace, at: Int) {
  require before.is_valid(), before.scan.is_idle(), before.remembered == after.remembered + [at]
  require identical(after, Trace {
    ..before,
    remembered: after.remembered,
    scan: before.scan_of_link(at),
  })

  claim after.is_valid()
    and after.is_next(at, at)
    and after.scan.end == after.scan.index + 1
    and after.scan.copies == before.scan.copies

  unfold before.is_valid()
  prove before.remembered[after.remembered.size] == at
  prove after.is_next(at, at)
  prove after.has_homes()
  prove after.has_links()
}

proof fn taking_a_copy_is_valid(before: Trace, after: Trace) {
  spec move = before.copied[before.scan.copies]

  require before.is_valid(), before.scan.is_idle(), 0 <= before.scan.copies < before.copied.size
  require identical(after, Trace {
    ..before,
    scan: before.scan_of_object(move.from, before.scan.copies + 1),
  })

  claim after.is_valid() and after.has_kept(move.from, move.to)
  claim after.scan.end == shape_in(word(after.memory, move.to)).links

  unfold before.is_valid()
  prove after.has_homes()
  prove after.has_links()
}

proof fn taking_a_fresh_object_is_valid(before: Trace, after: Trace, links: Links) {
  require before.is_valid(), before.scan.is_idle(), before.unscanned == after.unscanned + [links]
  require identical(after, Trace {
    ..before,
    unscanned: after.unscanned,
    scan: before.scan_of_object(links.start - 8, before.scan.copies),
  })

  claim after.is_valid() and after.has_fresh_in_hand(links.start, links.end)

  unfold before.is_valid()
  prove before.unscanned[after.unscanned.size] == links
  prove after.has_homes()
  prove after.has_links()
  prove after.has_lists()
}

proof fn clearing_copies_is_valid(before: Trace, after: Trace) {
  require before.is_valid(), before.scan.is_idle(), before.scan.copies >= before.copied.size
  require identical(after, Trace { ..before, copied: [], scan: Scan {} })
  claim after.is_valid()

  unfold before.is_valid()
}

proof fn starting_is_valid(before: Space, trace: Trace) {
  require before.is_sound()
  require identical(trace, Trace { ..before.trace(), snapshot: before.memory, scan: Scan {} })
  claim trace.is_valid()
}

// The objects once the collection is over. Those that it didn't reach are dropped.
spec fn Trace.survivors(self) -> [Object] {
  @objects.map(object => Object {
    ..object,
    is_kept: object.is_kept and @is_reached(object),
    address: @home(object),
  })
}

proof fn finishing_is_sound(trace: Trace, after: Space) {
  require trace.is_valid(), trace.scan.is_idle()
  require trace.remembered.is_empty(), trace.copied.is_empty(), trace.unscanned.is_empty()
  require after.objects == trace.survivors(),
    after.memory == trace.memory,
    after.remembered.is_empty()
  require after.young_end == trace.young_end, after.young_end % 8 == 0, after.young_window.top == 0
  require after.fresh_start == trace.top, after.old_window.top == trace.top
  claim after.has_objects() and is_zero(after.memory, trace.top, Int.max_value())
  claim every id, object in after.objects {
    if object.is_kept {
      after.bytes_of(id) == trace.objects[id].bytes_in(trace.snapshot)
        and object.address >= after.young_end
        and after.id_at(object.address) == id
    }
  }

  unfold trace.is_valid()
  prove is_graph(after.objects)
  prove is_laid_out(after.objects, after.memory)
  prove every object in after.objects {
    if object.is_kept { after.is_in_place(object) }
  }
}
