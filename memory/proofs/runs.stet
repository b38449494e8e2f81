// What's true partway through marking, and why each of its steps keeps that true.
part of marking

// A word is marked if it's in `live`, or in the run from `start` to `end`. A marked object's link
// is unfinished if it's pending, in hand or among the unscanned ones.
spec data Marking {
  graph: Graph,
  live: WordSet,
  far_links: WordSet,
  start: Int,
  end: Int,
  pending: List<Link>,
  in_hand: Int = -1,
  unscanned: Int = 0,
  unscanned_end: Int = 0,
}

spec fn Marks.marking(self, graph: Graph, start: Int, end: Int, pending: [Link]) -> Marking {
  Marking { graph, live: @live, far_links: @far_links, start, end, pending }
}

spec fn Marks.is_whole(self, graph: Graph) -> Bool { @marking(graph, 0, 0, []).is_valid() }

spec fn Graph.target(self, at: Int) -> Int { at + number_in(word(@memory, at)) }

spec fn Graph.has_link(self, at: Int) -> Bool {
  opaque

  is_link(@objects, at)
}

// Whether an object that can be reached starts here.
spec fn Graph.is_needed(self, address: Int) -> Bool {
  id = id_at(@objects, address)
  id >= 0 and address % 8 == 0 and is_reachable(@objects, @roots, id)
}

spec fn Marking.has(self, address: Int) -> Bool {
  @live.contains(address) or (@start <= address < @end and address % 8 == 0)
}

spec fn Marking.is_valid(self) -> Bool {
  opaque

  claim if result { 0 <= @start <= @end and @start % 8 == 0 and @end % 8 == 0 }

  @graph.is_sound() and @has_objects() and @has_links()
}

// Only whole objects are marked, and only those that can be reached.
spec fn Marking.has_objects(self) -> Bool {
  0 <= @start <= @end <= max_address
    and @start % 8 == 0
    and @end % 8 == 0
    and (every id, object in @graph.objects {
      if object.is_kept {
        (object.end() <= @start
            or @end <= object.address
            or (@start <= object.address and object.end() <= @end))
          and (not @has(object.address) or is_reachable(@graph.objects, @graph.roots, id))
          and every address in object.address..object.end() {
            address % 8 != 0 or @live.contains(address) == @live.contains(object.address)
          }
      }
    })
    and every address: Int {
      if @has(address) { is_in_object(@graph.objects, address) }
    }
}

spec fn Marking.has_links(self) -> Bool {
  (every at: Int {
    if @graph.has_link(at) and @has(at) and @graph.target(at) != at {
      at == @in_hand
        or @unscanned <= at < @unscanned_end
        or (any link in @pending { link.at == at })
        or @is_finished(at)
    }
  })
    and (every link in @pending {
      @graph.has_link(link.at)
        and @has(link.at)
        and link.target == @graph.target(link.at)
        and link.target != link.at
    })
    and every at: Int {
      if @far_links.contains(at) { @graph.has_link(at) and @has(at) }
    }
}

spec fn Marking.is_finished(self, at: Int) -> Bool {
  target = @graph.target(at)
  @has(target)
    and (@far_links.contains(at)
      or every address in min(at, target)..max(at, target) { address % 8 != 0 or @has(address) })
}

// Whether this is valid, and has all that was marked before.
spec fn Marking.follows(self, before: Marking) -> Bool {
  @is_valid() and every address: Int {
    if before.has(address) { @has(address) }
  }
}

spec fn Marking.about_to_scan(self, object: Int) -> Marking {
  links = shape_in(word(@graph.memory, object)).links
  if links == 0 {
    self
  } else {
    Marking { ..self, unscanned: object + 8, unscanned_end: object + 8 + 8 * links }
  }
}

spec fn Marking.is_ready_to_scan(self, object: Int) -> Bool {
  links = shape_in(word(@graph.memory, object)).links
  @is_valid()
    and id_at(@graph.objects, object) >= 0
    and if links == 0 {
      @unscanned == 0 and @unscanned_end == 0
    } else {
      @start <= object < @end
        and @unscanned == object + 8
        and @unscanned_end == object + 8 + 8 * links
    }
}

spec fn Marking.scanned_to(self, index: Int, end: Int, pending: [Link]) -> Marking {
  Marking { ..self, end, pending, unscanned: @unscanned + 8 * index }
}

proof fn link_is_reachable(graph: Graph, id: Int, index: Int) {
  require 0 <= id < graph.objects.size, 0 <= index < graph.objects[id].links.size
  require is_reachable(graph.objects, graph.roots, id)
  claim if graph.objects[id].links[index] is some(target) {
    is_reachable(graph.objects, graph.roots, target)
  }
}

proof fn target_is_needed(marking: Marking, at: Int) {
  spec graph = marking.graph

  require marking.is_valid(), graph.has_link(at), marking.has(at), graph.target(at) != at

  claim graph.is_needed(graph.target(at))

  unfold marking.is_valid()
  prove every id, object in graph.objects {
    every index, _ in object.links {
      if object.is_kept and object.link_at(index) == at { graph.is_needed(graph.target(at)) }
    }
  } by {
    link_is_reachable(graph, id, index)
  }
}

// Whether `after` has the words of `before`, and those from `low` to `high` too.
spec fn has_added(after: WordSet, before: WordSet, low: Int, high: Int) -> Bool {
  every address: Int {
    after.contains(address)
      == ((low <= address < high and address % 8 == 0) or before.contains(address))
  }
}

// An object may join the run at either end, be recorded by itself or start a new run.
proof fn adding_is_valid(before: Marking, after: Marking, address: Int) {
  spec shape = shape_in(word(before.graph.memory, address))
  spec end = address + shape.size()

  require before.is_valid(), before.graph.is_needed(address)
  require shape.links == 0 or before.unscanned >= before.unscanned_end
  require identical(
    after,
    Marking { ..before, live: after.live, start: after.start, end: after.end }.about_to_scan(
      address
    ),
  )
  require (identical(after.live, before.live)
      and address == before.end
      and after.start == before.start
      and after.end == end)
    or (identical(after.live, before.live)
      and end == before.start
      and after.start == address
      and after.end == before.end)
    or (has_added(after.live, before.live, address, end)
      and after.start == before.start
      and after.end == before.end)
    or (has_added(after.live, before.live, before.start, before.end)
      and after.start == address
      and after.end == end)

  claim after.follows(before) and after.has(address)

  unfold before.is_valid()
  prove every other: Int {
    after.has(other) == (before.has(other) or (address <= other < end and other % 8 == 0))
  }

  prove after.has_objects()
  prove every at in address..end {
    if before.graph.has_link(at) { address + 8 <= at < address + 8 + 8 * shape.links }
  }

  prove after.has_links()
}

proof fn taking_is_valid(before: Marking, after: Marking, at: Int, target: Int) {
  require before.is_valid(), before.in_hand == -1, before.pending.size == after.pending.size + 1
  require before.pending[..after.pending.size] == after.pending
  require before.pending[after.pending.size].at == at,
    before.pending[after.pending.size].target == target
  require identical(after, Marking { ..before, pending: after.pending, in_hand: at })
  claim after.is_valid() and after.graph.is_needed(target)
  claim after.graph.has_link(at) and after.has(at) and after.graph.target(at) == target

  target_is_needed(before, at)
}

proof fn finishing_a_link_is_valid(before: Marking, after: Marking, at: Int, target: Int) {
  require before.is_valid(), before.in_hand == at, before.graph.has_link(at), before.has(at)
  require before.graph.target(at) == target, before.has(target)
  require identical(after, Marking { ..before, far_links: after.far_links, in_hand: -1 })
  require if before.start <= at < before.end and before.start <= target < before.end {
    identical(after.far_links, before.far_links)
  } else {
    has_added(after.far_links, before.far_links, at, at + 8)
  }

  claim after.is_valid()

  prove after.has_links()
}

proof fn finishing_a_run_is_valid(before: Marking, after: Marking) {
  require before.is_valid(), has_added(after.live, before.live, before.start, before.end)
  require identical(after, Marking { ..before, live: after.live, start: 0, end: 0 })
  claim after.follows(before)

  prove every address: Int { after.has(address) == before.has(address) }
  prove after.has_objects()
}

proof fn next_link_is_valid(marking: Marking, object: Int, index: Int) {
  spec at = object + 8 + 8 * index

  require marking.is_valid(),
    id_at(marking.graph.objects, object) >= 0,
    marking.start <= object < marking.end
  require 0 <= index < shape_in(word(marking.graph.memory, object)).links

  claim marking.graph.has_link(at) and at < marking.end and at % 8 == 0
  claim marking.graph.target(at) == at or marking.graph.is_needed(marking.graph.target(at))

  unfold marking.is_valid()
  spec owner = marking.graph.objects[id_at(marking.graph.objects, object)]
  prove index < owner.links.size
    and number_in(word(marking.graph.memory, at))
      == distance_to(marking.graph.objects, owner.links[index], at)
}

// The next unscanned link is queued, unless it's empty or stays inside the run.
proof fn scanning_is_valid(before: Marking, after: Marking) {
  spec at = before.unscanned
  spec target = before.graph.target(at)
  spec size = before.pending.size

  require before.is_valid(), before.graph.has_link(at), before.start <= at < before.end, at % 8 == 0
  require identical(after, Marking { ..before, pending: after.pending, unscanned: at + 8 })
  require (after.pending == before.pending
      and (target == at or (before.start <= target < before.end and target % 8 == 0)))
    or (target != at
      and after.pending.size == size + 1
      and after.pending[..size] == before.pending
      and after.pending[size].at == at
      and after.pending[size].target == target)

  claim after.is_valid()

  unfold before.is_valid()
  prove after.has_links()
}

proof fn finishing_a_scan_is_valid(before: Marking) {
  spec after = Marking { ..before, unscanned: 0, unscanned_end: 0 }

  require before.is_valid(), before.unscanned >= before.unscanned_end

  claim after.is_valid()

  unfold before.is_valid()
}

proof fn finishing_is_right(marks: Marks, graph: Graph) {
  spec marking = marks.marking(graph, 0, 0, [])

  require marks.is_whole(graph)
  require every slot: Size {
    if graph.roots.object(slot) is some(root) { marks.live.contains(root) }
  }

  claim marks.is_right(graph)

  unfold marking.is_valid()
  prove every at: Int {
    if graph.has_link(at) { is_link(graph.objects, at) }
  } by {
    unfold graph.has_link(at)
  }

  prove every object in graph.objects {
    every index, _ in object.links {
      if object.is_kept { graph.has_link(object.link_at(index)) }
    }
  }
}
