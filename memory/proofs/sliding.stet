// Why sliding the live words down, and mending just the far links, keeps every object as it was.
part of space

// A full collection, once it has marked.
spec data Slide { before: Space, roots: Roots, marks: Marks }

spec fn Slide.graph(self) -> Graph {
  Graph { objects: @before.objects, memory: @before.memory, roots: @roots }
}

spec fn Slide.is_live(self, address: Int) -> Bool { @marks.live.contains(address) }

spec fn Slide.is_far(self, at: Int) -> Bool { @marks.far_links.contains(at) }

spec fn Slide.new_address(self, address: Int) -> Int {
  @before.young_end + words_below(@marks.live, address) * word_size
}

spec fn Slide.target(self, at: Int) -> Int { at + number_in(word(@before.memory, at)) }

// What compaction needs to know of the marks.
spec fn Slide.is_ready(self) -> Bool {
  (low, high) = (@before.young_end, @before.old_window.top)
  0 <= low <= high <= max_address
    and low % 8 == 0
    and high % 8 == 0
    and (every address: Int {
      if @is_live(address) { low <= address < high }
    })
    and every at: Int {
      if @is_far(at) {
        @is_live(at) and @is_live(@target(at)) and not is_flagged(word(@before.memory, at))
      }
    }
}

// Whether each live word below `moved` is at its new address, and the far links below `mended` lead
// to their targets' new addresses.
spec fn Slide.has_placed(self, memory: [u8], moved: Int, mended: Int) -> Bool {
  every address: Int {
    if @is_live(address) and address < moved {
      at = @new_address(address)
      if @is_far(address) and address < mended {
        not is_flagged(word(memory, at))
          and at + number_in(word(memory, at)) == @new_address(@target(address))
      } else {
        span(memory, at, 8) == span(@before.memory, address, 8)
      }
    }
  }
}

// Whether that's so, and the words from `moved` on are untouched.
spec fn Slide.has_slid(self, memory: [u8], moved: Int, mended: Int) -> Bool {
  opaque

  @has_placed(memory, moved, mended) and is_same_outside(memory, @before.memory, 0, moved)
}

spec fn Slide.is_next_far_link(self, link: Size?, from: Int) -> Bool {
  (if link is some(at) { from <= at and @is_far(at) } else { true }) and every other: Int {
    if other >= from and @is_far(other) { link is some(at) and at <= other }
  }
}

spec fn Slide.has_reached(self, memory: [u8], from: Int, to: Int, far_link: Size?) -> Bool {
  @before.young_end <= from
    and from % 8 == 0
    and to == @new_address(from)
    and @has_slid(memory, from, from)
    and @is_next_far_link(far_link, from)
}

spec fn Slide.is_finished(self, memory: [u8], top: Int) -> Bool {
  end = @before.old_window.top
  top == @new_address(end)
    and top <= end
    and @has_placed(memory, end, end)
    and is_zero(memory, top, Int.max_value())
}

spec fn Slide.survivors(self) -> [Object] {
  @before.objects.map(object => Object {
    ..object,
    is_kept: object.is_kept and @is_live(object.address),
    address: @new_address(object.address),
  })
}

spec fn Space.is_all_settled(self) -> Bool {
  @is_sound()
    and @young_window.top == 0
    and @fresh_start == @old_window.top
    and @remembered.is_empty()
}

proof fn settled_space_is_sound(space: Space, roots: Roots) {
  require space.is_all_settled(), space.has_roots(roots)
  claim Graph { objects: space.objects, memory: space.memory, roots }.is_sound()
  claim space.young_end % 8 == 0 and space.old_window.top % 8 == 0 and space.tags.is_empty()
  claim every object in space.objects {
    if object.is_kept {
      space.young_end <= object.address
        and object.end() <= space.old_window.top
        and every index, _ in object.links {
          not is_flagged(word(space.memory, object.link_at(index)))
        }
    }
  }

  unfold space.has_objects()
}

spec fn Slide.is_marked(self) -> Bool {
  @before.is_all_settled() and @before.has_roots(@roots) and @marks.is_right(@graph())
}

proof fn marks_are_in_old_memory(slide: Slide) {
  require slide.is_marked()
  claim slide.is_ready()

  settled_space_is_sound(slide.before, slide.roots)
}

// Live words keep their order, and never move up.
proof fn words_keep_their_order(slide: Slide, end: Int) {
  require slide.is_ready(), slide.before.young_end <= end, end % 8 == 0
  claim slide.new_address(slide.before.young_end) == slide.before.young_end
    and slide.new_address(end) <= end
  claim every address: Int {
    if slide.is_live(address) and address < end {
      slide.new_address(address) + 8 <= slide.new_address(end)
    }
  }

  claim every address: Int {
    if slide.is_live(address) and address > end and slide.is_live(end) {
      slide.new_address(end) + 8 <= slide.new_address(address)
    }
  } by {
    if slide.is_live(address) and address > end { counts_a_stretch(slide.marks.live, end, address) }
  }

  counts_a_stretch(slide.marks.live, 0, slide.before.young_end)
}

// A run moves whole, so the distances inside it don't change.
proof fn run_moves_whole(slide: Slide, start: Int, end: Int) {
  require 0 <= start <= end, start % 8 == 0, slide.marks.live.contains_all(start, end)
  claim every address in start..=end {
    if address % 8 == 0 {
      slide.new_address(address) == slide.new_address(start) + address - start
    }
  } by {
    if address % 8 == 0 { counts_a_stretch(slide.marks.live, start, address) }
  }
}

proof fn nothing_has_slid(slide: Slide) {
  spec start = slide.before.young_end

  require slide.is_ready()

  claim slide.has_slid(slide.before.memory, start, start) and slide.new_address(start) == start

  words_keep_their_order(slide, start)
}

proof fn passing_a_gap(slide: Slide, memory: [u8], end: Int, start: Int) {
  require slide.is_ready(),
    0 <= end <= start,
    end % 8 == 0,
    start % 8 == 0,
    slide.has_slid(memory, end, end)
  require every address in end..start { not slide.is_live(address) }
  claim slide.has_slid(memory, start, start) and slide.new_address(start) == slide.new_address(end)
}

proof fn moving_a_stretch(slide: Slide, before: [u8], after: [u8], from: Int, size: Int) {
  spec to = slide.new_address(from)

  require slide.is_ready(),
    slide.before.young_end <= from,
    0 <= size,
    from + size <= max_address,
    from % 8 == 0,
    size % 8 == 0
  require slide.marks.live.contains_all(from, from + size), slide.has_slid(before, from, from)
  require is_copy(after, before, from, to, size), is_same_outside(after, before, to, to + size)

  claim slide.has_slid(after, from + size, from) and slide.new_address(from + size) == to + size

  words_keep_their_order(slide, from)
  run_moves_whole(slide, from, from + size)
}

proof fn far_link_has_moved(
  slide: Slide,
  memory: [u8],
  from: Int,
  size: Int,
  mended: Int,
  at: Int,
) {
  require slide.is_ready(), 0 <= from <= mended <= at < from + size, from % 8 == 0, slide.is_far(at)
  require slide.marks.live.contains_all(from, from + size),
    slide.has_slid(memory, from + size, mended)
  claim slide.new_address(at) == slide.new_address(from) + at - from
  claim word(memory, slide.new_address(at)) == word(slide.before.memory, at)

  run_moves_whole(slide, from, from + size)
}

proof fn mending_a_far_link(
  slide: Slide,
  before: [u8],
  after: [u8],
  moved: Int,
  mended: Int,
  link: Int,
) {
  spec at = slide.new_address(link)

  require slide.is_ready(),
    mended <= link < moved,
    moved % 8 == 0,
    slide.is_far(link),
    slide.has_slid(before, moved, mended)
  require every address in mended..link { not slide.is_far(address) }
  require is_same_outside(after, before, at, at + 8), not is_flagged(word(after, at))
  require at + number_in(word(after, at)) == slide.new_address(slide.target(link))

  claim slide.has_slid(after, moved, link + 8)

  words_keep_their_order(slide, link)
  unfold slide.has_slid(before, moved, mended)
}

proof fn finishing_a_stretch(slide: Slide, memory: [u8], moved: Int, mended: Int) {
  require mended <= moved,
    slide.has_slid(memory, moved, mended),
    every address in mended..moved { not slide.is_far(address) }
  claim slide.has_slid(memory, moved, moved)
}

proof fn cutting_finishes(slide: Slide, before: [u8], after: [u8], end: Int) {
  spec top = slide.new_address(end)
  spec old_top = slide.before.old_window.top

  require slide.is_ready(),
    slide.before.young_end <= end,
    end % 8 == 0,
    slide.has_slid(before, end, end)
  require every address: Int {
    if slide.is_live(address) { address < end }
  }

  require is_same_outside(after, before, top, Int.max_value()), is_zero(after, top, Int.max_value())

  claim slide.is_finished(after, top)

  counts_a_stretch(slide.marks.live, min(end, old_top), max(end, old_top))
  words_keep_their_order(slide, end)
  words_keep_their_order(slide, old_top)
  unfold slide.has_slid(before, end, end)
}

// If every word is live, each is at its new address already.
proof fn full_memory_stays(slide: Slide) {
  spec (low, high) = (slide.before.young_end, slide.before.old_window.top)
  spec capacity = slide.marks.live.start_of(slide.marks.live.blocks.size)

  require slide.is_ready(),
    is_zero(slide.before.memory, high, Int.max_value()),
    slide.new_address(capacity) >= high

  claim slide.is_finished(slide.before.memory, high)
  claim every address: Int {
    if slide.is_live(address) { slide.new_address(address) == address }
  }

  counts_a_stretch(slide.marks.live, min(capacity, high), max(capacity, high))
  words_keep_their_order(slide, high)
  counts_a_stretch(slide.marks.live, low, high)
  run_moves_whole(slide, low, high)
}

spec fn Slide.has_moved(self, memory: [u8], object: Object) -> Bool {
  address = @new_address(object.address)
  @new_address(object.end()) == address + object.shape.size()
    and address + object.shape.size() <= @new_address(@before.old_window.top)
    and word(memory, address) == word(@before.memory, object.address)
    and span(memory, address + 8 + 8 * object.shape.links, object.shape.bytes)
      == object.bytes_in(@before.memory)
    and every index, link in object.links {
      at = address + 8 + 8 * index
      not is_flagged(word(memory, at)) and match link {
        some(id) => 0 <= id < @before.objects.size
          and @is_live(@before.objects[id].address)
          and at + number_in(word(memory, at)) == @new_address(@before.objects[id].address)
        none => number_in(word(memory, at)) == 0
      }
    }
}

proof fn object_has_moved(slide: Slide, memory: [u8], top: Int, id: Int) {
  spec object = slide.before.objects[id]

  require slide.is_marked(), slide.is_finished(memory, top), 0 <= id < slide.before.objects.size
  require object.is_kept, slide.is_live(object.address)

  claim slide.has_moved(memory, object)

  settled_space_is_sound(slide.before, slide.roots)
  marks_are_in_old_memory(slide)
  run_moves_whole(slide, object.address, object.end())
  counts_a_stretch(slide.marks.live, object.end(), slide.before.old_window.top)
  spec start = object.link_at(object.shape.links)
  prove not slide.is_far(object.address)
    and every at in start..object.end() { not slide.is_far(at) }
  words.same_words_are_same_bytes(
    memory,
    slide.before.memory,
    start,
    slide.new_address(start),
    object.shape.bytes,
  )
  prove every index, _ in object.links {
    at = object.link_at(index)
    slide.is_far(at)
      or slide.new_address(slide.target(at)) - slide.new_address(at) == slide.target(at) - at
  } by {
    spec from = object.link_at(index)
    if not slide.is_far(from) {
      counts_a_stretch(
        slide.marks.live,
        min(from, slide.target(from)),
        max(from, slide.target(from)),
      )
    }
  }
}

proof fn objects_stay_apart(slide: Slide, a: Object, b: Object) {
  require 0 <= a.end() <= b.address, a.end() % 8 == 0, b.address % 8 == 0
  claim slide.new_address(a.end()) <= slide.new_address(b.address)

  counts_a_stretch(slide.marks.live, a.end(), b.address)
}

proof fn word_is_in_a_survivor(slide: Slide, address: Int) {
  require slide.is_marked(),
    address % 8 == 0,
    slide.before.young_end <= address < slide.new_address(slide.before.old_window.top)
  claim is_in_object(slide.survivors(), address)

  settled_space_is_sound(slide.before, slide.roots)
  spec source = live_map.nth_word(
    slide.marks.live,
    (address - slide.before.young_end) / 8,
    slide.before.old_window.top,
  )
  prove every id, object in slide.before.objects {
    if object.is_kept and object.address <= source < object.end() {
      slide.survivors()[id].is_kept
        and slide.survivors()[id].address <= address < slide.survivors()[id].end()
    }
  } by {
    run_moves_whole(slide, object.address, object.end())
  }
}

proof fn reachable_stays(
  before: [Object],
  roots_before: Roots,
  after: [Object],
  roots: Roots,
  id: Int,
) {
  require after.size == before.size,
    every other, object in after { object.links == before[other].links }
  require every slot: Size {
    if roots_before.object(slot) is some(earlier) {
      roots.object(slot) is some(root) and id_at(after, root) == id_at(before, earlier)
    }
  }

  require is_reachable(before, roots_before, id)
  claim is_reachable(after, roots, id)
}

proof fn survivors_are_sound(slide: Slide, after: Space) {
  require slide.is_marked(), slide.is_finished(after.memory, after.old_window.top)
  require after.objects == slide.survivors(),
    after.remembered.is_empty(),
    after.young_window.top == 0
  require after.young_end == slide.before.young_end, after.fresh_start == after.old_window.top
  claim after.has_objects() and after.has_objects_of(slide.before)
  claim every id, object in after.objects {
    if object.is_kept {
      after.id_at(object.address) == id and after.is_settled(object.address)
    }
  }

  settled_space_is_sound(slide.before, slide.roots)
  prove every id, object in slide.before.objects {
    if object.is_kept and slide.is_live(object.address) { slide.has_moved(after.memory, object) }
  } by {
    object_has_moved(slide, after.memory, after.old_window.top, id)
  }

  prove every a in slide.before.objects {
    every b in slide.before.objects {
      if a.is_kept and b.is_kept and a.end() <= b.address {
        slide.new_address(a.end()) <= slide.new_address(b.address)
      }
    }
  } by {
    objects_stay_apart(slide, a, b)
  }

  prove is_laid_out(after.objects, after.memory)
  prove every object in after.objects {
    if object.is_kept { after.is_in_place(object) }
  }

  prove every object in after.objects {
    if object.is_kept { after.has_listed(object) }
  }
}

proof fn sliding_is_sound(slide: Slide, after: Space, roots: Roots) {
  require slide.is_marked(), slide.is_finished(after.memory, after.old_window.top)
  require after.objects == slide.survivors(),
    after.remembered.is_empty(),
    after.young_window.top == 0
  require after.young_end == slide.before.young_end, after.fresh_start == after.old_window.top
  require roots.has_shapes_of(slide.roots)
  require after.has_windows(),
    after.tags == slide.before.tags,
    after.copied.is_empty(),
    after.unscanned.is_empty()
  require every slot: Size {
    match slide.roots.object(slot) {
      some(earlier) => roots.object(slot) is some(root) and root == slide.new_address(earlier)
      none => roots.object(slot) is none
    }
  }

  claim after.has_collected(roots, slide.before, slide.roots) and after.has_no_garbage(roots)

  settled_space_is_sound(slide.before, slide.roots)
  survivors_are_sound(slide, after)
  prove every id, object in after.objects {
    if object.is_kept { is_reachable(after.objects, roots, id) }
  } by {
    reachable_stays(slide.before.objects, slide.roots, after.objects, roots, id)
  }

  prove every address in after.young_end..after.old_window.top {
    if address % 8 == 0 { is_in_object(after.objects, address) }
  } by {
    word_is_in_a_survivor(slide, address)
  }
}
