// The collection of old memory, which marks what's reachable and slides it down over the gaps.
part of space

// Live objects are moved this much at a time, so that they're in the cache when their links are
// mended.
const move_step = 1 << 15

// Whether old memory has doubled since it was last collected. A collection also reads the whole
// table of roots, vacant slots and all, so it waits until old memory is larger than that.
pub fn Space.is_old_due(self, roots: Roots) -> Bool {
  @old_bytes() > max(2 * @last_live_bytes, min_old_ratio * @young_capacity())
    and @old_bytes() > roots.table_bytes()
}

// A young collection has to come just before this, so that every object is settled.
pub fn Space.collect_old(edit self, edit roots: Roots) {
  spec before = old self
  spec is_valid = before.is_sound() and before.has_roots(old roots)

  require @young_window.limit == 0, @fresh_start == @old_window.top, @remembered.is_empty()
  claim if is_valid {
    @has_collected(roots, before, old roots) and @has_no_garbage(roots)
  }

  marks = Marks.of(@memory, @young_end, @old_window.top, roots, @objects)
  map = LiveMap.new(@young_end, marks.live)
  spec slide = Slide { before, roots, marks }
  proof if is_valid { marks_are_in_old_memory(slide) }
  @last_live_bytes = map.live_bytes
  if @last_live_bytes < @old_bytes() {
    roots.move_all(map)
    @compact(marks, map, proof_only(slide))
  } else {
    proof if is_valid { full_memory_stays(slide) }
  }

  @totals.full_collections += 1
  @objects = proof_only(slide.survivors())
  proof if is_valid { sliding_is_sound(slide, self, roots) }
}

fn Space.compact(edit self, marks: Marks, map: LiveMap, slide: ProofOnly<Slide>) {
  spec is_valid = slide.is_ready()
    and identical(slide.marks, marks)
    and map.is_of(old @young_end, marks.live)
    and slide.before.memory == old @memory
    and slide.before.young_end == old @young_end

  claim @fresh_start == @old_window.top == @old_window.limit
  claim if is_valid { slide.is_finished(@memory, @old_window.top) }

  var to = @young_end, end = @young_end, far_link = marks.far_links.next(@young_end)
  proof if is_valid { nothing_has_slid(slide) }
  while marks.live.next(end) is some(start) {
    invariant if is_valid { slide.has_reached(@memory, end, to, far_link) }

    proof if is_valid { passing_a_gap(slide, @memory, end, start) }
    end = marks.live.next_absent(start)
    var from = start
    while from < end {
      invariant if is_valid {
        start <= from <= end and slide.has_reached(@memory, from, to, far_link)
      }

      size = min(move_step, end - from)
      spec unmoved = @memory
      if to != from {
        words.move(edit @memory, from, to, size)
        @totals.compacted_bytes += size
      }

      proof if is_valid { moving_a_stretch(slide, unmoved, @memory, from, size) }
      spec var mended: Int = from
      while far_link is some(old_at) and old_at < from + size {
        invariant if is_valid {
          from <= mended <= from + size
            and slide.has_slid(@memory, from + size, mended)
            and slide.is_next_far_link(far_link, mended)
        }

        at = old_at - (from - to)
        proof if is_valid {
          far_link_has_moved(slide, @memory, from, size, mended, old_at)
        }

        spec unmended = @memory
        target = old_at + distance_of(load(@memory, at))
        store(edit @memory, at, link_over(map.new_address(target) - at))
        proof if is_valid {
          mending_a_far_link(slide, unmended, @memory, from + size, mended, old_at)
        }

        spec mended = old_at + word_size
        far_link = marks.far_links.next(old_at + word_size)
      }

      proof if is_valid { finishing_a_stretch(slide, @memory, from + size, mended) }
      from += size
      to += size
    }
  }

  // What's cut off here is zeroed when old memory grows into it again.
  spec uncut = @memory
  @old_window = Window.empty(to)
  @fresh_start = to
  words.cut(edit @memory, to)
  proof if is_valid { cutting_finishes(slide, uncut, @memory, end) }
}
