// The collection of old memory, which marks what's reachable and slides it down over the gaps.
part of space

// Live objects are moved this much at a time, so that they're in the cache when their links are
// mended.
const move_step = 1 << 15

// Whether old memory has doubled since it was last collected.
pub fn Space.is_old_due(self) -> Bool {
  @old_bytes() > max(2 * @last_live_bytes, min_old_ratio * @young_capacity())
}

// A young collection has to come just before this, so that every object is settled.
pub fn Space.collect_old(edit self, edit roots: Roots) {
  require @young_window.top == 0, @fresh_start == @old_window.top, @remembered.is_empty()

  marks = Marks.of(@memory, @old_window.top, roots, @objects)
  map = LiveMap.new(@young_end, marks.live)
  @last_live_bytes = map.live_bytes
  if @last_live_bytes < @old_bytes() {
    roots.move_all(object => map.new_address(object))
    @compact(marks, map)
  }

  @totals.full_collections += 1
}

fn Space.compact(edit self, marks: Marks, map: LiveMap) {
  var to = @young_end, end = @young_end, far_link = marks.far_links.next(0)
  while marks.live.next(end) is some(start) {
    end = marks.live.next_absent(start)
    for from in start..end by move_step {
      size = min(move_step, end - from)
      if to != from {
        words.move(edit @memory, from, to, size)
        @totals.compacted_bytes += size
      }

      while far_link is some(old_at) and old_at < from + size {
        at = old_at - (from - to)
        target = old_at + distance_of(load(@memory, at))
        store(edit @memory, at, link_over(map.new_address(target) - at))
        far_link = marks.far_links.next(old_at + word_size)
      }

      to += size
    }
  }

  // What's cut off here is zeroed when old memory grows into it again.
  @old_window = Window.empty(to)
  @fresh_start = to
  words.cut(edit @memory, to)
}
