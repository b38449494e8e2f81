// The collection of old memory, which marks what's reachable and slides it down over the gaps.
part of space

// Whether old memory has doubled since it was last collected.
pub fn Space.is_old_due(self) -> Bool {
  @old_bytes() > max(2 * @last_live_bytes, min_old_ratio * @young_capacity())
}

// A young collection has to come just before this, so that every object is settled.
pub fn Space.collect_old(edit self, edit roots: Roots) {
  require @young_top == young_start, @fresh_start == @old_top, @remembered.is_empty()

  live = @mark(roots)
  @last_live_bytes = live.count() * word_size
  if @last_live_bytes < @old_bytes() { @compact(LiveMap.new(@young_end, live), edit roots) }
  @totals.full_collections += 1
}

// Returns the words that reachable objects take up, counted from the start of old memory.
fn Space.mark(self, roots: Roots) -> BitSet {
  var live = BitSet.new(), pending = roots.objects()
  while pending.pop() is some(object) {
    word = (object - @young_end) / word_size
    if live.has(word) { continue }
    shape = @shape(object)
    _ = live.add_range(word, word + shape.size() / word_size)
    for index in 0..shape.links {
      target = @target_at(link_at(object, index))
      if target != null { pending.push(target) }
    }
  }

  live
}

fn Space.compact(edit self, map: LiveMap, edit roots: Roots) {
  roots.move_all(object => map.new_address(object))

  var from = @young_end, to = @young_end
  while map.next_live(from) is some(object) {
    shape = @shape(object)
    for index in 0..shape.links {
      at = link_at(object, index)
      target = @target_at(at)
      if target != null { @memory.store_le64(at, u64(map.new_address(target))) }
    }

    size = shape.size()
    if to != object {
      @memory.copy_items(object, to, size)
      @totals.compacted_bytes += size
    }

    from = object + size
    to += size
  }

  // What's cut off here is zeroed when old memory grows into it again.
  @old_top = to
  @fresh_start = to
  @memory.truncate(to)
}
