// The collection of old memory, which marks what's reachable and slides it down over the gaps.
part of space

// Whether old memory has doubled since it was last collected.
pub fn Space.is_old_due(self) -> Bool {
  @old_bytes() > max(2 * @last_live_bytes, min_old_ratio * @young_capacity())
}

// A young collection has to come just before this, so that every object is settled.
pub fn Space.collect_old(edit self, edit roots: Roots) {
  require @young_window.top == young_start, @fresh_start == @old_window.top, @remembered.is_empty()

  marks = Marks.of(@memory[..@old_window.top], roots)
  map = LiveMap.new(@young_end, marks.live)
  @last_live_bytes = map.live_bytes
  if @last_live_bytes < @old_bytes() {
    roots.move_all(object => map.new_address(object))
    mend_links(edit @memory, marks.far_links, map)
    @compact(marks.live)
  }

  @totals.full_collections += 1
}

// Gives these links the distances that they'll span after compaction.
fn mend_links(edit memory: [u8], links: WordSet, map: LiveMap) {
  links.each(at => {
    target = at + distance_of(memory.load_le64(at))
    memory.store_le64(at, link_over(map.new_address(target) - map.new_address(at)))
  })
}

// Moves each stretch of live objects as one block.
fn Space.compact(edit self, live: WordSet) {
  var to = live.next_absent(@young_end), end = to
  while live.next(end) is some(start) {
    end = live.next_absent(start)
    @memory.copy_items(start, to, end - start)
    @totals.compacted_bytes += end - start
    to += end - start
  }

  // What's cut off here is zeroed when old memory grows into it again.
  @old_window = Window.empty(to)
  @fresh_start = to
  @memory.truncate(to)
}
