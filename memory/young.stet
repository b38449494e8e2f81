// The young collection, which copies survivors to the end of old memory, breadth first.
//
// It also traces through fresh objects, without moving them. If it took them all to be alive, a
// dead letter in old memory would keep its sampled paragraph alive, and a site that had switched
// would go on looking reliable. As it is, the same objects survive wherever they were placed.
part of space

// Calls `count` with each sample's origin and whether it survived. The sample loses its tag then,
// so no later collection can count it again.
pub fn Space.collect_young(edit self, edit roots: Roots, count: fn(Origin, Bool)) {
  @totals.pretenured_bytes += @pretenured_fresh_bytes()
  first_copy = @old_window.top
  var scanned = 0
  roots.move_recent(object => @keep(object))
  while @remembered.pop() is some(at) { @keep_target(at, at) }
  loop {
    while scanned < @copied.size {
      object = @copied[scanned]
      @keep_targets(object, @promote(object))
      scanned += 1
    }

    if @unscanned.is_empty() { break }
    while @unscanned.pop() is some(object) { @keep_targets(object, object) }
  }

  @copied.clear()
  for tag in @tags {
    count(tag.origin, forwarded_to(@memory.load_le64(tag.object)) is not none)
  }

  @tags.clear()

  @totals.young_collections += 1
  @totals.copied_bytes += @old_window.top - first_copy
  @totals.wasted_bytes = @totals.pretenured_bytes - @totals.saved_bytes
  @fresh_start = @old_window.top
  @old_window = Window.empty(@fresh_start)
  @young_window = Window.empty(young_start)
}

// Keeps all that an object links to. It was at `from` when its links were set.
fn Space.keep_targets(edit self, from: Int, object: Int) {
  for index in 0..@shape(object).links {
    @keep_target(link_at(from, index), link_at(object, index))
  }
}

fn Space.keep_target(edit self, from: Int, at: Int) {
  distance = distance_of(@memory.load_le64(at))
  @memory.store_le64(at, link_over(if distance == 0 { 0 } else { @keep(from + distance) - at }))
}

// Makes an object survive, and returns its address from now on.
fn Space.keep(edit self, object: Int) -> Int {
  if @is_young(object) { return @promote(object) }
  if object >= @fresh_start { @reach_fresh(object) }
  object
}

fn Space.reach_fresh(edit self, object: Int) {
  header = @memory.load_le64(object)
  if (header & reached_bit) != 0 { return }
  @memory.store_le64(object, header | reached_bit)

  shape = shape_of(header)
  if shape.links > 0 { @unscanned.push(object) }
  if not @is_large(shape) { @totals.saved_bytes += shape.size() }
}

fn Space.promote(edit self, object: Int) -> Int {
  header = @memory.load_le64(object)
  if forwarded_to(header) is some(new_address) { return new_address }

  size = shape_of(header).size()
  new_address = @old_window.top
  @old_window.top += size
  if @old_window.top > @memory.size { @memory.grow_to(@old_window.top + window_size, 0) }
  @memory.copy_items(object, new_address, size)
  if shape_of(header).links > 0 { @copied.push(object) }
  @memory.store_le64(object, forwarding_header(new_address))
  new_address
}
