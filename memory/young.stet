// The young collection, which copies survivors to the end of old memory, and uses the copies as its
// queue of objects to scan (Cheney's algorithm).
part of space

// Calls `count` with each sample's origin and whether it survived. The sample loses its tag then,
// so no later collection can count it again.
pub fn Space.collect_young(edit self, edit roots: Roots, count: fn(Origin, Bool)) {
  first_copy = @old_top
  var scanned = first_copy
  roots.move_recent(object => @keep(object))
  while @remembered.pop() is some(at) { @keep_target(at) }
  while scanned < @old_top { scanned += @keep_targets(scanned) }

  for tag in @tags {
    count(tag.origin, forwarded_to(@memory.load_le64(tag.object)) is not none)
  }

  @tags.clear()

  @totals.young_collections += 1
  @totals.copied_bytes += @old_top - first_copy
  @memory[young_start..@young_top].fill(0)
  @young_top = young_start
  @allowance = @young_capacity()
}

// Keeps all that an object links to, and returns the object's size.
fn Space.keep_targets(edit self, object: Int) -> Size {
  shape = @shape(object)
  for index in 0..shape.links { @keep_target(link_at(object, index)) }
  shape.size()
}

fn Space.keep_target(edit self, at: Int) {
  target = @keep(@target_at(at))
  @memory.store_le64(at, u64(target))
}

// Makes an object survive, and returns its address from now on.
fn Space.keep(edit self, object: Int) -> Int {
  if not @is_young(object) { return object }
  header = @memory.load_le64(object)
  if forwarded_to(header) is some(new_address) { return new_address }

  size = shape_of(header).size()
  new_address = @extend_old(size)
  @memory.copy_items(object, new_address, size)
  @memory.store_le64(object, forwarding_header(new_address))
  new_address
}
