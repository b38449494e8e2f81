import pretenure { Handle, Heap, Settings, Shape }

// Each object has a site of its own, so the heap learns nothing.
fn allocate(edit heap: Heap, shape: Shape) -> Handle {
  site = heap.add_site("site")
  caller = heap.add_caller("caller")
  heap.allocate(site, caller, shape)
}

test "a new object has empty links and zeroed bytes" {
  var heap = Heap.new()
  object = allocate(edit heap, Shape { links: 2, bytes: 3 })
  expect heap.shape(object) == Shape { links: 2, bytes: 3 }
  expect heap.bytes(object) == [0, 0, 0]
  var cursor = heap.duplicate(object)
  expect not heap.follow(edit cursor, each(0, 1))
  expect heap.is_same(cursor, object)
  heap.release(cursor)
  heap.release(object)
}

test "a link leads to the object itself, until it is cleared" {
  var heap = Heap.new()
  address = allocate(edit heap, Shape { links: 1 })
  town = allocate(edit heap, Shape { bytes: 5 })
  heap.set_link(address, 0, town)
  heap.bytes(town).copy_from("Leeds")
  heap.release(town)

  found = heap.link(address, 0) else panic("the link was set")
  expect heap.bytes(found) == "Leeds".bytes and not heap.is_same(found, address)
  heap.release(found)

  heap.clear_link(address, 0)
  var cursor = address
  expect not heap.follow(edit cursor, 0)
  heap.release(cursor)
}

test "a young object that only an old one links to survives" {
  var heap = Heap.new()
  var cursor = allocate(edit heap, Shape { links: 1 })
  expect not heap.is_old(cursor)
  heap.collect_young()
  expect heap.is_old(cursor)

  town = allocate(edit heap, Shape { bytes: 4 })
  heap.bytes(town).copy_from("York")
  heap.set_link(cursor, 0, town)
  heap.release(town)
  heap.collect_young()
  expect heap.follow(edit cursor, 0)
  expect heap.bytes(cursor) == "York".bytes
  heap.release(cursor)
}

test "only an object that is too large for young memory starts old" {
  var heap = Heap.new(Settings { young_bytes: 64 })
  bytes = each(56, 57)
  object = allocate(edit heap, Shape { bytes })
  expect heap.is_old(object) == (bytes == 57)
  heap.release(object)
}

test "a dead cycle is freed" {
  var heap = Heap.new()
  ring = allocate(edit heap, Shape { links: 1 })
  heap.set_link(ring, 0, ring)
  heap.collect_all()
  expect heap.report().old_bytes == 16
  heap.release(ring)
  heap.collect_all()
  expect heap.report().old_bytes == 0
}

test "old memory stays bounded while old objects keep dying" {
  var heap = Heap.new(Settings { young_bytes: 256 })
  bytes = each(56, 504)
  for _ in 0..1000 {
    object = allocate(edit heap, Shape { bytes })
    heap.collect_young()
    heap.release(object)
    expect heap.report().old_bytes <= 8 * 256
  }
}
