import pretenure { Heap, Shape }

test "a new object has empty links and zeroed bytes" {
  var heap = Heap.new()
  object = heap.allocate(Shape { links: 2, bytes: 3 })
  expect heap.shape(object) == Shape { links: 2, bytes: 3 }
  expect heap.bytes(object) == [0, 0, 0]
  var cursor = heap.duplicate(object)
  expect not heap.follow(edit cursor, each(0, 1))
  expect heap.is_same(cursor, object)
  heap.release(cursor)
  heap.release(object)
}

test "a link leads to the object itself, until it is cleared" {
  var heap = Heap.new()
  address = heap.allocate(Shape { links: 1 })
  town = heap.allocate(Shape { bytes: 5 })
  heap.set_link(address, 0, town)
  heap.bytes(town).copy_from("Leeds")
  heap.release(town)

  found = heap.link(address, 0) else panic("the link was set")
  expect heap.bytes(found) == "Leeds".bytes and not heap.is_same(found, address)
  heap.release(found)

  heap.clear_link(address, 0)
  var cursor = address
  expect not heap.follow(edit cursor, 0)
  heap.release(cursor)
}
