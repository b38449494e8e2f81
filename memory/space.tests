test "a link that changes again and again is remembered once" {
  var space = Space.new(64)
  holder = space.allocate_old(Shape { links: 1 })
  target = space.allocate_young(Shape {})
  for _ in 0..100 {
    space.set_link(holder, 0, target)
    space.set_link(holder, 0, null)
  }

  expect space.remembered.size == 1
}
