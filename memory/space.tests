import ../band { Band }
import ../origin { Caller, Site }

test "a link that changes again and again is remembered once" {
  var space = Space.new(64)
  holder = space.allocate_old(Shape { links: 1 })
  var roots = Roots.new()
  _ = roots.add(holder, Shape { links: 1 })
  _ = space.collect_young(edit roots)
  target = space.allocate_young(Shape {})
  for _ in 0..100 {
    space.set_link(holder, 0, target)
    space.clear_link(holder, 0)
  }

  expect space.remembered.size == 1
}

test "a sample that only a fresh object links to shares that object's fate" {
  is_held = each(true, false)
  var space = Space.new(256), roots = Roots.new()
  letter = space.allocate_old(Shape { links: 1 })
  origin = Origin { band: Band.small(Site(0)), caller: Caller(0) }
  paragraph = space.allocate_sample(Shape { bytes: 16 }, origin)
  space.set_link(letter, 0, paragraph)
  if is_held { _ = roots.add(letter, Shape { links: 1 }) }

  expect space.collect_young(edit roots).map(fate => fate.survived) == [is_held]
  totals = space.totals
  bytes = (totals.saved_bytes, totals.wasted_bytes, totals.copied_bytes)
  expect bytes == if is_held { (16, 0, 24) } else { (0, 16, 0) }
}

test "an object that had to be old is neither a saving nor a waste" {
  var space = Space.new(64), roots = Roots.new()
  object = space.allocate_old(Shape { bytes: 57 })
  if each(true, false) { _ = roots.add(object, Shape { bytes: 57 }) }
  _ = space.collect_young(edit roots)
  expect space.totals == Totals { young_collections: 1 }
}
