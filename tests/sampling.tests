import pretenure { Heap, Placement, Settings, Shape }

import ../test/shop { Shop, card }

test "a sample counts once, however many collections it survives" (living: u8, dying: u8) {
  var shop = Shop.new(Settings { young_bytes: 1024, sample_interval: 1 })
  shop.make(shop.a, living, card, lives: true)
  shop.make(shop.b, dying, card, lives: false)
  for _ in 0..3 {
    shop.heap.collect_young()
    shop.heap.collect_all()
  }

  site = shop.finish().sites[0]
  expect site.tally.samples == Int(living) + dying and site.tally.survivors == living
  expect site.callers.sum(caller => caller.tally.samples) == site.tally.samples
  for caller in site.callers {
    expected = if caller.name == "A" { (living, living) } else { (dying, u8(0)) }
    expect caller.tally.samples == expected.0 and caller.tally.survivors == expected.1
  }
}

test "a sample isn't counted before it meets a collection" {
  var shop = Shop.new(Settings { sample_interval: 1 })
  shop.make(shop.a, 10, card, lives: true)
  expect shop.heap.report().sites[0].tally.samples == 0
  expect shop.finish().sites[0].tally.samples == 10
}

test "callers that take turns are both sampled at about the rate that was asked for" {
  var shop = Shop.new(Settings { sample_interval: 8, seed: each(0..3) })
  for _ in 0..8000 {
    shop.make(shop.a, 1, card, lives: true)
    shop.make(shop.b, 1, card, lives: false)
  }

  callers = shop.finish().sites[0].callers
  expect callers.size == 2 and callers.all(caller => 900 <= caller.tally.samples <= 1100)
}

// These two show what README.md says about dead objects in old memory.
test "a sample that only a dead old object links to counts as a survivor, though it's then freed" {
  var heap = Heap.new(Settings { sample_interval: 1 })
  (trays, letters, caller) =
    (heap.add_site("tray"), heap.add_site("letter"), heap.add_caller("write"))
  tray = heap.allocate(trays, caller, Shape { links: 1 })
  heap.collect_all()
  letter = heap.allocate(letters, caller, Shape {})
  heap.set_link(tray, 0, letter)
  for object in take [tray, letter] { heap.release(object) }
  heap.collect_all()
  expect heap.report().sites[1].tally.survivors == 1 and heap.report().old_bytes == 0
}

test "letters that pass through a linked queue look long-lived, unless each one's link is cleared" {
  is_cleared = each(true, false)
  var heap = Heap.new(Settings { young_bytes: 4096, sample_interval: 4 })
  (site, caller) = (heap.add_site("letter"), heap.add_caller("write"))
  var last = heap.allocate(site, caller, Shape { links: 1 })
  for _ in 0..5000 {
    letter = heap.allocate(site, caller, Shape { links: 1 })
    heap.set_link(last, 0, letter)
    if is_cleared { heap.clear_link(last, 0) }
    heap.release(replace(edit last, letter))
  }

  heap.release(last)
  expect heap.placement(site, caller) == if is_cleared { Placement.young } else { :old }
  expect heap.report().totals.wasted_bytes == 0
}
