test "a steady turnover of roots needs no more memory" {
  var roots = Roots.new()
  for _ in 0..100 { roots.remove(roots.add(8, Shape {})) }
  expect roots.slots.size == 1 and roots.recent.size == 1
}

test "every released slot is used again before the table grows" {
  var roots = Roots.new()
  for _ in 0..3 {
    slots = List.filled_by(1000, _ => roots.add(8, Shape {}))
    for slot in slots { roots.remove(slot) }
    if each(true, false) { roots.move_recent(object => object) }
  }

  expect roots.slots.size == 1000
}
