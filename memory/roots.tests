test "a steady turnover of roots needs no more memory" {
  var roots = Roots.new()
  for _ in 0..100 { roots.remove(roots.add(8, Shape {})) }
  expect roots.slots.size == 1 and roots.recent.size == 1
}
