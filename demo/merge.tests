import pretenure { Settings }

fn letters(count: Size, settings: Settings) -> List<Text> {
  var heap = Heap.new(settings), pages = List<Text>()
  merge = Merge.new(edit heap)
  list = merge.load(edit heap, count)
  merge.write_letters(edit heap, list, page => pages.push(page.utf8_lossy()))
  heap.release(list)
  pages
}

test "each address gets its letter" {
  expect letters(0, Settings {}).is_empty()
  expect letters(2, Settings {}) == [
    "Abara\n1 Mill Lane\nLeeds\nTo the Abara family:\n{offer}",
    "Brown\n2 Station Road\nAberystwyth\nTo the Brown family:\n{offer}",
  ]
}

test "learning doesn't change the letters" {
  eager = Settings { young_bytes: 4096, sample_interval: 4, min_samples: 10 }
  expect letters(2000, eager) == letters(2000, Settings { learns: false })
}
