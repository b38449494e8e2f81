// Runs the heap at the size that it's meant for, with its default settings.
import pretenure { Handle, Heap, Settings, Shape, Totals }

import crc
import ./checks { check }
import ./shop { million }
import ../demo/merge { Merge }

const most_bytes = (1 << 31) - 1

// Returns the letters' checksum, and the heap's totals.
fn merged(settings: Settings) -> (u32, Totals) {
  var heap = Heap.new(settings), checksum: u32 = 0
  merge = Merge.new(edit heap)
  list = merge.load(edit heap, million)
  merge.write_letters(edit heap, list, page => { checksum = crc.crc32(checksum, page) })
  heap.collect_young()
  heap.release(list)
  (checksum, heap.report().totals)
}

fn check_merge() {
  (plain_checksum, plain) = merged(Settings { learns: false })
  (checksum, learning) = merged(Settings {})
  check("the letters are the same", checksum == plain_checksum, "{checksum} and {plain_checksum}")
  check(
    "the saving is exact",
    learning.saved_bytes == plain.copied_bytes - learning.copied_bytes,
    "{learning} and {plain}",
  )
  check(
    "95% of the copying is saved",
    100 * learning.saved_bytes >= 95 * plain.copied_bytes,
    "{learning}",
  )
  check(
    "two collections' worth is wasted at most",
    learning.wasted_bytes <= 2 * Settings {}.young_bytes,
    "{learning}",
  )
}

// A million handles are held at once, and a table has a million links. Then half of the objects
// die, so that the rest have to move.
fn check_wide_roots() {
  var heap = Heap.new(), held = List<Handle>(), misread = 0
  site = heap.add_site("number")
  callers = List.filled_by(1000, n => heap.add_caller("caller {n}"))
  numbers = heap.allocate(site, callers[0], Shape { links: million })
  for n in 0..million {
    number = heap.allocate(site, callers[n % callers.size], Shape { bytes: 8 })
    heap.bytes(number).store_le64(0, u64(n))
    if n % 2 == 1 { heap.set_link(numbers, n, number) }
    held.push(number)
  }

  heap.collect_all()
  for n, number in take held {
    misread += Int(heap.bytes(number).load_le64(0) != u64(n))
    heap.release(number)
  }

  heap.collect_all()
  for n in 1..million by 2 {
    number = heap.link(numbers, n) else panic("a link was lost")
    misread += Int(heap.bytes(number).load_le64(0) != u64(n))
    heap.release(number)
  }

  heap.release(numbers)
  check("every number reads back", misread == 0, "{misread} misread")
  old_bytes = heap.report().old_bytes
  check(
    "the dead half is freed",
    old_bytes == 8 + 8 * million + 16 * million / 2,
    "{old_bytes} bytes left",
  )
}

// The proofs are about calls that return, so this shows that they still do with as many bytes as an
// object can have, and with a link across them.
fn check_largest_object() {
  var heap = Heap.new()
  (site, caller) = (heap.add_site("site"), heap.add_caller("caller"))
  dead = heap.allocate(site, caller, Shape {})
  first = heap.allocate(site, caller, Shape { links: 1 })
  largest = heap.allocate(site, caller, Shape { links: 1, bytes: most_bytes })
  last = heap.allocate(site, caller, Shape { links: 1 })
  heap.bytes(largest)[most_bytes - 1] = 7
  heap.set_link(first, 0, last)
  heap.set_link(last, 0, largest)
  for handle in take [dead, largest, last] { heap.release(handle) }

  heap.collect_all()
  var cursor = first
  is_linked = heap.follow(edit cursor, 0) and heap.follow(edit cursor, 0)
  is_intact = heap.bytes(cursor).size == most_bytes and heap.bytes(cursor).last() == 7
  heap.release(cursor)
  check(
    "the largest object reads back",
    is_linked and is_intact,
    "linked {is_linked}, intact {is_intact}",
  )
  totals = heap.report().totals
  check("the largest object has moved", totals.compacted_bytes > most_bytes, "{totals}")
}

fn main() {
  check_merge()
  check_wide_roots()
  check_largest_object()
}
