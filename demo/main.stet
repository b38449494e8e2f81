// Runs the merge on a heap that doesn't learn and on one that does, and prints their reports.
import crc
import pretenure { Heap, Settings }

import ./merge { Merge }

fn run(title: Str, settings: Settings, count: Size) {
  var heap = Heap.new(settings), checksum: u32 = 0
  merge = Merge.new(edit heap)
  started = Clock.monotonic()
  list = merge.load(edit heap, count)
  loaded = Clock.monotonic()
  merge.write_letters(edit heap, list, page => { checksum = crc.crc32(checksum, page) })
  written = Clock.monotonic()
  heap.collect_young()
  heap.release(list)

  Console.print("== {title}")
  Console.print(
    "Loading took {(loaded - started).ms()} ms, and letters {(written - loaded).ms()} ms."
  )
  Console.print("The letters' checksum is {checksum.hex(8)}.\n\n{heap.report()}")
}

fn address_count() -> Size? {
  match Env.args() {
    [] => 1_000_000
    [count] => Size.of(try count.to_int())
    else => none
  }
}

fn main() -> u8 {
  count = address_count() else {
    Log.line("usage: demo [NUMBER_OF_ADDRESSES]")
    return 2
  }

  run("Without learning", Settings { learns: false }, count)
  run("With learning", Settings {}, count)
  0
}
