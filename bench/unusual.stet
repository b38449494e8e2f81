// Loads that are unlike the mail house's, to show what tuning for that does to other programs.
import pretenure { Handle, Heap, Settings, Shape }
import random

import ./day { Plan }

// Many handles and callers, and links that lead anywhere.
fn tangle(edit heap: Heap) {
  site = heap.add_site("node")
  callers = List.filled_by(200, n => heap.add_caller("caller {n}"))
  var rng = random.new(1), held = List<Handle>()
  for _ in 0..300_000 {
    held.push(heap.allocate(site, callers[0], Shape { links: 2 }))
  }

  for n in 0..5_000_000 {
    node = heap.allocate(site, callers[n % callers.size], Shape { links: 2, bytes: rng.below(24) })
    heap.set_link(node, 0, held[rng.below(held.size)])
    heap.set_link(held[rng.below(held.size)], rng.below(2), node)
    heap.release(replace(edit held[rng.below(300_000)], node))
  }

  for node in take held { heap.release(node) }
}

// Follows links that lead anywhere, where reading ahead is no help.
fn wander(edit heap: Heap) {
  site = heap.add_site("room")
  caller = heap.add_caller("build")
  var rng = random.new(1), rooms = List<Handle>()
  for _ in 0..1_000_000 {
    rooms.push(heap.allocate(site, caller, Shape { links: 2, bytes: 100 }))
  }

  for room in rooms {
    for door in 0..2 { heap.set_link(room, door, rooms[rng.below(rooms.size)]) }
  }

  for step in 0..10_000_000 { _ = heap.follow(edit rooms[step % 4], rng.below(2)) }
  for room in take rooms { heap.release(room) }
}

// Lists whose cells link to the ones before them, and have garbage in between.
fn stacks(edit heap: Heap) {
  site = heap.add_site("cell")
  caller = heap.add_caller("push")
  for _ in 0..10 {
    var top = heap.allocate(site, caller, Shape {})
    for n in 0..2_000_000 {
      cell = heap.allocate(site, caller, Shape { links: 1, bytes: 8 })
      heap.set_link(cell, 0, top)
      heap.release(if n % 20 == 0 { cell } else { replace(edit top, cell) })
    }

    heap.release(top)
  }
}

fn short_lived(edit heap: Heap, count: Size, shape: Shape) {
  site = heap.add_site("scratch")
  caller = heap.add_caller("work")
  for _ in 0..count { heap.release(heap.allocate(site, caller, shape)) }
}

fn time(title: Str, settings: Settings, load: fn(edit Heap)) {
  started = Clock.monotonic()
  var heap = Heap.new(settings)
  load(edit heap)
  Log.line("{title}: {(Clock.monotonic() - started).ms()} ms")
  Console.print("{title}: {heap.report().totals}")
}

fn short_day(edit heap: Heap) {
  _ = day.run(edit heap, Plan { mailings: 4, addresses: 250_000 })
}

fn main() {
  time("tangle", Settings {}, tangle)
  time("wander", Settings {}, wander)
  time("stacks", Settings {}, stacks)
  time("small garbage", Settings {}, (edit heap) => short_lived(edit heap, 50_000_000, Shape {
    bytes: 8,
  }))

  time("large garbage", Settings {}, (edit heap) => short_lived(edit heap, 2000, Shape {
    bytes: 3_000_000,
  }))

  time("no learning", Settings { learns: false }, short_day)
  time("1 KiB of young memory", Settings { young_bytes: 1024 }, short_day)
}
