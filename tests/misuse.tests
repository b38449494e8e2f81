// A caller's mistake has to be a panic, since carrying on would damage other objects.
import pretenure { Caller, Heap, Settings, Shape, Site }
import sim
import tasks

fn panics(call: concurrent fn()) -> Bool {
  sim.allow_panics(1)
  tasks.isolated(() => call()) catch _ { return true }
  false
}

type LinkCall = link | follow | set_link | clear_link

// The object has bytes after its links, so an index that's one too large is still inside it.
fn use_link(call: LinkCall, links: Size, index: Int) {
  var heap = Heap.new(Settings { young_bytes: 256 })
  site = heap.add_site("site")
  caller = heap.add_caller("caller")
  var object = heap.allocate(site, caller, Shape { links, bytes: 16 })
  match call {
    :link => match heap.link(object, index) {
      some(target) => heap.release(target)
      none => {}
    }
    :follow => _ = heap.follow(edit object, index)
    :set_link => heap.set_link(object, index, object)
    :clear_link => heap.clear_link(object, index)
  }

  heap.release(object)
}

test "a link index is refused unless the object has it" {
  call = each(LinkCall.all)
  links = each(0, 2)
  index = each(Int.min_value(), -1, 0, 1, 2, 3, 1 << 32)
  expect panics(() => use_link(call, links, index)) == not (0 <= index < links)
}

// The heap has two sites and three callers. Its first allocation opens a window, so that the next
// can take the shortcut.
fn busy_heap(learns: Bool) -> Heap {
  var heap = Heap.new(Settings { young_bytes: 256, learns })
  sites = List.filled_by(2, n => heap.add_site("site {n}"))
  callers = List.filled_by(3, n => heap.add_caller("caller {n}"))
  heap.release(heap.allocate(sites[0], callers[0], Shape {}))
  heap
}

test "a site or a caller is refused unless the heap has it" {
  learns = each(true, false)
  (site, caller) = (Site(u32(each(0..3))), Caller(u32(each(0..5))))
  is_unknown = Int(site) >= 2 or Int(caller) >= 3

  // The second size is too large for young memory, and so is never routed.
  bytes = each(8, 1000)
  expect is_unknown == panics(() => {
    var heap = busy_heap(learns)
    heap.release(heap.allocate(site, caller, Shape { bytes }))
  })

  expect is_unknown == panics(() => { _ = busy_heap(learns).placement(site, caller) })
}
