// A caller's mistake has to be a panic, since carrying on would damage other objects.
import pretenure { Caller, Handle, Heap, Settings, Shape, Site }
import sim
import tasks

fn panics<R>(call: concurrent fn() -> R) -> Bool {
  sim.allow_panics(1)
  tasks.isolated(() => { _ = call() }) catch _ { return true }
  false
}

type LinkCall = link | follow | set_link | clear_link

// The object has bytes after its links, so an index that's one too large is still inside it.
fn use_link(call: LinkCall, links: Size, index: Int) {
  var heap = Heap.new(Settings { young_bytes: 256 })
  site = heap.add_site("site")
  caller = heap.add_caller("caller")
  var object = heap.allocate(site, caller, Shape { links, bytes: 16 })
  match call {
    :link => match heap.link(object, index) {
      some(target) => heap.release(target)
      none => {}
    }
    :follow => _ = heap.follow(edit object, index)
    :set_link => heap.set_link(object, index, object)
    :clear_link => heap.clear_link(object, index)
  }

  heap.release(object)
}

test "a link index is refused unless the object has it" {
  call = each(LinkCall.all)
  links = each(0, 2)
  index = each(Int.min_value(), -1, 0, 1, 2, 3, 1 << 32)
  expect panics(() => use_link(call, links, index)) == not (0 <= index < links)
}

// The heap has two sites and three callers. Its first allocation opens a window, so that the next
// can take the shortcut.
fn busy_heap(learns: Bool) -> Heap {
  var heap = Heap.new(Settings { young_bytes: 256, learns })
  sites = List.filled_by(2, n => heap.add_site("site {n}"))
  callers = List.filled_by(3, n => heap.add_caller("caller {n}"))
  heap.release(heap.allocate(sites[0], callers[0], Shape {}))
  heap
}

test "a site or a caller is refused unless the heap has it" {
  learns = each(true, false)
  (site, caller) = (Site(u32(each(0..3))), Caller(u32(each(0..5))))
  is_unknown = Int(site) >= 2 or Int(caller) >= 3

  // The second size is too large for young memory, and so is never routed.
  bytes = each(8, 1000)
  lasting = each(false, true)
  expect is_unknown == panics(() => {
    var heap = busy_heap(learns)
    heap.release(heap.allocate(site, caller, Shape { bytes }, lasting))
  })

  expect is_unknown == panics(() => { _ = busy_heap(learns).placement(site, caller) })
}

type HandleCall = fill | link | set_link | clear_link | link_to | duplicate | release

// Gives one heap the other's handle. Each heap's handles are numbered from 0, so this one has the
// number of the first of two objects here, which may have been released. Returns the bytes of
// those that are held.
fn use_other_heaps_handle(
  call: HandleCall,
  own: Shape,
  foreign: Shape,
  is_released: Bool,
) -> List<u8> {
  var heap = Heap.new(Settings { young_bytes: 256 })
  var other = Heap.new(Settings { young_bytes: 256 })
  (site, caller) = (heap.add_site("site"), heap.add_caller("caller"))
  var held = List<Handle>()
  held.push(heap.allocate(site, caller, own))
  second = heap.allocate(site, caller, Shape { links: 1, bytes: 8 })
  if is_released {
    for first in take held.take() { heap.release(first) }
  }

  (other_site, other_caller) = (other.add_site("site"), other.add_caller("caller"))
  var stray = other.allocate(other_site, other_caller, foreign)
  match call {
    :fill => heap.bytes(stray).fill(0xff)
    :link => match heap.link(stray, foreign.links - 1) {
      some(target) => heap.release(target)
      none => {}
    }
    :set_link => heap.set_link(stray, foreign.links - 1, second)
    :clear_link => heap.clear_link(stray, foreign.links - 1)
    :link_to => heap.set_link(second, 0, stray)
    :duplicate => heap.release(heap.duplicate(stray))
    :release => heap.release(replace(edit stray, other.duplicate(stray)))
  }

  other.release(stray)
  held.push(second)
  bytes = held.flat_map(object => copy heap.bytes(object))
  for object in take held { heap.release(object) }
  bytes
}

test "another heap's handle can't write past the object that it's taken for" {
  bytes = use_other_heaps_handle(:fill, Shape { bytes: 8 }, Shape { bytes: each(0, 8, 24) }, false)
  expect bytes == List.filled(8, u8(0xff)) + List.filled(8, u8(0))
}

test "another heap's handle can only reach the links of the object that it's taken for" {
  call = each(HandleCall.link, :set_link, :clear_link)
  own = Shape { links: 1, bytes: 8 }
  foreign = Shape { links: each(1, 2, 4) }
  expect panics(() => use_other_heaps_handle(call, own, foreign, false)) == (foreign.links > 1)
}

test "another heap's handle is refused if it's taken for one that has been released" {
  call = each(HandleCall.all)
  shape = Shape { links: 1, bytes: 8 }
  expect panics(() => use_other_heaps_handle(call, shape, shape, is_released: true))
}

test "a site can't be set to switch back above the share that makes it switch" {
  young_percent = each(49, 50, 51)
  expect panics(() => Settings { old_percent: 50, young_percent }) == (young_percent > 50)
}
