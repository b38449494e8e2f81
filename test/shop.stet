// A program with one site, for the scripts here to steer. Each object has one link, by which those
// that live are chained, and the others die at once.
import pretenure { Caller, Handle, Heap, Report, Settings, Shape, Site, Totals }

pub const million = 1_000_000

pub unique type Shop {
  pub heap: Heap,
  pub site: Site,
  pub a: Caller,
  pub b: Caller,
  kept: List<Handle> = [],
}

pub fn Shop.new(settings: Settings) -> Shop {
  var heap = Heap.new(settings)
  site = heap.add_site("helper")
  (a, b) = (heap.add_caller("A"), heap.add_caller("B"))
  Shop { heap, site, a, b }
}

// Returns whether the object started in old memory.
pub fn Shop.make(
  edit self,
  caller: Caller,
  bytes: Size,
  lives: Bool,
  lasting: Bool = false,
) -> ignorable Bool {
  object = @heap.allocate(@site, caller, Shape { links: 1, bytes }, lasting)
  is_old = @heap.is_old(object)
  if not lives {
    @heap.release(object)
    return is_old
  }

  while @kept.pop() is some(previous) {
    @heap.set_link(object, 0, previous)
    @heap.release(previous)
  }

  @kept.push(object)
  is_old
}

// The first caller makes some objects, and then there's a young collection.
pub fn Shop.round(edit self, count: Size, bytes: Size, lives: Bool) {
  for _ in 0..count { @make(@a, bytes, lives) }
  @heap.collect_young()
}

pub fn Shop.finish(take self) -> Report {
  Shop { heap, kept, .. } = take self
  var finished = heap
  finished.collect_young()
  for object in take kept { finished.release(object) }
  finished.report()
}

pub fn check(title: Str, totals: Totals, is_right: Bool) {
  Console.print("{title}: {totals}")
  if not is_right { panic("these figures are wrong") }
}
