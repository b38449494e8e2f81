// A program with one site and two callers, whose objects are of any size and have no links.
import pretenure { Caller, Handle, Heap, Placement, Report, Settings, Shape, Site }

pub unique type Shop {
  pub heap: Heap,
  pub site: Site,
  pub a: Caller,
  pub b: Caller,
  held: List<Handle>,
}

pub fn Shop.new(settings: Settings) -> Shop {
  var heap = Heap.new(settings)
  site = heap.add_site("helper")
  (a, b) = (heap.add_caller("A"), heap.add_caller("B"))
  Shop { heap, site, a, b, held: [] }
}

// Returns whether each of the objects started in old memory.
pub fn Shop.make(
  edit self,
  caller: Caller,
  count: Size,
  bytes: Size,
  lives: Bool,
  lasting: Bool = false,
) -> ignorable List<Bool> {
  var were_old = List<Bool>()
  for _ in 0..count {
    object = @heap.allocate(@site, caller, Shape { bytes }, lasting)
    were_old.push(@heap.is_old(object))
    if lives { @held.push(object) } else { @heap.release(object) }
  }

  were_old
}

pub fn Shop.placement(self, caller: Caller, bytes: Size) -> Placement {
  @heap.placement(@site, caller, Shape { bytes })
}

pub fn Shop.finish(take self) -> ignorable Report {
  Shop { heap, held, .. } = take self
  var finished = heap
  for object in take held { finished.release(object) }
  finished.report()
}
