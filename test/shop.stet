// A program with one site, for the tests in tests/ and the scripts here to steer. It isn't a .tests
// file, since a script couldn't import that.
import pretenure { Caller, Handle, Heap, Placement, Report, Settings, Shape, Site }

pub const million = 1_000_000

// For a test in which the size of an object doesn't matter. It takes 32 bytes.
pub const card = Shape { links: 1, bytes: 16 }

pub unique type Shop {
  pub heap: Heap,
  pub readonly site: Site,
  pub readonly a: Caller,
  pub readonly b: Caller,
  // Those two, and any that `add_callers` has added.
  pub readonly callers: List<Caller>,
  held: List<Handle> = [],
}

pub fn Shop.new(settings: Settings) -> Shop {
  var heap = Heap.new(settings)
  site = heap.add_site("helper")
  (a, b) = (heap.add_caller("A"), heap.add_caller("B"))
  Shop { heap, site, a, b, callers: [a, b] }
}

// Returns just the new ones.
pub fn Shop.add_callers(edit self, count: Size) -> ignorable List<Caller> {
  added = List.filled_by(count, n => @heap.add_caller("caller {n}"))
  @callers.extend(added)
  added
}

// Keeps an object alive. If it has links, it's chained to the one before by the first of them, so
// that millions need only one handle. Otherwise it stays held.
pub fn Shop.keep(edit self, take object: Handle) {
  if @heap.shape(object).links > 0 and @held.pop() is some(previous) {
    @heap.set_link(object, 0, previous)
    @heap.release(previous)
  }

  @held.push(object)
}

// Makes an object that's either kept or released at once. Returns whether it started in old memory.
pub fn Shop.make_one(
  edit self,
  caller: Caller,
  shape: Shape,
  lives: Bool,
  lasting: Bool = false,
) -> ignorable Bool {
  object = @heap.allocate(@site, caller, shape, lasting)
  is_old = @heap.is_old(object)
  if lives { @keep(object) } else { @heap.release(object) }
  is_old
}

// Makes several such objects. Returns how many started in old memory.
pub fn Shop.make(
  edit self,
  caller: Caller,
  count: Size,
  shape: Shape,
  lives: Bool,
  lasting: Bool = false,
) -> ignorable Int {
  var placed_old = 0
  for _ in 0..count { placed_old += Int(@make_one(caller, shape, lives, lasting)) }
  placed_old
}

// The same for A, followed by a young collection.
pub fn Shop.round(edit self, count: Size, shape: Shape, lives: Bool) -> ignorable Int {
  placed_old = @make(@a, count, shape, lives)
  @heap.collect_young()
  placed_old
}

// Without a shape, it answers for the small band.
pub fn Shop.placement(self, caller: Caller, shape: Shape? = none) -> Placement {
  @heap.placement(@site, caller, shape)
}

// Collects once more, so that the report has every object's fate.
pub fn Shop.finish(take self) -> ignorable Report {
  Shop { heap, held, .. } = take self
  var finished = heap
  finished.collect_young()
  for object in take held { finished.release(object) }
  finished.report()
}
