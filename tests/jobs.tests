// A small program for the tests to steer, whose objects either all live or all die.
import pretenure { Caller, Handle, Heap, Report, Settings, Shape, Site }

pub const object_size = 32

// Objects that live are chained from `kept`.
pub unique type Job {
  pub heap: Heap,
  pub site: Site,
  pub load: Caller,
  pub letters: Caller,
  kept: Handle,
}

pub fn Job.new(settings: Settings) -> Job {
  var heap = Heap.new(settings)
  site = heap.add_site("text")
  setup = heap.add_site("setup")
  load = heap.add_caller("load")
  letters = heap.add_caller("letters")
  kept = heap.allocate(setup, load, Shape {})
  heap.collect_young()
  Job { heap, site, load, letters, kept }
}

// Makes objects at the job's site, and returns how many of them started in old memory.
pub fn Job.make(edit self, caller: Caller, count: Size, lives: Bool) -> Int {
  var placed_old = 0
  for _ in 0..count {
    object = @heap.allocate(@site, caller, Shape { links: 1, bytes: object_size - 16 })
    placed_old += Int(@heap.is_old(object))
    if lives {
      @heap.set_link(object, 0, @kept)
      @heap.release(replace(edit @kept, object))
    } else {
      @heap.release(object)
    }
  }

  placed_old
}

// Collects once more, so that the report has every object's fate.
pub fn Job.finish(take self) -> Report {
  Job { heap, kept, .. } = take self
  var finished = heap
  finished.collect_young()
  finished.release(kept)
  finished.report()
}
