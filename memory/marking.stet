// Finds the live objects in old memory.
//
// Objects that were made together tend to lie together and link to each other. So marking grows a
// run of adjacent live objects for as long as it can, and only then records it. A run is moved as a
// whole, so the links inside it stay right, and compaction only has to mend the others.
import ./layout { distance_of, link_at, read_ahead, shape_of }
import ./roots { Roots }
import ./word_set { WordSet }

// `far_links` has the links of live objects that may have dead ones between them and their targets.
pub type Marks { pub readonly live: WordSet, pub readonly far_links: WordSet }

data Link { at: Size, target: Size }

pub fn Marks.of(memory: [u8], roots: Roots) -> Marks {
  var marks = Marks { live: WordSet.new(memory.size), far_links: WordSet.new(memory.size) }
  var pending = List<Link>()
  roots.each(root => {
    if not marks.live.has(root) { marks.trace(memory, root, edit pending) }
  })

  marks
}

fn Marks.trace(edit self, memory: [u8], root: Size, edit pending: List<Link>) {
  var start = root
  var end = scan(memory, root, root + shape_of(memory.load_le64(root)).size(), edit pending)
  while pending.pop() is some(Link { at, target }) {
    if not (start <= target < end) and not @live.has(target) {
      shape = shape_of(memory.load_le64(target))
      target_end = target + shape.size()
      if target == end {
        end = target_end
        read_ahead(memory, target)
      } else if target_end == start {
        start = target
      } else if shape.links == 0 {
        @live.add_range(target, target_end)
      } else {
        @live.add_range(start, end)
        (start, end) = (target, target_end)
      }

      end = scan(memory, target, end, edit pending)
    }

    if not (start <= at < end and start <= target < end) { @far_links.add(at) }
  }

  @live.add_range(start, end)
}

// Queues an object's links, and returns the run's new end. A target that has no links itself and
// comes just after the run joins it at once.
inline fn scan(memory: [u8], object: Size, run_end: Size, edit pending: List<Link>) -> Size {
  var end = run_end
  for index in 0..shape_of(memory.load_le64(object)).links {
    at = link_at(object, index)
    target = at + distance_of(memory.load_le64(at))
    if target == end {
      shape = shape_of(memory.load_le64(target))
      if shape.links == 0 {
        end = target + shape.size()
        continue
      }
    }

    if target != at { pending.push(Link { at, target }) }
  }

  end
}
