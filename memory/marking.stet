// Finds the live objects in old memory.
//
// Objects that were made together tend to lie together and link to each other. So marking grows a
// run of adjacent live objects for as long as it can, and only then records it. A run is moved as a
// whole, so the links inside it stay right, and compaction only has to mend the others.
part proofs/runs

import ./layout { distance_of, link_at, max_address, number_in, read_ahead, shape_in, shape_of }
import ./objects {
  Object, distance_to, id_at, is_graph, is_in_object, is_laid_out, is_link, is_reachable,
}
import ./roots { Roots }
import ./word_set { WordSet }
import ./words { load, word }

// `far_links` has the links of live objects that may have dead ones between them and their targets.
pub type Marks { pub readonly live: WordSet, pub readonly far_links: WordSet }

data Link { at: Size, target: Size }

// What's being marked, for the proofs.
pub spec data Graph { objects: List<Object>, memory: List<u8>, roots: Roots }

pub spec fn Graph.is_sound(self) -> Bool {
  is_graph(@objects) and is_laid_out(@objects, @memory) and every slot: Size {
    if @roots.object(slot) is some(root) { id_at(@objects, root) >= 0 }
  }
}

// Whether the live words are just those of the objects that can be reached, and each of their links
// is either a far one or has only live words between it and its target.
pub spec fn Marks.is_right(self, graph: Graph) -> Bool {
  (every slot: Size {
    if graph.roots.object(slot) is some(root) { @live.contains(root) }
  })
    and (every address: Int {
      if @live.contains(address) { is_in_object(graph.objects, address) }
    })
    and (every at: Int {
      if @far_links.contains(at) { @live.contains(at) and is_link(graph.objects, at) }
    })
    and (every object in graph.objects {
      every address in object.address..object.end() {
        if object.is_kept and address % 8 == 0 {
          @live.contains(address) == @live.contains(object.address)
        }
      }
    })
    and every id, object in graph.objects {
      if object.is_kept and @live.contains(object.address) {
        is_reachable(graph.objects, graph.roots, id) and every index, link in object.links {
          at = object.link_at(index)
          link is none or @is_followed(at, at + distance_to(graph.objects, link, at))
        }
      }
    }
}

pub spec fn Marks.is_followed(self, at: Int, target: Int) -> Bool {
  @live.contains(target)
    and (@far_links.contains(at) or @live.contains_all(min(at, target), max(at, target)))
}

// Every object lies between `start` and `end`.
pub fn Marks.of(
  memory: [u8],
  start: Size,
  end: Size,
  roots: Roots,
  objects: ProofOnly<List<Object>>,
) -> Marks {
  spec graph = Graph { objects, memory, roots }

  claim if graph.is_sound() { result.is_right(graph) }

  var marks = Marks { live: WordSet.new(start, end), far_links: WordSet.new(start, end) }
  var pending = List<Link>()
  for slot in 0..roots.slot_count() {
    invariant if graph.is_sound() {
      marks.is_whole(graph) and pending.is_empty() and every done in 0..slot {
        if roots.object(done) is some(root) { marks.live.contains(root) }
      }
    }

    if not roots.has(slot) { continue }
    root = roots.get(slot)
    if not marks.live.has(root) { marks.trace(memory, root, edit pending, proof_only(graph)) }
  }

  proof if graph.is_sound() { finishing_is_right(marks, graph) }
  marks
}

fn Marks.trace(
  edit self,
  memory: [u8],
  root: Size,
  edit pending: List<Link>,
  graph: ProofOnly<Graph>,
) {
  spec before = (old self).marking(graph, 0, 0, [])
  spec is_valid = before.is_valid()
    and graph.memory == memory
    and graph.is_needed(root)
    and not before.has(root)
    and (old pending).is_empty()

  claim pending.is_empty()
  claim if is_valid { @is_whole(graph) and @live.contains(root) }
  claim if is_valid {
    every address: Int {
      if before.has(address) { @live.contains(address) }
    }
  }

  var start = root, end = root + shape_of(load(memory, root)).size()
  spec rooted = @marking(graph, start, end, []).about_to_scan(root)
  proof if is_valid { adding_is_valid(before, rooted, root) }
  end = scan(memory, root, end, edit pending, proof_only(rooted))
  loop {
    invariant if is_valid { @marking(graph, start, end, pending).follows(rooted) }

    spec listed = @marking(graph, start, end, pending)
    Link { at, target } = pending.pop() else break
    spec taken = Marking { ..listed, pending, in_hand: at }
    proof if is_valid { taking_is_valid(listed, taken, at, target) }
    if not (start <= target < end) and not @live.has(target) {
      shape = shape_of(load(memory, target))
      target_end = target + shape.size()
      if target == end {
        end = target_end
        read_ahead(memory, target)
      } else if target_end == start {
        start = target
      } else if shape.links == 0 {
        @live.add_range(target, target_end)
      } else {
        @live.add_range(start, end)
        (start, end) = (target, target_end)
      }

      spec added =
        Marking { ..@marking(graph, start, end, pending), in_hand: at }.about_to_scan(target)
      proof if is_valid { adding_is_valid(taken, added, target) }
      end = scan(memory, target, end, edit pending, proof_only(added))
    }

    spec scanned = Marking { ..@marking(graph, start, end, pending), in_hand: at }
    prove if is_valid { scanned.follows(taken) and scanned.has(target) }
    if not (start <= at < end and start <= target < end) { @far_links.add(at) }
    proof if is_valid {
      finishing_a_link_is_valid(scanned, @marking(graph, start, end, pending), at, target)
    }
  }

  spec finished = @marking(graph, start, end, [])
  @live.add_range(start, end)
  proof if is_valid {
    finishing_a_run_is_valid(finished, @marking(graph, 0, 0, []))
  }
}

// Queues an object's links, and returns the run's new end. A target that has no links itself and
// comes just after the run joins it at once.
inline fn scan(
  memory: [u8],
  object: Size,
  run_end: Size,
  edit pending: List<Link>,
  before: ProofOnly<Marking>,
) -> Size {
  spec is_valid = before.is_ready_to_scan(object)
    and before.graph.memory == memory
    and before.end == run_end
    and before.pending == old pending

  claim if is_valid {
    Marking { ..before, end: result, pending, unscanned: 0, unscanned_end: 0 }.follows(before)
  }

  var end = run_end
  spec links = shape_in(word(memory, object)).links
  for index in 0..shape_of(load(memory, object)).links {
    invariant if is_valid {
      end >= run_end and before.scanned_to(index, end, pending).is_valid()
    }

    spec unread = before.scanned_to(index, end, pending)
    at = link_at(object, index)
    target = at + distance_of(load(memory, at))
    proof if is_valid { next_link_is_valid(unread, object, index) }
    if target == end {
      shape = shape_of(load(memory, target))
      if shape.links == 0 {
        end = target + shape.size()
        spec joined = before.scanned_to(index, end, pending)
        proof if is_valid {
          adding_is_valid(unread, joined, target)
          scanning_is_valid(joined, before.scanned_to(index + 1, end, pending))
        }

        continue
      }
    }

    if target != at { pending.push(Link { at, target }) }
    proof if is_valid {
      scanning_is_valid(unread, before.scanned_to(index + 1, end, pending))
    }
  }

  proof if is_valid {
    finishing_a_scan_is_valid(before.scanned_to(links, end, pending))
  }

  end
}
