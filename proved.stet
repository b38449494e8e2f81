// Laws about several calls. This file is only here for its proofs.
import ./band { Band }
import ./memory/space { writing_is_sound }
import ./pretenure { Caller, Handle, Heap, Shape, Site }

// The heap's other calls are proved to leave its countdowns alone.
pub type Call = allocate(Site, Caller, Shape, Bool) | release | collect_young | collect_all

// Returns how many objects, and how many bytes, a band places in old memory before one that's bound
// there goes to young memory. Those are limited whoever calls, and however it's judged meanwhile.
// Lasting objects count too, unless their caller's placement is young.
pub fn old_run(
  edit heap: Heap,
  edit held: List<Handle>,
  watched: Band,
  calls: [Call],
) -> (Int, Int) {
  spec settings = (old heap).learner.settings
  spec first = (old heap).learner.sampler(watched)

  claim result.0 <= 2 * settings.sample_interval - 2
  claim watched.is_small() or result.1 <= settings.gap_bytes

  var objects = 0, bytes = 0
  for call in calls {
    invariant objects + heap.learner.gap(watched, :old) == first.gap(:old)
    invariant watched.is_small()
      or bytes + heap.learner.sampler(watched).old_bytes_left == first.old_bytes_left

    match call {
      :allocate(site, caller, shape, lasting) => {
        object = heap.allocate(site, caller, shape, lasting)
        is_old = heap.is_old(object)
        held.push(object)
        if heap.space.is_large(shape) { continue }
        if Band.of(site, shape.size(), heap.learner.settings) != watched { continue }
        if lasting and heap.placement(site, caller, shape) == :young { continue }
        if is_old {
          objects += 1
          bytes += shape.size()
        } else if heap.placement(site, caller, shape) == :old {
          return (objects, bytes)
        }
      }
      :release => match held.pop() {
        some(object) => heap.release(object)
        none => {}
      }
      :collect_young => heap.collect_young()
      :collect_all => heap.collect_all()
    }
  }

  (objects, bytes)
}

// The bytes that a program reads are the ones that the heap's claims are about.
pub fn read(heap: Heap, object: Handle) -> List<u8> {
  claim if heap.is_sound() { result == heap.space.bytes_of(heap.id_of(object)) }

  copy heap.bytes(object)
}

// Whatever a program writes there, it changes those bytes and nothing else.
pub fn write(edit heap: Heap, object: Handle, contents: [u8]) {
  spec before = old heap
  spec id = before.id_of(object)

  claim if before.is_sound() {
    heap.is_sound()
      and heap.space.bytes_of(id) == contents
      and heap.space.objects == before.space.objects
      and identical(heap.roots, before.roots)
      and every other, each in heap.space.objects {
        if each.is_kept and other != id {
          heap.space.bytes_of(other) == before.space.bytes_of(other)
        }
      }
  }

  heap.bytes(object).copy_from(contents)
  proof if before.is_sound() { writing_is_sound(before.space, heap.space, id) }
}
