// What a program has put in memory, as the proofs see it. None of this is stored at run time.
//
// Objects are numbered in the order that they were made, and a link is the number of its target.
// A collection may change where an object is, and whether it's kept, and nothing else.
import ./layout { Shape, max_address, number_in, shape_in }
import ./roots { Roots }
import ./words { span, word }

pub spec data Object { is_kept: Bool, address: Int, shape: Shape, links: List<Int?> }

pub spec fn Object.new(address: Int, shape: Shape) -> Object {
  Object { is_kept: true, address, shape, links: range_list(0, shape.links).map(_ => none) }
}

pub spec fn Object.end(self) -> Int { @address + @shape.size() }

pub spec fn Object.link_at(self, index: Int) -> Int { @address + 8 + 8 * index }

pub spec fn Object.bytes_in(self, memory: [u8]) -> [u8] {
  span(memory, @link_at(@shape.links), @shape.bytes)
}

// Whether no two objects overlap, and every link leads to one that has been kept.
pub spec fn is_graph(objects: [Object]) -> Bool {
  (every object in objects {
    if object.is_kept {
      0 <= object.address
        and object.end() <= max_address
        and object.address % 8 == 0
        and object.links.size == object.shape.links
        and every link in object.links {
          if link is some(target) { 0 <= target < objects.size and objects[target].is_kept }
        }
    }
  })
    and every id, a in objects {
      every other, b in objects {
        if id != other and a.is_kept and b.is_kept { a.end() <= b.address or b.end() <= a.address }
      }
    }
}

// What a link that's at `at` has to hold.
pub spec fn distance_to(objects: [Object], link: Int?, at: Int) -> Int {
  if link is some(target) and 0 <= target < objects.size { objects[target].address - at } else { 0 }
}

// Whether memory has each object's shape in its header, and the right distance in each link.
pub spec fn is_laid_out(objects: [Object], memory: [u8]) -> Bool {
  every object in objects {
    if object.is_kept {
      shape_in(word(memory, object.address)) == object.shape and every index, link in object.links {
        at = object.link_at(index)
        number_in(word(memory, at)) == distance_to(objects, link, at)
      }
    }
  }
}

// The number of the object that starts at an address, or -1 if none does.
pub spec fn id_at(objects: [Object], address: Int) -> Int {
  opaque

  claim -1 <= result < objects.size
  claim if result >= 0 {
    objects[result].is_kept and objects[result].address == address
  }

  claim if result < 0 {
    every object in objects { not object.is_kept or object.address != address }
  }

  objects.find_where(object => object.is_kept and object.address == address) else -1
}

pub spec fn with_link(objects: [Object], id: Int, index: Int, link: Int?) -> [Object] {
  if 0 <= id < objects.size and 0 <= index < objects[id].links.size {
    objects.with_item_at(id, Object {
      ..objects[id],
      links: objects[id].links.with_item_at(index, link),
    })
  } else {
    objects
  }
}

pub spec fn is_link(objects: [Object], at: Int) -> Bool {
  any object in objects {
    object.is_kept and any index, _ in object.links { object.link_at(index) == at }
  }
}

pub spec fn is_in_object(objects: [Object], address: Int) -> Bool {
  any object in objects { object.is_kept and object.address <= address < object.end() }
}

// An object can be reached if it's in every set that has the roots, and whatever its members link
// to.
pub spec fn is_reachable(objects: [Object], roots: Roots, id: Int) -> Bool {
  opaque

  every set: SpecSet<Int> {
    if is_closed(objects, roots, set) { set.has(id) }
  }
}

pub spec fn is_closed(objects: [Object], roots: Roots, set: SpecSet<Int>) -> Bool {
  (every slot: Size {
    if roots.object(slot) is some(root) { set.has(id_at(objects, root)) }
  })
    and every id, object in objects {
      every link in object.links {
        if set.has(id) and link is some(target) { set.has(target) }
      }
    }
}
