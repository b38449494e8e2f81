// What's true of a space between calls.
part of space

pub spec fn Space.is_sound(self) -> Bool {
  @has_objects() and @has_windows() and @has_tags() and @copied.is_empty() and @unscanned.is_empty()
}

// The windows are zeroed, and whatever fits one is within the allowance.
spec fn Space.has_windows(self) -> Bool {
  is_zero(@memory, @young_window.top, @young_window.limit)
    and is_zero(@memory, @old_window.top, Int.max_value())
    and @young_window.limit - @young_window.top + @old_window.limit - @old_window.top
      <= max(@young_end - @young_window.top - @old_window.top + @fresh_start, 0)
}

// Each tag is on a young object of its own.
spec fn Space.has_tags(self) -> Bool {
  (every tag in @tags { @id_at(tag.object) >= 0 and tag.object < @young_window.top })
    and every j in 0..@tags.size {
      every i in 0..j { @tags[i].object < @tags[j].object }
    }
}

spec fn Space.has_objects(self) -> Bool {
  opaque

  claim if result { @has_ids() and is_graph(@objects) }

  is_graph(@objects)
    and is_laid_out(@objects, @memory)
    and @young_window.top % 8 == 0
    and @young_end % 8 == 0
    and @fresh_start % 8 == 0
    and @old_window.top % 8 == 0
    and (every object in @objects {
      if object.is_kept { @is_in_place(object) and @has_listed(object) }
    })
    and (every at in @remembered { is_link(@objects, at) })
    and (every j in 0..@remembered.size {
      every i in 0..j { @remembered[i] != @remembered[j] }
    })
}

// An object lies within the part of memory that it starts in, and a new one's header has no flag.
spec fn Space.is_in_place(self, object: Object) -> Bool {
  if @young_end <= object.address < @fresh_start {
    object.end() <= @fresh_start
  } else {
    object.end() <= (if object.address < @young_end { @young_window.top } else { @old_window.top })
      and not is_flagged(word(@memory, object.address))
  }
}

// A settled object's links to new ones are all listed, and a new object's links never are.
spec fn Space.has_listed(self, object: Object) -> Bool {
  every index, link in object.links {
    at = object.link_at(index)
    is_listed = is_flagged(word(@memory, at))
    is_listed == @remembered.has(at)
      and if @young_end <= object.address < @fresh_start {
        is_listed
          or link is none
          or @young_end <= at + distance_to(@objects, link, at) < @fresh_start
      } else {
        not is_listed
      }
  }
}

pub spec fn Space.id_at(self, address: Int) -> Int { id_at(@objects, address) }

pub spec fn Space.has_link(self, object: Int, index: Int) -> Bool {
  @id_at(object) >= 0 and 0 <= index < @objects[@id_at(object)].links.size
}

// The bytes of the object with this number, as they are in memory now.
pub spec fn Space.bytes_of(self, id: Int) -> [u8] {
  if @objects.get(id) is some(object) { object.bytes_in(@memory) } else { [] }
}

// Whether each object that was there before, and is still kept, has the bytes that it had.
pub spec fn Space.has_bytes_of(self, before: Space) -> Bool {
  every id, object in @objects {
    if object.is_kept and id < before.objects.size { @bytes_of(id) == before.bytes_of(id) }
  }
}

// Whether each object is found where it is.
pub spec fn Space.has_ids(self) -> Bool {
  every id, object in @objects {
    if object.is_kept { @id_at(object.address) == id }
  }
}

// Whether this is `before` with one more object, whose links are empty and whose bytes are zero.
pub spec fn Space.has_allocated(self, before: Space, object: Int, shape: Shape) -> Bool {
  if not before.is_sound() { return true }
  @is_sound()
    and @objects == before.objects + [Object.new(object, shape)]
    and @has_bytes_of(before)
    and @bytes_of(before.objects.size) == zeros(shape.bytes)
}

// Whether this is `before` with just one link changed.
pub spec fn Space.has_linked(self, before: Space, object: Int, index: Int, link: Int?) -> Bool {
  @is_sound()
    and @objects == with_link(before.objects, before.id_at(object), index, link)
    and @has_bytes_of(before)
}

// Whether each root is an object of its shape, and a new object's root is listed for the next young
// collection.
pub spec fn Space.has_roots(self, roots: Roots) -> Bool {
  every slot: Size {
    if roots.object(slot) is some(object) {
      @id_at(object) >= 0
        and @objects[@id_at(object)].shape == roots.shape_in(slot)
        and (@is_settled(object) or roots.is_listed(slot))
    }
  }
}

// Whether each object has the shape and links that it had, and if it's still kept, its bytes too.
pub spec fn Space.has_objects_of(self, before: Space) -> Bool {
  @objects.size >= before.objects.size
    and @has_bytes_of(before)
    and every id, earlier in before.objects {
      object = @objects[id]
      object.shape == earlier.shape
        and object.links == earlier.links
        and (earlier.is_kept or not object.is_kept)
    }
}

// Whether this is `before` after a collection, with each slot holding the same object as it did.
pub spec fn Space.has_collected(self, roots: Roots, before: Space, roots_before: Roots) -> Bool {
  @is_sound()
    and @has_roots(roots)
    and @objects.size == before.objects.size
    and @has_objects_of(before)
    and every slot: Size {
      match roots_before.object(slot) {
        some(earlier) =>
          roots.object(slot) is some(object) and @id_at(object) == before.id_at(earlier)
        none => roots.object(slot) is none
      }
    }
}

// Whether old memory has nothing in it but objects that can be reached.
pub spec fn Space.has_no_garbage(self, roots: Roots) -> Bool {
  (every id, object in @objects {
    if object.is_kept { is_reachable(@objects, roots, id) }
  })
    and every address in @young_end..@old_window.top {
      address % 8 != 0 or is_in_object(@objects, address)
    }
}
