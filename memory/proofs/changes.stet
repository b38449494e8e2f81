// Why allocating an object, or changing a link, keeps a space sound.
part of space

proof fn allocating_is_sound(before: Space, after: Space, object: Int, shape: Shape) {
  require after.young_end == before.young_end, after.fresh_start == before.fresh_start
  require after.remembered == before.remembered
  require after.objects == before.objects + [Object.new(object, shape)]
  require (object == before.young_window.top
      and after.young_window.top == object + shape.size()
      and after.old_window.top == before.old_window.top)
    or (object == before.old_window.top
      and after.old_window.top == object + shape.size()
      and after.young_window.top == before.young_window.top)
  require is_copy(after.memory, before.memory, 0, 0, before.young_window.top)
  require is_copy(
    after.memory,
    before.memory,
    before.young_end,
    before.young_end,
    before.old_window.top - before.young_end,
  )
  require word(after.memory, object) == shape.header(),
    is_zero(after.memory, object + 8, object + shape.size())
  require before.has_objects()
  claim after.has_objects() and after.has_bytes_of(before)
  claim after.bytes_of(before.objects.size) == zeros(shape.bytes)

  unfold before.has_objects()
  zero_word()
  prove number_in(0) == 0 and not is_flagged(0)
  prove is_graph(after.objects)
  prove is_laid_out(after.objects, after.memory)
  prove every at in after.remembered { before.young_end <= at < before.fresh_start }
  prove every each in after.objects {
    if each.is_kept { after.is_in_place(each) }
  }

  prove every each in after.objects {
    if each.is_kept { after.has_listed(each) }
  }

  prove every listed in after.remembered { is_link(after.objects, listed) }
  unfold after.has_objects()
}

proof fn linking_is_sound(before: Space, after: Space, object: Int, index: Int, link: Int?) {
  spec at = object + 8 + 8 * index
  spec is_settled = before.young_end <= object < before.fresh_start
  spec target = at + distance_to(before.objects, link, at)
  spec was_listed = is_flagged(word(before.memory, at))
  spec is_listed = is_settled
    and (was_listed or (link is not none and not (before.young_end <= target < before.fresh_start)))

  require before.is_sound(), before.has_link(object, index)
  require if link is some(id) { 0 <= id < before.objects.size and before.objects[id].is_kept }
  require identical(after, Space {
    ..before,
    memory: after.memory,
    remembered: after.remembered,
    objects: after.objects,
  })

  require after.objects == with_link(before.objects, before.id_at(object), index, link)
  require after.remembered
    == if is_listed and not was_listed { before.remembered + [at] } else { before.remembered }
  require is_same_outside(after.memory, before.memory, at, at + 8)
  require number_in(word(after.memory, at)) == target - at,
    is_flagged(word(after.memory, at)) == is_listed

  claim after.has_linked(before, object, index, link)

  unfold before.has_objects()
  prove is_graph(after.objects)
  prove is_laid_out(after.objects, after.memory)
  prove every each in after.objects {
    if each.is_kept { after.is_in_place(each) }
  }

  prove every each in after.objects {
    if each.is_kept { after.has_listed(each) }
  }

  prove every listed in after.remembered { is_link(after.objects, listed) }
  prove after.has_objects()
  prove after.has_windows()
}

// What a sound space has in one of its links.
proof fn link_is_sound(space: Space, object: Int, index: Int) {
  spec at = object + 8 + 8 * index
  spec link = space.objects[space.id_at(object)].links[index]

  require space.is_sound(), space.has_link(object, index)

  claim object % 8 == 0
    and number_in(word(space.memory, at)) == distance_to(space.objects, link, at)
  claim if link is some(id) {
    0 <= id < space.objects.size
      and space.id_at(space.objects[id].address) == id
      and space.objects[id].address != at
  }

  claim space.young_end <= object < space.fresh_start or not is_flagged(word(space.memory, at))
}

pub proof fn object_is_sound(space: Space, object: Int) {
  require space.is_sound(), space.id_at(object) >= 0
  claim object % 8 == 0
    and shape_in(word(space.memory, object)) == space.objects[space.id_at(object)].shape
  claim space.objects[space.id_at(object)].links.size == shape_in(word(space.memory, object)).links
}

// A write to an object's bytes can't reach its links, another object or a window.
pub proof fn writing_is_sound(before: Space, after: Space, id: Int) {
  spec object = before.objects[id]
  spec start = object.link_at(object.shape.links)

  require before.is_sound(), 0 <= id < before.objects.size, object.is_kept
  require identical(after, Space { ..before, memory: after.memory })
  require is_same_outside(after.memory, before.memory, start, start + object.shape.bytes)

  claim after.is_sound()
  claim every other, each in after.objects {
    if each.is_kept and other != id { after.bytes_of(other) == before.bytes_of(other) }
  }

  prove is_laid_out(after.objects, after.memory)

  prove every each in after.objects {
    if each.is_kept { after.has_listed(each) }
  }
}
