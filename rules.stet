// The terms that the heap's claims are written in.
part of pretenure

// Whether memory matches the plain list of objects in `space.objects`, and each handle has one.
internal spec fn Heap.is_sound(self) -> Bool { @space.is_sound() and @space.has_roots(@roots) }

// The number of the object that's held in a slot. It doesn't change when the object moves.
spec fn Heap.held_in(self, slot: Int) -> Int? {
  if @roots.object(slot) is some(object) { @space.id_at(object) } else { none }
}

internal spec fn Heap.id_of(self, handle: Handle) -> Int { @held_in(handle.slot) else -1 }

spec fn Heap.has(self, handle: Handle) -> Bool { 0 <= @id_of(handle) < @space.objects.size }

spec fn Heap.holds(self, handle: Handle, id: Int) -> Bool { @has(handle) and @id_of(handle) == id }

spec fn Heap.has_link(self, object: Handle, index: Int) -> Bool {
  @has(object) and 0 <= index < @space.objects[@id_of(object)].links.size
}

spec fn Heap.link_of(self, object: Handle, index: Int) -> Int? {
  if @has_link(object, index) { @space.objects[@id_of(object)].links[index] } else { none }
}

// Whether a handle that was in that slot now has that object, and no other has changed.
spec fn Heap.has_moved(self, before: Heap, from: Int, handle: Handle, id: Int) -> Bool {
  @holds(handle, id) and before.held_in(handle.slot) is none and every slot: Size {
    slot == handle.slot or @held_in(slot) == if slot == from { none } else { before.held_in(slot) }
  }
}

// Whether nothing has changed that a program could read, if the heap was sound.
spec fn Heap.keeps(self, before: Heap) -> Bool {
  not before.is_sound()
    or (@is_sound()
      and @space.objects.size == before.space.objects.size
      and @space.has_objects_of(before.space)
      and every slot: Size { @held_in(slot) == before.held_in(slot) })
}

// Whether there's one more object, with empty links and zeroed bytes, and the others are as they
// were.
spec fn Heap.has_made(self, before: Heap, shape: Shape) -> Bool {
  id = before.space.objects.size
  @space.objects.size == id + 1
    and @space.has_objects_of(before.space)
    and @space.objects[id] == Object.new(@space.objects[id].address, shape)
    and @space.bytes_of(id) == zeros(shape.bytes)
}

spec fn Heap.has_made_at(self, before: Heap, shape: Shape, object: Size) -> Bool {
  @is_sound()
    and @has_made(before, shape)
    and @space.id_at(object) == before.space.objects.size
    and every slot: Size { @held_in(slot) == before.held_in(slot) }
}

// Whether this is a new handle for that object, and no other has changed.
spec fn Heap.has_given(self, before: Heap, handle: Handle, id: Int) -> Bool {
  @holds(handle, id) and before.held_in(handle.slot) is none and every slot: Size {
    slot == handle.slot or @held_in(slot) == before.held_in(slot)
  }
}

spec fn Heap.has_released(self, before: Heap, released: Int) -> Bool {
  every slot: Size {
    @held_in(slot) == if slot == released { none } else { before.held_in(slot) }
  }
}

// Whether just that link has changed, and the object has such a link.
spec fn Heap.has_linked(self, before: Heap, object: Handle, index: Int, link: Int?) -> Bool {
  before.has_link(object, index)
    and @space.objects == with_link(before.space.objects, before.id_of(object), index, link)
    and @space.has_bytes_of(before.space)
    and every slot: Size { @held_in(slot) == before.held_in(slot) }
}

// Whether just this sample has been taken since, or none. A sample that has been taken is either
// tagged or counted, for its band and for its caller there.
spec fn Heap.has_sampled(self, before: Heap, sample: Origin?) -> Bool {
  (every origin: Origin {
    @samples_taken(origin) == before.samples_taken(origin) + Int(sample == origin)
  })
    and every band: Band {
      @band_samples_taken(band) == before.band_samples_taken(band) + Int(sample?.band == band)
    }
}

spec fn Heap.samples_taken(self, origin: Origin) -> Int {
  @learner.samples(origin) + @space.tags.count(tag => tag.origin == origin)
}

spec fn Heap.band_samples_taken(self, band: Band) -> Int {
  @learner.band_samples(band) + @space.tags.count(tag => tag.origin.band == band)
}

// Whether the tagged objects that were kept, and no others, have been counted as survivors.
spec fn Heap.has_counted_survivors(self, before: Heap) -> Bool {
  fates = before.space.tags.map(tag => Fate {
    origin: tag.origin,
    survived: @space.objects.get(before.space.id_at(tag.object))?.is_kept else false,
  })

  every band: Band {
    @learner.verdicts(band).has_counted(before.learner.verdicts(band), band, fates)
  }
}

// The band that has a site's objects of this shape, or else its small band.
internal spec fn Heap.band_of(self, site: Site, shape: Shape?) -> Band {
  Band { site, scale: scale_for(shape?.size() else 0, @learner.settings.small_bytes) }
}

// Whether an unmarked object went where it should have. It's a sample when its band is due for one,
// and a sample is young and tagged. Any other goes where its band puts its caller's.
spec fn Heap.has_placed_unmarked(
  self,
  before: Heap,
  site: Site,
  caller: Caller,
  shape: Shape,
  object: Size,
) -> Bool {
  origin = Origin { band: @band_of(site, shape), caller }
  placement = @learner.placement(origin)
  is_routed = @learner.settings.learns and not @space.is_large(shape)
  (sampler, earlier) = (@learner.sampler(origin.band), before.learner.sampler(origin.band))
  is_sample =
    is_routed and sampler.is_due(earlier, origin.band, placement, shape.size(), @learner.settings)
  @space.is_young(object) == (not @space.is_large(shape) and (is_sample or placement == :young))
    and (not is_sample or @space.tags.has(Tag { object, origin }))
    and @has_sampled(before, if is_sample { origin } else { none })
    and if is_routed {
      @learner.has_counted_down(before.learner, origin.band, placement, shape.size())
    } else {
      @learner.has_countdowns_of(before.learner)
    }
}

// Whether it makes any difference to mark such an object as lasting.
spec fn Heap.heeds_mark(self, site: Site, caller: Caller, shape: Shape) -> Bool {
  @learner.settings.learns
    and not @space.is_large(shape)
    and @learner.placement(Origin { band: @band_of(site, shape), caller }) == :young
}

// Whether a new object went where it should have. One whose mark is heeded goes to old memory,
// without being a sample or taking another's turn. Any other is placed as if it had no mark.
spec fn Heap.has_placed(
  self,
  before: Heap,
  site: Site,
  caller: Caller,
  shape: Shape,
  lasting: Bool,
  object: Size,
) -> Bool {
  if not (lasting and @heeds_mark(site, caller, shape)) {
    return @has_placed_unmarked(before, site, caller, shape, object)
  }

  not @space.is_young(object)
    and @has_sampled(before, none)
    and @learner.has_countdowns_of(before.learner)
}

proof fn same_origins_count_alike(fates: [Fate], tags: [Tag]) {
  require fates.map(fate => fate.origin) == tags.map(tag => tag.origin)
  claim every origin: Origin {
    fates.count(fate => fate.origin == origin) == tags.count(tag => tag.origin == origin)
  }

  claim every band: Band {
    fates.count(fate => fate.origin.band == band) == tags.count(tag => tag.origin.band == band)
  }
}
