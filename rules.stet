// The terms that the heap's claims are written in.
part of pretenure

// Whether just this sample has been taken since, or none. A sample that has been taken is either
// tagged or counted, for its site and for its caller there.
spec fn Heap.has_sampled(self, before: Heap, sample: Origin?) -> Bool {
  (every origin: Origin {
    @samples_taken(origin) == before.samples_taken(origin) + Int(sample == origin)
  })
    and every site: Site {
      @site_samples_taken(site) == before.site_samples_taken(site) + Int(sample?.site == site)
    }
}

spec fn Heap.samples_taken(self, origin: Origin) -> Int {
  @learner.samples(origin) + @space.tags.count(tag => tag.origin == origin)
}

spec fn Heap.site_samples_taken(self, site: Site) -> Int {
  @learner.site_samples(site) + @space.tags.count(tag => tag.origin.site == site)
}

// Whether a new object went where it should have. It's a sample when its countdown has run out, and
// a sample is young and tagged. Any other goes where its site puts its caller's.
spec fn Heap.has_placed(self, before: Heap, origin: Origin, shape: Shape, object: Size) -> Bool {
  placement = @learner.placement(origin)
  is_routed = @learner.settings.learns and not @space.is_large(shape)
  is_sample = is_routed and before.learner.gap(origin.site, placement) == 0
  @space.is_young(object) == (not @space.is_large(shape) and (is_sample or placement == :young))
    and (not is_sample or @space.tags.has(Tag { object, origin }))
    and @has_sampled(before, if is_sample { origin } else { none })
    and if is_routed {
      @learner.has_counted_down(before.learner, origin.site, placement)
    } else {
      @learner.has_countdowns_of(before.learner)
    }
}
