// A generational heap that learns which allocation sites make long-lived objects, and places those
// straight into old memory.

pub module

part rules

import ./band { Band, scale_for }
import ./learning/evidence
import ./learning/learner { Learner, following_is_safe }
import ./learning/reporting { site_reports }
import ./learning/tally
import ./memory/layout
import ./memory/objects { Object, with_link }
import ./memory/roots { Roots }
import ./memory/space { Space, Tag }
import ./memory/totals
import ./memory/words { zeros }
import ./origin { Fate, Origin }
import ./report
import ./settings

// A place in the program that allocates, and a routine that it allocates for.
pub type Site = origin.Site
pub type Caller = origin.Caller

// How many links and bytes an object has, as in `Shape { links: 2, bytes: 16 }`.
pub type Shape = layout.Shape
pub type Count = layout.Count

pub type Settings = settings.Settings
pub type Percent = settings.Percent
pub type Positive = settings.Positive

pub type Placement = evidence.Placement
pub type Report = report.Report
pub type SiteReport = report.SiteReport
pub type BandReport = report.BandReport
pub type CallerReport = report.CallerReport
pub type Tally = tally.Tally
pub type Totals = totals.Totals

// Keeps an object alive, and follows it when it moves. A handle can't be copied or dropped, so one
// that is forgotten, or used after its release, doesn't compile. Nothing ties it to one heap, so
// use it only with the heap that it came from.
pub unique type Handle { slot: Size } must finish

pub unique type Heap {
  internal readonly space: Space,
  internal readonly roots: Roots,
  internal readonly learner: Learner,
}
  // Memory always matches the plain list of objects. proved.stet covers writes through `bytes`.
  claim every pub method except [bytes] {
    if (old self).is_sound() { @is_sound() }
  }
  // Whatever is called, a verdict changes only when enough new samples cross a threshold, and then
  // it always does. No band, caller or group is judged on a sample twice.
  claim every pub method except [bytes] { @learner.follows_from(old @learner) }
  claim every pub method except [bytes] { @learner.switched_only_on_evidence(old @learner) }
  // Other callers' deaths never cost a caller its verdict of old, while all of its own samples
  // live.
  claim every pub method except [bytes] { @learner.has_kept_loaders_old(old @learner) }
  // Only `allocate` takes a sample or brings the next one closer. So a collection counts each
  // tagged object once, for its own band and caller, and counts nothing else.
  claim every pub method except [allocate, bytes] { @has_sampled(old self, none) }
  claim every pub method except [allocate, bytes] { @learner.has_countdowns_of(old @learner) }
  // An object is only too large to be sampled if it's larger than `young_bytes`.
  claim every shape: Shape {
    if @space.is_large(shape) { shape.size() > @learner.settings.young_bytes }
  }
  claim every tag in @space.tags { @learner.knows(tag.origin.band.site, tag.origin.caller) }
  claim @learner.settings.learns or (@space.tags.is_empty() and @learner.is_blank())

pub fn Heap.new(settings: Settings = Settings {}) -> Heap {
  claim result.is_sound() and result.learner.is_blank() and result.learner.settings == settings

  Heap {
    space: Space.new(settings.young_bytes),
    roots: Roots.new(),
    learner: Learner.new(settings),
  }
}

// Each call adds a new site or caller, so add them once, at the start. Names are only for reports.
pub fn Heap.add_site(edit self, name: Str) -> Site {
  claim @keeps(old self)

  // A new site shares no other's samples, and each of its bands starts young.
  claim every caller: Caller { not (old @learner).knows(result, caller) }
  claim every origin: Origin {
    if origin.band.site == result { @learner.placement(origin) == :young }
  }

  @learner.add_site(name)
}

pub fn Heap.add_caller(edit self, name: Str) -> Caller {
  claim @keeps(old self)
  claim every site: Site { not (old @learner).knows(site, result) }

  @learner.add_caller(name)
}

// Makes an object whose links are empty and whose bytes are zero. It may collect first. One that's
// marked as `lasting` goes to old memory without waiting for a verdict, if the heap learns. Where
// its caller's placement is old already, the mark changes nothing, so it may still be a sample.
pub inline fn Heap.allocate(
  edit self,
  site: Site,
  caller: Caller,
  shape: Shape,
  lasting: Bool = false,
) -> Handle {
  require @learner.knows(site, caller)
  claim never uses Learner.learn except [Heap.empty_young]
  claim @roots.object(result.slot) is some(object)
    and @has_placed(old self, site, caller, shape, lasting, object)

  claim if (old self).is_sound() {
    @has_made(old self, shape) and @has_given(old self, result, (old self).space.objects.size)
  }

  spec before = @learner
  placed = @place_by_shortcut(site, caller, shape, lasting)
    else @make_room_and_place(site, caller, shape, lasting)
  proof following_is_safe(before, @learner)
  Handle { slot: @roots.add(placed, shape) }
}

// Most objects are small, fit their window and aren't samples. This does for those what `place`
// would, and it's all that's compiled into the caller. For any other, it does nothing.
inline fn Heap.place_by_shortcut(
  edit self,
  site: Site,
  caller: Caller,
  shape: Shape,
  lasting: Bool,
) -> Size? {
  require @learner.knows(site, caller)
  claim result is not none or identical(self, old self)
  claim if result is some(object) { @has_placed(old self, site, caller, shape, lasting, object) }
  claim @learner.follows_from(old @learner)
  claim if result is some(object) and (old self).is_sound() {
    @has_made_at(old self, shape, object)
  }

  // A heap that doesn't learn treats every band alike.
  if shape.size() > @learner.settings.small_bytes and @learner.settings.learns { return none }
  placement = @learner.placement(Origin { band: Band.small(site), caller })
  if lasting and @learner.heeds_mark(placement) {
    return if @space.fits_old(shape) { @space.bump_old(shape) } else { none }
  }

  match placement {
    // A heap that doesn't learn has no samples to skip. That's asked last, so that one that does
    // learn pays nothing for it.
    :young => if @space.fits_young(shape)
        and (@learner.skip(site, :young) or not @learner.settings.learns) {
      return @space.bump_young(shape)
    }
    :old => if @space.fits_old(shape) and @learner.skip(site, :old) {
      return @space.bump_old(shape)
    }
  }

  none
}

// Any collection comes first, since it may change the placement. This is apart from `place` for the
// sake of the proof, which is too long a search with both in one function.
fn Heap.make_room_and_place(
  edit self,
  site: Site,
  caller: Caller,
  shape: Shape,
  lasting: Bool,
) -> Size {
  require @learner.knows(site, caller)
  claim @has_placed(old self, site, caller, shape, lasting, result)
  claim @learner.follows_from(old @learner)
  claim if (old self).is_sound() { @has_made_at(old self, shape, result) }

  if not @space.has_room(shape) { @collect_young() }
  @place(site, caller, shape, lasting)
}

// Puts any object where it belongs, without collecting.
inline fn Heap.place(edit self, site: Site, caller: Caller, shape: Shape, lasting: Bool) -> Size {
  require @learner.knows(site, caller)
  claim @has_placed(old self, site, caller, shape, lasting, result)
  claim @learner.has_evidence_of(old @learner)
  claim if (old self).is_sound() { @has_made_at(old self, shape, result) }

  if @space.is_large(shape) { return @space.allocate_old(shape) }
  origin = Origin { band: Band.of(site, shape.size(), @learner.settings), caller }
  match @learner.route(origin, shape.size(), lasting) {
    :young => @space.allocate_young(shape)
    :sample => @space.allocate_sample(shape, origin)
    :old => @space.allocate_old(shape)
  }
}

// Where this site now puts this caller's objects of this shape, apart from samples. Without a
// shape, it answers for the small band.
pub fn Heap.placement(self, site: Site, caller: Caller, shape: Shape? = none) -> Placement {
  require @learner.knows(site, caller)
  claim if shape is some(given) and @space.is_large(given) {
    result == :old
  } else {
    verdicts = @learner.verdicts(@band_of(site, shape))
    result == (verdicts.own_verdict(caller) else verdicts.overall.verdict else :young)
  }

  given = shape else return @learner.placement(Origin { band: Band.small(site), caller })
  if @space.is_large(given) { return :old }
  @learner.placement(Origin { band: Band.of(site, given.size(), @learner.settings), caller })
}

// Empties young memory, by copying its survivors to old memory. If that has grown enough since it
// was last collected, it's collected too. `allocate` calls this when it needs to.
pub fn Heap.collect_young(edit self) {
  claim @keeps(old self) and @space.tags.is_empty()
  claim never uses Learner.learn except [Heap.empty_young]

  @empty_young()
  proof following_is_safe(old @learner, @learner)
  if @space.is_old_due(@roots) { @space.collect_old(edit @roots) }
}

// Frees every object that no handle leads to.
pub fn Heap.collect_all(edit self) {
  claim @keeps(old self) and @space.tags.is_empty()
  claim never uses Learner.learn except [Heap.empty_young]
  claim if (old self).is_sound() { @space.has_no_garbage(@roots) }

  @empty_young()
  proof following_is_safe(old @learner, @learner)
  @space.collect_old(edit @roots)
}

// Every sample is counted here, so the claim about survivors covers each call that collects.
fn Heap.empty_young(edit self) {
  claim @learner.follows_from(old @learner) and @learner.has_countdowns_of(old @learner)
  claim @space.tags.is_empty() and @has_sampled(old self, none)
  claim @keeps(old self)
  claim if (old self).is_sound() { @has_counted_survivors(old self) }

  spec tags = @space.tags
  fates = @space.collect_young(edit @roots)
  proof same_origins_count_alike(fates, tags)
  @learner.learn(fates)
}

pub fn Heap.report(self) -> Report {
  Report {
    totals: @space.current_totals(),
    old_bytes: @space.old_bytes(),
    sites: site_reports(@learner),
  }
}

// Whether an object is in old memory now. It makes no difference to what the object holds.
pub fn Heap.is_old(self, object: Handle) -> Bool { not @space.is_young(@address(object)) }

// Gives up a handle. Its object lives on while links lead to it from one that is still held.
pub inline fn Heap.release(edit self, take handle: Handle) {
  claim identical(@space, old @space) and @has_released(old self, (old handle).slot)

  Handle { slot } = take handle
  @roots.remove(slot)
}

// Returns a second handle for the same object.
pub fn Heap.duplicate(edit self, handle: Handle) -> Handle {
  claim identical(@space, old @space)
  claim if (old self).is_sound() { @has_given(old self, result, (old self).id_of(handle)) }

  @hold(@address(handle))
}

pub fn Heap.is_same(self, a: Handle, b: Handle) -> Bool {
  claim if @is_sound() { result == (@id_of(a) == @id_of(b)) }

  @address(a) == @address(b)
}

pub inline fn Heap.shape(self, object: Handle) -> Shape {
  claim if @is_sound() {
    @has(object) and result == @space.objects[@id_of(object)].shape
  }

  @roots.shape(object.slot)
}

// Returns the object's own bytes, which can be read or changed in place.
pub inline fn Heap.bytes(self, object: Handle) -> edit [u8] {
  @space.bytes(@address(object), @shape(object))
}

// Returns a handle for what a link leads to, or none if the link is empty. Here and below, an index
// that the object doesn't have is a panic.
pub inline fn Heap.link(edit self, object: Handle, index: Int) -> Handle? {
  claim identical(@space, old @space)
  claim if (old self).is_sound() {
    (old self).has_link(object, index) and match (old self).link_of(object, index) {
      some(target) => result is some(handle) and @has_given(old self, handle, target)
      none => result is none and identical(@roots, old @roots)
    }
  }

  @hold(try @space.link(@address(object), @link_index(object, index)))
}

pub inline fn Heap.set_link(edit self, object: Handle, index: Int, target: Handle) {
  claim if (old self).is_sound() {
    @has_linked(old self, object, index, (old self).id_of(target))
  }

  @space.set_link(@address(object), @link_index(object, index), @address(target))
}

pub fn Heap.clear_link(edit self, object: Handle, index: Int) {
  claim if (old self).is_sound() { @has_linked(old self, object, index, none) }

  @space.clear_link(@address(object), @link_index(object, index))
}

// Moves a handle along a link. If the link is empty, it stays where it is and this returns false.
pub fn Heap.follow(edit self, edit handle: Handle, index: Int) -> Bool {
  claim identical(@space, old @space)
  claim if (old self).is_sound() {
    (old self).has_link(old handle, index) and match (old self).link_of(old handle, index) {
      some(target) => result and @has_moved(old self, (old handle).slot, handle, target)
      none => not result and identical(handle, old handle) and identical(@roots, old @roots)
    }
  }

  target = @link(handle, index) else return false
  @release(replace(edit handle, target))
  true
}

inline fn Heap.hold(edit self, object: Size) -> Handle {
  proof if @space.is_sound() and @space.id_at(object) >= 0 { space.object_is_sound(@space, object) }
  shape = @space.shape(object)
  Handle { slot: @roots.add(object, shape) }
}

inline fn Heap.address(self, handle: Handle) -> Size { @roots.get(handle.slot) }

inline fn Heap.link_index(self, object: Handle, index: Int) -> Count {
  require 0 <= index < @shape(object).links

  index
}
