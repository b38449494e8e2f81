// The collector at its plainest, to check the real one's report against. Its objects are numbered
// and hold no bytes, and old memory is a list of those numbers in the order that they lie in.
import pretenure { Placement, Settings, Totals }
import random { Rng }

import ./model { Register, Step, register_count }
import ./plain_band { PlainBand }

// A fresh object was placed in old memory, and a settled one has met a collection.
type Age = young | fresh | settled

data Object { size: Int, links: List<Int?>, age: Age }
data Sample { object: Int, site: Int, band: Int, caller: Int, bound: Placement }

pub type PlainHeap {
  capacity: Int,
  allowance: Int,
  settings: Settings,
  rng: Rng,
  // Each site's bands, from the small one up to the largest that it has used.
  pub readonly sites: List<List<PlainBand>>,
  objects: List<Object> = [],
  old_memory: List<Int> = [],
  samples: List<Sample> = [],
  // Each is a settled object and the index of a link that has led to a new one.
  remembered: List<(Int, Int)> = [],
  // Each register has a slot. Survivors are copied in the order that slots were first filled since
  // the last collection, and where they lie decides how many bytes are compacted.
  registers: List<Int> = [],
  slots: List<Int?> = [],
  vacant: List<Int> = [],
  recent: List<Int> = [],
  last_live_bytes: Int = 0,
  pub readonly totals: Totals = Totals {},
}

pub fn PlainHeap.new(settings: Settings) -> PlainHeap {
  sites = List.filled(3, List.filled(1, PlainBand.new()))
  rng = random.new(settings.seed)
  capacity = settings.young_bytes.round_up(8)
  var heap = PlainHeap { capacity, allowance: capacity, settings, rng, sites }
  for _ in 0..register_count {
    slot = heap.hold(heap.allocate(0, 0, 0, 0))
    heap.registers.push(slot)
  }

  heap
}

pub fn PlainHeap.step(edit self, step: Step) {
  match step {
    :allocate(to, site, caller, links, bytes) => @put(to, @allocate(site, caller, links, bytes))
    :allocate_wide(to, site, caller, links, bytes) =>
      @put(to, @allocate(site, caller, links, bytes))
    :allocate_lasting(to, site, caller, links, bytes) =>
      @put(to, @allocate(site, caller, links, bytes, lasting: true))
    :duplicate(to, from) => @put(to, @held(from))
    :load(to, from, pick) => @load(to, from, pick)
    :follow(register, pick) => @load(register, register, pick)
    :store(register, pick, target) => @store(register, pick, @held(target))
    :clear(register, pick) => @store(register, pick, none)
    :write(_, _) => {}
    :collect_young => @collect(is_full: false)
    :collect_all => @collect(is_full: true)
  }
}

pub fn PlainHeap.is_old(self, register: Register) -> Bool {
  @objects[@held(register)].age != :young
}

pub fn PlainHeap.old_bytes(self) -> Int { @old_memory.sum(object => @objects[object].size) }

// Bands are numbered from 0, which is the small one.
pub fn PlainHeap.greatest_size(self, band: Int) -> Int { @settings.small_bytes * 8.pow(band) }

fn PlainHeap.band_of(self, size: Int) -> Int {
  var band = 0
  while size > @greatest_size(band) { band += 1 }
  band
}

fn PlainHeap.held(self, register: Register) -> Int {
  @slots[@registers[register]] else panic("a register's slot is never vacant")
}

fn PlainHeap.hold(edit self, object: Int) -> Int {
  slot = @vacant.pop() else @slots.size
  @slots.grow_to(slot + 1, none)
  @slots[slot] = object
  @recent.push_unique(slot)
  slot
}

fn PlainHeap.put(edit self, register: Register, object: Int) {
  slot = @hold(object)
  freed = replace(edit @registers[register], slot)
  @slots[freed] = none
  @vacant.push(freed)
}

fn PlainHeap.load(edit self, to: Register, from: Register, pick: u8) {
  links = @objects[@held(from)].links
  if not links.is_empty() and links[Int(pick) % links.size] is some(target) { @put(to, target) }
}

fn PlainHeap.store(edit self, register: Register, pick: u8, target: Int?) {
  object = @held(register)
  if @objects[object].links.is_empty() { return }
  index = Int(pick) % @objects[object].links.size
  @objects[object].links[index] = target
  if @objects[object].age == :settled
      and target is some(other)
      and @objects[other].age != :settled {
    @remembered.push_unique((object, index))
  }
}

fn PlainHeap.allocate(
  edit self,
  site: Int,
  caller: Int,
  links: Size,
  bytes: Size,
  lasting: Bool = false,
) -> Int {
  size = 8 + 8 * links + bytes.round_up(8)
  if size > @allowance { @collect(is_full: false) }
  @allowance -= size

  object = @objects.size
  var age = Age.fresh
  if size <= @capacity {
    band = @band_of(size)
    for number in @sites[site].size..=band { @sites[site].push(PlainBand.new(number)) }
    bound = @sites[site][band].placement(caller)
    route = @sites[site][band].route(caller, size, lasting, @settings, edit @rng)
    if route == :old { @totals.pretenured_bytes += size } else { age = :young }
    if route == :sample { @samples.push(Sample { object, site, band, caller, bound }) }
  }

  @objects.push(Object { size, links: List.filled(links, none), age })
  if age == :fresh { @old_memory.push(object) }
  object
}

fn PlainHeap.collect(edit self, is_full: Bool) {
  @collect_young()
  limits = [2 * @last_live_bytes, 8 * @capacity, 16 * @slots.size]
  if is_full or limits.all(limit => @old_bytes() > limit) { @collect_old() }
}

// Copies are scanned in the order that they were made, and fresh objects latest first.
data Unscanned { copies: Deque<Int> = Deque(), fresh: List<Int> = [] }

fn PlainHeap.collect_young(edit self) {
  var unscanned = Unscanned {}
  for slot in @recent.take() { @keep(@slots[slot], edit unscanned) }
  while @remembered.pop() is some((object, index)) {
    @keep(@objects[object].links[index], edit unscanned)
  }

  while not (unscanned.copies.is_empty() and unscanned.fresh.is_empty()) {
    while unscanned.copies.pop_front() is some(object) { @scan(object, edit unscanned) }
    while unscanned.fresh.pop() is some(object) { @scan(object, edit unscanned) }
  }

  for sample in @samples.take() {
    survived = @objects[sample.object].age == :settled
    @sites[sample.site][sample.band].count(sample.caller, survived, sample.bound)
  }

  for edit site in @sites {
    for edit band in site { band.judge(@settings) }
  }

  for object in @old_memory { @objects[object].age = :settled }
  @totals.young_collections += 1
  @totals.wasted_bytes = @totals.pretenured_bytes - @totals.saved_bytes
  @allowance = @capacity
}

fn PlainHeap.scan(edit self, object: Int, edit unscanned: Unscanned) {
  for target in copy @objects[object].links { @keep(target, edit unscanned) }
}

fn PlainHeap.keep(edit self, target: Int?, edit unscanned: Unscanned) {
  object = target else return
  size = @objects[object].size
  match replace(edit @objects[object].age, :settled) {
    :young => {
      @old_memory.push(object)
      unscanned.copies.push_back(object)
      @totals.copied_bytes += size
    }
    :fresh => {
      unscanned.fresh.push(object)
      if size <= @capacity { @totals.saved_bytes += size }
    }
    :settled => {}
  }
}

fn PlainHeap.collect_old(edit self) {
  var live = Set<Int>(), pending = @slots.filter_map(slot => slot)
  while pending.pop() is some(object) {
    if live.add(object) {
      pending.append(@objects[object].links.filter_map(link => link))
    }
  }

  first_dead = @old_memory.find_where(object => not live.has(object)) else @old_memory.size
  @old_memory.retain(object => live.has(object))
  @totals.compacted_bytes += @old_memory[first_dead..].sum(object => @objects[object].size)
  @totals.full_collections += 1
  @last_live_bytes = @old_bytes()
}
