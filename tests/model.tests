// Runs a program on a heap and on a plain list of objects that never move or die, and compares all
// that the program could read.
import pretenure { Caller, Handle, Heap, Percent, Settings, Shape, Site, Totals }
import random

pub const register_count = 6

pub type Register = Int where 0 <= it < register_count
pub type Pick = Int where 0 <= it < 3
pub type Links = Int where 0 <= it <= 3
pub type Bytes = Int where 0 <= it <= 80
pub type ManyLinks = Int where 0 <= it <= 70
pub type ManyBytes = Int where 0 <= it <= 1200

pub type Step =
  | allocate(Register, Pick, Pick, Links, Bytes)
  | allocate_wide(Register, Pick, Pick, ManyLinks, ManyBytes)
  | allocate_lasting(Register, Pick, Pick, Links, Bytes)
  | duplicate(Register, Register)
  | load(Register, Register, u8)
  | follow(Register, u8)
  | store(Register, u8, Register)
  | clear(Register, u8)
  | write(Register, u8)
  | collect_young
  | collect_all

data PlainObject { links: List<Int?>, bytes: List<u8> }

// Each register has a handle in `held`, and the position of the same object in `plain_held`.
pub unique type Run {
  pub readonly heap: Heap,
  sites: List<Site>,
  callers: List<Caller>,
  pub readonly held: List<Handle>,
  objects: List<PlainObject>,
  plain_held: List<Int>,
}

pub fn Run.new(settings: Settings) -> Run { Run.on(Heap.new(settings)) }

pub fn Run.on(take heap: Heap) -> Run {
  var held = List<Handle>()
  sites = List.filled_by(3, n => heap.add_site("site {n}"))
  callers = List.filled_by(3, n => heap.add_caller("caller {n}"))
  for _ in 0..register_count { held.push(heap.allocate(sites[0], callers[0], Shape {})) }
  Run {
    heap,
    sites,
    callers,
    held,
    objects: List.filled(register_count, PlainObject { links: [], bytes: [] }),
    plain_held: List.filled_by(register_count, register => register),
  }
}

pub fn Run.finish(take self) -> Heap {
  Run { heap, held, .. } = take self
  var finished = heap
  for handle in take held { finished.release(handle) }
  finished
}

fn Run.put(edit self, register: Register, take handle: Handle, plain: Int) {
  @heap.release(replace(edit @held[register], handle))
  @plain_held[register] = plain
}

fn Run.allocate(
  edit self,
  to: Register,
  site: Pick,
  caller: Pick,
  links: Size,
  bytes: Size,
  lasting: Bool = false,
) {
  handle = @heap.allocate(@sites[site], @callers[caller], Shape { links, bytes }, lasting)
  @objects.push(PlainObject { links: List.filled(links, none), bytes: List.filled(bytes, 0) })
  @put(to, handle, @objects.size - 1)
}

fn Run.link_index(self, register: Register, pick: u8) -> Int? {
  count = @objects[@plain_held[register]].links.size
  if count == 0 { none } else { Int(pick) % count }
}

pub fn Run.step(edit self, step: Step) {
  match step {
    :allocate(to, site, caller, links, bytes) => @allocate(to, site, caller, links, bytes)
    :allocate_wide(to, site, caller, links, bytes) => @allocate(to, site, caller, links, bytes)
    :allocate_lasting(to, site, caller, links, bytes) =>
      @allocate(to, site, caller, links, bytes, lasting: true)
    :duplicate(to, from) => @put(to, @heap.duplicate(@held[from]), @plain_held[from])
    :load(to, from, pick) => {
      index = @link_index(from, pick) else return
      plain = @objects[@plain_held[from]].links[index] else return
      handle = @heap.link(@held[from], index) else panic("a link was lost")
      @put(to, handle, plain)
    }
    :follow(register, pick) => {
      index = @link_index(register, pick) else return
      plain = @objects[@plain_held[register]].links[index]
      expect @heap.follow(edit @held[register], index) == (plain is not none)
      if plain is some(target) { @plain_held[register] = target }
    }
    :store(register, pick, target) => {
      index = @link_index(register, pick) else return
      @heap.set_link(@held[register], index, @held[target])
      @objects[@plain_held[register]].links[index] = @plain_held[target]
    }
    :clear(register, pick) => {
      index = @link_index(register, pick) else return
      @heap.clear_link(@held[register], index)
      @objects[@plain_held[register]].links[index] = none
    }
    :write(register, value) => {
      @heap.bytes(@held[register]).fill(value)
      @objects[@plain_held[register]].bytes.fill(value)
    }
    :collect_young => @heap.collect_young()
    :collect_all => {
      @heap.collect_all()
      expect @heap.report().old_bytes == @reachable_bytes()
    }
  }
}

fn Run.reachable_bytes(self) -> Int {
  var reached = Set<Int>(), pending = copy @plain_held, total = 0
  while pending.pop() is some(position) {
    if not reached.add(position) { continue }
    object = @objects[position]
    total += 8 + 8 * object.links.size + object.bytes.size.round_up(8)
    pending.append(object.links.filter_map(link => link))
  }

  total
}

// Walks both from their registers, and expects the same objects, shared in the same way.
pub fn Run.compare(edit self) {
  var seen = Map<Int, Size>(), found = List<Handle>(), pending = List<(Handle, Int)>()
  for register in 0..register_count {
    pending.push((@heap.duplicate(@held[register]), @plain_held[register]))
  }

  while pending.pop() is some((handle, plain)) {
    if seen.get(plain) is some(position) {
      expect @heap.is_same(handle, found[position])
      @heap.release(handle)
      continue
    }

    object = @objects[plain]
    expect not found.any(other => @heap.is_same(handle, other))
    expect @heap.shape(handle) == Shape { links: object.links.size, bytes: object.bytes.size }
    expect @heap.bytes(handle) == object.bytes
    for index, plain_target in object.links {
      match @heap.link(handle, index) {
        some(target) => pending.push((target, plain_target else panic("a link appeared")))
        none => expect plain_target is none
      }
    }

    seen[plain] = found.size
    found.push(handle)
  }

  pending.drop_empty()
  for handle in take found { @heap.release(handle) }
}

// Long programs that are rich in links, which generated lists of steps seldom are.
pub fn random_steps(seed: Int, count: Size) -> List<Step> {
  var rng = random.new(seed)
  List.filled_by(count, _ => {
    a = rng.below(register_count)
    b = rng.below(register_count)
    pick = u8(rng.below(256))
    match rng.below(100) {
      0..=29 => {
        bytes = rng.below(if pick < 16 { 81 } else { 12 })
        Step.allocate(a, rng.below(3), rng.below(3), rng.below(4), bytes)
      }
      30..=64 => :store(a, pick, b)
      65..=74 => :load(a, b, pick)
      75..=79 => :follow(a, pick)
      80..=82 => :duplicate(a, b)
      83..=85 => :clear(a, pick)
      86..=97 => :write(a, pick)
      98 => :collect_young
      else => if pick < 100 { :collect_all } else { :collect_young }
    }
  })
}

// The same, with about this share of the objects marked as lasting, rightly or not.
pub fn marked_steps(seed: Int, count: Size, percent: Percent) -> List<Step> {
  var rng = random.new(~seed)
  random_steps(seed, count).map(step => match step {
    :allocate(to, site, caller, links, bytes) if rng.below(100) < percent =>
      Step.allocate_lasting(to, site, caller, links, bytes)
    else => step
  })
}

// Young memory is so small that it's often full, and that some objects don't fit in it at all.
// Sites switch on very little evidence, so that objects are placed every which way. They may all
// be small, or be spread over several bands.
pub data Tuning {
  young_bytes: YoungBytes,
  small_bytes: SmallBytes = 128,
  gap_bytes: YoungBytes = 400,
  sample_interval: Few,
  min_samples: Few,
  percent: Percent,
  seed: Int,
}

pub type YoungBytes = Int where 1 <= it <= 400
pub type SmallBytes = Int where 1 <= it <= 128
pub type Few = Int where 1 <= it <= 4

pub fn Tuning.settings(self) -> Settings {
  Settings {
    young_bytes: @young_bytes,
    small_bytes: @small_bytes,
    gap_bytes: @gap_bytes,
    sample_interval: @sample_interval,
    min_samples: @min_samples,
    old_percent: @percent,
    young_percent: @percent,
    seed: @seed,
  }
}

test "a program reads the same as from objects that never move" (
  steps: List<Step>,
  tuning: Tuning,
) {
  var run = Run.new(tuning.settings())
  for step in steps {
    run.step(step)
    run.compare()
  }

  _ = run.finish()
}

fn expect_same_reads(steps: [Step], tuning: Tuning) {
  var run = Run.new(tuning.settings())
  for at, step in steps {
    run.step(step)
    if at % 50 == 49 { run.compare() }
  }

  _ = run.finish()
}

test "a long program reads the same as from objects that never move" (seed: Int, tuning: Tuning) {
  expect_same_reads(random_steps(seed, 2000), tuning)
}

test "a program that marks objects as lasting reads the same as from objects that never move" (
  seed: Int,
  tuning: Tuning,
  percent: Percent,
) {
  expect_same_reads(marked_steps(seed, 2000, percent), tuning)
}

fn totals_of(steps: [Step], settings: Settings) -> Totals {
  var run = Run.new(settings)
  for step in steps { run.step(step) }
  run.step(:collect_young)
  run.finish().report().totals
}

fn expect_honest_report(steps: [Step], tuning: Tuning) {
  learning = totals_of(steps, tuning.settings())
  plain = totals_of(steps, Settings { ..tuning.settings(), learns: false })
  expect learning.young_collections == plain.young_collections
  expect learning.saved_bytes == plain.copied_bytes - learning.copied_bytes
  expect learning.wasted_bytes
    == learning.copied_bytes + learning.pretenured_bytes - plain.copied_bytes
}

test "the report agrees with a heap that doesn't learn" (seed: Int, tuning: Tuning) {
  expect_honest_report(random_steps(seed, 2000), tuning)
}

test "the report agrees with a heap that doesn't learn, when objects are marked as lasting" (
  seed: Int,
  tuning: Tuning,
  percent: Percent,
) {
  expect_honest_report(marked_steps(seed, 2000, percent), tuning)
}

test "the long random programs place objects in old memory, both rightly and wrongly" {
  tuning = Tuning { young_bytes: 300, sample_interval: 3, min_samples: 1, percent: 50, seed: 0 }
  totals = totals_of(random_steps(0, 2000), tuning.settings())
  expect totals.saved_bytes > 1000 and totals.wasted_bytes > 1000 and totals.compacted_bytes > 1000
}
