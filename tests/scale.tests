// A large program mustn't pay, in memory or in time, for the parts of it that are idle.
import pretenure { Caller, Handle, Heap, Positive, Settings, Shape, Site }
import sim
import tasks

import ./model { Run, Step, Tuning, random_steps }
import ../test/shop { Shop, card }

test "separating a caller takes little memory, however many callers came before it" {
  var shop = Shop.new(Settings { sample_interval: 1, min_samples: 1 })

  // A heap's first survivor makes old memory grow, which isn't what's being measured.
  setup = shop.heap.add_site("setup")
  shop.keep(shop.heap.allocate(setup, shop.a, Shape {}))
  shop.heap.collect_young()

  shop.add_callers(100_000)
  last = shop.heap.add_caller("last")
  shop.make(shop.b, 10, card, lives: false)
  shop.make(last, 1, card, lives: true)
  expect sim.bytes_allocated(() => shop.heap.collect_young()) < 4096
  expect shop.finish().sites[0].is_mixed
}

// The memory that a program asks for, on a heap that already has some other sites and callers.
fn memory_for(steps: [Step], settings: Settings, sites: Size = 0, callers: Size = 0) -> Int {
  var heap = Heap.new(settings)
  for _ in 0..sites { _ = heap.add_site("elsewhere") }
  for _ in 0..callers { _ = heap.add_caller("elsewhere") }
  var run = Run.on(heap)
  bytes = sim.bytes_allocated(() => {
    for step in steps { run.step(step) }
  })

  _ = run.finish()
  bytes
}

test "a program needs no more memory for the sites and callers that it doesn't use" (
  seed: Int,
  tuning: Tuning,
  sites: u8,
  callers: u16,
) {
  // That step also asks for a report, which rightly has a row for every site.
  steps = random_steps(seed, 500).filter(step => step is not :collect_all)
  alone = memory_for(steps, tuning.settings())
  expect memory_for(steps, tuning.settings(), sites, callers) <= alone + 2048
}

// The memory that a site's first object asks for, with the collection that counts it.
fn memory_for_band(small_bytes: Positive) -> Int {
  var shop = Shop.new(Settings { small_bytes })
  bytes = sim.bytes_allocated(() => { shop.round(1, Shape { bytes: 500_000 }, lives: false) })

  shop.finish()
  bytes
}

test "a band needs no more memory for the unused bands below it" {
  expect memory_for_band(1) == memory_for_band(100_000)
}

// A test's CPU time is a count of calls and loop passes, so it's the same on any machine.
fn expect_within(limit: Duration, program: concurrent fn()) {
  expect tasks.isolated(limits: tasks.Limits { cpu: :total(limit) }, program) succeeds
}

// The memory that a program's full collections ask for. Old memory has already grown by then.
fn memory_for_full_collections(steps: [Step], young_bytes: Positive) -> Int {
  var run = Run.new(Settings { young_bytes }), bytes = 0
  for some_steps in steps.chunks(20) {
    for step in some_steps { run.step(step) }
    run.step(:collect_young)
    bytes += sim.bytes_allocated(() => run.step(:collect_all))
  }

  _ = run.finish()
  bytes
}

test "young memory that a program doesn't use costs its collections no memory or time" (
  seed: Int,
  spare: u16,
) {
  steps = random_steps(seed, 400)
  expect_within(10ms, () => {
    // A test's first measurement has a few bytes more, whatever the settings.
    _ = memory_for_full_collections(steps, 4096)
    roomy = memory_for_full_collections(steps, (16 << 20) + spare)
    expect roomy == memory_for_full_collections(steps, 4096 + spare)
  })
}

test "callers that have gone idle don't slow a site's collections" {
  expect_within(200ms, () => {
    var shop = Shop.new(Settings { young_bytes: 1024, sample_interval: 1 })
    for _ in 0..20_000 {
      shop.make(shop.heap.add_caller("early"), 1, card, lives: false)
    }

    shop.make(shop.b, 50_000, card, lives: false)
    shop.finish()
  })
}

test "a group's idle members don't slow collections, though they once changed job all at once" {
  expect_within(200ms, () => {
    var shop = Shop.new(Settings { sample_interval: 1, min_samples: 2 })
    callers = shop.add_callers(10_000)
    for caller in callers { shop.make(caller, 2, card, lives: true) }
    shop.heap.collect_young()
    for caller in callers { shop.make(caller, 1, card, lives: false) }
    shop.heap.collect_young()
    expect callers.all(caller => shop.placement(caller) == :young)

    // Each group in turn has a batch that crosses.
    for round in 0..10_000 {
      shop.make(shop.b, 2, card, lives: round % 2 == 0)
      shop.heap.collect_young()
    }

    shop.finish()
  })
}

// Makes objects that each outlive a collection and then die, so that old memory keeps filling.
fn churn(edit heap: Heap, site: Site, caller: Caller, count: Size, shape: Shape) {
  var last = heap.allocate(site, caller, shape)
  for _ in 0..count {
    next = heap.allocate(site, caller, shape)
    heap.release(replace(edit last, next))
  }

  heap.release(last)
}

test "handles that were released long ago don't slow a program down" {
  expect_within(200ms, () => {
    var heap = Heap.new(Settings { young_bytes: 1024 }), held = List<Handle>()
    (site, caller) = (heap.add_site("address"), heap.add_caller("load"))
    for _ in 0..50_000 { held.push(heap.allocate(site, caller, Shape {})) }
    for address in take held { heap.release(address) }
    churn(edit heap, site, caller, 10_000, Shape { bytes: 1000 })
  })
}

type Past =
  | held_handles
  | released_handles
  | all_but_last_released
  | duplicates
  | kept_list
  | dropped_list
  | wide_table
  | idle_sites
  | idle_callers
  | idle_bands

const past_size = 20_000

// Gives a heap a great many of something, and adds the handles that stay in use to `held`.
fn live_through(edit heap: Heap, site: Site, caller: Caller, past: Past, edit held: List<Handle>) {
  var made = List<Handle>()
  for _ in 0..past_size {
    own_site = if past is :idle_sites | :idle_bands { heap.add_site("idle") } else { site }
    own_caller = if past == :idle_callers { heap.add_caller("idle") } else { caller }
    made.push(
      if past == :duplicates and not made.is_empty() {
        heap.duplicate(made[0])
      } else {
        heap.allocate(own_site, own_caller, Shape { links: 1 })
      }
    )
  }

  match past {
    :held_handles | :duplicates => held.append(made.take())
    :all_but_last_released => held.push(made.remove(past_size - 1))
    :kept_list | :dropped_list => {
      for at in 1..past_size { heap.set_link(made[at - 1], 0, made[at]) }
      if past == :kept_list { held.push(heap.duplicate(made[0])) }
    }
    :wide_table => {
      wide = heap.allocate(site, caller, Shape { links: past_size })
      for at, object in made { heap.set_link(wide, at, object) }
      held.push(wide)
    }
    :released_handles | :idle_sites | :idle_callers | :idle_bands => {}
  }

  for object in take made { heap.release(object) }
}

// Going over the past again at each young collection, or at each eighth, would exceed the limit.
test "whatever a heap has been through, it isn't paid for again and again" {
  past = each(Past.all)
  small_bytes = if past == :idle_bands { 8 } else { 512 }

  // The second size is too large for young memory.
  shape = Shape { bytes: each(100, 200) }
  expect_within(200ms, () => {
    var heap = Heap.new(Settings { young_bytes: 128, sample_interval: 2, small_bytes })
    var held = List<Handle>()
    (site, caller) = (heap.add_site("text"), heap.add_caller("letters"))
    live_through(edit heap, site, caller, past, edit held)
    churn(edit heap, site, caller, 20_000, shape)
    for object in take held { heap.release(object) }
  })
}
