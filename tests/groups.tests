// Callers with the same verdict, or with none, pool their evidence, so that they notice a change of
// job together.
import pretenure { Caller, Handle, Heap, Settings, Shape, Site, Tally }
import random

import ./model { Few }
import ./plain_band { PlainBand }
import ../test/shop { Shop, card }

type Name = a | b | c | d | e

// One site and five callers, where every object is a sample and four samples are enough.
unique type Office { heap: Heap, site: Site, callers: List<Caller>, held: List<Handle> }

fn Office.new(min_samples: Size = 4) -> Office {
  var heap = Heap.new(Settings { sample_interval: 1, min_samples })
  site = heap.add_site("site")
  callers = Name.all.map(name => heap.add_caller(name.name))
  Office { heap, site, callers, held: [] }
}

// The site and all but E have the verdict old.
fn Office.loaded() -> Office {
  var office = Office.new()
  office.round(living: "aaaa bbbb cccc dddd")
  expect office.old_ones() == "site a b c d e"
  office
}

// Each letter is one object that's made by that caller.
fn Office.round(edit self, living: Str = "", dying: Str = "") {
  for name in Name.all {
    caller = @callers[Int(name)]
    for _ in 0..living.count(name.name) {
      @held.push(@heap.allocate(@site, caller, Shape { bytes: 8 }))
    }

    for _ in 0..dying.count(name.name) {
      @heap.release(@heap.allocate(@site, caller, Shape { bytes: 8 }))
    }
  }

  @heap.collect_young()
}

// Those whose placement is old. A caller with no verdict follows the site.
fn Office.old_ones(self) -> Text {
  var names = List<Text>()
  if @heap.report().sites[0].placement == :old { names.push("site") }
  for name in Name.all {
    if @heap.placement(@site, @callers[Int(name)]) == :old { names.push(name.name) }
  }

  names.join(" ")
}

fn Office.finish(take self) -> Tally {
  Office { heap, held, .. } = take self
  var finished = heap
  for object in take held { finished.release(object) }
  finished.report().sites[0].tally
}

test "a group's samples wait until there are enough, and then move those who had one die" {
  var office = Office.loaded()
  office.round(dying: "a b c")
  expect office.old_ones() == "site a b c d e"
  office.round(dying: "a")
  expect office.old_ones() == "d"
  tally = office.finish()
  expect tally.samples == 20 and tally.survivors == 16
}

test "a batch that doesn't cross is spent, and one that does spares those whose samples lived" {
  var office = Office.loaded()
  office.round(living: "ccc", dying: "a b")
  expect office.old_ones() == "site a b c d e"
  office.round(living: "cc", dying: "a b")
  expect office.old_ones() == "c d"
  _ = office.finish()
}

test "a caller that has enough samples of its own goes by those alone" {
  var office = Office.loaded()
  office.round(living: "aaa", dying: "a bb cc")
  expect office.old_ones() == "a d"
  _ = office.finish()
}

test "a sample joins only the group that its caller was in as the collection began" {
  var office = Office.loaded()
  office.round(dying: "a eee")
  expect office.old_ones() == "a b c d"
  office.round(living: "e".repeat(96), dying: "bb c")
  expect office.old_ones() == "site d e"
  _ = office.finish()
}

test "the young group's batch moves those who had a sample survive" {
  var office = Office.new()
  office.round(dying: "aaaa bbbb cccc dddd")
  office.round(living: "aaa bbb ccc", dying: "d")
  expect office.old_ones() == "site a b c e"
  _ = office.finish()
}

test "a caller's own samples go on waiting when its group moves it" {
  var office = Office.loaded()
  office.round(dying: "aa bb")
  expect office.old_ones() == "c d"
  office.round(living: "aaaa")
  expect office.old_ones() == "site c d e"
  _ = office.finish()
}

test "a caller's own waiting samples can move it back after its group has moved it" {
  var office = Office.new(min_samples: 20)
  office.round(living: "ab".repeat(20))
  office.round(living: "a".repeat(18) + "bb")
  office.round(dying: "a" + "b".repeat(19))
  expect office.old_ones() == ""
  office.round(dying: "a")
  expect office.old_ones() == "a"
  _ = office.finish()
}

test "a caller that one group moves isn't moved back by the other in the same collection" {
  var office = Office.new()
  office.round(living: "cccc", dying: "aaaa bbbb dddd")
  office.round(living: "aaa", dying: "b")

  // A goes old by its own samples, and leaves the last of them waiting in the young group's batch.
  office.round(living: "a")
  expect office.old_ones() == "a c"
  office.round(living: "ddd", dying: "a ccc")
  expect office.old_ones() == "d"
  _ = office.finish()
}

test "callers with no verdict pool their samples, and those who had one die leave an old site" {
  var office = Office.new()
  office.round(living: "aaaa")
  office.round(living: "a".repeat(40) + "d", dying: "b c")
  expect office.old_ones() == "site a b c d e"
  office.round(living: "a".repeat(40), dying: "b")
  expect office.old_ones() == "site a d e"
  tally = office.finish()
  expect tally.samples == 88 and tally.survivors == 85
}

test "those who had one survive leave a young site" {
  var office = Office.new()
  office.round(dying: "aaaa")
  office.round(living: "bb cc", dying: "a".repeat(40))
  expect office.old_ones() == "b c"
  _ = office.finish()
}

test "they get no verdict if the site has that placement as the collection ends" {
  var office = Office.new()
  office.round(living: "a b c d")
  expect office.old_ones() == "site a b c d e"
  office.round(dying: "eeee")
  expect office.old_ones() == ""
  _ = office.finish()
}

test "one that has enough samples of its own goes by those, even if they give it no verdict" {
  var office = Office.new()
  office.round(living: "aaaa")
  office.round(living: "a".repeat(40) + "bbb", dying: "b ccc")
  expect office.old_ones() == "site a b d e"
  _ = office.finish()
}

test "one that has since got a verdict isn't moved by the sample that it left waiting" {
  var office = Office.new()
  office.round(dying: "aaaa bbb")

  // B goes young by its own samples, and leaves the one that survived in the batch.
  office.round(living: "b")
  office.round(living: "ccc", dying: "a".repeat(40))
  expect office.old_ones() == "c"
  _ = office.finish()
}

type CrowdSize = Int where 1 <= it <= 100

// Callers that are picked at random make about `share` objects each. Returns how many were made
// while their caller had the wrong placement.
fn work(edit shop: Shop, callers: [Caller], share: Size, lives: Bool, seed: Int) -> Int {
  var rng = random.new(seed), misplaced = 0
  for _ in 0..share * callers.size {
    caller = callers[rng.below(callers.size)]
    shop.make(caller, 1, card, lives)
    misplaced += Int((shop.placement(caller) == :old) != lives)
  }

  misplaced
}

test "a change of job costs each caller a few samples, and not a batch of its own" (
  crowd: CrowdSize,
  first_lives: Bool,
  extra: u8,
  seed: Int,
) {
  (interval, min_samples) = (2, 50)
  batch = interval * min_samples
  young_bytes = batch * card.size()
  var shop = Shop.new(Settings { young_bytes, sample_interval: interval, min_samples, seed })
  callers = shop.add_callers(crowd)
  _ = work(edit shop, callers, 2 * batch + Int(extra) % batch, first_lives, seed)

  misplaced = work(edit shop, callers, 5 * batch, not first_lives, seed)
  expect misplaced <= 8 * batch + 5 * interval * crowd
  shop.finish()
}

test "it costs new callers no more to leave a site that a busy caller holds, either way" (
  crowd: CrowdSize,
  busy_lives: Bool,
  seed: Int,
) {
  (interval, min_samples) = (2, 50)
  batch = interval * min_samples
  young_bytes = batch * card.size()
  var shop = Shop.new(Settings { young_bytes, sample_interval: interval, min_samples, seed })
  callers = shop.add_callers(crowd)
  shop.make(shop.a, 3 * batch, card, busy_lives)

  var rng = random.new(~seed), misplaced = 0
  for _ in 0..batch * crowd {
    shop.make(shop.a, 4, card, busy_lives)
    misplaced += work(edit shop, [callers[rng.below(crowd)]], 1, not busy_lives, seed)
  }

  expect misplaced <= 8 * batch + 5 * interval * crowd
  shop.finish()
}

// Each caller's objects live or die for a while, with exceptions, so that callers keep changing
// groups while their samples wait.
test "after every collection, each caller is placed as the plain band says" (
  seed: Int,
  few: Few,
  is_lenient: Bool,
) {
  strict = Settings { sample_interval: 1, min_samples: 2 * few, young_bytes: 4096 }
  settings = if is_lenient {
    Settings { ..strict, old_percent: 50, young_percent: 50 }
  } else {
    strict
  }

  var shop = Shop.new(settings), plain = PlainBand.new(), rng = random.new(seed)
  callers = shop.add_callers(6)
  var is_loading = List.filled(callers.size, true)
  for _ in 0..300 {
    if rng.below(4) == 0 { is_loading[rng.below(callers.size)] = rng.below(2) == 0 }
    for _ in 0..rng.below(8) {
      number = rng.below(callers.size)
      lives = is_loading[number] != (rng.below(10) == 0)
      shop.make(callers[number], 1, card, lives)
      plain.count(number, lives, plain.placement(number))
    }

    shop.heap.collect_young()
    plain.judge(settings)
    for number, caller in callers { expect shop.placement(caller) == plain.placement(number) }
  }

  shop.finish()
}
