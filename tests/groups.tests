// Callers with the same verdict, or with none, pool their evidence, so that they notice a change of
// job together.
import pretenure { Caller, Handle, Heap, Settings, Shape, Site, Tally }
import random

import ./model { Few }
import ./plain_band { PlainBand }
import ../test/shop { Shop, card }

type Name = a | b | c | d | e

// A shop with a caller for each name, where every object is a sample.
fn five_callers(min_samples: Size = 4) -> Shop {
  var shop = Shop.new(Settings { sample_interval: 1, min_samples })
  shop.add_callers(3)
  shop
}

// The site and all but E have the verdict old.
fn loaded_shop() -> Shop {
  var shop = five_callers()
  shop.spelled_round(living: "aaaa bbbb cccc dddd")
  expect shop.old_ones() == "site a b c d e"
  shop
}

// A round in which each letter is one object that's made by that caller.
fn Shop.spelled_round(edit self, living: Str = "", dying: Str = "") {
  for name in Name.all {
    caller = @callers[Int(name)]
    @make(caller, living.count(name.name), Shape { bytes: 8 }, lives: true)
    @make(caller, dying.count(name.name), Shape { bytes: 8 }, lives: false)
  }

  @heap.collect_young()
}

// Those whose placement is old. A caller with no verdict follows the site.
fn Shop.old_ones(self) -> Text {
  var names = List<Text>()
  if @heap.report().sites[0].placement == :old { names.push("site") }
  for name in Name.all {
    if @placement(@callers[Int(name)]) == :old { names.push(name.name) }
  }

  names.join(" ")
}

test "a group's samples wait until there are enough, and then move those who had one die" {
  var shop = loaded_shop()
  shop.spelled_round(dying: "a b c")
  expect shop.old_ones() == "site a b c d e"
  shop.spelled_round(dying: "a")
  expect shop.old_ones() == "d"
  tally = shop.heap.report().sites[0].tally
  expect tally.samples == 20 and tally.survivors == 16
  shop.finish()
}

test "a group's batch is spent even if it doesn't cross, and spares those whose samples lived" {
  var shop = loaded_shop()
  shop.spelled_round(living: "ccc", dying: "a b")
  expect shop.old_ones() == "site a b c d e"
  shop.spelled_round(living: "cc", dying: "a b")
  expect shop.old_ones() == "c d"
  shop.finish()
}

test "a caller that has enough samples of its own goes by those alone" {
  var shop = loaded_shop()
  shop.spelled_round(living: "aaa", dying: "a bb cc")
  expect shop.old_ones() == "a d"
  shop.finish()
}

test "a sample joins only the group that its caller was in as the collection began" {
  var shop = loaded_shop()
  shop.spelled_round(dying: "a eee")
  expect shop.old_ones() == "a b c d"
  shop.spelled_round(living: "e".repeat(96), dying: "bb c")
  expect shop.old_ones() == "site d e"
  shop.finish()
}

test "the young group's batch moves those who had a sample survive" {
  var shop = five_callers()
  shop.spelled_round(dying: "aaaa bbbb cccc dddd")
  shop.spelled_round(living: "aaa bbb ccc", dying: "d")
  expect shop.old_ones() == "site a b c e"
  shop.finish()
}

test "a caller's own samples go on waiting when its group moves it" {
  var shop = loaded_shop()
  shop.spelled_round(dying: "aa bb")
  expect shop.old_ones() == "c d"
  shop.spelled_round(living: "aaaa")
  expect shop.old_ones() == "site c d e"
  shop.finish()
}

test "a caller's own waiting samples can move it back after its group has moved it" {
  var shop = five_callers(min_samples: 20)
  shop.spelled_round(living: "ab".repeat(20))
  shop.spelled_round(living: "a".repeat(18) + "bb")
  shop.spelled_round(dying: "a" + "b".repeat(19))
  expect shop.old_ones() == ""
  shop.spelled_round(dying: "a")
  expect shop.old_ones() == "a"
  shop.finish()
}

test "a caller that one group moves isn't moved back by the other in the same collection" {
  var shop = five_callers()
  shop.spelled_round(living: "cccc", dying: "aaaa bbbb dddd")
  shop.spelled_round(living: "aaa", dying: "b")

  // A goes old by its own samples, and leaves the last of them waiting in the young group's batch.
  shop.spelled_round(living: "a")
  expect shop.old_ones() == "a c"
  shop.spelled_round(living: "ddd", dying: "a ccc")
  expect shop.old_ones() == "d"
  shop.finish()
}

test "callers with no verdict pool their samples, and those who had one die leave an old site" {
  var shop = five_callers()
  shop.spelled_round(living: "aaaa")
  shop.spelled_round(living: "a".repeat(40) + "d", dying: "b c")
  expect shop.old_ones() == "site a b c d e"
  shop.spelled_round(living: "a".repeat(40), dying: "b")
  expect shop.old_ones() == "site a d e"
  tally = shop.heap.report().sites[0].tally
  expect tally.samples == 88 and tally.survivors == 85
  shop.finish()
}

test "callers with no verdict leave a young site if they had a sample survive" {
  var shop = five_callers()
  shop.spelled_round(dying: "aaaa")
  shop.spelled_round(living: "bb cc", dying: "a".repeat(40))
  expect shop.old_ones() == "b c"
  shop.finish()
}

test "callers with no verdict get none from a batch that agrees with the site's new placement" {
  var shop = five_callers()
  shop.spelled_round(living: "a b c d")
  expect shop.old_ones() == "site a b c d e"
  shop.spelled_round(dying: "eeee")
  expect shop.old_ones() == ""
  shop.finish()
}

test "a caller that has enough samples of its own goes by those, even if they give no verdict" {
  var shop = five_callers()
  shop.spelled_round(living: "aaaa")
  shop.spelled_round(living: "a".repeat(40) + "bbb", dying: "b ccc")
  expect shop.old_ones() == "site a b d e"
  shop.finish()
}

test "a caller that has got a verdict isn't moved by a sample that it left in its first group" {
  var shop = five_callers()
  shop.spelled_round(dying: "aaaa bbb")

  // B goes young by its own samples, and leaves the one that survived in the batch.
  shop.spelled_round(living: "b")
  shop.spelled_round(living: "ccc", dying: "a".repeat(40))
  expect shop.old_ones() == "c"
  shop.finish()
}

type CrowdSize = Int where 1 <= it <= 100

// Callers that are picked at random make about `share` objects each. Returns how many were made
// while their caller had the wrong placement.
fn work(edit shop: Shop, callers: [Caller], share: Size, lives: Bool, seed: Int) -> Int {
  var rng = random.new(seed), misplaced = 0
  for _ in 0..share * callers.size {
    caller = callers[rng.below(callers.size)]
    shop.make(caller, 1, card, lives)
    misplaced += Int((shop.placement(caller) == :old) != lives)
  }

  misplaced
}

test "a change of job costs each caller a few samples, and not a batch of its own" (
  crowd: CrowdSize,
  first_lives: Bool,
  extra: u8,
  seed: Int,
) {
  (interval, min_samples) = (2, 50)
  batch = interval * min_samples
  young_bytes = batch * card.size()
  var shop = Shop.new(Settings { young_bytes, sample_interval: interval, min_samples, seed })
  callers = shop.add_callers(crowd)
  _ = work(edit shop, callers, 2 * batch + Int(extra) % batch, first_lives, seed)

  misplaced = work(edit shop, callers, 5 * batch, not first_lives, seed)
  expect misplaced <= 8 * batch + 5 * interval * crowd
  shop.finish()
}

test "it costs new callers a few samples each to leave a site that a busy caller holds" (
  crowd: CrowdSize,
  busy_lives: Bool,
  seed: Int,
) {
  (interval, min_samples) = (2, 50)
  batch = interval * min_samples
  young_bytes = batch * card.size()
  var shop = Shop.new(Settings { young_bytes, sample_interval: interval, min_samples, seed })
  callers = shop.add_callers(crowd)
  shop.make(shop.a, 3 * batch, card, busy_lives)

  var rng = random.new(~seed), misplaced = 0
  for _ in 0..batch * crowd {
    shop.make(shop.a, 4, card, busy_lives)
    misplaced += work(edit shop, [callers[rng.below(crowd)]], 1, not busy_lives, seed)
  }

  expect misplaced <= 8 * batch + 5 * interval * crowd
  shop.finish()
}

// Each caller's objects live or die for a while, with exceptions, so that callers keep changing
// groups while their samples wait.
test "after every collection, each caller is placed as the plain band says" (
  seed: Int,
  few: Few,
  is_lenient: Bool,
) {
  strict = Settings { sample_interval: 1, min_samples: 2 * few, young_bytes: 4096 }
  settings = if is_lenient {
    Settings { ..strict, old_percent: 50, young_percent: 50 }
  } else {
    strict
  }

  var shop = Shop.new(settings), plain = PlainBand.new(), rng = random.new(seed)
  callers = shop.add_callers(6)
  var is_loading = List.filled(callers.size, true)
  for _ in 0..300 {
    if rng.below(4) == 0 { is_loading[rng.below(callers.size)] = rng.below(2) == 0 }
    for _ in 0..rng.below(8) {
      number = rng.below(callers.size)
      lives = is_loading[number] != (rng.below(10) == 0)
      shop.make(callers[number], 1, card, lives)
      plain.count(number, lives, plain.placement(number))
    }

    shop.heap.collect_young()
    plain.judge(settings)
    for number, caller in callers { expect shop.placement(caller) == plain.placement(number) }
  }

  shop.finish()
}
