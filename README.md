# pretenure
This package is a garbage-collected heap for Stet programs, such as an interpreter, that keep their
own graph of objects. It learns which parts of your program make long-lived objects, and spares
those objects from being copied.

The heap is generational. A new object usually starts in a small *young memory*, which is collected
each time it fills, and the first collection that the object survives copies it to *old memory*.
That's cheap when most objects die young. But a mail merge first loads a million addresses that all
survive, and an ordinary heap copies every one. This heap notices that they survive, and places the
rest straight into old memory. When the program turns to letters that all die, the heap notices
that too, even if they're made by the same helper.

## An example
Add the package to your project with `stet add PATH/TO/THIS/FOLDER local/pretenure`.

Each time that you allocate, you name a *site*, which is the place in your program that makes the
object, and a *caller*, which is the routine that it's made for. An object has a fixed number of
links to other objects, and of bytes. You hold it by a `Handle`, and it lives while a handle leads
to it. A handle that you forget to release, or use after its release, doesn't compile.

Save this program as main.stet, and run it with `stet run main.stet`.

```stet
import local/pretenure { Caller, Handle, Heap, Shape, Site }

// Both jobs use this helper. It passes its caller on, which is how the heap tells them apart.
fn new_record(edit heap: Heap, site: Site, caller: Caller, text: Str) -> Handle {
  record = heap.allocate(site, caller, Shape { links: 1, bytes: text.size })
  heap.bytes(record).copy_from(text)
  record
}

fn main() {
  var heap = Heap.new()
  site = heap.add_site("new_record")
  loader = heap.add_caller("addresses")
  writer = heap.add_caller("letters")

  // Each address links to the one before, so a handle to the last keeps them all alive.
  var list = new_record(edit heap, site, loader, "1 Mill Lane")
  for number in 2..=1_000_000 {
    address = new_record(edit heap, site, loader, "{number} Mill Lane")
    heap.set_link(address, 0, list)
    heap.release(replace(edit list, address))
  }

  Console.print("After the addresses, letters would start {heap.placement(site, writer)}.")

  // Each address gets a letter, which dies as soon as it has been written.
  var cursor = heap.duplicate(list)
  loop {
    street = heap.bytes(cursor).utf8_lossy()
    letter = new_record(edit heap, site, writer, "To {street}: our spring catalogue is here.")
    heap.release(letter)
    if not heap.follow(edit cursor, 0) { break }
  }

  Console.print("After the letters, they start {heap.placement(site, writer)}.\n")

  // One more collection lets the report count the last objects too.
  heap.collect_young()
  Console.print("{heap.report()}")
  heap.release(cursor)
  heap.release(list)
}
```

It prints this:

```text
After the addresses, letters would start old.
After the letters, they start young.

young collections                   100
full collections                      2
bytes copied to old memory    1,530,784
bytes placed straight there  30,966,960
  copying saved              30,469,224
  old space wasted              497,736
bytes compacted                       0
old bytes in use             32,497,744

site             placed  samples  survivors
new_record       young    31,253     15,587
  for addresses  old      15,587     15,587
  for letters    young    15,666          0
```

### Reading the report
The first table says what learning gained and what it cost.
- The heap copied 1.5 MB of addresses to old memory, mostly before it had learned anything.
- It placed 31 MB straight there. Of that, 30.5 MB was addresses, which an ordinary heap would have
  copied, so that's the **copying saved**. The other 0.5 MB was the first letters, which died before
  their first collection, so that's the **old space wasted**.
- A full collection also frees the dead objects in old memory, and moves the live ones together. The
  bytes compacted are those that it moved. The old bytes in use include dead objects that are
  waiting for the next one.

The second table says what the heap has learned.
- It learns from *samples*. About one of these objects in 64 was tagged and sent through young
  memory, and the *survivors* are the samples that lived through their first collection.
- When enough samples agree, they give a *verdict* of old or young. The site gets one from all of
  its samples, and each caller gets one from its own. A caller's *placement*, which is where its new
  objects go, is its own verdict, or the site's if it has none. That's why the first letters went to
  old memory.
- Only new samples decide a verdict, so the site is now young, though half of all its samples
  survived. The addresses have kept their own verdict of old. That makes the site *mixed*, and so
  the report has a row for each of its callers.

## The calls
| Call | What it does |
|-|-|
| `add_site(name)`, `add_caller(name)` | Name a place that allocates, and a routine that it allocates for. A helper takes a `Caller` and passes it on. |
| `allocate(site, caller, shape)` | Makes an object with empty links and zeroed bytes. It collects when it needs to. |
| `allocate(site, caller, shape, lasting: true)` | The same, for an object that you know will last. See "Lasting objects". |
| `bytes(object)`, `shape(object)` | Its bytes, to read or change in place, and its size. |
| `link(object, index)`, `follow(edit handle, index)` | Read a link into a new handle, or move a handle along it. |
| `set_link(object, index, target)`, `clear_link(object, index)` | Change a link. An index that the object doesn't have is a panic. |
| `duplicate(handle)`, `is_same(a, b)`, `release(handle)` | Copy, compare and give up handles. |
| `collect_young()`, `collect_all()` | Collect now. |
| `placement(site, caller, shape)` | Where that caller's objects of that shape go. Without a shape, it answers for small objects. See "Bands". |
| `is_old(object)`, `report()` | Show what the heap has learned, and the copying saved and old space wasted. |

## How it learns
One helper may make small addresses that live and large letters that die. So a site learns
separately about each range of sizes, which is called a *band*. What this section says of a site
holds for each of its bands.

A site starts young. Each collection counts whether the samples that were made since the last one
survived, and those then wait in a *batch*. Once the batch has at least `min_samples`, it's judged
and spent. It calls for old if at least `old_percent` of it survived, and for young if less than
`young_percent` did. Otherwise the verdict stays as it was. The site has one batch, and each of its
callers has another. A caller whose verdict is the opposite of the site's is *separated* from it.

Objects that were placed in old memory are still traced by their first collection, but not copied.
That keeps those that are already dead from holding samples alive, and makes the report exact.

An object that's too large for young memory starts in old memory, and isn't sampled.

Old memory is collected once it has doubled since the last time, is more than eight times the size
of young memory, and is larger than the table of handles. That table has 16 bytes for each of the
most handles ever held at once.

### Groups
With many callers, each has few samples, so they also pool them. At each site, the callers whose own
verdict is old form one group, those whose own verdict is young form another, and those with no
verdict of their own form a third.
- A sample also joins the batch of the group that its caller was in as that collection began.
- When a collection ends with at least `min_samples` in a batch, it's judged by the same thresholds,
  and is then spent whatever it showed.
- If the old group's batch calls for young, each caller that had a sample die in it gets the verdict
  young. If the young group's calls for old, each that had a sample survive in it gets old.
- If the third group's batch calls for the opposite of the site's placement as that collection ends,
  each caller that had a sample go that way in it gets that verdict. Otherwise it moves nobody.
- No group moves a caller that wasn't in it as the collection began, or one that has enough samples
  of its own to be judged then. A caller that's moved keeps its own waiting samples.

So a caller with no sample in a batch keeps its verdict, and a loader stays old through other
callers' letters. When 1,000 callers turn from addresses to letters together, 10 MB is wasted before
they've all switched. When 1,000 new callers make letters beside a busy loader, it's about 33 MB.

### Bands
Objects up to `small_bytes` form the small band, and each larger band reaches eight times as far as
the one before. A size includes the header, links and padding. Each band has its own samples,
verdict, callers' verdicts and groups.

Large objects are fewer, and each mistake costs more, so a larger band also has a close interval.
It's `sample_interval` divided by 8 for the first, by 64 for the next and so on, rounded up. The
band uses it for objects that are bound for young memory, which are those whose caller's placement
is young. It also uses it for the others while it's *wary*, after it has seen some of them die.
These are the defaults:

| Band | Sampled when bound for young memory | When bound for old memory | And while wary |
|-|-|-|-|
| Up to 512 bytes | 1 in 64 | 1 in 64 | It's never wary. |
| 513 to 4,096 | 1 in 8 | 1 in 64 | 1 in 8 |
| 4,097 to 32,768, and each after it | All | 1 in 64 | All |

- A larger band becomes wary when a collection counts some of its samples that were bound for old
  memory, and fewer than `old_percent` of those survived. That changes no verdict, but brings the
  next one sooner.
- It stays wary until at least `old_percent` survive of a whole batch of later such samples. As with
  any batch, that's judged and spent once a collection ends with at least `min_samples` in it.
- The gaps stay random as it becomes wary or stops, so neither singles out the object that's next.
- It also places at most `gap_bytes` in old memory between samples of the objects bound there. Each
  sample draws the next limit at random from 0 to `gap_bytes`, so that it can't fall in step with
  callers that take turns. So objects that are nearly that large are nearly all samples.

In a report, a site's own fields describe its small band. `larger_bands` lists each other one that
has had a sample counted, with its `least_size` and `greatest_size`. Such a site is printed like
this:

    site                  placed  samples  survivors
    helper
      up to 512 bytes     old           4          4
      513 to 4,096 bytes  young         4          0

### Lasting objects
If you know that an object will last, mark it as you allocate it:

    address = heap.allocate(record, load, Shape { links: 1, bytes: 8 }, lasting: true)

If its caller's `placement` is young, that one object goes straight to old memory, without waiting
for a verdict. When 300 sites share two million addresses, marking them saves all 96 MB of copying,
where learning alone saves 5 MB.
- An object that the mark sends there isn't a sample, and doesn't take another's turn to be one. The
  mark gives no verdict, so `placement` still says what the heap has learned.
- The report counts it as placed straight in old memory, and then as saved or wasted like any other.
- The mark doesn't keep it alive.
- A heap that doesn't learn ignores the mark. Nor does it affect an object that's too large for
  young memory.

Where its caller's `placement` is already old, a lasting object is treated exactly like an unmarked
one, and marking it changes no placement and no figure. It may be a sample, and so be copied, since
a switched band keeps sampling even if you mark everything.

### Settings
Pass a `Settings` to `Heap.new` to change any of these:

| Setting | Default | Meaning |
|-|-|-|
| `young_bytes` | 1 MiB | A young collection runs each time this much is allocated, wherever it was placed. |
| `sample_interval` | 64 | About one small object in this many is sampled. |
| `min_samples` | 100 | How many new samples are enough, for a band, a caller or a group. |
| `old_percent` | 90 | Switch to old memory if at least this share survived. |
| `young_percent` | 60 | Switch back if less than this share did. It can't be above `old_percent`. |
| `learns` | true | False makes an ordinary generational heap, for comparison. |
| `seed` | 0 | Seeds the choice of samples. |
| `small_bytes` | 512 | The greatest size in the small band. |
| `gap_bytes` | 4 MiB | The most that a larger band places in old memory between samples. |

## Jobs that mislead it
These jobs cost space or copying. None of them changes what your program reads.
- **A linked queue looks long-lived.** Surviving means living through one collection, and an object
  that dies after that still keeps what it links to, until a full one. So every later item counts as
  a survivor, the site stays in old memory, and the report calls that a saving, since they'd all
  have been copied. To avoid that, clear each item's link as it leaves.
- **A few callers that change job can waste more than all of them would.** If too few of a group
  change for its batch to cross a threshold, each has to notice by its own samples.
- **A loader with too few samples for a verdict of its own doesn't stay old.** It follows its band,
  so another caller's letters take it back to young.
- **A job that's spread over many sites is learned slowly,** since each needs a batch of its own.
  Marking its objects as lasting avoids the wait.
- **Lasting survivors can hold an old caller there while its unmarked objects die.** To avoid that,
  make the two kinds at different sites.
- **A wrong mark isn't noticed where the caller's placement is young.** Any number of lasting
  objects then go to old memory unsampled, even in a band that's old.
- **Short bursts of deaths can leave a larger band old, though most of its objects die.** That takes
  bursts that last for about one collection, with enough survivors between them to fill a batch. The
  band is then wary for the survivors and not for the dead. With objects of 8,000 bytes, rounds of
  120 that die and 100 that live do that.
- **Stray deaths cost a larger band some of its saving,** since one dead sample makes it wary, and
  can have a whole batch of survivors copied. That matters most for very large objects. If one in
  twenty of 2,000 objects of 200,000 bytes dies, about 220 MB of the 380 MB is saved.
- **A young caller can outvote the old ones in a larger band,** and switch it to and fro. A band
  counts each sample alike, and a young caller's are closer together. Callers that have no verdict
  of their own switch with the band.
- **Objects that are too large for young memory teach it nothing.** A site that makes only those
  keeps its verdict, whether they live or die.

## Other limits
An object's number of links and its number of bytes each have to be below 2^31.

Garbage in old memory can grow as large as the table of handles before it's freed, even if most of
those handles were released long ago.

Use handles, sites and callers only with the heap that they came from, since that's only partly
checked. Each is a number, and another heap takes it for its own of that number. It panics if it has
none. Otherwise the call acts on the wrong object, site or caller, though it never reaches outside
that object. Refusing them would take a random identity for each heap, which importers would have
to grant.

## What's proved, and what's tested
These are proved of the heap's public calls, with any settings, for every call that returns. The
claims are in pretenure.stet and proved.stet. Their terms are in rules.stet and learning/rules/.
- **Placement never changes what a program reads.** An object that a handle leads to has the shape,
  links and bytes that it was last given, marked or not, wherever it was placed and however often it
  has moved. A new object has empty links and zeroed bytes. Changing a link or writing an object's
  bytes changes nothing else. This covers both collectors, against a plain list of objects
  (memory/objects.stet).
- **A full collection frees all that can't be reached.** After `collect_all`, old memory has only
  objects that a handle leads to, with no gaps between them.
- **A band switches only on enough samples.** A band's objects, or one caller's there, switch only
  when the band, that caller or its group has at least `min_samples` new samples there and they
  cross the threshold. When a band's or a caller's own samples do cross it, it gets that placement.
  A group's batch moves just the callers that "Groups" says. No band, caller or group is
  judged on a sample twice.
- **A loader that has its own verdict of old keeps it.** While its samples in a band have all
  survived, other callers' dying objects can't take that verdict away. Once one has died, its
  group's batch can. A loader with no verdict of its own follows its band, even back to young.
- **A switched band keeps sampling.** It sends at most `2 * sample_interval - 2` objects to old
  memory between samples of those bound there, and a larger band at most `gap_bytes`. The limits are
  for all of its callers together, so no one caller is promised a sample. They don't count objects
  that are too large for young memory, or lasting ones whose caller's placement is young.
- **Where its caller's placement is young, a lasting object starts in old memory.** It isn't a
  sample, and changes no other object's turn to be one. Where the placement is old, it's placed,
  sampled and counted toward the gap by the same rule as an unmarked object. The mark is also
  ignored on a heap that doesn't learn, and on an object that's too large for young memory.
- **Each sample counts once, and only in the band that its size is in.** It counts for that band of
  its site, its caller there and the group that the caller was in there, and as a survivor exactly
  when its first young collection keeps it. `collect_all` begins with one of those, and may then
  free a sample that it has just counted as a survivor. Nothing else is counted.

The proofs stop short of the following, which are only tested:
- With the default settings, most small objects whose placement is old do start in old memory,
  marked or not. The proofs limit how long a gap between samples is, but not how short, so they'd
  allow every one to be a sample.
- A call with valid arguments returns, and doesn't panic or loop forever. Random programs are
  compared with a plain list of objects, and test/million.stet runs the merge at full size, a
  million handles and an object of 2 GiB.
- A young collection keeps only what a handle or an older object leads to. That object may be dead.
- Unused sites, bands and callers cost the others no memory, and the time that `allocate` spends
  collecting stays in proportion to what's allocated, whatever the heap has been through
  (tests/scale.tests). Young memory that isn't used costs a collection nothing (the same, and
  test/empty.stet with 1 GiB).
- The report is exact. Copying saved and old space wasted match, to the byte, the same program on a
  heap that doesn't learn. On random programs, all of the report matches a plain collector's, and so
  does which objects are old. That covers when collections run, and what's too large for young
  memory. Some of those programs mark objects as lasting. test/mailings.stet checks the totals for
  the day's first four mailings at full size, and test/lasting.stet those for two million lasting
  objects.
- About one object in `sample_interval` is sampled, a change of job is noticed, and a mixed site's
  callers are separated. Many callers notice a change together, at the cost of a few samples each
  (tests/groups.tests, and test/crowd.stet and test/newcomers.sh at full size).
- A larger band becomes wary and is sampled as "Bands" says, and `gap_bytes` doesn't fall in step
  with callers (tests/band_sampling.tests). test/sizes.stet checks what's saved and wasted on large
  objects at full size, and test/programs.sh checks the demo's and the day's figures.
- A larger band goes young though bunches of survivors, too few to fill a batch, come between its
  deaths. Becoming wary or calm singles out no object (both in tests/band_sampling.tests).
- Where the placement is old, a program gets the same random gaps and the same report with marks as
  without them (tests/lasting_switched.tests, and test/lasting.stet at full size).
- The example above runs in another project and prints what's shown, and a forgotten or released
  handle doesn't compile there (test/importing.sh).

Link indexes, sites, callers, whether a handle's slot is in use, addresses and sums are checked at
run time, and a bad one is a panic. Nothing checks that a handle, site or caller came from this
heap. The proofs hold for another heap's too, but of the object, site or caller that it's taken for.

## The demo
demo/ is a mail merge. It loads a million addresses and then writes a letter to each, through the
same two helpers, once without learning and once with.

    stet build demo/main.stet -o tmp/demo && tmp/demo

Learning saves 104.5 MB of its 107.3 MB of copying, and wastes 0.7 MB of old memory before it
notices that the letters die. Its objects are small, so the time hardly differs: either run takes
about a fifth of a second.

## Speed
bench/main.stet runs a mail house's day: twenty mailings of a million addresses and letters, which
make 210 million objects. bench/unusual.stet times programs of other kinds.

    stet build bench/main.stet -o tmp/bench && time tmp/bench

The day takes about 10 s, and over half of that is the program's own work on its texts. Making and
releasing a short-lived object takes about 4 ns, and in a larger band, finding the band and sampling
it add about 15 ns. Collections are quickest when objects that link to each other were made
together, since those are marked and moved as one block. A full one takes time for old memory and
the table of handles, however large young memory is.

The day's peak is 470 MB. All but 20 MB of that is old memory, which grows to twice what's alive
before it's collected. A handle takes 8 bytes, and 16 more in the heap.

## Finding your way in the code
pretenure.stet has the public calls, memory/ has the two collectors, and learning/ decides where
objects go. There, each band has a `Policy`, which joins a `Sampler` that chooses the samples to the
`Verdicts` that are reached on them. To follow one collection's learning, start at `Learner.learn`,
which leads to `Verdicts.count` and `Verdicts.judge`. The terms of their claims are in
learning/rules/, and the lemmas in learning/proofs/.

tests/ has the tests of the public calls, and test/ has the scripts that run jobs at full size. Both
steer the heap through test/shop.stet. To check a change, run `stet prove --thorough` and then
`stet test --thorough --scripts`.
