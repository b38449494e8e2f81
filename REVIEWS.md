# Reviews
Both bugs below have since been fixed, and so have the points on callers with no verdict and on
`collect_all`. The owner has accepted the others.

## 2027-01-08, at 7a52481
I found one bug. It costs space and copying, and loses no data.

### Bug: after lasting objects, the samples fall in step with the program
In a band that's old, the first unmarked object after a run of 127 or more lasting ones is sampled
every time, and the verdict goes by that one object far more than by its neighbors. Each input has
one site and the default settings. Objects have one link and 32 bytes unless a size is given. Those
that live are chained by their links, and the others are released at once.

1. **The site doesn't switch back when the job changes.** One caller makes 30,000 unmarked objects
   that live, and collects young memory. Then, 20,000 times, it makes 130 lasting objects that live,
   one unmarked that lives, and 100 unmarked of 400 bytes that die.
   - Right: it soon goes young. 57% of all its new objects live, and 1% of the unmarked ones, and
     both are below `young_percent`. With no marks it wastes 1.8 MB. With the lasting objects made
     at another site, it wastes 2.7 MB.
   - Seen: it's still old at the end, and has **wasted 822,142,464 bytes**. The one unmarked
     survivor was sampled in all 20,000 rounds. Seeds 0 to 9 waste 322 to 822 MB, and four of them
     never switch back.
2. **The site switches to and fro on a job that never changes.** On a new heap, 20,000 times, one
   caller makes 130 lasting objects that live, one unmarked that dies, and 20 unmarked that live.
   - Right: it switches once, to old. 99% of all its objects live, and 95% of the unmarked ones.
     With no marks it does that, and copies 3.3 MB. With the lasting ones at another site, 0.7 MB.
   - Seen: **72 switches**, and 14.5 MB copied, though every mark was true. It's young for three
     rounds in four, and its tally says that 68% survived. Seeds 0 to 9 switch 70 to 72 times.
3. **One caller's marks take another's savings.** Caller A makes 30,000 unmarked objects, and
   collects young memory. Then, 20,000 times, A makes 130 lasting ones, and B and C one unmarked
   each. All live.
   - Right: about 312 each of B's and C's are samples. With no marks, 323 and 332 are.
   - Seen: **all 20,000 of B's** start in young memory, though its placement is old, and 166 of C's.
     With objects of 200,000 bytes, 200 at first and 22 lasting a round, it's 300 of B's 300.

NOTES.md does say that the unmarked object after a lasting sample is a sample too. But it also says
that a switched site switches back when the job changes (rule 3), and that samples fall at random
among callers. The ticket says that the mark gives no verdict. In 1 and 2, the marks bring a verdict
that's wrong whether or not the lasting objects are counted.

### For the owner to decide
README.md or NOTES.md names each of these. I tried them, and they could hurt.
- **Once a caller's placement is old, the mark saves no copying** (the open question in NOTES.md).
  After 30,000 unmarked survivors, 31,264 of 2,000,000 lasting objects start young, about as many as
  with no mark. With `sample_interval` 1 they all do, and 96 MB is copied where a new heap copies
  none. Of 1,000 lasting objects of 900,000 bytes, 358 do. With 16 MiB of young memory, every one of
  5 MB does.
- **Lasting samples hold a caller old while all of its unmarked objects die.** After those 30,000,
  2,000 rounds of 1,000 lasting survivors and 300 unmarked dead objects of 400 bytes waste 245 MB,
  as they do with no marks. On a new heap, the marked rounds waste nothing.
- **A loader with too few samples for a verdict of its own doesn't stay old.** 300 callers share a
  million survivors, and all are old. After another caller's 100,000 letters die, none is.
- **A queue whose links aren't cleared is reported as a saving.** Two million items that all die
  show 234 MB saved and nothing wasted. The owner has already accepted this.
- **Another heap's handle gives a wrong answer without warning.** After one such `release`, a good
  handle read a different object's byte. The owner has already accepted this too.

### What else I tried, and found right
- 2,000 random programs of 20,000 calls, from another project, each run with marks, without them and
  without learning. Settings went down to 1, and all but `young_bytes` and `min_samples` up to their
  limits. Bytes, links and the old bytes left by `collect_all` matched a model of my own, and copied
  plus saved always matched what the heap that doesn't learn copied.
- 1,000 such programs without marks print the same reports as before the ticket (4aa8dee). The
  demo's figures and the day's checksum are the ticket's, and the day is no slower.
- 200,000 sites, 200,000 callers, `young_bytes` from 1 to 1 GiB, an array of 10 million links filled
  three times, and one lasting object of 4.5 GB. The last took 8 s, and no other over about 3 s.
- Reports with no sites, and with names that are empty, repeated or wide, or have control
  characters.

## 2027-01-08, a second review, at 8091998
I looked at programs that mark nothing, and found one more bug. It too costs space and copying, and
loses no data. The code hasn't changed since the review above, so that bug is still open.

### Bug: a larger band stays old, copies every survivor and puts the dead in old memory
It happens when collections of dying objects and of living ones take turns. Each input has one site,
one caller and the default settings. Objects have one link. Those that live are chained by it, and
the others are released at once.

1. **The job changes to one where 8% live, and the band never switches back.** Make 200 objects of
   8,000 bytes that live, and call `collect_young`. Then, 1,000 times: make 120 that die, collect,
   make 10 that live, and collect.
   - Right: it soon goes young, since 8% is far below `young_percent`. With `small_bytes` at 1 MiB,
     so that the band is never wary, nothing is wasted. Without the loop's collections, it's young
     after three rounds, and wastes 1 MB.
   - Seen: it's old throughout, and has **wasted 939,908,064 bytes**. All 10,000 of the loop's
     survivors start young and are copied, and 117,254 of its 120,000 dead start old. The band's
     tally says that 79% survived. There are 43 full collections, against 4 without learning. Each
     seed from 0 to 19 wastes 939 to 940 MB.
   - The counts needn't be regular. With 60 to 110 that die and 5 to 30 that live, of 6,000 to
     10,000 bytes, all drawn at random, ten seeds each stay old and waste 662 to 671 MB.
   - The loop needn't call `collect_young`. Making and releasing one object of 2,000,000 bytes in
     place of each call wastes just as much.
2. **The heap's own collections are enough.** Make 100 objects of 200,000 bytes that live, and call
   `collect_young`. Then, 1,000 times, make five that die and five that live.
   - Right: it goes young, since half live. With `small_bytes` at 1 MiB, nothing is wasted.
   - Seen: it's old throughout, and has **saved nothing and wasted 756,660,528 bytes**. Its tally
     says that 81% survived. Each seed from 0 to 19 wastes 751 to 757 MB.

SPEC.md says that the heap changes its mind when the job changes, as does rule 3 in NOTES.md.
README.md says that being wary "changes no verdict, but brings the next one sooner", and here the
verdict of young never comes. The sampling does follow README.md's table and its meaning of wary,
which the ticket on bands asked for. So those rules and these promises conflict on such a job.

### For the owner to decide
Each of these follows from what README.md says, or isn't covered there. I tried them, and they could
hurt. Objects have one link.
- **A mixed site is slow to separate many callers that have no verdict**, since they're in no group.
  A loader makes 30,000 survivors of 8 bytes. Then, 8 million times, it makes four more, and another
  caller makes a letter of 400 bytes that dies. With one caller for the letters, 2.5 MB is wasted.
  With 1,000 that take turns, **2,632 MB** is, to save 756 MB.
- **It costs more when a few of a group change job than when all do.** 1,000 callers take turns to
  make 10 million survivors of 8 bytes. In their next 10 million objects, some make only letters of
  400 bytes that die. If all do, 34 MB is wasted. If 200 do, 447 MB is, and if 300 do, 560 MB.
- **In a larger band, a young caller outvotes the old ones**, since it's sampled up to 64 times as
  often. Of 100,000 objects of 8,000 bytes, every twentieth is one caller's and dies, and the other
  95% live. If one loader makes those, the band ends young, with a tally of 46%, though the loader
  stays old. If 1,000 callers make them at random, it switches 93 times, and copies 72 MB and not
  27 MB. With `small_bytes` at 1 MiB it switches once, but wastes 37 MB and not 8 MB.
- **`collect_all` takes time for all of young memory, even on an empty heap.** 2,000 calls take
  0.01 s by default, 0.4 s with `young_bytes` at 64 MiB, and 8 s at 1 GiB. At that setting's limit
  of 2^48, `Heap.new` runs out of memory, and says so.

### What else I tried, and found right
- A doubly linked ring, a tree, a scattered graph and a backward chain with links to itself, each of
  1 and 10 million objects, with dead ones between them. Every link and the old bytes in use were
  right after `collect_all`, and none was left once they were released. Time grew in proportion.
- From another project, 19 ways to misuse a handle or hold an object's bytes across a change to the
  heap, such as collecting inside an assignment to them, dropping a handle on a failure or from a
  list, and forging one. None compiles.
- Three bands at each of 200,000 sites, and at each of 1,000 sites with 2,000 callers. Each took
  about 1 s, with its printed report.
- After 10 million handles were released, garbage peaked at 160 MB and not 8 MB, as README.md says.
