# Reviews

## 2027-01-08, at 7a52481
I found one bug. It costs space and copying, and loses no data.

### Bug: after lasting objects, the samples fall in step with the program
In a band that's old, the first unmarked object after a run of 127 or more lasting ones is sampled
every time, and the verdict goes by that one object far more than by its neighbors. Each input has
one site and the default settings. Objects have one link and 32 bytes unless a size is given. Those
that live are chained by their links, and the others are released at once.

1. **The site doesn't switch back when the job changes.** One caller makes 30,000 unmarked objects
   that live, and collects young memory. Then, 20,000 times, it makes 130 lasting objects that live,
   one unmarked that lives, and 100 unmarked of 400 bytes that die.
   - Right: it soon goes young. 57% of all its new objects live, and 1% of the unmarked ones, and
     both are below `young_percent`. With no marks it wastes 1.8 MB. With the lasting objects made
     at another site, it wastes 2.7 MB.
   - Seen: it's still old at the end, and has **wasted 822,142,464 bytes**. The one unmarked
     survivor was sampled in all 20,000 rounds. Seeds 0 to 9 waste 322 to 822 MB, and four of them
     never switch back.
2. **The site switches to and fro on a job that never changes.** On a new heap, 20,000 times, one
   caller makes 130 lasting objects that live, one unmarked that dies, and 20 unmarked that live.
   - Right: it switches once, to old. 99% of all its objects live, and 95% of the unmarked ones.
     With no marks it does that, and copies 3.3 MB. With the lasting ones at another site, 0.7 MB.
   - Seen: **72 switches**, and 14.5 MB copied, though every mark was true. It's young for three
     rounds in four, and its tally says that 68% survived. Seeds 0 to 9 switch 70 to 72 times.
3. **One caller's marks take another's savings.** Caller A makes 30,000 unmarked objects, and
   collects young memory. Then, 20,000 times, A makes 130 lasting ones, and B and C one unmarked
   each. All live.
   - Right: about 312 each of B's and C's are samples. With no marks, 323 and 332 are.
   - Seen: **all 20,000 of B's** start in young memory, though its placement is old, and 166 of C's.
     With objects of 200,000 bytes, 200 at first and 22 lasting a round, it's 300 of B's 300.

NOTES.md does say that the unmarked object after a lasting sample is a sample too. But it also says
that a switched site switches back when the job changes (rule 3), and that samples fall at random
among callers. The ticket says that the mark gives no verdict. In 1 and 2, the marks bring a verdict
that's wrong whether or not the lasting objects are counted.

### For the owner to decide
README.md or NOTES.md names each of these. I tried them, and they could hurt.
- **Once a caller's placement is old, the mark saves no copying** (the open question in NOTES.md).
  After 30,000 unmarked survivors, 31,264 of 2,000,000 lasting objects start young, about as many as
  with no mark. With `sample_interval` 1 they all do, and 96 MB is copied where a new heap copies
  none. Of 1,000 lasting objects of 900,000 bytes, 358 do. With 16 MiB of young memory, every one of
  5 MB does.
- **Lasting samples hold a caller old while all of its unmarked objects die.** After those 30,000,
  2,000 rounds of 1,000 lasting survivors and 300 unmarked dead objects of 400 bytes waste 245 MB,
  as they do with no marks. On a new heap, the marked rounds waste nothing.
- **A loader with too few samples for a verdict of its own doesn't stay old.** 300 callers share a
  million survivors, and all are old. After another caller's 100,000 letters die, none is.
- **A queue whose links aren't cleared is reported as a saving.** Two million items that all die
  show 234 MB saved and nothing wasted. The owner has already accepted this.
- **Another heap's handle gives a wrong answer without warning.** After one such `release`, a good
  handle read a different object's byte. The owner has already accepted this too.

### What else I tried, and found right
- 2,000 random programs of 20,000 calls, from another project, each run with marks, without them and
  without learning. Settings went down to 1, and all but `young_bytes` and `min_samples` up to their
  limits. Bytes, links and the old bytes left by `collect_all` matched a model of my own, and copied
  plus saved always matched what the heap that doesn't learn copied.
- 1,000 such programs without marks print the same reports as before the ticket (4aa8dee). The
  demo's figures and the day's checksum are the ticket's, and the day is no slower.
- 200,000 sites, 200,000 callers, `young_bytes` from 1 to 1 GiB, an array of 10 million links filled
  three times, and one lasting object of 4.5 GB. The last took 8 s, and no other over about 3 s.
- Reports with no sites, and with names that are empty, repeated or wide, or have control
  characters.
