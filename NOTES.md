# Notes

## Open questions
- The spec doesn't say how many samples are enough, or where the thresholds lie. They are settings,
  and README.md gives their defaults.
- "Lives through collection" is taken to mean the first collection that an object meets, since that
  is when it would be copied to old memory.
- Should a sample count as a survivor if only a dead old object links to it? It does, since it was
  copied, even if the same `collect_all` then frees it. So letters that pass through a linked queue
  stay in old memory and are reported as saved, though they all die. Telling them apart would take a
  trace of old memory, and placing them young would bring back the copying.
- Should a heap refuse another heap's handles, sites and callers? It takes them for its own of the
  same number, so one wrong `release` can leave a good handle reading another object. Refusing them
  needs a random identity for each heap, and every importer would have to grant `may use Random`.
- Is "always keeps sending some objects through young memory" meant to cover objects that don't fit
  there? They aren't sampled, so a site that makes only those keeps its verdict. They could be tagged
  in old memory, but that would sway where its small objects go.

## Rules that must always hold
1. Placement never changes what my program reads. An object that I can still reach has the bytes and
   links that I last gave it, wherever it was placed and however often it has moved.
2. A site switches only after enough of its samples cross the threshold, and a caller only after
   enough of the site's, its own or its group's do.
3. A switched site always keeps sending some objects through young memory, so that it switches back
   when my job changes.
4. Each sampled object counts once, however many collections it survives.
5. The report is honest. Copying saved is what a heap that doesn't learn would have copied besides,
   and old space wasted is what such a heap would never have put in old memory.
6. A full collection gives back the space of every object that I can't reach.
7. A caller whose samples have all survived never loses its own verdict of old because other
   callers' objects die.

## Other rules
- An object that's larger than young memory always starts in old memory. It's never sampled, and is
  neither a saving nor a waste. It's the one exception to rule 3.
- An object is moved to old memory by the first collection that it survives.
- A dead object that has been through a collection keeps what it links to alive until a full
  collection.
- Sites start young. A caller follows its site until its own samples cross a threshold, and then
  keeps its verdict, even while it's idle, until its own samples or its group's change it.
- A sample stays in its group's batch until that's spent. So it can move a caller that has since gone
  idle, or that has left the group and come back.
- Samples are judged at the end of a collection, all together, so a batch may exceed `min_samples`.
- The bound on the gap between samples is for all of a site's old-bound objects together. Among its
  callers, the samples fall at random.
- An object placed in old memory is reported as saved or wasted once it has met a collection. It's
  wasted only if it was dead by then. Sizes include an 8-byte header and padding to 8 bytes.
- Old memory is collected when it has doubled since the last time, is more than eight times the size
  of young memory, and has more than 16 bytes for each of the most handles ever held at once. The
  heap has no size limit, and keeps freed memory for its own reuse.
