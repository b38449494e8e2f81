# Notes

## Rules that must always hold
Each band of a site's sizes learns by itself, so what's said here of a site holds for each band.

1. Placement never changes what my program reads. An object that I can still reach has the bytes and
   links that I last gave it, wherever it was placed and however often it has moved.
2. A site switches only after enough of its samples cross the threshold, and a caller only after
   enough of the site's, its own or its group's do.
3. A switched site always keeps sending some objects through young memory, so that it switches back
   when my job changes, and a larger band never places more than `gap_bytes` in old memory between
   those samples. This is about the objects whose caller's placement is old, marked or not. The one
   exception is an object that's too large for young memory.
4. Each sampled object counts once, however many collections it survives, and only in the band that
   its size is in.
5. The report is honest. Copying saved is what a heap that doesn't learn would have copied besides,
   and old space wasted is what such a heap would never have put in old memory.
6. A full collection gives back the space of every object that I can't reach.
7. A caller whose samples have all survived never loses its own verdict of old because other
   callers' objects die.

## Other rules
- An object that's too large for young memory is neither a saving nor a waste.
- If `allocate` has to collect first, it's the placement after that collection that decides where
  the object goes, and whether its mark counts.
- A caller keeps its verdict, even while it's idle, until its own samples or its group's change it.
- A caller that its group has moved may be moved back by its own waiting samples, if enough of those
  are from its previous job.
- A sample stays in its group's batch until that's spent. So it can move a caller that has since
  gone idle, or that left the group and came back.
- Samples are judged at the end of a collection, all together, so a batch may exceed `min_samples`.
- Among a band's callers, the samples fall at random.
- A band's very first object that's bound for young memory is a sample, and so is its first that's
  bound for old.
- A sample was bound for old memory if that was its caller's placement when it was made. So a band
  that's young can be wary, for the sake of a caller that's old.
- A switch doesn't end wariness, so a band that comes back to old memory may still owe a batch.
- A band's greatest size is reported in full, even if young memory is too small for such an object.
- An object placed in old memory is reported as saved or wasted once it has met a collection. It's
  wasted only if it was dead by then. Sizes include an 8-byte header and padding to 8 bytes.
- The heap has no size limit, and keeps freed memory for its own reuse.
