# Notes

## Open questions
- The spec doesn't say how many samples are enough, or where the thresholds lie. They are settings,
  and README.md gives their defaults.
- "Lives through collection" is taken to mean the first collection that an object meets, since that
  is when it would be copied to old memory.

## Rules that must always hold
1. Placement never changes what my program reads. An object that I can still reach has the bytes and
   links that I last gave it, wherever it was placed and however often it has moved.
2. A site switches only after enough of its samples cross the threshold. So does a caller that is
   treated separately.
3. A switched site always keeps sending some objects through young memory, so that it switches back
   when my job changes.
4. Each sampled object counts once, however many collections it survives.
5. The report is honest. Copying saved is what a heap that doesn't learn would have copied besides,
   and old space wasted is what such a heap would never have put in old memory.
6. A full collection gives back the space of every object that I can't reach.
