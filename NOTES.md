# Notes

## Open questions about the spec
- **Is a job's heat limit for one flash, or for the whole trip?** It's taken to be for one stay at
  one flash station, with all the tries there added up, since a garment cools between flashes.
- **Should the controller outlive a kill or a power cut?** The spec only speaks of a shutdown, so
  nothing is saved, and each run takes the arms to be empty.
- **What if nobody knows whether a color went on,** because its station restarted mid-order? To
  print again might double it, and to reject might waste a good garment, so the operator looks.

## Rules that must always hold
1. The carousel never turns until every station has confirmed that it's clear, in this step and
   since the last jam.
2. A late report from an earlier step doesn't count.
3. No garment gets a color twice, whatever is retried.
4. A garment is rejected only if it's really spoiled, and a spoiled one never leaves as good.
5. While the press is jammed, nothing new starts. Afterward the other garments resume where they
   were, and miss no work.
6. A silent station never leaves the press waiting without a word: it's asked again, and then the
   operator is called.
7. After a shutdown begins nothing more is loaded, and what's aboard is finished.
