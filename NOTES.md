# Notes

## Open questions
- **Should a link that was already broken hold up a bundle?** Read strictly, "no completed change
  leaves a local link pointing at a missing file" would let one old mistake stop every department.
  We take it to mean that a change breaks nothing: all links in the pages that it publishes must
  work, and so must every other link that worked before.
- **What does "targets first" mean for new pages that link to each other?** One of them has to be
  first. They go in one straight after another, and before any other page of the bundle that links
  to them.

## Rules that must always hold
1. No completed change leaves a local link pointing at a missing file, even if other departments
   submit theirs at the same moment.
2. A refused bundle changes nothing, and I'm told every page that it would have broken.
3. The percent-encoded and plain spellings of a filename are one file, with one lock.
4. Pages that link only to each other can be withdrawn together, but never while an outside page
   needs them.
5. My bundle doesn't wait for an unrelated one, and no two bundles wait for each other forever.
6. A file is in place before the pages that link to it, and stays until they have gone.
7. A bundle that's cut off by a crash is either finished later or was never begun, and one that was
   reported as done stays done.
