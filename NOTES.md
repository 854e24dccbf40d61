# Notes

## Open questions about the spec
- **What does a version look like?** The spec doesn't say. Here it's whole numbers between dots or
  dashes, such as `2.10`, `v3` or `2024-06-20`. A name such as `2.0-beta` is refused, since its place
  in a range would be a guess.
- **Does a range that ends at `2` include `2.1`?** Here it doesn't, because `2` is `2.0`. That's the
  reading that can't show a page that the reader didn't ask for.
- **Which version of an article is shown?** Here it's the one that scores highest within the range,
  even if a newer one exists. Of versions that tie, it's the newest.
- **Should the index be saved?** Here it isn't. The comparison needs the old ranker to have read every
  page anyway, and an index that's built in each run can't be stale.

## Rules that must always hold
1. I get exactly the scores that the old ranker gives, in the same order. Only tied articles may differ.
2. I never see an article twice, through different versions.
3. I never see a page outside the version range that I chose.
4. Skipping never hides a page that should have won, and never leaves my list short.
5. If the search and the full scan ever disagree, I'm told so.
