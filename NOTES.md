# Notes

## Open questions
- **What is "bigger"?** SPEC.md doesn't say. Here a region *holds* its resident pages (Rss and
  hugetlb) and its pages in swap, and growth is the change in that. Address space that was only
  reserved isn't growth.
- **What if swapped pages vanish from one region while another grows?** They were freed, or they
  moved and came back, and smaps doesn't say which. Since SPEC.md says "never", that much of the
  growth is counted as back from swap, and listed as a guess. So real growth can be understated in
  one region, by what another region is then not shown to have freed. The total is unaffected.

## Rules that must always hold
1. The changes that I'm shown add up exactly to the change between the snapshots' totals.
2. A region that only splits or merges shows no growth.
3. Pages that come back from swap are never shown as newly acquired memory.
4. A match that is a guess is marked as one.
5. I never get a report from a damaged snapshot, or from snapshots of two different processes. (A
   plain copy of smaps has no pid and no end mark, so it can only be checked in part.)
6. Looking at my service doesn't disturb it, and a snapshot that I've saved is never overwritten.

## Other rules
- A new anonymous region that the kernel merged into an old neighbor counts as new if at least as
  much of the growth fits in the new addresses as in the unused part of the old ones.
- An anonymous move is only considered if the permissions and the label stay the same, and the
  region is one to eight times its old size. The heap, the main stack and malloc's arenas aren't
  taken to move, but vanished swap is set against an arena that's new.
- Snapshots of different processes are refused, and so are two from either side of an exec. A plain
  copy of smaps doesn't name its process, so it's accepted, and the report says that.
- Files whose names differ only in numbers are one family. Unlabeled anonymous regions form families
  by cause, permissions and size.
- If a watched process ends, `watch` prints the report up to its last snapshot, says why it stopped,
  and exits with 1.
