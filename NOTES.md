# Notes

## Open questions
- Should rule 17 cover a region that takes the buffer's old addresses? For now that isn't "new", since
  smaps shows it as the old region, still there. So if a thread starts just after a full buffer of
  8 to 10 MiB has doubled, and its stack fills the hole, the move isn't followed. At 8 MiB the buffer
  has no "?" either. Following it would mean doubting every region that only dropped its pages.
- Should it cover a small region that's taken for the end of another move? That can free a larger
  one, which then fits the buffer too. If neither has the buffer's neighbors, the move isn't followed,
  as with any two that fit, and rule 16 marks both.

## Rules that must always hold
1. The changes that I'm shown add up exactly to the change between the snapshots' totals.
2. A region that only splits or merges shows no growth.
3. Pages that come back from swap are never shown as newly acquired memory. There are five agreed
   exceptions:
   - Swapped pages move, and the counts can't say to which of several regions that grew. The guess
     stands, and the others' growth is marked as in rule 16.
   - Swapped pages leave a region while others in it go out to swap between the same two snapshots.
     There the net fall in its swap count decides.
   - Swapped pages move out of or into the heap, the main stack, or an arena that kept its addresses.
   - Swapped pages move out of a region that acquired as many new ones, so its total didn't fall.
   - In a private mapping of a file that lives in memory, swap counts as own, since smaps can't say
     which kind it was. So its return may look like a change of kind.
4. A match that is a guess is marked as one.
5. I never get a report from a damaged snapshot, or from snapshots of two different processes, as
   far as the snapshots can tell. They have no checksum, and don't name the program's own file. A
   plain copy of smaps has no pid and no end mark either.
6. Looking at my service doesn't disturb it. A snapshot that I save is private to me, and never
   overwrites a file. On a disk that ignores modes, `snap` still saves it, and warns if others can
   read it.
7. No region is said to have lost more swapped pages to others than its swap count fell by. Regions
   that are compared together count as one.
8. If no region's swap count fell, nothing is reported as back from swap.
9. A family with a region that grew is never left out of the ranking or counted among those that
   shrank, and the ranking still adds up to its total.
10. Every comparison with an unsettled snapshot says so.
11. Every KiB is of exactly one kind, so the kinds add up to each snapshot's total.
12. With `--only`, growth is exactly the chosen kinds' change, and splits, merges and returns from
    swap still aren't growth. The report is the one I'd get if every region held only those kinds,
    so the totals and counts in the rules above are then of those kinds. That includes the swap
    counts in rules 7 and 8.
13. Unknown kinds are never shown as figures, and a report that counts only some kinds always says
    so.
14. Every snapshot that `watch --save` reports on is in DIR. It's saved before its interval's line is
    printed, with all that `snap` would save. One that `watch` refuses isn't saved.
15. Given one watch's files in order of name, and the same `--top`, `--json` and `--only`, `diff` ends
    with the same report as that watch did.
16. Growth with no "?" isn't memory that only moved there, within the limits that README.md gives.
17. A new region that holds too little to be where a buffer went never stops that buffer's move from
    being followed.

## Other rules
- Hugetlb pages count as resident. Address space that was only reserved isn't growth.
- A new anonymous region that the kernel merged into an old neighbor counts as new if at least as
  much of the growth fits in the new addresses as in the unused part of the old ones.
- An anonymous move is only considered if the permissions and the label stay the same, and the
  region is one to eight times its old size. The heap, the main stack and malloc's arenas aren't
  taken to move, but vanished swap may go to or from an arena that gained or gave up addresses.
- An anonymous move only goes to a region that grew by all that the other lost, and no region that
  grew by less is one of the "others" that fit. A file's move goes to such a mapping if there is one.
  But a file's pages can be dropped, so one that holds less is still a rival.
- A region's move takes no more than the addresses that it left, and those that it took, can hold.
- Private mappings of /dev/zero, private anonymous huge pages and the kernel's anon_inode objects are
  followed as anonymous memory is, though smaps gives them a file. They keep its inode when they
  move, so what one lost is never thought to be in a region with another inode.
- A file is followed by its inode. If its name has changed, the match is a guess, since a deleted
  file's inode goes to a new one. A new file with the old one's inode and name is taken to be it.
- A file's move is a guess if the addresses at either end are in pieces, or if another mapping of any
  of that part, with the same permissions, also left or came with memory in it.
- Snapshots of different processes are refused, and so are two from either side of an exec. A plain
  copy of smaps doesn't name its process, so it's accepted, and the report says that. A series is
  refused at the first snapshot that disagrees with any before it.
- Snapshots are compared in the order given. If that isn't oldest first, the text report warns.
- A umask that takes away the user's own rights, such as 0277, still narrows a snapshot's mode.
- A copy of smaps has to end in a newline, as the kernel's text does, or it's taken as cut short.
  Blanks at the end of a line, such as a CR, are ignored, even in a file's name.
- Files whose whole paths differ only in numbers are one family, and so are labels that do. If a
  family has several, its name has "#" for each number, even one that they share. A "#" in a path
  passes for a number. Unlabeled anonymous regions form families by cause, permissions and size.
- Families that grew in part by the same amount keep the JSON's order.
- Smaps is read again if its regions overlap, or if their total size is 1 MiB or more outside the
  process's sizes just before and after. After 10 reads, the nearest one with no overlap is used,
  and the snapshot is unsettled. If every read overlapped or spanned an exec, there's no snapshot.
- A settled snapshot is saved without `is_unsettled`. Older builds refuse one that has kinds.
- An Anonymous or LazyFree line that's malformed or repeated, or an Anonymous above Rss, is damage
  even in a snapshot that has no kinds.
- `--only` with all four kinds still says what it counts, and still needs kinds. If it's given more
  than once, all the kinds that it names are counted.
- If `watch --only` meets a later snapshot with no kinds, it stops as it does when the process ends.
- `snap` only warns of an unsettled snapshot once it's saved.
- If a watched process ends, `watch` prints the report up to its last snapshot, says why it stopped,
  and exits with 1.
- If something in DIR already has a snapshot's name, that snapshot can't be saved, so `watch` stops.
  But if that's so of the second that it starts in, as just after another watch, it waits for the next.
- If a save fails but leaves the whole file in DIR, as when the folder can't be synced, `watch` counts
  that snapshot in its report before it stops, to keep rule 15. If it can't read the file back, it
  doesn't count it, to keep rule 14.
- If an interval's line can't be written, its snapshot still counts in the report that follows.
- A process whose main thread has ended is read by another thread's id, and the refusal says so. Its
  stat can look just like that of a process that's exiting, so the refusal gives both causes.
