# Notes

## Rules that must always hold
1. The changes that I'm shown add up exactly to the change between the snapshots' totals.
2. A region that only splits or merges shows no growth.
3. Pages that come back from swap are never shown as newly acquired memory. There are five agreed
   exceptions:
   - Swapped pages move, and the counts can't say to which of several regions that grew. The guess
     stands, and the others' growth is marked as in rule 5.
   - Swapped pages leave a region while others in it go out to swap between the same two snapshots.
     There the net fall in its swap count decides.
   - Swapped pages move out of or into the heap, the main stack, or an arena that kept its
     addresses.
   - Swapped pages move out of a region that acquired as many new ones, so its total didn't fall.
   - In a private mapping of a file that lives in memory, swap counts as own, since smaps can't say
     which kind it was. So its return may look like a change of kind.
4. Only a fall in a swap count is taken for pages that left swap. No region is said to have lost
   more swapped pages to others than its count fell by, and if no region's count fell, nothing is
   reported as back from swap. Regions that are compared together count as one.
5. A match that is a guess is marked as one, and growth with no "?" isn't memory that only moved
   there, within the limits that README.md gives.
6. A new region that holds too little to be where a buffer went never stops that buffer's move from
   being followed. That covers neither a region that takes the buffer's old addresses, nor one
   that's taken for the end of another move.
7. A family with a region that grew is never left out of the ranking or counted among those that
   shrank, and the ranking still adds up to its total.
8. I never get a report from a damaged snapshot, or from snapshots of two different processes, as
   far as the snapshots can tell. They have no checksum, and don't name the program's own file. A
   plain copy of smaps has no pid and no end mark either.
9. Every comparison with an unsettled snapshot says so.
10. Looking at my service doesn't disturb it. A snapshot that I save is private to me, and never
    overwrites a file. On a disk that ignores modes, `snap` still saves it, and warns if others can
    read it.
11. Every KiB is of exactly one kind, so the kinds add up to each snapshot's total. Unknown kinds
    are never shown as figures.
12. With `--only`, the report is the one I'd get if every region held only the chosen kinds, and it
    always says that it counts only those. So growth is exactly those kinds' change, and the rules
    above hold of their totals and counts, including the swap counts in rule 4.
13. Every snapshot that `watch --save` reports on is in DIR. It's saved before its interval's line
    is printed, with all that `snap` would save, and one that `watch` refuses isn't saved. Given
    those files in order of name, and the same `--top`, `--json` and `--only`, `diff` ends with the
    same report as that watch did.

## Other rules

### Growth and families
- Hugetlb pages count as resident. Address space that was only reserved isn't growth.
- A new anonymous region that the kernel merged into an old neighbor counts as new if at least as
  much of the growth fits in the new addresses as in the unused part of the old ones.
- Files whose whole paths differ only in numbers are one family, and so are labels that do. If a
  family has several, its name has "#" for each number, even one that they share. A "#" in a path
  passes for a number. Unlabeled anonymous regions form families by cause, permissions and size.
- Families that grew in part by the same amount are in the JSON's order.

### Moves
- A move takes no more than the addresses that it left, and those that it took, can hold.
- An anonymous move only goes to a region with the same permissions and label, of one to eight times
  the old size, that grew by all that the other lost. No region that grew by less is one of the
  "others" that fit.
- Private mappings of /dev/zero, private anonymous huge pages and the kernel's anon_inode objects
  are followed as anonymous memory is, though smaps gives them a file. They keep its inode when they
  move, so what one lost is never thought to be in a region with another inode.
- A file is followed by its inode. If its name has changed, the match is a guess, since a deleted
  file's inode goes to a new one. A new file with the old one's inode and name is taken to be it.
- A file's move goes to a mapping that grew by all that the other lost, if there is one. It's a
  guess if the addresses at either end are in pieces, or if another mapping of any of that part,
  with the same permissions, also left or came with memory in it. That one may hold less, since a
  file's pages can be dropped.

### Snapshots
- Smaps is also read again if its regions overlap, or if the read spanned an exec. Such a read is
  never the nearest, so if all ten are like that, there's no snapshot.
- `snap` only warns of an unsettled snapshot once it's saved.
- A umask that takes away the user's own rights, such as 0277, narrows a snapshot's mode.
- The refusal of a process whose main thread has ended also says that it may be exiting, since their
  stat files can look alike.
- A copy of smaps has to end in a newline, as the kernel's text does, or it's taken as cut short.
  Blanks at the end of a line, such as a CR, are ignored, even in a file's name.
- An Anonymous or LazyFree line that's malformed or repeated, or an Anonymous above Rss, is damage
  even in a snapshot that has no kinds.

### Series and options
- Snapshots are compared in the order given. The text report warns if that isn't oldest first, and
  says if any of them is a plain copy of smaps, whose process can't be checked.
- A series is refused at the first snapshot that disagrees with any before it about the process.
- `--only` with all four kinds says what it counts, and needs kinds, as it does with fewer. If it's
  given more than once, all the kinds that it names are counted.
- If a watched process ends, or `watch --only` meets a later snapshot with no kinds, `watch` prints
  the report up to the last good snapshot, says why it stopped, and exits with 1.
- If an interval's line can't be written, its snapshot counts in the report that follows.
- If the name for the second that `watch --save` starts in is taken, as just after another watch, it
  waits for the next second.
