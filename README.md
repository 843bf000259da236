# Where the Memory Went

`memwent` compares a Linux process's memory maps over time. It follows regions that split, merge and
move, and shows where the growth happened. It only reads /proc, so it needs no profiler and no
restart. Run it as the process's own user, or as root.

Build it with `stet release -o out/memwent`. With the service's pid in `$PID`:

    out/memwent snap $PID morning.json          # save a snapshot in a new file
    out/memwent since morning.json              # compare it with the process as it is now
    out/memwent snap $PID evening.json
    out/memwent diff morning.json evening.json  # compare saved snapshots
    out/memwent watch $PID --every 2s --count 3 # with no count, until Ctrl-C or the process's end

`diff` also takes plain copies of /proc/PID/smaps. With more than two files, it prints a line for
each interval, as `watch` does, and then compares the first with the last. `--top N` lists more
families. `--json` prints every region, with one line for each report. The exit code is 1 for a
failure, and 2 for a wrong command line.

## Reading a report

    api (pid 5883), from 2027-01-06T06:20:43Z to 2027-01-06T14:20:45Z
    It grew by 2.01 GiB.

    KiB        Before      After      Change
    Resident  108,068  2,211,364  +2,103,296
    In swap         0          0           0
    Total     108,068  2,211,364  +2,103,296

    Cause                           Growth    Resident  In swap  Back from swap
    Heap                          +716,800    +716,800        0               0
    New anonymous regions       +1,228,800  +1,228,800        0               0
    Existing anonymous regions     +65,536     +65,536        0               0
    Mapped files                   +92,160     +92,160        0               0
    Total                       +2,103,296  +2,103,296        0               0

        Growth     Growing families
    +1,228,800     1. New anonymous regions: rw-p, 16 to 256 MiB each
                        +102,400 at 7e0040000000-7e0046400000, new
                        +102,400 at 7e0048000000-7e004e400000, new
                        +102,400 at 7e0050000000-7e0056400000, new
                        +921,600 in 9 more
      +716,800     2. Heap: main heap
                        +716,800 at 55f0ecbd6000-55f1187f7000, extended
       +92,160     3. Mapped files: /srv/api/index.db
                        +92,160 at 7e0100000000-7e0105a00000, new
       +65,536  ?  4. Existing anonymous regions: rw-p, 16 to 256 MiB each
                ?       +65,536 at 7e0008000000-7e0010000000, moved
    +2,103,296     Total

    At stake     Uncertain matches
      65,536  ?  7e0000000000 to 7e0008000000: its size fits, and it has the same neighbors

    Regions: 23 in place, 1 extended, 1 split, 1 moved, 13 new.

- Tables are in exact KiB. **Growth** is the change in resident memory plus the change in swap, so a
  page that comes back from swap adds nothing to it.
- Regions that overlap from one snapshot to the next, with the same thing behind them, are compared
  together, and are listed and counted as one.
- **?** marks a guess. Every anonymous move is one, since it looks just like a free and an
  allocation.
- Swapped pages have *vanished* from a region as far as its swap count and its total both fell, less
  any that were followed to another region. They were freed, or they moved, and smaps doesn't say
  which. So they're set against growth wherever they could have moved to, and marked as a guess. If
  they were really freed, that understates the other region's growth, but not the total.
- Counts can't show swapped pages leaving a region while others in it go out to swap between the
  same two snapshots. Only the net fall in its swap count is seen, so the rest of the pages that
  left may be shown as growth where they arrive. Snapshots that are closer together make that rarer.
- glibc's arenas (under Heap) and threads' stacks are known by their shape and neighbors.
- The kernel gives counts for each region, and not for each page. So if one region frees swapped
  pages and acquires as many new ones, that looks like a return from swap. Pages of files and shared
  memory count in full, even if other processes use them too.

## What's proved

For any two snapshots:
- The families' growth adds up exactly to the change in the snapshots' totals, and the families are
  in order of growth.
- Overlapping regions with the same thing behind them are never compared separately. If they hold as
  much together as they did, as after a split or a merge, their growth is zero. No guess about a
  move can add to their growth.
- If their swap fell, that much of any rise in their resident memory isn't growth. No page is
  counted both as growth and as back from swap.
- No region is said to have lost more swapped pages to others than its swap count fell by, where
  regions that are compared together count as one.
- Matching finds no more back from swap than the swap counts fell by, and so none if no count fell.
- Snapshots are refused exactly when both name their address spaces, and those differ.

The compiler also checks that the only thing it writes is a file with a new name, and that it never
signals or starts a process.

## What's only tested

- That swapped pages aren't growth when their region has *moved* too, apart from those that a net
  fall hides, as above, and that every region is listed once. These are tested against an address
  space that's simulated page by page. **No test uses real swap.**
- That all the swap that vanished is set against growth, while there's any where it could have gone.
- Reading /proc and snapshots, finding moves, choosing causes and families, marking guesses, and
  printing, including that the printed tables add up.
- test/live.py changes a real process in known ways, and checks the report against those and the
  kernel's own total. test/large.py compares maps of 65,530 regions, which take under a second each.
  A million take about 7 seconds and 4 GB.

A snapshot is checked as it's read, and one that's cut short or has impossible regions is refused.
But a plain copy of smaps that was cut exactly between two regions can't be told from a whole one.
