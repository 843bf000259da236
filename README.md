# Where the Memory Went

`memwent` shows where a Linux process's memory grew. It's for when a service is much bigger than it
was this morning, and has no profiler attached. It takes snapshots of the process's memory map,
follows the regions that split, merge and move between them, and ranks the ones that grew. It only
reads /proc, so the service is neither restarted nor disturbed.

## Try it

Build it from the top of this project:

    stet release -o out/memwent

Then start a Python process that leaks 10 MiB a second, take a snapshot of it, and ask what has
changed five seconds later:

    python3 -c '
    import time
    kept = []
    for _ in range(20):
        kept.append(b"x" * 10 * 2**20)
        time.sleep(1)
    ' &
    PID=$!
    sleep 1.5
    out/memwent snap $PID before.json
    sleep 5
    out/memwent since before.json
    kill $PID; rm before.json

The report says that it grew by about 50 MiB, and ranks the leak first. Its addresses will differ
from these:

     Growth    Growing families
    +51,220    1. New anonymous regions: rw-p, 16 to 256 MiB each
                    +51,220 at 7f29ceb91000-7f29d32cb000, extended
    +51,220    Total

## Using it on a service

Run it as the service's own user, or as root. These are its four commands, with the pid in `$PID`:

    out/memwent snap $PID morning.json          # save a snapshot in a new file
    out/memwent since morning.json              # compare it with the process as it is now
    out/memwent snap $PID evening.json
    out/memwent diff morning.json evening.json  # compare saved snapshots
    out/memwent watch $PID --every 2s --count 3 # with no count, until Ctrl-C or the process's end

`diff` also takes plain copies of /proc/PID/smaps. With more than two files, it prints a line for
each interval, as `watch` does, and then compares the first with the last.

Every report takes the same three options. `--top N` lists more families. `--json` prints every
region, with one line for each report. `--only KINDS` counts just some kinds of memory. The exit
code is 1 for a failure, and 2 for a wrong command line.

A snapshot gives away the service's addresses, so `snap` saves it with mode 0600, and others can't
read it while it's being written either. Files with any mode can be read.

## Reading a report

    api (pid 5883), from 2027-01-06T06:20:43Z to 2027-01-06T14:20:45Z
    It grew by 2.01 GiB.

    KiB        Before      After      Change
    Resident  108,068  2,211,364  +2,103,296
    In swap         0          0           0
    Total     108,068  2,211,364  +2,103,296

    Cause                           Growth    Resident  In swap  Back from swap
    Heap                          +716,800    +716,800        0               0
    New anonymous regions       +1,228,800  +1,228,800        0               0
    Existing anonymous regions     +65,536     +65,536        0               0
    Mapped files                   +92,160     +92,160        0               0
    Total                       +2,103,296  +2,103,296        0               0

        Growth     Growing families
    +1,228,800     1. New anonymous regions: rw-p, 16 to 256 MiB each
                        +102,400 at 7e0040000000-7e0046400000, new
                        +102,400 at 7e0048000000-7e004e400000, new
                        +102,400 at 7e0050000000-7e0056400000, new
                        +921,600 in 9 more
      +716,800     2. Heap: main heap
                        +716,800 at 55f0ecbd6000-55f1187f7000, extended
       +92,160     3. Mapped files: /srv/api/index.db
                        +92,160 at 7e0100000000-7e0105a00000, new
       +65,536  ?  4. Existing anonymous regions: rw-p, 16 to 256 MiB each
                ?       +65,536 at 7e0008000000-7e0010000000, moved
    +2,103,296     Total

    At stake     Uncertain matches
       8,192  ?  7e0000000000 to 7e0008000000: its size fits, and it has the same neighbors

    Regions: 23 in place, 1 extended, 1 split, 1 moved, 13 new.

- Tables are in exact KiB. **Growth** is the change in resident memory plus the change in swap, so a
  page that comes back from swap adds nothing to it.
- Regions that overlap from one snapshot to the next, with the same thing behind them, are compared
  together, and are listed and counted as one.
- A **family** is a group of like regions, such as the threads' stacks, or anonymous regions of
  about one size. The Heap cause has both the main heap and the arenas of glibc's malloc.
- A family **grew in part** if its growth is zero or less, but one of its regions grew. These come
  after the growing families, in order of what just their growing regions gained. `--top N` allows N
  of each kind. An interval's line only names a family that grew as a whole.
- **?** marks a guess, and the list of uncertain matches gives the reason. Every anonymous move is
  one, since it looks just like a free and an allocation. Growth that may only have moved there is
  marked too. An interval's line has a "?" if the family that grew most is uncertain, or else has
  "(? a move is a guess)" if any move in the interval is.

## Telling a leak from a cache

All that a region holds, resident or in swap, is of four kinds:

| Word | Title | What it is |
|-|-|-|
| `own` | Own | Anonymous less LazyFree. If the permissions end in "p", also the region's swap and hugetlb pages. |
| `shared` | Shared | Whatever is neither own nor lazy, in a region of the sort that's listed under Shared memory. |
| `files` | File pages | Whatever is neither own nor lazy, in any other region. |
| `lazy` | Lazily freed | LazyFree, which is what the process gave back by MADV_FREE. |

If both of its snapshots have kinds, a report has this table before the causes, and its JSON has
`"kinds"`:

    Kind           Before    After    Change
    Own           153,600  296,960  +143,360
    Shared         10,240   30,720   +20,480
    File pages    204,800  430,080  +225,280
    Lazily freed        0  204,800  +204,800
    Total         368,640  962,560  +593,920

The kernel can take back lazily freed pages, and those of a file on disk, so 420 MiB of this growth
is likely harmless. A leak is in Own, which has the private copies of a file's pages too, or in
Shared. So rank just those, and see whether they keep growing:

    out/memwent since morning.json --only own,shared
    out/memwent watch $PID --every 10m --only own,shared

The report is then the one you'd get if every region held only those kinds. It says "Counting only:
Own, Shared.", and its JSON has `"only":["own","shared"]`. The table of kinds and `"kinds"` still
cover all the memory. A page that changes kind, as when a lazily freed one is written again, is
growth in one kind and loss in the other.

A snapshot has kinds if its regions have both an Anonymous and a LazyFree line in smaps, and `snap`
saves them. `--only` refuses a snapshot with none, with exit code 1, and a series when it reaches
one.

## Going back over a night's watch

    mkdir night
    out/memwent watch $PID --every 10m --save night

Each snapshot is saved in the folder before its interval's line is printed, with all that `snap`
would save, whatever `--only` says. It's named for its time in the report, without the dashes and
colons. So if the line for 2027-01-06T03:10:43Z shows a jump, give `diff` that file and the one
before it:

    out/memwent diff night/20270106T030043Z.json night/20270106T031043Z.json  # that interval in full
    out/memwent diff night/*.json --only own       # the whole night, counting just its own memory
    out/memwent since night/20270106T031043Z.json  # from then until now

Given one watch's files in order of name, and the same `--top`, `--json` and `--only`, `diff` ends
with the report that the watch did. The folder may hold other files, but `night/*.json` takes in an
earlier watch's too, so it's easiest to give each watch its own.

The folder must exist already. Nothing in it is replaced or removed, and each file has mode 0600. A
file takes about 250 bytes for each region. If a snapshot can't be saved, as on a full disk, `watch`
prints the report up to the last one that was, says why it stopped, and exits with 1.

## How it guesses

The kernel gives counts for each region, and not for each page, so they can't always show where
memory went.

Swapped pages have *vanished* from a region as far as its swap count and its total both fell, less
any that were followed to another region. They were freed, or they moved, and smaps doesn't say
which. So they're set against growth wherever they could have moved to, and marked as a guess.
That's in the same file, or for memory with no file, in other such memory. In JSON the evidence is
`"stray_swap"`.

A guess can be wrong. So **a region's growth gets "?" if over a tenth of it, and 1 MiB or more,
could be memory that moved there.** That's memory of either of these sorts, even if a guess has
placed it elsewhere. What's of both sorts counts once.
- The first is swap that vanished, or that a guess moved, if it could have gone to this region.
- The second only counts for an anonymous region, and only up to the size of its new addresses. It's
  what others with its permissions and label lost, each up to the size of the addresses that it gave
  up.

The mark changes no figure. Among the uncertain matches, the region has a line that says "it may be
memory that moved here", with its growth at stake. In JSON the doubt is `"may_have_moved"`. A region
that's already marked for a guessed move gets nothing more.

## Limits

### Memory that moved

- The heap, the main stack, the kernel's pages and arenas aren't taken to move. Memory that left or
  joined one may be shown as growth with no "?". The one exception is that vanished swap may go to
  or from an arena that gained or gave up addresses.
- A new region that holds too little to be where a buffer went, such as a thread's stack, can stop
  that buffer's move from being followed in two ways. If it takes the buffer's old addresses, it
  looks like what's left of the buffer, so only the rest can be followed. And if it's taken for the
  end of another move, the region that it displaces may become a rival.
- A real leak gets a "?" too, if enough like memory was unmapped between the same two snapshots.
- Memory that only moved may have no "?" if it's a tenth or less of the region's growth, or under 1
  MiB. Each region is judged alone, so many small ones can add up to more in their family.
- Resident memory that only moved can also be shown as growth with no "?" in these cases:
  - It moved onto old addresses, where the earlier snapshot had anonymous memory too.
  - It left its own addresses mapped, as MREMAP_DONTUNMAP does, or other anonymous memory took them.
  - The region that it left gained other memory. Only the net fall in that region's total counts.
  - Its permissions or its label changed. Regions that are compared together go by those of the one
    that holds the most.
  - It's in a file, or in shared memory other than `anon_inode:`, and wasn't followed there. That
    happens if the new mapping is smaller, is over eight times as large, starts elsewhere in the
    file or is one of several. Both ends are then in the file's family, so that figure is right.

### Swap

- If vanished swap was really freed, the growth that it's set against is understated, though the
  total isn't.
- If one region frees swapped pages and acquires as many new ones, that looks like a return from
  swap. If those pages moved instead, they may be shown as growth where they arrive, with no "?".
- Counts can't show swapped pages leaving a region while others in it go out to swap between the
  same two snapshots. Only the net fall in its swap count is seen, so the rest of the pages that
  left may be shown as growth where they arrive, with no "?". Snapshots that are closer together
  make that rarer.
- If a private mapping of a file loses its swapped pages and the file is read again, that may be
  shown as back from swap, with no mark.
- In a private mapping of a file that lives in memory, smaps can't say which kind was swapped. It
  counts as own, so its return may look like a change of kind.
- With `--only`, what's back from swap goes by the chosen kinds' swap counts. If a file in memory is
  remapped from shared to private at the same address, its swap becomes own. `--only files` or
  `--only shared` may then say that pages came back, though the kernel's count didn't fall.

### Uses and kinds

- Arenas and threads' stacks are known by their shape and neighbors. A use that's told by shape has
  no mark, so buffers with a guard page may be listed as threads' stacks.
- Shared memory is known by its name. It includes every region whose name begins with `anon_inode:`,
  such as an io_uring ring. A file on a tmpfs other than /dev/shm, such as /run, has File pages,
  though the kernel can't drop them. So do a device's mapping, a socket's ring and an aio ring.
- Pages of files and shared memory count in full, even if other processes use them too.

### Snapshots

- It doesn't read /proc/PID/task, so it can't follow a process once its main thread has ended. Give
  it another thread's id then. Such a snapshot can't be compared with an earlier one by the pid.
- A bad read can pass the check that's described under "What's checked as it runs", since the
  process's own size can be wrong too. For a process with 2,000 regions that moved 100 MiB every
  millisecond, it was 100 MiB high in about 1% of readings, and about 2% of snapshots had the region
  twice with no warning.
- A plain copy of smaps doesn't get that check, and counts as settled. So does a saved snapshot with
  no `is_unsettled`, even if an older build saved it from a bad read.
- A plain copy of smaps that was cut exactly between two regions isn't refused. Nor is damage that
  leaves possible regions, such as a changed digit, a missing region or the loss of every region's
  kinds, since there's no checksum.
- An exec isn't noticed if it leaves the code and the stack at the addresses that they had, which
  can happen if address randomization is off. The program's own file isn't checked.
- On a disk that ignores modes, such as FAT, a snapshot has the mount's mode, and `snap` warns if
  others can read it.
- Older builds can't read a snapshot that has kinds. Those that they saved still open, and have
  none.

### Watching

- A hangup ends `watch` with no report, as when an ssh session drops. `nohup` avoids that.
- With `--save`, names go by the second, so a snapshot waits until the last one's second is over.
  That slows an `--every` below 1s, and can delay the report after Ctrl-C by up to a second.
- A snapshot can't be saved if its name is taken, as by another watch in the same folder, or if the
  clock is set back past the last one. Either stops the watch.
- If DIR is renamed and made again, `watch --save` goes on in the new one, so its files end up in
  two folders.
- A failing disk may leave the whole file there, though its save failed. The report then includes it
  if it can be read back, but a power cut may still lose it.

## What's proved

In short, it's proved that a comparison adds up, that splits, merges and pages that come back from
swap to the same region aren't growth, and that a match that's a guess is marked. It isn't proved
that a move is found, or that it's followed to the right region. So memory that only moved, even
pages that came back from swap, can be shown as growth. That has a "?", within the limits above, and
the totals still hold.

Every report is printed from a comparison of two snapshots, and the rules below hold for any such
comparison. Regions that are compared together count as one, which is called a *change* here. With
`--only`, their counts are those of the chosen kinds.

**It adds up.**
- Each region of either snapshot is in exactly one change, and each change is in one family.
- The changes add up exactly to the change in the snapshots' totals: in growth, in resident memory
  and in swap. The families are in order of growth.
- In the table of causes, each row has the figures of its cause's changes, and the rows add up to
  the total in all four columns.
- A change's figures are its own regions', apart from the moves that it lists. Moves can only bring
  its growth closer to zero.

**A family with a region that grew is ranked.** It's among those that grew or that grew in part,
and never among those that shrank. Those three parts of the ranking add up to its total.

**Splits and merges aren't growth.**
- Regions are compared together just if they have the same thing behind them and overlaps join them.
- If they hold as much together as they did, their growth is zero. So a region that splits or merges
  within its own addresses, and holds as much there, shows none, whatever happens around it.

**Nor are pages that come back from swap to the same region.**
- If a region's swap fell, that much of any rise in its resident memory isn't growth. No page is
  counted both as growth and as back from swap.
- Swap that vanished from a region is set against growth where it could have gone, until one of them
  runs out. That's in the same file, or for memory with no file, in other such memory. It leaves out
  the heap, the main stack, the kernel's pages, and arenas that have kept the same addresses.
- No region is said to have lost more swapped pages to others than its swap count fell by.
- No more is back from swap than the swap counts fell by, and so none is if no count fell.

**A match that's a guess is marked.**
- Every move is listed at both ends. It's a guess unless it's from one mapping of a part of a file
  to another that has all of that part, by the same name. So every anonymous move is one.
- A change or a family with no mark has no guessed move, no file with two names, and no growth among
  regions with different uses.
- An anonymous change with no mark has only its own regions' figures. If it's in both snapshots, it
  has kept its start or its end.
- If a change that grew has no mark, neither sort of memory that could have moved there comes to
  both over a tenth of its growth and 1 MiB. That the two sorts are added together is only tested.

**The kinds add up, and `--only` counts just the chosen ones.**
- A comparison has figures for the kinds just if both of its snapshots have kinds. They follow the
  definitions above, none is negative, and they add up to each snapshot's total.
- With `--only`, each region holds just what it has of the chosen kinds, and growth is exactly those
  kinds' change. A comparison's totals are those of all the memory, or else of the kinds that it
  says it counts.
- Pages that come back from swap change no kind's total, if they come back as Anonymous just when
  the mapping is private.

**A comparison is unsettled** exactly when one of its own two snapshots is.

**Snapshots that name different processes are never compared,** even if they're far apart in a
series. Nor are those between which the process's code or stack moved, as on an exec. No others are
refused as a mismatch, so a plain copy of smaps, which names no process, goes with any snapshot.

**With `--save`, saving comes before reporting.** This is proved of the step that takes in each
snapshot after the first.
- The snapshot is only saved once it's accepted as part of the series.
- Its interval's line is only printed once it's saved, or its file is found after a failed save.
- It's only saved if it's of a later second than the last one that was.

The compiler also checks that it only writes by the library's call that saves a private file with a
new name, and that it never signals or starts a process. Besides the files and the folder that you
name, it can only read a process's smaps and stat, and the boot's id.

## What's only tested

The proofs start from the regions that were read, and stop at the figures and doubts to be printed.

- **Reading** /proc and snapshots is only tested. That includes a process that exits, execs or moves
  a region in the middle of a read, and telling that a snapshot is unsettled.
- **The order of a series** is only tested: each snapshot is compared with the next, and then the
  first with the last.
- **Printing** is only tested, as text and as JSON. The tests check that the printed tables add up,
  that each line has its "?", and that a comparison says so if it's unsettled or counts only some
  kinds. They also check whether a family is shown as growing or as grown in part, and the order of
  those that grew in part.
- **A region's use** is taken as given by the proofs, and so are its cause, its family and whether
  it's anonymous or shared memory. So are the addresses that a change gained or gave up, and whether
  its regions have different names or uses. Working those out is only tested.
- **Finding moves** is only tested, and so is finding all the rivals that make a file's move a
  guess. Tests on drawn maps check that a move takes no more than its addresses can hold, and that
  regions which hold too little make no difference to it.
- **Whether unmarked growth was really acquired** is tried on drawn buffers that merge, move, leak
  and come back from swap. So is telling which regions have the same permissions and label.
- **The doubts** of every change are compared with a plain model's, on drawn maps. That's the only
  check that there are no needless ones, and on the doubt about whether growth is in a new region or
  an old one.
- **Swapped pages whose region has moved** are tested against an address space that's simulated page
  by page. It checks that the counts tell what really happened to them, apart from those that a net
  fall hides. **No test uses real swap.**
- **Some of the work on kinds** is only tested: reading the words after `--only`, how much of each
  kind is resident and how much in swap, and that a split or a merge changes no page's kind. The
  last two are compared with maps that are drawn page by page.
- **The rest of `--save`** is tried on drawn maps, and with simulated kills, power cuts and disk
  errors. The tests check that the first snapshot is saved, that every later one goes through the
  proved step, each file's name and contents, that a file is found after a failed save, and that
  `diff` repeats the watch's report. No test fills a real disk.
- **A saved snapshot's mode** is tested to be 0600. No test uses a disk that ignores modes.

Two scripts try the built program. test/live.py changes a real process in known ways, and checks the
report against those and the kernel's own total. It also saves a watch of 65,000 regions, and
compares 4,321 files, which is twelve hours at the usual 10s. test/large.py compares maps of 65,530
regions, which take under a second each. A million take 7 to 11 seconds and 4.5 GB, or nearly 5 GB
with `--only`.

## What's checked as it runs

A snapshot is refused if it's cut short, has lost a field other than `is_unsettled`, has no regions,
or has any that are impossible or overlap. So is one whose kinds are malformed, repeated, impossible
or only in some regions.

The process runs while it's read, so a region that moves just then can be listed twice, or not at
all. Each read is checked against the process's own sizes just before and after it, and made again
if it's 1 MiB or more outside them. If ten reads are all off, the nearest is used, and the snapshot
is *unsettled*:
- `snap` saves it with `"is_unsettled":true`, warns on standard error, and exits with 0. A settled
  snapshot is saved without that field.
- A comparison is unsettled if either of its own two snapshots is. Its report has the same warning,
  its line in a series ends in "(? unsettled snapshot)", and its JSON has `"is_unsettled":true`.

## Working on it

`stet prove` checks the proofs, and `stet test --scripts` runs the tests. NOTES.md has the rules
that any change has to keep.

To learn the code, start at `between` in src/matching.stet, which calls each stage of a comparison
in turn. A module's tests are beside it, and build their regions with src/samples.tests. The tests
that run whole commands are in src/end_to_end, with a file for each subject, and write their inputs
with src/end_to_end/inputs.tests.
