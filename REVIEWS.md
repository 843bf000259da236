# Reviews

## 2027-01-07, at 9d3ae23

Two bugs, both in following regions that move. The totals are right in both. None in `--save`.

These inputs are plain copies of smaps, written by this function, in KiB:

    r() { printf '%s rw-p 00000000 00:00 0 %s\nRss: %s kB\nSwap: %s kB\nVmFlags: rd wr\n' "$1" "$4" "$2" "$3"; }

### Bug 1. Pages back from swap are shown as new, with no mark, if another region grew too

A buffer with 64 MiB in swap is moved by realloc to ten times its size, and its pages come back.
Meanwhile another region leaks 64 MiB.

    r 10000000-14000000 0 65536 > a
    { r 20000000-48000000 65536 0; r 60000000-64000000 65536 0 '[anon:leak]'; } > b
    memwent diff a b

**Right answer:** the leak grew by 65,536, and the buffer by nothing. The counts can't say which of
the two got the swapped pages, so at the least the growth that's shown needs a "?". SPEC.md and rule
3 say that returning pages are never shown as newly acquired, and none of the rule's four exceptions
applies. Rule 4 says that a guess is marked.

**It printed** the buffer as the only growth, with no "?" on it or on its family. The leak isn't in
the ranking. The one uncertain match, "10000000 to 60000000", doesn't name the buffer's new address.

     Growth    Growing families
    +65,536    1. New anonymous regions: rw-p, 256 MiB or more each
                    +65,536 at 20000000-48000000, new

Without the leak, the buffer rightly shows no growth. A buffer that only doubles meets this too. If
`b` is `r 20000000-28000000 65536 0; r 30000000-36400000 65536 0`, the report says "but others fit
too" of the move to 30000000, and still shows 20000000 as new with no "?".

### Bug 2. An unrelated new region, such as a thread's stack, makes it lose a move

In a real process with glibc:

    char *a = malloc(6 << 20); memset(a, 1, 6 << 20);
    // memwent snap PID before.json
    pthread_create(&thread, 0, idle, 0);  // The usual 8 MiB stack, of which it touches 8 KiB.
    a = realloc(a, 12 << 20);
    // memwent since before.json

**Right answer:** the buffer moved and didn't grow, and the move is marked as a guess. That's what
it prints without the thread. SPEC.md says that it follows regions that move, and this move is within
the limits in NOTES.md. The stack holds 8 KiB, so it can't be where 6 MiB went.

**It printed** "It grew by 72 KiB", and then ranked the buffer first, with no "?" anywhere:

    +6,148    1. New anonymous regions: rw-p, 1 to 16 MiB each
                   +6,148 at 7f1152917000-7f1153518000, new

The table of causes had +6,148 under new regions and -6,148 under existing ones. Here's the same with
copies of smaps. It shows +65,540 of new regions, where 4 KiB was acquired. Without the last region,
the move is found.

    r 10000000-14000000 65536 0 > a
    { r 20000000-28000000 65536 0; r 30000000-36400000 4 0; } > b

### Gaps that could hurt, for the owner to decide

Each was seen. Most are in README.md or NOTES.md already.
- **A second watch in the same folder can end the first.** With both at `--every 1s`, on different
  processes, the one that was there first stopped with "it already exists". The newcomer went on.
- **A hangup ends `watch` with no report,** as when an ssh session drops. Without `--save`, only the
  intervals' lines are left.
- **If DIR is renamed and made again,** as by log rotation, `watch` goes on in the new one and exits
  with 0. Its files are then in two folders, so `diff DIR/*.json` gives another report.
- **Freed swap can hide a leak.** If 64 MiB of swap is unmapped while another region leaks 64 MiB, no
  family grew, and "64.0 MiB came back from swap". That's an uncertain match. If both happen in one
  region, there's no mark at all.
- **A file's move is certain even when the kinds rule it out.** A private mapping of a file on disk,
  with 64 MiB in swap, is unmapped. The file is mapped elsewhere and read. The report says "64.0 MiB
  came back from swap", with no mark, though its own table has Own -65,536 and File pages +65,536.
- **Rule 3's first three exceptions have no mark.** Each showed 64 MiB of swapped pages as new. With
  `--only shared`, the remapped file in README.md is said to be back from swap, also with no mark.
- **A plain copy that's cut between two regions** gives a report: "It shrank by 12.5 MiB". And with
  plain copies, the JSON has no word that the process wasn't checked. It only lacks fields.
- **An exec under `setarch -R`** is compared as one program: "It shrank by 50.1 MiB".

### What was tried, and held

- `--save` on a busy Node process, with `--json`, `--only` and `--top`, ended by two Ctrl-Cs: `diff`
  repeated the output each time. It printed its report and exited with 1 when the folder was
  removed, a file size limit was hit, or the process died. Also a full standard output, and a pause.
- Folders reached through links, or with odd or non-UTF-8 names. Snapshots through pipes. A report, a
  doubled copy, maps and smaps_rollup given as snapshots. Odd names of processes and mapped files.
- 150 watches at `--every 1ms` lost no signal, and one of 20,000 intervals didn't grow.
- 560 snapshots of processes busy with malloc, realloc, mprotect or threads: none failed or was
  unsettled. The bad read that README.md warns of didn't show in 600 snapshots.
- 2,500 saved snapshots with changed values, and ones cut short: no panic. On 2,000 drawn pairs of
  maps, the printed ranking and the JSON added up.
- Maps of 65,000 regions in twelve awkward shapes took under 0.5 s, and `diff` of 43,200 files 3 s.

Not tried: real swap, hugetlb pages, a really full disk, a power cut, or setting the clock back.

## 2027-01-07, a second review, at f07d55b

It looked where the first didn't. Two more bugs, again in following regions that move. The totals are
right in both. `r` is the function above.

### Bug 3. A move is lost if the region that it left gave up anything else

The kernel merges malloc's large buffers into one region, so this is the usual case for a service
that has several. Unlike bug 2, it needs no unrelated new region. In a real process with glibc:

    char *a = malloc(64 << 20), *b = malloc(1 << 20);
    memset(a, 1, 64 << 20); memset(b, 1, 1 << 20);
    // memwent snap PID before.json
    a = realloc(a, 128 << 20);
    free(b);
    // memwent snap PID after.json; memwent diff before.json after.json

**Right answer:** nothing grew. `a` moved, which is marked as a guess, and 1 MiB was freed. SPEC.md
says that it follows regions that split, merge and move. This move is within the limits in NOTES.md,
and there's only one place that it could have gone.

**It printed** "It shrank by 1.0 MiB", and then this, with no "?" and no uncertain match:

    +65,540    1. New anonymous regions: rw-p, 16 to 256 MiB each
                    +65,540 at 7f51e9e09000-7f51f1e0a000, new

The same happens if the neighbor moves too. In 100 real runs each, with eight full buffers of 2 to
15 MiB, some were doubled by realloc and no new page of them was touched. An unmarked family grew by
over 1 MiB in none of the runs with one realloc, in 78 with two, and in 99 with four.

With copies of smaps, one freed page is enough. `b` shows +65,536 as new, and `c`, in which both
halves moved, shows +131,072. With `r 10000000-14000000 65536 0` as `a`, the move is found.

    r 10000000-14001000 65540 0 > a
    r 20000000-28000000 65536 0 > b
    memwent diff a b
    r 10000000-18000000 131072 0 > a
    { r 20000000-28000000 65536 0; r 30000000-38000000 65536 0; } > c
    memwent diff a c

### Bug 4. A file isn't followed if its mapping moves and gets smaller, or over eight times as large

A database raises the size of its map. In a real process, where `fd` is a file of 1 GiB:

    char *a = mmap(0, 64 << 20, PROT_READ | PROT_WRITE, MAP_SHARED, fd, 0);
    memset(a, 1, 64 << 20);
    // memwent snap PID before.json
    a = mremap(a, 64 << 20, 640 << 20, MREMAP_MAYMOVE);
    // memwent snap PID after.json; memwent diff before.json after.json

**Right answer:** "1 moved", and the file isn't in the ranking, as it prints for 512 MiB. NOTES.md
says that a file is followed by its inode, and gives the limit of one to eight times only for
anonymous moves. This is the same part of the same file, and has no rival.

**It printed** this, with no "?". The family's own figure is right, so the harm is small.

    0    Grew in part: Mapped files: /srv/db
              +65,536 at 7f2b6cc00000-7f2b94c00000, new
              -65,536 at 7f2b94c00000-7f2b98c00000, gone

Copies of smaps gave the same for a mapping of 128 MiB that holds 64 MiB, and is remapped elsewhere
at 64 MiB.

### More gaps that could hurt, for the owner to decide

Each was seen in a real process.
- **`--only own,shared` hides a leak of io_uring rings.** README.md says that a leak is in those two
  kinds. 40 leaked rings added 80 MiB, all as File pages, and that report said "Its total didn't
  change". The kernel can't drop them, and README.md only warns of tmpfs.
- **A use that's guessed from a region's shape has no mark.** In a process with one thread, 49 of 50
  buffers of 1 MiB with a guard page were "Stacks: thread stacks". Aligned pools of 64 MiB with
  MAP_NORESERVE were "Heap: malloc arenas". And under `ulimit -s 10240`, 80 MiB of real threads'
  stacks were "New anonymous regions". Each sends the reader to the wrong place.
- **Numbers in a folder's name don't make a family.** Thirty files shard0/index.db to
  shard29/index.db grew by 4 MiB each. They were thirty families, so a buffer of 8 MiB ranked first.
  NOTES.md says that files whose names differ only in numbers are one family.
- **A move that leaves its old addresses mapped isn't followed.** After MREMAP_DONTUNMAP, the 64 MiB
  that moved were ranked first as new, with no mark.

### What was tried, and held

- Known leaks in Java, Go and Node were ranked first, under a fitting cause.
- 440 snapshots of processes with up to 10,000 regions, and up to eight threads busy with mprotect,
  mmap or MADV_FREE: none failed or was unsettled.
- Watching a process of 8 GB didn't slow its mmap calls: the longest took 0.1 ms either way.
- 40 processes were killed during a watch at `--every 1ms`. Each had its report and exit code 1, and
  none was said to have shrunk as it died.
- `diff` of the newest two files, 114 times while `watch --save` was writing: none was seen in part.
- A closed standard output, a full non-blocking pipe, and `watch` of itself. Huge values of `--every`
  and `--top`. Empty paths, `-`, a name of 255 bytes, and a dangling link as the file to save.

Still not tried: real swap, hugetlb pages, a really full disk, a power cut, or setting the clock back.
