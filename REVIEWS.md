# Reviews

## 2027-01-07, at 9d3ae23

Two bugs, both in following regions that move. The totals are right in both. None in `--save`.

These inputs are plain copies of smaps, written by this function, in KiB:

    r() { printf '%s rw-p 00000000 00:00 0 %s\nRss: %s kB\nSwap: %s kB\nVmFlags: rd wr\n' "$1" "$4" "$2" "$3"; }

### Bug 1. Pages back from swap are shown as new, with no mark, if another region grew too

A buffer with 64 MiB in swap is moved by realloc to ten times its size, and its pages come back.
Meanwhile another region leaks 64 MiB.

    r 10000000-14000000 0 65536 > a
    { r 20000000-48000000 65536 0; r 60000000-64000000 65536 0 '[anon:leak]'; } > b
    memwent diff a b

**Right answer:** the leak grew by 65,536, and the buffer by nothing. The counts can't say which of
the two got the swapped pages, so at the least the growth that's shown needs a "?". SPEC.md and rule
3 say that returning pages are never shown as newly acquired, and none of the rule's four exceptions
applies. Rule 4 says that a guess is marked.

**It printed** the buffer as the only growth, with no "?" on it or on its family. The leak isn't in
the ranking. The one uncertain match, "10000000 to 60000000", doesn't name the buffer's new address.

     Growth    Growing families
    +65,536    1. New anonymous regions: rw-p, 256 MiB or more each
                    +65,536 at 20000000-48000000, new

Without the leak, the buffer rightly shows no growth. A buffer that only doubles meets this too. If
`b` is `r 20000000-28000000 65536 0; r 30000000-36400000 65536 0`, the report says "but others fit
too" of the move to 30000000, and still shows 20000000 as new with no "?".

### Bug 2. An unrelated new region, such as a thread's stack, makes it lose a move

In a real process with glibc:

    char *a = malloc(6 << 20); memset(a, 1, 6 << 20);
    // memwent snap PID before.json
    pthread_create(&thread, 0, idle, 0);  // The usual 8 MiB stack, of which it touches 8 KiB.
    a = realloc(a, 12 << 20);
    // memwent since before.json

**Right answer:** the buffer moved and didn't grow, and the move is marked as a guess. That's what
it prints without the thread. SPEC.md says that it follows regions that move, and this move is within
the limits in NOTES.md. The stack holds 8 KiB, so it can't be where 6 MiB went.

**It printed** "It grew by 72 KiB", and then ranked the buffer first, with no "?" anywhere:

    +6,148    1. New anonymous regions: rw-p, 1 to 16 MiB each
                   +6,148 at 7f1152917000-7f1153518000, new

The table of causes had +6,148 under new regions and -6,148 under existing ones. Here's the same with
copies of smaps. It shows +65,540 of new regions, where 4 KiB was acquired. Without the last region,
the move is found.

    r 10000000-14000000 65536 0 > a
    { r 20000000-28000000 65536 0; r 30000000-36400000 4 0; } > b

### Gaps that could hurt, for the owner to decide

Each was seen. Most are in README.md or NOTES.md already.
- **A second watch in the same folder can end the first.** With both at `--every 1s`, on different
  processes, the one that was there first stopped with "it already exists". The newcomer went on.
- **A hangup ends `watch` with no report,** as when an ssh session drops. Without `--save`, only the
  intervals' lines are left.
- **If DIR is renamed and made again,** as by log rotation, `watch` goes on in the new one and exits
  with 0. Its files are then in two folders, so `diff DIR/*.json` gives another report.
- **Freed swap can hide a leak.** If 64 MiB of swap is unmapped while another region leaks 64 MiB, no
  family grew, and "64.0 MiB came back from swap". That's an uncertain match. If both happen in one
  region, there's no mark at all.
- **A file's move is certain even when the kinds rule it out.** A private mapping of a file on disk,
  with 64 MiB in swap, is unmapped. The file is mapped elsewhere and read. The report says "64.0 MiB
  came back from swap", with no mark, though its own table has Own -65,536 and File pages +65,536.
- **Rule 3's first three exceptions have no mark.** Each showed 64 MiB of swapped pages as new. With
  `--only shared`, the remapped file in README.md is said to be back from swap, also with no mark.
- **A plain copy that's cut between two regions** gives a report: "It shrank by 12.5 MiB". And with
  plain copies, the JSON has no word that the process wasn't checked. It only lacks fields.
- **An exec under `setarch -R`** is compared as one program: "It shrank by 50.1 MiB".

### What was tried, and held

- `--save` on a busy Node process, with `--json`, `--only` and `--top`, ended by two Ctrl-Cs: `diff`
  repeated the output each time. It printed its report and exited with 1 when the folder was
  removed, a file size limit was hit, or the process died. Also a full standard output, and a pause.
- Folders reached through links, or with odd or non-UTF-8 names. Snapshots through pipes. A report, a
  doubled copy, maps and smaps_rollup given as snapshots. Odd names of processes and mapped files.
- 150 watches at `--every 1ms` lost no signal, and one of 20,000 intervals didn't grow.
- 560 snapshots of processes busy with malloc, realloc, mprotect or threads: none failed or was
  unsettled. The bad read that README.md warns of didn't show in 600 snapshots.
- 2,500 saved snapshots with changed values, and ones cut short: no panic. On 2,000 drawn pairs of
  maps, the printed ranking and the JSON added up.
- Maps of 65,000 regions in twelve awkward shapes took under 0.5 s, and `diff` of 43,200 files 3 s.

Not tried: real swap, hugetlb pages, a really full disk, a power cut, or setting the clock back.
