// What a report says of memory that moved, or may have.
import server/scenarios { run_command, write_file }
import ../main { expect_diff, with_service }
import ../samples { mib }
import ./inputs { Mapping, file, guard, index_db, named, region, smaps }

test "a buffer that moved while its neighbor was freed isn't sure growth" with scenarios {
  copies = [
    smaps([region(0x7f00_0000_0000, 65 * mib, 65 * mib)]),
    smaps([region(0x7f01_0000_0000, 128 * mib, 64 * mib)]),
  ]
  expect_diff(copies, """
    A plain copy of smaps doesn't name its process, so that wasn't checked.
    It shrank by 1.0 MiB.

    KiB       Before   After  Change
    Resident  66,560  65,536  -1,024
    In swap        0       0       0
    Total     66,560  65,536  -1,024

    Cause                        Growth  Resident  In swap  Back from swap
    New anonymous regions       +65,536   +65,536        0               0
    Unmapped anonymous regions  -66,560   -66,560        0               0
    Total                        -1,024    -1,024        0               0

     Growth     Growing families
    +65,536  ?  1. New anonymous regions: rw-p, 16 to 256 MiB each
             ?       +65,536 at 7f0100000000-7f0108000000, new
    -66,560     1 that shrank
     -1,024     Total

    At stake     Uncertain matches
      65,536  ?  7f0100000000-7f0108000000: it may be memory that moved here

    Regions: 1 new, 1 gone.

    """)
}

test "growth is marked if over a tenth of it, and 1 MiB or more, could have moved there"
    with scenarios {
  morning = [
    region(0x7f00_0000_0000, 128 * mib, 128 * mib),
    region(0x7f07_0000_0000, 512 * mib, 100 * mib),
  ]

  evening = [
    region(0x7f01_0000_0000, 96 * mib, 48 * mib),
    region(0x7f02_0000_0000, 160 * mib, 80 * mib),
    region(0x7f03_0000_0000, 1280 * mib, 1280 * mib),
    region(0x7f04_0000_0000, mib, mib),
    region(0x7f05_0000_0000, 1020, 1020),
    region(0x7f06_0000_0000, 32 * mib, 32 * mib, of: named("[anon:queue]")),
    region(0x7f07_0000_0000, 512 * mib, 140 * mib),
  ]

  copies = [smaps(morning), smaps(evening)]
  expect_diff(copies, """
    A plain copy of smaps doesn't name its process, so that wasn't checked.
    It grew by 1.32 GiB.

    KiB        Before      After      Change
    Resident  233,472  1,619,964  +1,386,492
    In swap         0          0           0
    Total     233,472  1,619,964  +1,386,492

    Cause                           Growth    Resident  In swap  Back from swap
    New anonymous regions       +1,476,604  +1,476,604        0               0
    Existing anonymous regions     +40,960     +40,960        0               0
    Unmapped anonymous regions    -131,072    -131,072        0               0
    Total                       +1,386,492  +1,386,492        0               0

        Growth     Growing families
    +1,310,720     1. New anonymous regions: rw-p, 256 MiB or more each
                        +1,310,720 at 7f0300000000-7f0350000000, new
      +131,072  ?  2. New anonymous regions: rw-p, 16 to 256 MiB each
                ?       +81,920 at 7f0200000000-7f020a000000, new
                ?       +49,152 at 7f0100000000-7f0106000000, new
       +40,960     3. Existing anonymous regions: rw-p, 256 MiB or more each
                        +40,960 at 7f0700000000-7f0720000000, in place
       +32,768     4. New anonymous regions: queue
                        +32,768 at 7f0600000000-7f0602000000, new
        +1,024  ?  5. New anonymous regions: rw-p, 1 to 16 MiB each
                ?       +1,024 at 7f0400000000-7f0400100000, new
        +1,020     6. New anonymous regions: rw-p, under 1 MiB each
                        +1,020 at 7f0500000000-7f05000ff000, new
      -131,072     1 that shrank
    +1,386,492     Total

    At stake     Uncertain matches
      81,920  ?  7f0200000000-7f020a000000: it may be memory that moved here
      49,152  ?  7f0100000000-7f0106000000: it may be memory that moved here
       1,024  ?  7f0400000000-7f0400100000: it may be memory that moved here

    Regions: 1 in place, 6 new, 1 gone.

    """)
}

test "swap and resident memory that could have moved are added together" with scenarios {
  morning = [
    region(0x7f00_0000_0000, 600, swap: 600, of: Mapping { permissions: "r--p" }),
    region(0x7f01_0000_0000, 600, 600),
  ]

  evening = [
    region(0x7f02_0000_0000, 8 * mib, 8 * mib),
    region(0x7f03_0000_0000, 64 * mib, 64 * mib, of: named("[anon:leak]")),
    region(0x7f04_0000_0000, 8 * mib, 4 * mib, of: named("[anon:queue]")),
  ]

  expect_diff([smaps(morning), smaps(evening)], """
    A plain copy of smaps doesn't name its process, so that wasn't checked.
    It grew by 74.8 MiB. 600 KiB came back from swap, which isn't growth.

    KiB       Before   After   Change
    Resident     600  77,824  +77,224
    In swap      600       0     -600
    Total      1,200  77,824  +76,624

    Cause                        Growth  Resident  In swap  Back from swap
    New anonymous regions       +77,224   +77,824     -600             600
    Unmapped anonymous regions     -600      -600        0               0
    Total                       +76,624   +77,224     -600             600

     Growth     Growing families
    +64,936  ?  1. New anonymous regions: leak
             ?       +64,936 at 7f0300000000-7f0304000000, new
     +8,192  ?  2. New anonymous regions: rw-p, 1 to 16 MiB each
             ?       +8,192 at 7f0200000000-7f0200800000, new
     +4,096     3. New anonymous regions: queue
                     +4,096 at 7f0400000000-7f0400800000, new
       -600     1 that shrank
    +76,624     Total

    At stake     Uncertain matches
       8,192  ?  7f0200000000-7f0200800000: it may be memory that moved here
         600  ?  7f0000000000 to 7f0300000000: swapped pages vanished there, and may have come back here

    Regions: 3 new, 2 gone.

    """)
}

test "a buffer that came back from swap isn't sure growth if a leak is taken for its pages"
    with scenarios {
  copies = [
    smaps([region(0x7f00_0000_0000, 64 * mib, 0, swap: 64 * mib)]),
    smaps([
      region(0x7f01_0000_0000, 640 * mib, 68 * mib),
      region(0x7f02_0000_0000, 80 * mib, 80 * mib, of: named("[anon:leak]")),
    ]),
  ]
  expect_diff(copies, """
    A plain copy of smaps doesn't name its process, so that wasn't checked.
    It grew by 84.0 MiB. 64.0 MiB came back from swap, which isn't growth.

    KiB       Before    After    Change
    Resident       0  151,552  +151,552
    In swap   65,536        0   -65,536
    Total     65,536  151,552   +86,016

    Cause                   Growth  Resident  In swap  Back from swap
    New anonymous regions  +86,016  +151,552  -65,536          65,536
    Total                  +86,016  +151,552  -65,536          65,536

     Growth     Growing families
    +69,632  ?  1. New anonymous regions: rw-p, 256 MiB or more each
             ?       +69,632 at 7f0100000000-7f0128000000, new
    +16,384  ?  2. New anonymous regions: leak
             ?       +16,384 at 7f0200000000-7f0205000000, new
    +86,016     Total

    At stake     Uncertain matches
      69,632  ?  7f0100000000-7f0128000000: it may be memory that moved here
      65,536  ?  7f0000000000 to 7f0200000000: swapped pages vanished there, and may have come back here

    Regions: 2 new, 1 gone.

    """)
}

test "the JSON says that a region may have moved, unless it has a guessed move" with scenarios {
  copies = [
    smaps([region(0x7f00_0000_0000, 64 * mib, 0, swap: 64 * mib)]),
    smaps([
      region(0x7f01_0000_0000, 128 * mib, 64 * mib),
      region(0x7f02_0000_0000, 100 * mib, 64 * mib),
    ]),
  ]
  printed = `{"scope":"whole","before":{"resident":0,"swap":65536},"after":{"resident":131072,`
    + `"swap":0},"growth":65536,"families":[{"cause":"new_anonymous","name":"rw-p,`
    + ` 16 to 256 MiB each","growth":65536,"members":[{"story":"new","growth":65536,`
    + `"resident_change":65536,"swap_change":0,"back_from_swap":0,"doubts":["may_have_moved"],`
    + `"before":[],"after":[{"start":"7f0100000000","end":"7f0108000000","permissions":"rw-p",`
    + `"name":"","resident":65536,"swap":0}],"moved_in":[],"moved_out":[]}]},`
    + `{"cause":"unmapped_anonymous","name":"rw-p, 16 to 256 MiB each","growth":0,`
    + `"members":[{"story":"moved_away","growth":0,"resident_change":0,"swap_change":0,`
    + `"back_from_swap":0,"doubts":["guessed_move"],"before":[{"start":"7f0000000000",`
    + `"end":"7f0004000000","permissions":"rw-p","name":"","resident":0,"swap":65536}],`
    + `"after":[],"moved_in":[],"moved_out":[{"from":"7f0000000000","to":"7f0200000000",`
    + `"amount":{"resident":0,"swap":65536},"evidence":"neighbors","is_guess":true}]}]},`
    + `{"cause":"old_anonymous","name":"rw-p, 16 to 256 MiB each","growth":0,`
    + `"members":[{"story":"moved","growth":0,"resident_change":65536,"swap_change":-65536,`
    + `"back_from_swap":65536,"doubts":["guessed_move"],"before":[],`
    + `"after":[{"start":"7f0200000000","end":"7f0206400000","permissions":"rw-p","name":"",`
    + `"resident":65536,"swap":0}],"moved_in":[{"from":"7f0000000000","to":"7f0200000000",`
    + `"amount":{"resident":0,"swap":65536},"evidence":"neighbors","is_guess":true}],`
    + `"moved_out":[]}]}]}`
    + "\n"
  expect_diff(copies, printed, options: "--json")
}

// These have other permissions than the region that lost its swap, so only the swap ties them to
// it.
test "pages back from swap aren't sure growth in an interval, whatever their region has become"
    with scenarios {
  with_service(() => {
    write_file("a", smaps([region(0x7f00_0000_0000, 64 * mib, 0, swap: 64 * mib)]))
    write_file("b", smaps([
      region(0x7f01_0000_0000, 64 * mib, 64 * mib, of: Mapping { permissions: "r--p" }),
      region(0x7f02_0000_0000, 80 * mib, 80 * mib, of: Mapping { permissions: "rwxp" }),
    ]))
    expect run_command("diff a b b").stdout
      .contains("  +65,536 New anonymous regions: r--p, 16 to 256 MiB each ?\n")
  })
}

test "starting a thread doesn't lose a buffer's move" with scenarios {
  thread = [region(0x7f02_0000_0000, 4, of: guard), region(0x7f02_0000_1000, 8 * mib, 8)]
  copies = [
    smaps([region(0x7f00_0000_0000, 6 * mib, 6 * mib)]),
    smaps([region(0x7f01_0000_0000, 12 * mib, 6 * mib)] + thread),
  ]
  expect_diff(copies, """
    A plain copy of smaps doesn't name its process, so that wasn't checked.
    It grew by 8 KiB.

    KiB       Before  After  Change
    Resident   6,144  6,152      +8
    In swap        0      0       0
    Total      6,144  6,152      +8

    Cause   Growth  Resident  In swap  Back from swap
    Stacks      +8        +8        0               0
    Total       +8        +8        0               0

    Growth    Growing families
        +8    1. Stacks: thread stacks
                   +8 at 7f0200001000-7f0200801000, new
        +8    Total

    At stake     Uncertain matches
       6,144  ?  7f0000000000 to 7f0100000000: its size fits, and it has the same neighbors

    Regions: 1 moved, 2 new.

    """)
}

test "a file's move is a guess if it has another name, is in pieces or has a rival" with scenarios {
  (twice, window) = (file(13, "/srv/twice.db"), file(14, "/srv/window.db"))
  morning = [
    region(0x7f00_0000_0000, 64 * mib, 20 * mib, of: index_db),
    region(0x7f01_0000_0000, 16 * mib, 7 * mib, of: file(12, "/var/old.log")),
    region(0x7f02_0000_0000, 32 * mib, 6 * mib, of: twice),
    region(0x7f03_0000_0000, 12 * mib, 12 * mib, of: window),
  ]

  evening = [
    region(0x7f03_0040_0000, 4 * mib, 4 * mib, of: Mapping { ..window, offset: 0x40_0000 }),
    region(0x7f10_0000_0000, 128 * mib, 30 * mib, of: index_db),
    region(0x7f11_0000_0000, 16 * mib, 11 * mib, of: file(12, "/srv/cache.bin")),
    region(0x7f12_0000_0000, 32 * mib, mib, of: twice),
    region(0x7f13_0000_0000, 64 * mib, 6 * mib, of: twice),
    region(0x7f14_0000_0000, 12 * mib, 10 * mib, of: window),
  ]

  expect_diff([smaps(morning), smaps(evening)], """
    A plain copy of smaps doesn't name its process, so that wasn't checked.
    It grew by 17.0 MiB.

    KiB       Before   After   Change
    Resident  46,080  63,488  +17,408
    In swap        0       0        0
    Total     46,080  63,488  +17,408

    Cause          Growth  Resident  In swap  Back from swap
    Mapped files  +17,408   +17,408        0               0
    Total         +17,408   +17,408        0               0

     Growth     Growing families
    +10,240     1. Mapped files: /srv/index.db
                     +10,240 at 7f1000000000-7f1008000000, moved
     +4,096  ?  2. Mapped files: /srv/cache.bin
             ?       +4,096 at 7f1100000000-7f1101000000, moved
     +2,048  ?  3. Mapped files: /srv/window.db
             ?       +2,048 at 7f1400000000-7f1400c00000, moved
     +1,024  ?  4. Mapped files: /srv/twice.db
                     +1,024 at 7f1200000000-7f1202000000, new
    +17,408     Total

    At stake     Uncertain matches
       8,192  ?  7f0300000000 to 7f1400000000: it starts at the same place in the same file, but is in pieces
       7,168  ?  7f0100000000 to 7f1100000000: it has the same inode by another name, so it may be another file
       6,144  ?  7f0200000000 to 7f1300000000: it's the same part of the same file, but others fit too

    Regions: 1 trimmed, 4 moved, 1 new.

    """)
}

test "an anonymous move says what it rests on, and isn't followed if two regions merely fit"
    with scenarios {
  library = region(0x7f08_0000_0000, mib, mib, of: file(9, "/lib/libc.so"))
  morning = [
    region(0x7f00_0000_0000, 40 * mib, 40 * mib, of: named("[anon:near]")),
    region(0x7f01_0000_0000, 30 * mib, 30 * mib, of: named("[anon:far]")),
    region(0x7f02_0000_0000, 20 * mib, 20 * mib, of: named("[anon:grown]")),
    region(0x7f03_0000_0000, 10 * mib, 10 * mib, of: named("[anon:lost]")),
    library,
  ]

  evening = [
    region(0x7f04_0000_0000, 40 * mib, 40 * mib, of: named("[anon:near]")),
    library,
    region(0x7f09_0000_0000, 30 * mib, 30 * mib, of: named("[anon:far]")),
    region(0x7f0a_0000_0000, 60 * mib, 25 * mib, of: named("[anon:grown]")),
    region(0x7f0b_0000_0000, 20 * mib, 12 * mib, of: named("[anon:lost]")),
    region(0x7f0c_0000_0000, 30 * mib, 11 * mib, of: named("[anon:lost]")),
  ]

  expect_diff([smaps(morning), smaps(evening)], """
    A plain copy of smaps doesn't name its process, so that wasn't checked.
    It grew by 18.0 MiB.

    KiB        Before    After   Change
    Resident  103,424  121,856  +18,432
    In swap         0        0        0
    Total     103,424  121,856  +18,432

    Cause                        Growth  Resident  In swap  Back from swap
    New anonymous regions       +23,552   +23,552        0               0
    Existing anonymous regions   +5,120    +5,120        0               0
    Unmapped anonymous regions  -10,240   -10,240        0               0
    Total                       +18,432   +18,432        0               0

     Growth     Growing families
    +23,552  ?  1. New anonymous regions: lost
             ?       +12,288 at 7f0b00000000-7f0b01400000, new
             ?       +11,264 at 7f0c00000000-7f0c01e00000, new
     +5,120  ?  2. Existing anonymous regions: grown
             ?       +5,120 at 7f0a00000000-7f0a03c00000, moved
    -10,240     1 that shrank
    +18,432     Total

    At stake     Uncertain matches
      40,960  ?  7f0000000000 to 7f0400000000: it has the same size, amount held and neighbors
      30,720  ?  7f0100000000 to 7f0900000000: it has the same size and amount held
      20,480  ?  7f0200000000 to 7f0a00000000: it's the only region whose size fits
      12,288  ?  7f0b00000000-7f0b01400000: it may be memory that moved here
      11,264  ?  7f0c00000000-7f0c01e00000: it may be memory that moved here

    Regions: 1 in place, 3 moved, 2 new, 1 gone.

    """)
}
