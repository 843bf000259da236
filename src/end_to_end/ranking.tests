// The ranking: which regions form a family, and where each family is listed.
import server/scenarios
import ../main { expect_diff }
import ../regions { Region }
import ../samples { mib }
import ./inputs { Mapping, file, guard, heap, named, region, smaps }

// Two regions of 1 GiB, which are one family.
fn twins(first: Int, second: Int) -> List<Region> {
  [region(0x7f00_0000_0000, 1024 * mib, first), region(0x7f00_8000_0000, 1024 * mib, second)]
}

test "a leak is shown when a region of its family releases as much" with scenarios {
  copies = [smaps(twins(100 * mib, 600 * mib)), smaps(twins(600 * mib, 100 * mib))]
  expect_diff(copies, """
    A plain copy of smaps doesn't name its process, so that wasn't checked.
    Its total didn't change.

    KiB        Before    After  Change
    Resident  716,800  716,800       0
    In swap         0        0       0
    Total     716,800  716,800       0

    Cause  Growth  Resident  In swap  Back from swap
    Total       0         0        0               0

    Growth    Growing families
         0    Grew in part: Existing anonymous regions: rw-p, 256 MiB or more each
                   +512,000 at 7f0000000000-7f0040000000, in place
                   -512,000 at 7f0080000000-7f00c0000000, in place
         0    Total

    Regions: 2 in place.

    """)
}

// The heap grows, three families grow in part, and index.db shrinks.
fn mixed_day() -> List<Text> {
  size = 1024 * mib
  morning = [heap(100 * mib, size: size)] + twins(100 * mib, 700 * mib) + [
    region(0x7f01_0000_0000, size, 40 * mib, of: file(11, "/srv/seg-1.db")),
    region(0x7f02_0000_0000, size, 80 * mib, of: file(13, "/srv/index.db")),
    region(0x7f02_8000_0000, size, 9 * mib, of: file(14, "/srv/log-1")),
    region(0x7f03_0000_0000, size, mib, of: file(15, "/srv/log-2")),
  ]

  evening = [heap(101 * mib, size: size)] + twins(600 * mib, 100 * mib) + [
    region(0x7f01_8000_0000, size, 40 * mib, of: file(12, "/srv/seg-2.db")),
    region(0x7f02_0000_0000, size, 50 * mib, of: file(13, "/srv/index.db")),
    region(0x7f02_8000_0000, size, mib, of: file(14, "/srv/log-1")),
    region(0x7f03_0000_0000, size, 3 * mib, of: file(15, "/srv/log-2")),
  ]

  [smaps(morning), smaps(evening)]
}

test "families that grew in part are in order of what their regions gained" with scenarios {
  expect_diff(mixed_day(), """
    A plain copy of smaps doesn't name its process, so that wasn't checked.
    It shrank by 135.0 MiB.

    KiB          Before    After    Change
    Resident  1,054,720  916,480  -138,240
    In swap           0        0         0
    Total     1,054,720  916,480  -138,240

    Cause                         Growth  Resident  In swap  Back from swap
    Heap                          +1,024    +1,024        0               0
    Existing anonymous regions  -102,400  -102,400        0               0
    Mapped files                 -36,864   -36,864        0               0
    Total                       -138,240  -138,240        0               0

      Growth    Growing families
      +1,024    1. Heap: main heap
                     +1,024 at 550000000000-550040000000, in place
    -102,400    Grew in part: Existing anonymous regions: rw-p, 256 MiB or more each
                     +512,000 at 7f0000000000-7f0040000000, in place
                     -614,400 at 7f0080000000-7f00c0000000, in place
           0    Grew in part: Mapped files: /srv/seg-#.db
                     +40,960 at 7f0180000000-7f01c0000000, new, /srv/seg-2.db
                     -40,960 at 7f0100000000-7f0140000000, gone, /srv/seg-1.db
      -6,144    Grew in part: Mapped files: /srv/log-#
                     +2,048 at 7f0300000000-7f0340000000, in place, /srv/log-2
                     -8,192 at 7f0280000000-7f02c0000000, in place, /srv/log-1
     -30,720    1 that shrank
    -138,240    Total

    Regions: 6 in place, 1 new, 1 gone.

    """)
}

test "--top allows as many that grew in part as that grew, and sums the rest" with scenarios {
  expect_diff(
    mixed_day(),
    printed: """
      A plain copy of smaps doesn't name its process, so that wasn't checked.
      It shrank by 135.0 MiB.

      KiB          Before    After    Change
      Resident  1,054,720  916,480  -138,240
      In swap           0        0         0
      Total     1,054,720  916,480  -138,240

      Cause                         Growth  Resident  In swap  Back from swap
      Heap                          +1,024    +1,024        0               0
      Existing anonymous regions  -102,400  -102,400        0               0
      Mapped files                 -36,864   -36,864        0               0
      Total                       -138,240  -138,240        0               0

        Growth    Growing families
        +1,024    1. Heap: main heap
                       +1,024 at 550000000000-550040000000, in place
      -102,400    Grew in part: Existing anonymous regions: rw-p, 256 MiB or more each
                       +512,000 at 7f0000000000-7f0040000000, in place
                       -614,400 at 7f0080000000-7f00c0000000, in place
        -6,144    2 more that grew in part
       -30,720    1 that shrank
      -138,240    Total

      Regions: 6 in place, 1 new, 1 gone.

      """,
    options: "--top 1",
  )
}

test "what --top leaves out keeps its marks, in the ranking and among the uncertain matches"
    with scenarios {
  morning = [
    region(0x7f00_0000_0000, 100 * mib, 100 * mib),
    region(0x7f01_0000_0000, 16 * mib, 2 * mib),
    region(0x7f02_0000_0000, 4 * mib, mib, of: named("[anon:pool]")),
  ]

  evening = [
    region(0x7f00_0280_0000, 120 * mib, 120 * mib),
    region(0x7f01_0000_0000, 16 * mib, 10 * mib, of: named("[anon:cache]")),
    region(0x7f02_0000_0000, 4 * mib, 2 * mib, of: named("[anon:pool]")),
  ]

  printed = """
    A plain copy of smaps doesn't name its process, so that wasn't checked.
    It grew by 29.0 MiB.

    KiB        Before    After   Change
    Resident  105,472  135,168  +29,696
    In swap         0        0        0
    Total     105,472  135,168  +29,696

    Cause                        Growth  Resident  In swap  Back from swap
    New anonymous regions       +20,480   +20,480        0               0
    Existing anonymous regions   +9,216    +9,216        0               0
    Total                       +29,696   +29,696        0               0

     Growth     Growing families
    +20,480  ?  1. New anonymous regions: rw-p, 16 to 256 MiB each
             ?       +20,480 at 7f0000000000-7f000a000000, rearranged
     +9,216  ?  2 more that grew
    +29,696     Total

    At stake     Uncertain matches
      20,480  ?  7f0000000000-7f000a000000: it shares neither end with the old region, so it may be another in its place
       8,192  ?  1 more

    Regions: 2 in place, 1 rearranged.

    """
  expect_diff([smaps(morning), smaps(evening)], printed, options: "--top 1")
}

test "a family that grew in part has its marks" with scenarios {
  copies = [
    smaps([
      region(0x7f00_0000_0000, 512 * mib, 100 * mib),
      region(0x7f00_8000_0000, 1024 * mib, 600 * mib),
    ]),
    smaps([
      region(0x7f00_0000_0000, 600 * mib, 300 * mib),
      region(0x7f00_8000_0000, 1024 * mib, 300 * mib),
    ]),
  ]
  expect_diff(copies, """
    A plain copy of smaps doesn't name its process, so that wasn't checked.
    It shrank by 100.0 MiB.

    KiB        Before    After    Change
    Resident  716,800  614,400  -102,400
    In swap         0        0         0
    Total     716,800  614,400  -102,400

    Cause                         Growth  Resident  In swap  Back from swap
    Existing anonymous regions  -102,400  -102,400        0               0
    Total                       -102,400  -102,400        0               0

      Growth     Growing families
    -102,400  ?  Grew in part: Existing anonymous regions: rw-p, 256 MiB or more each
              ?       +204,800 at 7f0000000000-7f0025800000, extended
                      -307,200 at 7f0080000000-7f00c0000000, in place
    -102,400     Total

    At stake     Uncertain matches
     204,800  ?  7f0000000000-7f0025800000: the growth may be in a new region or in the old one that it merged with

    Regions: 1 in place, 1 extended.

    """)
}

// Three shards and another file, which hold these amounts.
fn databases(held: [Int; 4]) -> List<Region> {
  [
    region(0x7f01_0000_0000, 16 * mib, held[0], of: file(20, "/srv/shard0/index.db")),
    region(0x7f02_0000_0000, 16 * mib, held[1], of: file(21, "/srv/shard1/index.db")),
    region(0x7f03_0000_0000, 16 * mib, held[2], of: file(22, "/srv/shard29/index.db")),
    region(0x7f05_0000_0000, 16 * mib, held[3], of: file(30, "/srv/v2/users.db")),
  ]
}

test "a leak over many shards is ranked above a small buffer" with scenarios {
  buffer = region(0x7f06_0000_0000, 8 * mib, 8 * mib)
  copies = [
    smaps(databases([mib, mib, mib, mib])),
    smaps(databases([5 * mib, 6 * mib, 4 * mib, 3 * mib]) + [buffer]),
  ]
  expect_diff(copies, """
    A plain copy of smaps doesn't name its process, so that wasn't checked.
    It grew by 22.0 MiB.

    KiB       Before   After   Change
    Resident   4,096  26,624  +22,528
    In swap        0       0        0
    Total      4,096  26,624  +22,528

    Cause                   Growth  Resident  In swap  Back from swap
    New anonymous regions   +8,192    +8,192        0               0
    Mapped files           +14,336   +14,336        0               0
    Total                  +22,528   +22,528        0               0

     Growth    Growing families
    +12,288    1. Mapped files: /srv/shard#/index.db
                    +5,120 at 7f0200000000-7f0201000000, in place, /srv/shard1/index.db
                    +4,096 at 7f0100000000-7f0101000000, in place, /srv/shard0/index.db
                    +3,072 at 7f0300000000-7f0301000000, in place, /srv/shard29/index.db
     +8,192    2. New anonymous regions: rw-p, 1 to 16 MiB each
                    +8,192 at 7f0600000000-7f0600800000, new
     +2,048    3. Mapped files: /srv/v2/users.db
                    +2,048 at 7f0500000000-7f0501000000, in place
    +22,528    Total

    Regions: 4 in place, 1 new.

    """)
}

test "arenas, stacks and the kernel's pages are ranked under their own names" with scenarios {
  arena = Mapping { is_unreserved: true }
  reserve = Mapping { ..guard, is_unreserved: true }
  vdso = Mapping { permissions: "r-xp", name: "[vdso]" }
  morning = [
    region(0x7f00_0000_0000, mib, mib, of: arena),
    region(0x7f00_0010_0000, 63 * mib, of: reserve),
    region(0x7f01_0000_0000, 4, of: guard),
    region(0x7f01_0000_1000, 8 * mib, 8),
    region(0x7f02_0000_0000, 8 * mib, 100, of: named("[stack]")),
    region(0x7f03_0000_0000, 8, 4, of: vdso),
  ]

  evening = [
    region(0x7f00_0000_0000, 21 * mib, 21 * mib, of: arena),
    region(0x7f00_0150_0000, 43 * mib, of: reserve),
    region(0x7f01_0000_0000, 4, of: guard),
    region(0x7f01_0000_1000, 8 * mib, 2 * mib + 8),
    region(0x7f02_0000_0000, 8 * mib, 400, of: named("[stack]")),
    region(0x7f03_0000_0000, 8, 8, of: vdso),
  ]

  expect_diff([smaps(morning), smaps(evening)], """
    A plain copy of smaps doesn't name its process, so that wasn't checked.
    It grew by 22.3 MiB.

    KiB       Before   After   Change
    Resident   1,136  23,968  +22,832
    In swap        0       0        0
    Total      1,136  23,968  +22,832

    Cause                Growth  Resident  In swap  Back from swap
    Heap                +20,480   +20,480        0               0
    Stacks               +2,348    +2,348        0               0
    The kernel's pages       +4        +4        0               0
    Total               +22,832   +22,832        0               0

     Growth    Growing families
    +20,480    1. Heap: malloc arenas
                    +20,480 at 7f0000000000-7f0004000000, rearranged
     +2,048    2. Stacks: thread stacks
                    +2,048 at 7f0100001000-7f0100801000, in place
       +300    3. Stacks: main stack
                    +300 at 7f0200000000-7f0200800000, in place
         +4    4. The kernel's pages: vdso and the like
                    +4 at 7f0300000000-7f0300002000, in place
    +22,832    Total

    Regions: 4 in place, 1 rearranged.

    """)
}
