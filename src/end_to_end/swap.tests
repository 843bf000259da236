// What a report makes of swap that fell or rose beside a leak.
import server/scenarios
import ../main { expect_diff }
import ../regions { Region }
import ../samples { mib }
import ./inputs { region, smaps }

fn cache(rss: Int, swap: Int, size: Int = 2048 * mib) -> Region {
  region(0x7f00_0000_0000, size, rss, swap)
}

fn old_leak(rss: Int) -> Region { region(0x7f01_0000_0000, 200 * mib, rss) }

fn new_leak(rss: Int) -> Region { region(0x7f02_0000_0000, 1024 * mib, rss) }

test "a leak is shown when another region releases resident pages and keeps its swap"
    with scenarios {
  copies = [
    smaps([cache(1000 * mib, swap: 600 * mib)]),
    smaps([cache(500 * mib, swap: 600 * mib), new_leak(500 * mib)]),
  ]
  expect_diff(copies, """
    A plain copy of smaps doesn't name its process, so that wasn't checked.
    Its total didn't change.

    KiB          Before      After  Change
    Resident  1,024,000  1,024,000       0
    In swap     614,400    614,400       0
    Total     1,638,400  1,638,400       0

    Cause                         Growth  Resident  In swap  Back from swap
    New anonymous regions       +512,000  +512,000        0               0
    Existing anonymous regions  -512,000  -512,000        0               0
    Total                              0         0        0               0

      Growth    Growing families
    +512,000    1. New anonymous regions: rw-p, 256 MiB or more each
                     +512,000 at 7f0200000000-7f0240000000, new
    -512,000    1 that shrank
           0    Total

    Regions: 1 in place, 1 new.

    """)
}

test "a leak is shown when another region shrinks and its swap rises" with scenarios {
  copies = [
    smaps([cache(1000 * mib, swap: 600 * mib), old_leak(20 * mib)]),
    smaps([cache(400 * mib, swap: 700 * mib), old_leak(170 * mib)]),
  ]
  expect_diff(copies, """
    A plain copy of smaps doesn't name its process, so that wasn't checked.
    It shrank by 350.0 MiB. 100.0 MiB went out to swap, and is still held.

    KiB          Before      After    Change
    Resident  1,044,480    583,680  -460,800
    In swap     614,400    716,800  +102,400
    Total     1,658,880  1,300,480  -358,400

    Cause                         Growth  Resident   In swap  Back from swap
    Existing anonymous regions  -358,400  -460,800  +102,400               0
    Total                       -358,400  -460,800  +102,400               0

      Growth    Growing families
    +153,600    1. Existing anonymous regions: rw-p, 16 to 256 MiB each
                     +153,600 at 7f0100000000-7f010c800000, in place
    -512,000    1 that shrank
    -358,400    Total

    Regions: 2 in place.

    """)
}

test "only the fall in a shrinking region's swap is set against a leak" with scenarios {
  copies = [
    smaps([cache(1000 * mib, swap: 600 * mib)]),
    smaps([cache(800 * mib, swap: 500 * mib), new_leak(500 * mib)]),
  ]
  expect_diff(copies, """
    A plain copy of smaps doesn't name its process, so that wasn't checked.
    It grew by 200.0 MiB. 100.0 MiB came back from swap, which isn't growth.

    KiB          Before      After    Change
    Resident  1,024,000  1,331,200  +307,200
    In swap     614,400    512,000  -102,400
    Total     1,638,400  1,843,200  +204,800

    Cause                         Growth  Resident   In swap  Back from swap
    New anonymous regions       +409,600  +512,000  -102,400         102,400
    Existing anonymous regions  -204,800  -204,800         0               0
    Total                       +204,800  +307,200  -102,400         102,400

      Growth     Growing families
    +409,600  ?  1. New anonymous regions: rw-p, 256 MiB or more each
              ?       +409,600 at 7f0200000000-7f0240000000, new
    -204,800  ?  1 that shrank
    +204,800     Total

    At stake     Uncertain matches
     102,400  ?  7f0000000000 to 7f0200000000: swapped pages vanished there, and may have come back here

    Regions: 1 in place, 1 new.

    """)
}

test "a leak is shown when another region is trimmed and keeps its swap" with scenarios {
  copies = [
    smaps([cache(1000 * mib, swap: 600 * mib), old_leak(20 * mib)]),
    smaps([cache(300 * mib, swap: 600 * mib, size: 1024 * mib), old_leak(170 * mib)]),
  ]
  expect_diff(copies, """
    A plain copy of smaps doesn't name its process, so that wasn't checked.
    It shrank by 550.0 MiB.

    KiB          Before      After    Change
    Resident  1,044,480    481,280  -563,200
    In swap     614,400    614,400         0
    Total     1,658,880  1,095,680  -563,200

    Cause                         Growth  Resident  In swap  Back from swap
    Existing anonymous regions  -563,200  -563,200        0               0
    Total                       -563,200  -563,200        0               0

      Growth    Growing families
    +153,600    1. Existing anonymous regions: rw-p, 16 to 256 MiB each
                     +153,600 at 7f0100000000-7f010c800000, in place
    -716,800    1 that shrank
    -563,200    Total

    Regions: 1 in place, 1 trimmed.

    """)
}

test "the swap of a region that's gone is set against growth, as a guess" with scenarios {
  copies = [smaps([cache(0, swap: 600 * mib)]), smaps([new_leak(700 * mib)])]
  expect_diff(copies, """
    A plain copy of smaps doesn't name its process, so that wasn't checked.
    It grew by 100.0 MiB. 600.0 MiB came back from swap, which isn't growth.

    KiB        Before    After    Change
    Resident        0  716,800  +716,800
    In swap   614,400        0  -614,400
    Total     614,400  716,800  +102,400

    Cause                    Growth  Resident   In swap  Back from swap
    New anonymous regions  +102,400  +716,800  -614,400         614,400
    Total                  +102,400  +716,800  -614,400         614,400

      Growth     Growing families
    +102,400  ?  1. New anonymous regions: rw-p, 256 MiB or more each
              ?       +102,400 at 7f0200000000-7f0240000000, new
    +102,400     Total

    At stake     Uncertain matches
     614,400  ?  7f0000000000 to 7f0200000000: swapped pages vanished there, and may have come back here

    Regions: 1 new, 1 gone.

    """)
}

test "in each interval of a series, swap vanishes only as far as its count and the total both fell"
    with scenarios {
  copies = [
    smaps([cache(1000 * mib, swap: 600 * mib), old_leak(20 * mib)]),
    smaps([cache(900 * mib, swap: 600 * mib), old_leak(120 * mib)]),
    smaps([cache(940 * mib, swap: 500 * mib), old_leak(200 * mib)]),
  ]
  expect_diff(copies, """
    Until                 Growth in KiB  Back from swap  Grew most
    unknown                           0               0  +102,400 Existing anonymous regions: rw-p, 16 to 256 MiB each
    unknown                     +20,480         102,400  +20,480 Existing anonymous regions: rw-p, 16 to 256 MiB each ?

    A plain copy of smaps doesn't name its process, so that wasn't checked.
    It grew by 20.0 MiB. 100.0 MiB came back from swap, which isn't growth.

    KiB          Before      After    Change
    Resident  1,044,480  1,167,360  +122,880
    In swap     614,400    512,000  -102,400
    Total     1,658,880  1,679,360   +20,480

    Cause                        Growth  Resident   In swap  Back from swap
    Existing anonymous regions  +20,480  +122,880  -102,400         102,400
    Total                       +20,480  +122,880  -102,400         102,400

     Growth     Growing families
    +81,920  ?  1. Existing anonymous regions: rw-p, 16 to 256 MiB each
             ?       +81,920 at 7f0100000000-7f010c800000, in place
    -61,440  ?  1 that shrank
    +20,480     Total

    At stake     Uncertain matches
     102,400  ?  7f0000000000 to 7f0100000000: swapped pages vanished there, and may have come back here

    Regions: 2 in place.

    """)
}
