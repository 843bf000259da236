// What a report makes of swap that fell or rose beside a leak.
import server/scenarios
import ../main { expect_diff }
import ../regions { Region }
import ../samples { mib }
import ./inputs { index_db, named, region, smaps }

fn cache(rss: Int, swap: Int, size: Int = 2048 * mib) -> Region {
  region(0x7f00_0000_0000, size, rss, swap)
}

fn old_leak(rss: Int) -> Region { region(0x7f01_0000_0000, 200 * mib, rss) }

fn new_leak(rss: Int) -> Region { region(0x7f02_0000_0000, 1024 * mib, rss) }

test "a leak is shown when another region releases resident pages and keeps its swap"
    with scenarios {
  copies = [
    smaps([cache(1000 * mib, swap: 600 * mib)]),
    smaps([cache(500 * mib, swap: 600 * mib), new_leak(500 * mib)]),
  ]
  expect_diff(copies, """
    A plain copy of smaps doesn't name its process, so that wasn't checked.
    Its total didn't change.

    KiB          Before      After  Change
    Resident  1,024,000  1,024,000       0
    In swap     614,400    614,400       0
    Total     1,638,400  1,638,400       0

    Cause                         Growth  Resident  In swap  Back from swap
    New anonymous regions       +512,000  +512,000        0               0
    Existing anonymous regions  -512,000  -512,000        0               0
    Total                              0         0        0               0

      Growth    Growing families
    +512,000    1. New anonymous regions: rw-p, 256 MiB or more each
                     +512,000 at 7f0200000000-7f0240000000, new
    -512,000    1 that shrank
           0    Total

    Regions: 1 in place, 1 new.

    """)
}

test "a leak is shown when another region shrinks and its swap rises" with scenarios {
  copies = [
    smaps([cache(1000 * mib, swap: 600 * mib), old_leak(20 * mib)]),
    smaps([cache(400 * mib, swap: 700 * mib), old_leak(170 * mib)]),
  ]
  expect_diff(copies, """
    A plain copy of smaps doesn't name its process, so that wasn't checked.
    It shrank by 350.0 MiB. 100.0 MiB went out to swap, and is still held.

    KiB          Before      After    Change
    Resident  1,044,480    583,680  -460,800
    In swap     614,400    716,800  +102,400
    Total     1,658,880  1,300,480  -358,400

    Cause                         Growth  Resident   In swap  Back from swap
    Existing anonymous regions  -358,400  -460,800  +102,400               0
    Total                       -358,400  -460,800  +102,400               0

      Growth    Growing families
    +153,600    1. Existing anonymous regions: rw-p, 16 to 256 MiB each
                     +153,600 at 7f0100000000-7f010c800000, in place
    -512,000    1 that shrank
    -358,400    Total

    Regions: 2 in place.

    """)
}

test "only the fall in a shrinking region's swap is set against a leak" with scenarios {
  copies = [
    smaps([cache(1000 * mib, swap: 600 * mib)]),
    smaps([cache(800 * mib, swap: 500 * mib), new_leak(500 * mib)]),
  ]
  expect_diff(copies, """
    A plain copy of smaps doesn't name its process, so that wasn't checked.
    It grew by 200.0 MiB. 100.0 MiB came back from swap, which isn't growth.

    KiB          Before      After    Change
    Resident  1,024,000  1,331,200  +307,200
    In swap     614,400    512,000  -102,400
    Total     1,638,400  1,843,200  +204,800

    Cause                         Growth  Resident   In swap  Back from swap
    New anonymous regions       +409,600  +512,000  -102,400         102,400
    Existing anonymous regions  -204,800  -204,800         0               0
    Total                       +204,800  +307,200  -102,400         102,400

      Growth     Growing families
    +409,600  ?  1. New anonymous regions: rw-p, 256 MiB or more each
              ?       +409,600 at 7f0200000000-7f0240000000, new
    -204,800  ?  1 that shrank
    +204,800     Total

    At stake     Uncertain matches
     102,400  ?  7f0000000000 to 7f0200000000: swapped pages vanished there, and may have come back here

    Regions: 1 in place, 1 new.

    """)
}

test "a leak is shown when another region is trimmed and keeps its swap" with scenarios {
  copies = [
    smaps([cache(1000 * mib, swap: 600 * mib), old_leak(20 * mib)]),
    smaps([cache(300 * mib, swap: 600 * mib, size: 1024 * mib), old_leak(170 * mib)]),
  ]
  expect_diff(copies, """
    A plain copy of smaps doesn't name its process, so that wasn't checked.
    It shrank by 550.0 MiB.

    KiB          Before      After    Change
    Resident  1,044,480    481,280  -563,200
    In swap     614,400    614,400         0
    Total     1,658,880  1,095,680  -563,200

    Cause                         Growth  Resident  In swap  Back from swap
    Existing anonymous regions  -563,200  -563,200        0               0
    Total                       -563,200  -563,200        0               0

      Growth    Growing families
    +153,600    1. Existing anonymous regions: rw-p, 16 to 256 MiB each
                     +153,600 at 7f0100000000-7f010c800000, in place
    -716,800    1 that shrank
    -563,200    Total

    Regions: 1 in place, 1 trimmed.

    """)
}

test "the swap of a region that's gone is set against growth, as a guess" with scenarios {
  copies = [smaps([cache(0, swap: 600 * mib)]), smaps([new_leak(700 * mib)])]
  expect_diff(copies, """
    A plain copy of smaps doesn't name its process, so that wasn't checked.
    It grew by 100.0 MiB. 600.0 MiB came back from swap, which isn't growth.

    KiB        Before    After    Change
    Resident        0  716,800  +716,800
    In swap   614,400        0  -614,400
    Total     614,400  716,800  +102,400

    Cause                    Growth  Resident   In swap  Back from swap
    New anonymous regions  +102,400  +716,800  -614,400         614,400
    Total                  +102,400  +716,800  -614,400         614,400

      Growth     Growing families
    +102,400  ?  1. New anonymous regions: rw-p, 256 MiB or more each
              ?       +102,400 at 7f0200000000-7f0240000000, new
    +102,400     Total

    At stake     Uncertain matches
     614,400  ?  7f0000000000 to 7f0200000000: swapped pages vanished there, and may have come back here

    Regions: 1 new, 1 gone.

    """)
}

test "in each interval of a series, swap vanishes only as far as its count and the total both fell"
    with scenarios {
  copies = [
    smaps([cache(1000 * mib, swap: 600 * mib), old_leak(20 * mib)]),
    smaps([cache(900 * mib, swap: 600 * mib), old_leak(120 * mib)]),
    smaps([cache(940 * mib, swap: 500 * mib), old_leak(200 * mib)]),
  ]
  expect_diff(copies, """
    Until                 Growth in KiB  Back from swap  Grew most
    unknown                           0               0  +102,400 Existing anonymous regions: rw-p, 16 to 256 MiB each
    unknown                     +20,480         102,400  +20,480 Existing anonymous regions: rw-p, 16 to 256 MiB each ?

    A plain copy of smaps doesn't name its process, so that wasn't checked.
    It grew by 20.0 MiB. 100.0 MiB came back from swap, which isn't growth.

    KiB          Before      After    Change
    Resident  1,044,480  1,167,360  +122,880
    In swap     614,400    512,000  -102,400
    Total     1,658,880  1,679,360   +20,480

    Cause                        Growth  Resident   In swap  Back from swap
    Existing anonymous regions  +20,480  +122,880  -102,400         102,400
    Total                       +20,480  +122,880  -102,400         102,400

     Growth     Growing families
    +81,920  ?  1. Existing anonymous regions: rw-p, 16 to 256 MiB each
             ?       +81,920 at 7f0100000000-7f010c800000, in place
    -61,440  ?  1 that shrank
    +20,480     Total

    At stake     Uncertain matches
     102,400  ?  7f0000000000 to 7f0100000000: swapped pages vanished there, and may have come back here

    Regions: 2 in place.

    """)
}

test "in JSON, vanished swap is a guess called stray_swap, and a file's move is certain"
    with scenarios {
  morning = [
    region(0x7f00_0000_0000, 8 * mib, swap: 4 * mib),
    region(0x7f01_0000_0000, 4 * mib, 2 * mib, of: index_db),
  ]

  evening = [
    region(0x7f00_0000_0000, 8 * mib),
    region(0x7f02_0000_0000, 64 * mib, 6 * mib, of: named("[anon:leak]")),
    region(0x7f03_0000_0000, 4 * mib, 2 * mib, of: index_db),
  ]

  printed = `{"scope":"whole","before":{"resident":2048,"swap":4096},"after":{"resident":8192,`
    + `"swap":0},"growth":2048,"families":[{"cause":"new_anonymous","name":"leak","growth":2048,`
    + `"members":[{"story":"new","growth":2048,"resident_change":6144,"swap_change":-4096,`
    + `"back_from_swap":4096,"doubts":["guessed_move"],"before":[],`
    + `"after":[{"start":"7f0200000000","end":"7f0204000000","permissions":"rw-p",`
    + `"name":"[anon:leak]","resident":6144,"swap":0}],"moved_in":[{"from":"7f0000000000",`
    + `"to":"7f0200000000","amount":{"resident":0,"swap":4096},"evidence":"stray_swap",`
    + `"is_guess":true}],"moved_out":[]}]},{"cause":"old_anonymous","name":"rw-p,`
    + ` 1 to 16 MiB each","growth":0,"members":[{"story":"in_place","growth":0,`
    + `"resident_change":0,"swap_change":0,"back_from_swap":0,"doubts":["guessed_move"],`
    + `"before":[{"start":"7f0000000000","end":"7f0000800000","permissions":"rw-p","name":"",`
    + `"resident":0,"swap":4096}],"after":[{"start":"7f0000000000","end":"7f0000800000",`
    + `"permissions":"rw-p","name":"","resident":0,"swap":0}],"moved_in":[],`
    + `"moved_out":[{"from":"7f0000000000","to":"7f0200000000","amount":{"resident":0,`
    + `"swap":4096},"evidence":"stray_swap","is_guess":true}]}]},{"cause":"mapped_files",`
    + `"name":"/srv/index.db","growth":0,"members":[{"story":"moved_away","growth":0,`
    + `"resident_change":0,"swap_change":0,"back_from_swap":0,"doubts":[],`
    + `"before":[{"start":"7f0100000000","end":"7f0100400000","permissions":"r--s",`
    + `"name":"/srv/index.db","resident":2048,"swap":0}],"after":[],"moved_in":[],`
    + `"moved_out":[{"from":"7f0100000000","to":"7f0300000000","amount":{"resident":2048,`
    + `"swap":0},"evidence":"same_file","is_guess":false}]},{"story":"moved","growth":0,`
    + `"resident_change":0,"swap_change":0,"back_from_swap":0,"doubts":[],"before":[],`
    + `"after":[{"start":"7f0300000000","end":"7f0300400000","permissions":"r--s",`
    + `"name":"/srv/index.db","resident":2048,"swap":0}],"moved_in":[{"from":"7f0100000000",`
    + `"to":"7f0300000000","amount":{"resident":2048,"swap":0},"evidence":"same_file",`
    + `"is_guess":false}],"moved_out":[]}]}]}`
  expect_diff([smaps(morning), smaps(evening)], "{printed}\n", options: "--json")
}
