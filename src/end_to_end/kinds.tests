// The kinds of memory, and counting just some of them with `--only`.
import server/scenarios { CommandResult, run_command, write_file }
import ../main { expect_diff, no_kinds, refusal, set_regions, with_service }
import ../regions { Region }
import ../samples { mib }
import ./inputs {
  Mapping, file, heap, index_db, model_bin, region, shm_queue, smaps, snapshot_file,
}

// Each kind grows, and private copies take the place of most of model.bin's pages.
fn day_of_each_kind() -> List<Text> {
  morning = [
    heap(100 * mib, size: 100 * mib),
    region(0x7f00_0000_0000, 512 * mib, 50 * mib),
    region(0x7f01_0000_0000, 1024 * mib, 100 * mib, of: index_db),
    region(0x7f02_0000_0000, 128 * mib, 100 * mib, of: model_bin),
    region(0x7f03_0000_0000, 64 * mib, 10 * mib, of: shm_queue),
  ]

  evening = [
    heap(150 * mib, swap: 10 * mib, size: 160 * mib),
    region(0x7f00_0000_0000, 512 * mib, 250 * mib, lazy_free: 200 * mib),
    region(0x7f01_0000_0000, 1024 * mib, 400 * mib, of: index_db),
    region(0x7f02_0000_0000, 128 * mib, 100 * mib, of: model_bin, anonymous: 80 * mib),
    region(0x7f03_0000_0000, 64 * mib, 30 * mib, of: shm_queue),
  ]

  [smaps(morning, has_kinds: true), smaps(evening, has_kinds: true)]
}

test "a report has a table of kinds" with scenarios {
  expect_diff(day_of_each_kind(), """
    A plain copy of smaps doesn't name its process, so that wasn't checked.
    It grew by 580.0 MiB.

    KiB        Before    After    Change
    Resident  368,640  952,320  +583,680
    In swap         0   10,240   +10,240
    Total     368,640  962,560  +593,920

    Kind           Before    After    Change
    Own           153,600  296,960  +143,360
    Shared         10,240   30,720   +20,480
    File pages    204,800  430,080  +225,280
    Lazily freed        0  204,800  +204,800
    Total         368,640  962,560  +593,920

    Cause                         Growth  Resident  In swap  Back from swap
    Heap                         +61,440   +51,200  +10,240               0
    Existing anonymous regions  +204,800  +204,800        0               0
    Mapped files                +307,200  +307,200        0               0
    Shared memory                +20,480   +20,480        0               0
    Total                       +593,920  +583,680  +10,240               0

      Growth    Growing families
    +307,200    1. Mapped files: /srv/index.db
                     +307,200 at 7f0100000000-7f0140000000, in place
    +204,800    2. Existing anonymous regions: rw-p, 256 MiB or more each
                     +204,800 at 7f0000000000-7f0020000000, in place
     +61,440    3. Heap: main heap
                     +61,440 at 550000000000-55000a000000, extended
     +20,480    4. Shared memory: /dev/shm/queue
                     +20,480 at 7f0300000000-7f0304000000, in place
    +593,920    Total

    Regions: 4 in place, 1 extended.

    """)
}

test "a comparison's JSON has kinds just if both of its own snapshots do" with scenarios {
  copies = [
    smaps([heap(20 * mib, size: 100 * mib)]),
    smaps([heap(50 * mib, size: 100 * mib)], has_kinds: true),
    smaps([heap(90 * mib, lazy_free: 30 * mib, size: 100 * mib)], has_kinds: true),
  ]

  first = `{"scope":"interval","before":{"resident":20480,"swap":0},"after":{"resident":51200,`
    + `"swap":0},"growth":30720,"families":[{"cause":"heap","name":"main heap","growth":30720,`
    + `"members":[{"story":"in_place","growth":30720,"resident_change":30720,"swap_change":0,`
    + `"back_from_swap":0,"doubts":[],"before":[{"start":"550000000000","end":"550006400000",`
    + `"permissions":"rw-p","name":"[heap]","resident":20480,"swap":0}],`
    + `"after":[{"start":"550000000000","end":"550006400000","permissions":"rw-p",`
    + `"name":"[heap]","resident":51200,"swap":0}],"moved_in":[],"moved_out":[]}]}]}`
  second = `{"scope":"interval","before":{"resident":51200,"swap":0},"after":{"resident":92160,`
    + `"swap":0},"growth":40960,"kinds":{"own":{"before":51200,"after":61440},`
    + `"shared":{"before":0,"after":0},"files":{"before":0,"after":0},"lazy":{"before":0,`
    + `"after":30720}},"families":[{"cause":"heap","name":"main heap","growth":40960,`
    + `"members":[{"story":"in_place","growth":40960,"resident_change":40960,"swap_change":0,`
    + `"back_from_swap":0,"doubts":[],"before":[{"start":"550000000000","end":"550006400000",`
    + `"permissions":"rw-p","name":"[heap]","resident":51200,"swap":0}],`
    + `"after":[{"start":"550000000000","end":"550006400000","permissions":"rw-p",`
    + `"name":"[heap]","resident":92160,"swap":0}],"moved_in":[],"moved_out":[]}]}]}`
  whole = `{"scope":"whole","before":{"resident":20480,"swap":0},"after":{"resident":92160,`
    + `"swap":0},"growth":71680,"families":[{"cause":"heap","name":"main heap","growth":71680,`
    + `"members":[{"story":"in_place","growth":71680,"resident_change":71680,"swap_change":0,`
    + `"back_from_swap":0,"doubts":[],"before":[{"start":"550000000000","end":"550006400000",`
    + `"permissions":"rw-p","name":"[heap]","resident":20480,"swap":0}],`
    + `"after":[{"start":"550000000000","end":"550006400000","permissions":"rw-p",`
    + `"name":"[heap]","resident":92160,"swap":0}],"moved_in":[],"moved_out":[]}]}]}`
  expect_diff(copies, "{first}\n{second}\n{whole}\n", options: "--json")
}

test "diff refuses a copy in which only some regions have kinds" with scenarios {
  buffer = region(0x7f00_0000_0000, 512 * mib, 50 * mib)
  with_service(() => {
    write_file("morning", smaps([heap(20 * mib), buffer], has_kinds: true))
    write_file("evening", smaps([heap(90 * mib)], has_kinds: true) + smaps([buffer]))
    expect run_command("diff morning evening") == refusal(
      "evening isn't a whole snapshot: "
        + "line 9: only some regions have both an Anonymous and a LazyFree line"
    )
  })
}

test "--only ranks just the kinds that were chosen" with scenarios {
  printed = """
    A plain copy of smaps doesn't name its process, so that wasn't checked.
    Counting only: Own.
    It grew by 140.0 MiB.

    KiB        Before    After    Change
    Resident  153,600  286,720  +133,120
    In swap         0   10,240   +10,240
    Total     153,600  296,960  +143,360

    Kind           Before    After    Change
    Own           153,600  296,960  +143,360
    Shared         10,240   30,720   +20,480
    File pages    204,800  430,080  +225,280
    Lazily freed        0  204,800  +204,800
    Total         368,640  962,560  +593,920

    Cause           Growth  Resident  In swap  Back from swap
    Heap           +61,440   +51,200  +10,240               0
    Mapped files   +81,920   +81,920        0               0
    Total         +143,360  +133,120  +10,240               0

      Growth    Growing families
     +81,920    1. Mapped files: /srv/model.bin
                     +81,920 at 7f0200000000-7f0208000000, in place
     +61,440    2. Heap: main heap
                     +61,440 at 550000000000-55000a000000, extended
    +143,360    Total

    Regions: 4 in place, 1 extended.

    """
  expect_diff(day_of_each_kind(), printed, options: "--only own")
}

test "with --only, splits and returns from swap still aren't growth" with scenarios {
  run_table = file(14, "/run/api/table", "rw-s")
  read_only = Mapping { permissions: "r--p" }
  morning = [
    region(0x7f00_0000_0000, 512 * mib, 100 * mib, swap: 200 * mib, lazy_free: 40 * mib),
    region(
      0x7f02_0000_0000,
      128 * mib,
      50 * mib,
      swap: 30 * mib,
      of: model_bin,
      anonymous: 10 * mib,
    ),
    region(0x7f03_0000_0000, 64 * mib, 10 * mib, swap: 20 * mib, of: shm_queue),
    region(0x7f04_0000_0000, 64 * mib, 4 * mib, swap: 16 * mib, of: run_table),
  ]

  evening = [
    region(0x7f00_0000_0000, 256 * mib, 200 * mib),
    region(0x7f00_1000_0000, 256 * mib, 100 * mib, of: read_only, lazy_free: 40 * mib),
    region(0x7f02_0000_0000, 128 * mib, 80 * mib, of: model_bin, anonymous: 40 * mib),
    region(0x7f03_0000_0000, 64 * mib, 30 * mib, of: shm_queue),
    region(0x7f04_0000_0000, 64 * mib, 20 * mib, of: run_table),
  ]

  copies = [smaps(morning, has_kinds: true), smaps(evening, has_kinds: true)]
  printed = """
    A plain copy of smaps doesn't name its process, so that wasn't checked.
    Counting only: Own, File pages.
    Its total didn't change. 246.0 MiB came back from swap, which isn't growth.

    KiB        Before    After    Change
    Resident  116,736  368,640  +251,904
    In swap   251,904        0  -251,904
    Total     368,640  368,640         0

    Kind           Before    After  Change
    Own           307,200  307,200       0
    Shared         30,720   30,720       0
    File pages     61,440   61,440       0
    Lazily freed   40,960   40,960       0
    Total         440,320  440,320       0

    Cause                       Growth  Resident   In swap  Back from swap
    Existing anonymous regions       0  +204,800  -204,800         204,800
    Mapped files                     0   +47,104   -47,104          47,104
    Total                            0  +251,904  -251,904         251,904

    Growth    Growing families
         0    Total

    Regions: 3 in place, 1 split.

    """
  expect_diff(copies, printed, options: each("--only files,own", "--only files --only own"))
}

fn ring(number: Int) -> Region {
  io_uring = file(77, "anon_inode:[io_uring]", "rw-s", offset: 0x1000_0000)
  region(0x7f02_0000_0000 + u64(number << 21), 2 * mib, 2 * mib, of: io_uring)
}

test "--only own,shared shows a leak of io_uring rings" with scenarios {
  copies = [(1, 1), (101, 3)].map(((cached, ring_count)) => {
    others = [
      region(0x7f00_0000_0000, 64 * mib, 20 * mib),
      region(0x7f01_0000_0000, 256 * mib, cached * mib, of: index_db),
    ]

    smaps(others + List.filled_by(ring_count, ring), has_kinds: true)
  })

  expect_diff(
    copies,
    """
      A plain copy of smaps doesn't name its process, so that wasn't checked.
      Counting only: Own, Shared.
      It grew by 4.0 MiB.

      KiB       Before   After  Change
      Resident  22,528  26,624  +4,096
      In swap        0       0       0
      Total     22,528  26,624  +4,096

      Kind          Before    After    Change
      Own           20,480   20,480         0
      Shared         2,048    6,144    +4,096
      File pages     1,024  103,424  +102,400
      Lazily freed       0        0         0
      Total         23,552  130,048  +106,496

      Cause          Growth  Resident  In swap  Back from swap
      Shared memory  +4,096    +4,096        0               0
      Total          +4,096    +4,096        0               0

      Growth    Growing families
      +4,096    1. Shared memory: anon_inode:[io_uring]
                     +2,048 at 7f0200200000-7f0200400000, new
                     +2,048 at 7f0200400000-7f0200600000, new
      +4,096    Total

      Regions: 3 in place, 2 new.

      """,
    options: "--only own,shared",
  )
}

test "lazily freed pages that are written again are own growth, in each interval" with scenarios {
  copies = [(300, 100), (200, 600), (50, 100)].map(((lazy, cached)) => {
    listed = [
      region(0x7f00_0000_0000, 512 * mib, 400 * mib, lazy_free: lazy * mib),
      region(0x7f01_0000_0000, 1024 * mib, cached * mib, of: index_db),
    ]

    smaps(listed, has_kinds: true)
  })

  printed = """
    Counting only: Own.
    Until                 Growth in KiB  Back from swap  Grew most
    unknown                    +102,400               0  +102,400 Existing anonymous regions: rw-p, 256 MiB or more each
    unknown                    +153,600               0  +153,600 Existing anonymous regions: rw-p, 256 MiB or more each

    A plain copy of smaps doesn't name its process, so that wasn't checked.
    Counting only: Own.
    It grew by 250.0 MiB.

    KiB        Before    After    Change
    Resident  102,400  358,400  +256,000
    In swap         0        0         0
    Total     102,400  358,400  +256,000

    Kind           Before    After    Change
    Own           102,400  358,400  +256,000
    Shared              0        0         0
    File pages    102,400  102,400         0
    Lazily freed  307,200   51,200  -256,000
    Total         512,000  512,000         0

    Cause                         Growth  Resident  In swap  Back from swap
    Existing anonymous regions  +256,000  +256,000        0               0
    Total                       +256,000  +256,000        0               0

      Growth    Growing families
    +256,000    1. Existing anonymous regions: rw-p, 256 MiB or more each
                     +256,000 at 7f0000000000-7f0020000000, in place
    +256,000    Total

    Regions: 2 in place.

    """
  expect_diff(copies, printed, options: "--only own")
}

test "the JSON names each chosen kind once, and keeps regions that hold none of them"
    with scenarios {
  private_huge = file(21, "/anon_hugepage (deleted)", "rw-p")
  shared_huge = file(22, "/anon_hugepage (deleted)", "rw-s")
  copies = [(2, 4, 100), (10, 20, 400)].map(((in_private, in_shared, cached)) => {
    listed = [
      region(0x7f00_0000_0000, 64 * mib, of: private_huge, hugetlb: in_private * mib),
      region(0x7f01_0000_0000, 64 * mib, of: shared_huge, hugetlb: in_shared * mib),
      region(0x7f02_0000_0000, 1024 * mib, cached * mib, of: index_db),
    ]

    smaps(listed, has_kinds: true)
  })

  printed = `{"scope":"whole","before":{"resident":6144,"swap":0},"after":{"resident":30720,`
    + `"swap":0},"growth":24576,"only":["own","shared"],"kinds":{"own":{"before":2048,`
    + `"after":10240},"shared":{"before":4096,"after":20480},"files":{"before":102400,`
    + `"after":409600},"lazy":{"before":0,"after":0}},"families":[{"cause":"shared_memory",`
    + `"name":"/anon_hugepage","growth":16384,"members":[{"story":"in_place","growth":16384,`
    + `"resident_change":16384,"swap_change":0,"back_from_swap":0,"doubts":[],`
    + `"before":[{"start":"7f0100000000","end":"7f0104000000","permissions":"rw-s",`
    + `"name":"/anon_hugepage (deleted)","resident":4096,"swap":0}],`
    + `"after":[{"start":"7f0100000000","end":"7f0104000000","permissions":"rw-s",`
    + `"name":"/anon_hugepage (deleted)","resident":20480,"swap":0}],"moved_in":[],`
    + `"moved_out":[]}]},{"cause":"old_anonymous","name":"/anon_hugepage","growth":8192,`
    + `"members":[{"story":"in_place","growth":8192,"resident_change":8192,"swap_change":0,`
    + `"back_from_swap":0,"doubts":[],"before":[{"start":"7f0000000000","end":"7f0004000000",`
    + `"permissions":"rw-p","name":"/anon_hugepage (deleted)","resident":2048,"swap":0}],`
    + `"after":[{"start":"7f0000000000","end":"7f0004000000","permissions":"rw-p",`
    + `"name":"/anon_hugepage (deleted)","resident":10240,"swap":0}],"moved_in":[],`
    + `"moved_out":[]}]},{"cause":"mapped_files","name":"/srv/index.db","growth":0,`
    + `"members":[{"story":"in_place","growth":0,"resident_change":0,"swap_change":0,`
    + `"back_from_swap":0,"doubts":[],"before":[{"start":"7f0200000000","end":"7f0240000000",`
    + `"permissions":"r--s","name":"/srv/index.db","resident":0,"swap":0}],`
    + `"after":[{"start":"7f0200000000","end":"7f0240000000","permissions":"r--s",`
    + `"name":"/srv/index.db","resident":0,"swap":0}],"moved_in":[],"moved_out":[]}]}]}`
  expect_diff(copies, "{printed}\n", options: "--only shared,own,shared --json")
}

test "an unknown or empty word after --only is a wrong command line" with scenarios {
  command = each("diff a b", "since a", "watch 42")
  with_service(() => {
    for words in ["", ",", "own,", ",own", "own,,lazy", "heap", "Own", "own,file"] {
      result = run_command("{command} --only={words}")
      expect result.exit_code == 2 and result.stdout == "" and result.stderr.contains("--only")
    }
  })
}

test "a snapshot that an older build saved still opens, but has no kinds" with scenarios {
  with_service(() => {
    write_file("morning.json", snapshot_file(6, [heap(20 * mib)]))
    write_file("evening", smaps([heap(90 * mib)], has_kinds: true))
    command = each("diff morning.json evening", "diff evening morning.json")
    result = run_command(command)
    expect result.exit_code == 0 and not result.stdout.contains("Kind")
    expect run_command("{command} --only {each("own", "own,shared,files,lazy")}")
      == no_kinds("morning.json")
  })
}

test "with --only, a series is refused when it reaches a snapshot with no kinds" with scenarios {
  with_service(() => {
    write_file("a", smaps([heap(20 * mib)], has_kinds: true))
    write_file("b", smaps([heap(30 * mib, lazy_free: 9 * mib)], has_kinds: true))
    write_file("c", smaps([heap(100)]))
    printed = """
      Counting only: Own.
      Until                 Growth in KiB  Back from swap  Grew most
      unknown                      +1,024               0  +1,024 Heap: main heap

      """
    expect run_command("diff a b c b --only own")
      == CommandResult { ..no_kinds("c"), stdout: printed }

    // The whole is a comparison of just the first and the last.
    expect run_command("diff a c b").stdout.contains("\nLazily freed       0   9,216   +9,216\n")
  })
}

test "snap saves the kinds, and since and watch count the chosen ones" with scenarios {
  with_service(() => {
    set_regions([heap(10 * mib, lazy_free: 2 * mib)], has_kinds: true)
    expect run_command("snap 42 a") == CommandResult {}
    process = scenarios.start_command("watch 42 --count 1 --only lazy")
    scenarios.wait(5s)
    set_regions([heap(30 * mib, lazy_free: 5 * mib)], has_kinds: true)

    headline = "\nCounting only: Lazily freed.\nIt grew by 3.0 MiB.\n"
    expect process.wait_for_exit(1m) == 0
    expect process.stdout().starts_with("Counting only: Lazily freed.\nUntil ")
    expect process.stdout().contains(" +3,072 Heap: main heap\n")
      and process.stdout().contains(headline)
    expect run_command("since a --only lazy").stdout.contains(headline)
  })
}

test "since and watch name the file or the process that has no kinds" with scenarios {
  with_service(() => {
    _ = run_command("snap 42 without")
    expect run_command("watch 42 --only own") == no_kinds("process 42")

    set_regions([heap(10 * mib)], has_kinds: true)
    _ = run_command("snap 42 with")
    expect run_command("since without --only own") == no_kinds("without")

    process = scenarios.start_command("watch 42 --only own")
    scenarios.wait(15s)
    set_regions([heap(100)])
    expect process.wait_for_exit(1m) == 1 and process.stderr() == no_kinds("process 42").stderr
    expect process.stdout().contains("\nCounting only: Own.\nIts total didn't change.\n")
    expect run_command("since with --only own") == no_kinds("process 42")
  })
}
