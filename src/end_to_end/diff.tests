// Comparing snapshots with `diff` and `since`, and refusing those that can't be compared.
import server/scenarios { CommandResult, run_command, write_file }
import ../main { expect_diff, refusal, save_series, set_regions, with_service }
import ../samples { mib }
import ./inputs { heap, region, smaps, snapshot_file, stat }

test "diff compares snapshots, and plain copies of smaps" with scenarios {
  with_service(() => {
    _ = run_command("snap 42 a")
    scenarios.wait(1m)
    set_regions([heap(3000, swap: 172)])
    _ = run_command("snap 42 b")
    write_file("copy", smaps([heap(60)]))

    report = run_command("diff a b").stdout
    expect report.starts_with("api (pid 42), from ") and report.contains("It grew by 3.0 MiB.\n")
    expect run_command("diff b a").stdout.contains("the later snapshot was given first")
    expect run_command("diff a copy").stdout.contains("wasn't checked.\nIt shrank by 40 KiB.\n")
    expect run_command("diff a b --json").stdout.contains(`"growth":3072,`)
    expect run_command("diff a b --top 0").exit_code == 2
  })
}

// That's what `ssh -t` and `docker exec -t` make of it.
test "the heap is still the heap in a copy whose lines end in CR LF" with scenarios {
  with_service(() => {
    write_file("a", smaps([heap(100)]).replace("\n", "\r\n"))
    write_file("b", smaps([heap(400)]).replace("\n", "\r\n"))
    expect run_command("diff a b").stdout.contains("1. Heap: main heap\n")
  })
}

test "diff refuses snapshots of different address spaces" with scenarios {
  other_process = "the snapshots are of different processes"
  (path, contents, reason) = each(
    ("/proc/42/stat", stat(start_ticks: 501), other_process),
    ("/proc/sys/kernel/random/boot_id", copy "second-boot\n", other_process),
    (
      "/proc/42/stat",
      stat(stack_address: 7000),
      "the process started another program between the snapshots",
    ),
  )

  with_service(() => {
    _ = run_command("snap 42 a")
    write_file(path, contents)
    _ = run_command("snap 42 b")
    expect run_command("diff a b") == refusal(reason)
  })
}

test "a plain copy in a series doesn't hide that the snapshots around it are of two processes"
    with scenarios {
  with_service(() => {
    _ = run_command("snap 42 a")
    write_file("/proc/42/stat", stat(start_ticks: 501))
    _ = run_command("snap 42 b")
    write_file("copy", smaps([heap(100)]))
    expect run_command("diff copy a copy a copy").exit_code == 0

    result = run_command(each("diff a copy b copy", "diff copy a copy b"))
    expect result.exit_code == 1 and not result.stdout.contains("Total")
    expect result.stderr == "memwent: the snapshots are of different processes\n"
  })
}

test "the intervals before a snapshot of another process are still printed" with scenarios {
  size = 1024 * mib
  files = [
    snapshot_file(6, [heap(100 * mib, size: size)]),
    smaps([heap(110 * mib, size: size)]),
    snapshot_file(10, [heap(120 * mib, size: size)], start_ticks: 2),
  ]

  printed = """
    Until                 Growth in KiB  Back from swap  Grew most
    unknown                     +10,240               0  +10,240 Heap: main heap

    """
  with_service(() => {
    for at, name in ["a.json", "b.smaps", "c.json"] { write_file(name, files[at]) }
    expect run_command("diff a.json b.smaps c.json")
      == CommandResult { ..refusal("the snapshots are of different processes"), stdout: printed }
  })
}

test "a series says if it's out of order, or has a plain copy in the middle" with scenarios {
  with_service(() => {
    save_series()
    expect run_command("diff a c b").stdout
      .contains("\nCareful: the snapshots weren't given oldest first.\n")
    expect run_command("diff a plain_copy b").stdout.contains("so that wasn't checked.\n")
  })
}

test "a series that's out of order is compared as given, with a mark on a guess's interval"
    with scenarios {
  (size, buffer) = (1024 * mib, 10 * mib)
  files = [
    snapshot_file(6, [heap(100 * mib, size: size), region(0x7f00_0000_0000, buffer, buffer)]),
    snapshot_file(14, [heap(150 * mib, size: size), region(0x7f01_0000_0000, buffer, buffer)]),
    snapshot_file(10, [heap(120 * mib, size: size), region(0x7f01_0000_0000, buffer, buffer)]),
  ]

  expect_diff(files, """
    Until                 Growth in KiB  Back from swap  Grew most
    2027-01-06T14:00:00Z        +51,200               0  +51,200 Heap: main heap (? a move is a guess)
    2027-01-06T10:00:00Z        -30,720               0

    api (pid 5883), from 2027-01-06T06:00:00Z to 2027-01-06T10:00:00Z
    Careful: the snapshots weren't given oldest first.
    It grew by 20.0 MiB.

    KiB        Before    After   Change
    Resident  112,640  133,120  +20,480
    In swap         0        0        0
    Total     112,640  133,120  +20,480

    Cause   Growth  Resident  In swap  Back from swap
    Heap   +20,480   +20,480        0               0
    Total  +20,480   +20,480        0               0

     Growth    Growing families
    +20,480    1. Heap: main heap
                    +20,480 at 550000000000-550040000000, in place
    +20,480    Total

    At stake     Uncertain matches
      10,240  ?  7f0000000000 to 7f0100000000: it has the same size, amount held and neighbors

    Regions: 1 in place, 1 moved.

    """)
}

type Saved = a | b | c | plain_copy

test "a report warns just if any two snapshots are out of order, or any is a plain copy" (
  first: Saved,
  second: Saved,
  rest: [Saved?; 3],
) with scenarios {
  given = [first, second] + rest.filter_map(file => file)
  with_service(() => {
    save_series()
    report = run_command("diff {given.map(file => file.name).join(" ")}").stdout
    dated = given.filter(file => file != :plain_copy).map(file => Int(file))
    expect report.count("Careful: ") == if dated.is_sorted() { 0 } else { 1 }
    expect report.count("wasn't checked") == if given.has(:plain_copy) { 1 } else { 0 }
  })
}

test "diff refuses a file that's missing or damaged" with scenarios {
  with_service(() => {
    _ = run_command("snap 42 a")
    write_file("cut", smaps([heap(100)]).first_bytes(50))
    expect run_command("diff a b") == refusal(`"b": no such file or folder`)
    expect run_command("diff cut a") == refusal(
      "cut isn't a whole snapshot: line 1: this region's Rss, Swap or VmFlags line is missing"
    )
  })
}

test "diff shows each interval of a series, and then the whole" with scenarios {
  with_service(() => {
    write_file("a", smaps([heap(100, swap: 50)]))
    write_file("b", smaps([heap(1300, swap: 50)]))
    write_file("c", smaps([heap(1330)]))
    lines = run_command("diff a b c").stdout.lines().map(line => copy line)
    expect lines[..4] == [
      "Until                 Growth in KiB  Back from swap  Grew most",
      "unknown                      +1,200               0  +1,200 Heap: main heap",
      "unknown                         -20              30",
      "",
    ]
    expect lines[5].starts_with("It grew by 1.2 MiB.")

    expect run_command("diff a b c --json").stdout.lines().map(line => copy line.cut(',').0)
      == [`{"scope":"interval"`, `{"scope":"interval"`, `{"scope":"whole"`]
    expect run_command("diff a").exit_code == 2
  })
}

test "since compares a snapshot with its own process, and no other" with scenarios {
  with_service(() => {
    _ = run_command("snap 42 a")
    set_regions([heap(164)])
    expect run_command("since a").stdout.contains("It grew by 64 KiB.")

    write_file("/proc/42/stat", stat(start_ticks: 900))
    expect run_command("since a") == refusal("the snapshots are of different processes")

    write_file("copy", smaps([heap(100)]))
    expect run_command("since copy") == refusal("copy is a plain copy of smaps, which has no pid")
  })
}
