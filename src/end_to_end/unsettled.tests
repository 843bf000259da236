// The warnings about a snapshot that was off at every read.
import server/scenarios { CommandResult, run_command, write_file }
import ../main { expect_diff, refusal, saved, set_regions, with_service }
import ../regions { Region }
import ../samples { mib }
import ./inputs { heap, region, smaps, snapshot_file, stat }

const careful = "Careful: regions kept changing while a snapshot was read, "
  + "so one may be missing or counted twice.\n"

// Process 42 has a size of 128 MiB, so each read of this lists 100 MiB too much.
fn counted_twice() -> List<Region> { [heap(100), region(0x7f00_0000_0000, 100 * mib, 100 * mib)] }

test "if every read is off, snap saves the nearest and says so" with scenarios {
  with_service(() => {
    set_regions(counted_twice())
    expect run_command("snap 42 a") == CommandResult { stderr: careful }
    expect scenarios.holds(scenarios.read_file("a"), `,"is_unsettled":true},"regions":`)
    expect saved("a").regions.size == 2
    expect run_command("snap 42 a") == refusal(`"a": it already exists`)
  })
}

// A heap that holds this much, and some full regions of 100 MiB.
fn heap_and_buffers(in_heap: Int, buffer_count: Int) -> List<Region> {
  [heap(in_heap, size: 1024 * mib)] + List.filled_by(
    buffer_count,
    at => region(0x7f00_0000_0000 + u64(at << 30), 100 * mib, 100 * mib),
  )
}

test "a report says that one of its snapshots is unsettled" with scenarios {
  files = [
    snapshot_file(6, heap_and_buffers(100 * mib, 1)),
    snapshot_file(10, heap_and_buffers(100 * mib, 2), is_unsettled: true),
  ]
  expect_diff(files, """
    api (pid 5883), from 2027-01-06T06:00:00Z to 2027-01-06T10:00:00Z
    Careful: regions kept changing while a snapshot was read, so one may be missing or counted twice.
    It grew by 100.0 MiB.

    KiB        Before    After    Change
    Resident  204,800  307,200  +102,400
    In swap         0        0         0
    Total     204,800  307,200  +102,400

    Cause                    Growth  Resident  In swap  Back from swap
    New anonymous regions  +102,400  +102,400        0               0
    Total                  +102,400  +102,400        0               0

      Growth    Growing families
    +102,400    1. New anonymous regions: rw-p, 16 to 256 MiB each
                     +102,400 at 7f0040000000-7f0046400000, new
    +102,400    Total

    Regions: 2 in place, 1 new.

    """)
}

test "an unsettled snapshot marks its own two intervals, and not the whole series" with scenarios {
  files = [
    snapshot_file(6, heap_and_buffers(100 * mib, 1)),
    snapshot_file(10, heap_and_buffers(100 * mib, 2), is_unsettled: true),
    snapshot_file(12, heap_and_buffers(100 * mib, 1), is_unsettled: false),
    snapshot_file(14, heap_and_buffers(150 * mib, 1)),
  ]
  expect_diff(files, """
    Until                 Growth in KiB  Back from swap  Grew most
    2027-01-06T10:00:00Z       +102,400               0  +102,400 New anonymous regions: rw-p, 16 to 256 MiB each (? unsettled snapshot)
    2027-01-06T12:00:00Z       -102,400               0  (? unsettled snapshot)
    2027-01-06T14:00:00Z        +51,200               0  +51,200 Heap: main heap

    api (pid 5883), from 2027-01-06T06:00:00Z to 2027-01-06T14:00:00Z
    It grew by 50.0 MiB.

    KiB        Before    After   Change
    Resident  204,800  256,000  +51,200
    In swap         0        0        0
    Total     204,800  256,000  +51,200

    Cause   Growth  Resident  In swap  Back from swap
    Heap   +51,200   +51,200        0               0
    Total  +51,200   +51,200        0               0

     Growth    Growing families
    +51,200    1. Heap: main heap
                    +51,200 at 550000000000-550040000000, in place
    +51,200    Total

    Regions: 2 in place.

    """)
}

// The JSON for a heap that grew from one amount to another, in KiB.
fn heap_json(scope: Str, hours: (Str, Str), before: Int, after: Int, flag: Str) -> Text {
  growth = after - before
  region = `{"start":"550000000000","end":"550040000000","permissions":"rw-p","name":"[heap]",`
  "\{\"scope\":\"{scope}\",\"pid\":5883,\"from\":\"2027-01-06T{hours.0}:00:00.000Z\","
    + "\"to\":\"2027-01-06T{hours.1}:00:00.000Z\",\"before\":\{\"resident\":{before},\"swap\":0},"
    + "\"after\":\{\"resident\":{after},\"swap\":0},\"growth\":{growth},{flag}"
    + "\"families\":[\{\"cause\":\"heap\",\"name\":\"main heap\",\"growth\":{growth},"
    + "\"members\":[\{\"story\":\"in_place\",\"growth\":{growth},\"resident_change\":{growth},"
    + `"swap_change":0,"back_from_swap":0,"doubts":[],`
    + "\"before\":[{region}\"resident\":{before},\"swap\":0}],"
    + "\"after\":[{region}\"resident\":{after},\"swap\":0}],"
    + "\"moved_in\":[],\"moved_out\":[]}]}]}\n"
}

test "only an unsettled comparison's JSON has is_unsettled" with scenarios {
  files = [
    snapshot_file(6, heap_and_buffers(100 * mib, 0), is_unsettled: true),
    snapshot_file(10, heap_and_buffers(120 * mib, 0)),
    snapshot_file(14, heap_and_buffers(150 * mib, 0), is_unsettled: false),
  ]
  printed = heap_json("interval", ("06", "10"), 102_400, 122_880, `"is_unsettled":true,`)
    + heap_json("interval", ("10", "14"), 122_880, 153_600, "")
    + heap_json("whole", ("06", "14"), 102_400, 153_600, `"is_unsettled":true,`)
  expect_diff(files, printed, options: "--json")
}

// Checks what's printed of a series, given which of its snapshots are unsettled.
fn expect_warnings(printed: Str, are_unsettled: [Bool], shows_intervals: Bool, is_json: Bool) {
  var expected = List<Bool>()
  if shows_intervals {
    for at in 1..are_unsettled.size { expected.push(are_unsettled[at - 1] or are_unsettled[at]) }
  }

  expected.push(are_unsettled[0] or are_unsettled[are_unsettled.size - 1])
  if is_json {
    expect printed.lines().map(line => line.contains(`"is_unsettled":true,"families"`)) == expected
    expect printed.count("is_unsettled") == expected.count(is_unsettled => is_unsettled)
  } else {
    lines = printed.lines()[1..expected.size]
    expect lines.map(line => line.ends_with(" (? unsettled snapshot)"))
        + [printed.contains(careful)]
      == expected
  }
}

type Source = settled | unsettled | plain

test "a comparison of files says that it's unsettled just if one of its own two is" (
  first: Source,
  second: Source,
  rest: [Source?; 3],
  is_json: Bool,
) with scenarios {
  given = [first, second] + rest.filter_map(source => source)
  with_service(() => {
    write_file("plain", smaps([heap(100)]))
    _ = run_command("snap 42 settled")
    set_regions(counted_twice())
    _ = run_command("snap 42 unsettled")

    files = given.map(source => source.name).join(" ")
    printed = run_command(if is_json { "diff {files} --json" } else { "diff {files}" }).stdout
    expect_warnings(printed, given.map(source => source == :unsettled), given.size > 2, is_json)
  })
}

fn set_reads(are_off: Bool) {
  set_regions(if are_off { counted_twice() } else { [heap(100)] })
}

test "so does each comparison with a live process" (are_off: [Bool; 4], is_json: Bool)
    with scenarios {
  options = if is_json { " --json" } else { "" }
  with_service(() => {
    set_reads(are_off[0])
    expect run_command("snap 42 a").stderr == if are_off[0] { careful } else { "" }
    process = scenarios.start_command("watch 42 --count 3{options}")
    scenarios.wait(5s)
    for is_off in are_off[1..] {
      set_reads(is_off)
      scenarios.wait(10s)
    }

    expect process.wait_for_exit(1m) == 0
    expect_warnings(process.stdout(), are_off, shows_intervals: true, is_json: is_json)

    printed = run_command("since a{options}").stdout
    expect_warnings(printed, [are_off[0], are_off[3]], shows_intervals: false, is_json: is_json)
  })
}

test "with --only, unsettled snapshots are still flagged, and other processes refused"
    with scenarios {
  with_service(() => {
    set_regions([heap(20 * mib, size: 100 * mib)], has_kinds: true)  // That's 28 MiB too little.
    expect run_command("snap 42 a") == CommandResult { stderr: careful }
    expect run_command("since a --only files").stdout
      .contains("{careful}Counting only: File pages.\n")
    expect run_command("since a --only files --json").stdout
      .contains(`"is_unsettled":true,"only":["files"],"kinds":`)

    write_file("/proc/42/stat", stat(start_ticks: 900))
    expect run_command("since a --only files")
      == refusal("the snapshots are of different processes")
  })
}
