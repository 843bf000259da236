// Keeping a watch's snapshots with `--save`, and going back over them.
import io
import sim
import server/scenarios { run_command, write_file }
import ../kinds
import ../main {
  expect_diff, mode_of, no_kinds, refusal, save_series, saved, set_regions, with_service,
}
import ../regions { Region }
import ../samples { mib }
import ./inputs {
  Mapping, file, heap, index_db, model_bin, named, region, shm_queue, smaps, snapshot_file, stat,
}

// Runs a scene in which the folder `night` has a file of the user's.
fn with_night(scene: fn()) {
  with_service(() => {
    write_file("night/notes.txt", "kept\n")
    scene()
    expect scenarios.read_file("night/notes.txt") == "kept\n"
  })
}

// What a shell makes of night/*.json.
fn night_files() -> List<Text> {
  names = scenarios.main_host().run_function(() => io.list_names("night"))
  names.filter(name => name.ends_with(".json")).sorted().map(name => "night/{name}")
}

fn night_totals() -> List<Int> {
  night_files().map(file => saved(file).regions.sum(region => region.held()))
}

// Checks that diff prints of the night's files what their watch did. It has no line for a lone
// interval.
fn expect_replay(watched: Str, options: Str = "") {
  files = night_files()
  replayed = run_command("diff {files.join(" ")} {options}")
  expect replayed.exit_code == 0
  expect if files.size == 2 {
    watched.ends_with(replayed.stdout)
  } else {
    watched == replayed.stdout
  }
}

test "--save needs a folder, which is checked before the process is" with scenarios {
  with_night(() => {
    expect run_command("watch 2147483647 --save nowhere")
      == refusal(`"nowhere": no such file or folder`)
    expect run_command("watch 2147483647 --save night/notes.txt")
      == refusal(`"night/notes.txt": it isn't a folder`)
    expect run_command("watch 2147483647 --count 1 --only own --save night")
      == refusal("there's no process 2147483647")
    expect night_files() == []
  })
}

test "--save with no folder, or with another command, is a wrong command line" with scenarios {
  command = each(
    "watch 2147483647 --save",
    "diff a b --save night",
    "since a --save night",
    "snap 42 d --save night",
  )

  with_night(() => {
    save_series()
    result = run_command(command)
    expect result.exit_code == 2 and result.stdout == "" and result.stderr.contains("--save")
  })
}

test "watch saves what snap would, whatever --only says, under the times that it reports"
    with scenarios {
  with_night(() => {
    set_regions([heap(10 * mib, lazy_free: 2 * mib)], has_kinds: true)
    _ = run_command("snap 42 a")
    result = run_command("watch 42 --count 2 --only lazy --save night")
    expect result.exit_code == 0 and result.stderr == ""

    lines = result.stdout.lines().map(line => line.words().list())
    times = [lines[5][4], lines[2][0], lines[3][0]]
    expect night_files() == times.map(at => "night/{at.replace("-", "").replace(":", "")}.json")
    for file in night_files() {
      expect saved(file).regions == saved("a").regions
      expect mode_of("night/{file.trim_prefix("night/")}") == 0o600
      expect run_command("since {file} --only own").exit_code == 0
    }
  })
}

test "a snapshot that watch refuses isn't saved" with scenarios {
  (path, contents) = each(
    ("/proc/42/stat", stat(start_ticks: 900)),
    ("/proc/42/stat", stat(stack_address: 7000)),
    ("/proc/42/smaps", smaps([heap(100)])),
  )

  with_night(() => {
    expect run_command("watch 42 --only own --save night") == no_kinds("process 42")
    expect night_files() == []

    set_regions([heap(mib)], has_kinds: true)
    process = scenarios.start_command("watch 42 --only own --save night")
    scenarios.wait(15s)
    write_file(path, contents)
    expect process.wait_for_exit(1m) == 1 and night_totals() == [1024, 1024]
    expect_replay(process.stdout(), "--only own")
  })
}

test "on a full disk, watch reports up to the last snapshot that it saved" with scenarios {
  saved_count = each(1..=3)
  with_night(() => {
    process = scenarios.start_command("watch 42 --save night")
    scenarios.wait(10s * saved_count - 5s)
    set_regions([heap(900)])
    scenarios.main_host().edit_disk(disk => { disk.free_bytes = 0 })

    expect process.wait_for_exit(1m) == 1 and night_totals() == List.filled(saved_count, 100)
    expect process.stderr().ends_with("Z.json\": the disk is full\n")
    if saved_count == 1 { expect process.stdout() == "" } else { expect_replay(process.stdout()) }

    again = run_command("watch 42 --save night")
    expect again.exit_code == 1 and again.stdout == "" and night_files().size == saved_count
  })
}

test "a night's files can be gone over again with --only" with scenarios {
  files = [(1, 100, 10), (2, 101, 90), (3, 401, 90)].map(((hour, in_heap, cached)) => {
    listed = [
      region(0x55f0_0000_0000, 512 * mib, in_heap * mib, of: named("[heap]")),
      region(0x7e01_0000_0000, 256 * mib, cached * mib, of: file(7, "/srv/api/index.db")),
    ]

    snapshot_file(hour, listed, has_kinds: true)
  })

  printed = """
    Counting only: Own.
    Until                 Growth in KiB  Back from swap  Grew most
    2027-01-06T02:00:00Z         +1,024               0  +1,024 Heap: main heap
    2027-01-06T03:00:00Z       +307,200               0  +307,200 Heap: main heap

    api (pid 5883), from 2027-01-06T01:00:00Z to 2027-01-06T03:00:00Z
    Counting only: Own.
    It grew by 301.0 MiB.

    KiB        Before    After    Change
    Resident  102,400  410,624  +308,224
    In swap         0        0         0
    Total     102,400  410,624  +308,224

    Kind           Before    After    Change
    Own           102,400  410,624  +308,224
    Shared              0        0         0
    File pages     10,240   92,160   +81,920
    Lazily freed        0        0         0
    Total         112,640  502,784  +390,144

    Cause    Growth  Resident  In swap  Back from swap
    Heap   +308,224  +308,224        0               0
    Total  +308,224  +308,224        0               0

      Growth    Growing families
    +308,224    1. Heap: main heap
                     +308,224 at 55f000000000-55f020000000, in place
    +308,224    Total

    Regions: 2 in place.

    """
  expect_diff(files, printed, options: "--only own")
}

test "with --save, intervals below a second wait for a new name" with scenarios {
  sim.set_max_delay(0ms)  // So that only the waits take time.
  every = each("1ms", "400ms", "999ms")
  with_night(() => {
    process = scenarios.start_command("watch 42 --every {every} --count 5 --save night")
    expect process.wait_for_exit(5.1s) == 0 and night_files().size == 6
    expect_replay(process.stdout())
  })
}

test "Ctrl-C just after a snapshot still saves one more, and reports" with scenarios {
  every = each("10s", "1ms")
  with_night(() => {
    process = scenarios.start_command("watch 42 --every {every} --save night")
    scenarios.wait(10.1s)
    earlier = night_totals()
    set_regions([heap(420)])
    process.signal(each(:int, :term))
    expect process.wait_for_exit(1s) == 0 and night_totals() == earlier + [420]
    expect_replay(process.stdout())
  })
}

test "watch stops if the clock is set back so far that its files would be out of order"
    with scenarios {
  with_night(() => {
    process = scenarios.start_command("watch 42 --save night")
    scenarios.wait(15s)
    scenarios.move_clock(-7s)
    scenarios.wait(10s)
    scenarios.move_clock(each(-11s, -1h))
    expect process.wait_for_exit(1m) == 1 and night_files().size == 3
    expect process.stderr()
      == "memwent: the clock went back, so a snapshot can't be saved in order\n"
    expect_replay(process.stdout())
  })
}

test "a watch may start in the second that another ended in" with scenarios {
  with_night(() => {
    expect run_command("watch 42 --count 1 --save night").exit_code == 0
    expect run_command("watch 42 --count 1 --save night").exit_code == 0
    expect night_files().size == 4
  })
}

test "of two watches that want one name, one stops, and the other's files are intact"
    with scenarios {
  with_night(() => {
    write_file("/proc/43/stat", stat())
    write_file("/proc/43/smaps", smaps([heap(700)]))
    runs = [42, 43].map(pid => scenarios.start_command("watch {pid} --count 2 --save night"))
    expect runs.map(process => process.wait_for_exit(1m) else -1).sorted() == [0, 1]
    for process in runs {
      if process.exit_code() == 0 {
        expect_replay(process.stdout())
      } else {
        expect process.stdout() == "" and process.stderr().ends_with(": it already exists\n")
      }
    }
  })
}

test "whichever write fails, the report ends at the last snapshot that's in the folder"
    with scenarios {
  passing = each(0..10)
  with_night(() => {
    process = scenarios.start_command("watch 42 --count 3 --save night")
    scenarios.wait(15s)
    set_regions([heap(900)])
    scenarios.main_host().edit_disk(disk => { disk.failing_changes = [passing] })

    expect process.wait_for_exit(1m) == 1 and process.stderr().starts_with(`memwent: "night/`)
    expect_replay(process.stdout())
  })
}

test "a file that has a snapshot's name is neither replaced nor taken for it" with scenarios {
  with_night(() => {
    process = scenarios.start_command("watch 42 --save night")
    scenarios.wait(15s)
    [first, second] = night_files() else panic("expected two snapshots")
    third = first.replace("00Z", "20Z")
    write_file(third, "mine\n")

    expect process.wait_for_exit(1m) == 1 and scenarios.read_file(third) == "mine\n"
    expect process.stderr() == "memwent: \"{third}\": it already exists\n"
    expect process.stdout().ends_with(run_command("diff {first} {second}").stdout)
  })
}

// The files that a watch's lines of JSON are about.
fn files_reported_on(printed: Str) -> List<Text> {
  var files = List<Text>()
  for line in printed.lines() {
    for field in ["from", "to"] {
      at = line.cut_text("\"{field}\":\"").1 else panic("a report has its times")
      files.push_unique("night/{at.cut('.').0.replace("-", "").replace(":", "")}Z.json")
    }
  }

  files
}

test "whatever fails, each snapshot that watch reported on is in the folder" with scenarios {
  // If the power fails after a save has, no program can know whether that file will be there.
  left_out: sim.FaultKind = each(:error, :power_loss)
  with_night(() => {
    process = simulate(except: [left_out], () => {
      started = scenarios.start_command("watch 42 --count 2 --every 300ms --json --save night")
      scenarios.wait(3s)
      started
    })

    exit_code = process.wait_for_exit(1h)
    printed = process.stdout()
    reported = files_reported_on(printed)
    files = night_files()
    expect reported.all(file => files.has(file)) and night_totals().all(total => total == 100)
    if exit_code == 0 { expect_replay(printed, "--json") }

    // A file that could be neither saved nor read back is only named in the error.
    counted = files.filter(file => reported.has(file) or not process.stderr().contains(file))
    if printed.contains(`"scope":"whole"`) {
      expect printed.ends_with(
        run_command("diff {counted[0]} {counted[counted.size - 1]} --json").stdout
      )
    } else if exit_code == 1 {
      expect counted.size < 2 or process.stderr().contains("standard output")
    }
  })
}

type Amount = Int where 0 <= it <= 3
type Sort = heap | unnamed | file | copied_file | shared_file | odd_name

data Drawn { sort: Sort, other: Amount, own: Amount, lazy: Amount, swap: Amount }

fn Sort.mapping(self) -> Mapping {
  match self {
    :heap => named("[heap]")
    :unnamed => Mapping {}
    :file => index_db
    :copied_file => model_bin
    :shared_file => shm_queue
    :odd_name => file(14, "/srv/\"é\"\t\\012 (deleted)", "rw-p", offset: 0x1000)
  }
}

// Each region has a place of its own, so one that's left out has gone, or moved to another.
fn drawn_regions(places: [Drawn?]) -> List<Region> {
  var listed = List<Region>()
  for index, place in places {
    drawn = place else continue
    anonymous = (drawn.own + drawn.lazy) * mib
    listed.push(
      region(
        start: u64(index + 1) << 24,
        size: 16 * mib,
        rss: anonymous + drawn.other * mib,
        swap: drawn.swap * mib,
        of: drawn.sort.mapping(),
        anonymous: anonymous,
        lazy_free: drawn.lazy * mib,
      )
    )
  }

  // With every place taken, the sizes match the process's, so its snapshot is settled.
  listed + [region(0x7fff_0000_0000, 64 * mib, mib, of: named("[stack]"))]
}

// Two watches' times differ in the fractions of a second that JSON gives.
fn without_fractions(printed: Str) -> Text {
  printed.split('"')
    .map(piece => if piece.ends_with("Z") { piece.cut('.').0 } else { piece })
    .join("\"")
}

test "--save changes nothing that watch prints, and diff prints it again from the files" (
  maps: [[Drawn?; 4]; 3],
  only: kinds.Kind?,
  top: Amount,
  is_json: Bool,
) with scenarios {
  options = "--top {top + 1}{if is_json { " --json" } else { "" }}"
    + (only.map(kind => " --only {kind.name}") else "")
  with_night(() => {
    set_regions(drawn_regions(maps[0]), has_kinds: true)
    plain = scenarios.start_command("watch 42 --count 2 {options}")
    saving = scenarios.start_command("watch 42 --count 2 {options} --save night")
    scenarios.wait(5s)
    for places in maps[1..] {
      set_regions(drawn_regions(places), has_kinds: true)
      scenarios.wait(10s)
    }

    expect plain.exit_code() == 0 and saving.exit_code() == 0 and night_files().size == 3
    expect without_fractions(saving.stdout()) == without_fractions(plain.stdout())
    expect_replay(saving.stdout(), options)
  })
}
