// These tests run the real main on a simulated machine, whose /proc is ordinary files.
import server/scenarios { CommandResult, read_file_bytes, run_command, write_file }

fn stat(start_ticks: Int = 500, stack_address: Int = 9000) -> Text {
  "42 (api) S{" 0".repeat(18)} {start_ticks} 0 0 0 4096 8192 {stack_address} 0 0\n"
}

fn heap(resident: Int, swap: Int = 0) -> Text {
  "1000000-9000000 rw-p 0 00:00 0  [heap]\nRss: {resident} kB\nSwap: {swap} kB\nVmFlags: rd wr\n"
}

// Runs a scene on a machine where process 42 has 100 KiB of heap.
fn with_service(scene: fn()) {
  scenarios.run(main, autostart: false, () => {
    write_file("/proc/sys/kernel/random/boot_id", "first-boot\n")
    write_file("/proc/42/stat", stat())
    write_file("/proc/42/smaps", heap(100))
    scene()
  })
}

fn saved(file: Str) -> snapshots.Snapshot {
  snapshots.decode(read_file_bytes(file) else panic("{file} is missing"))
}

fn refusal(reason: Str) -> CommandResult {
  CommandResult { exit_code: 1, stderr: "memwent: {reason}\n" }
}

test "snap saves a process's regions, and never replaces a file" with scenarios {
  with_service(() => {
    expect run_command("snap 42 a") == CommandResult {}
    write_file("/proc/42/smaps", heap(200))
    expect run_command("snap 42 a") == refusal(`"a": it already exists`)
    expect saved("a").origin?.name == "api"
    expect saved("a").regions.map(region => region.held()) == [100]
  })
}

test "snap says why a process can't be read, and saves nothing" with scenarios {
  with_service(() => {
    expect run_command("snap 43 a") == refusal("there's no process 43")
    expect run_command("snap 0 a").exit_code == 2

    write_file("/proc/42/smaps", "")
    expect run_command("snap 42 a")
      == refusal("process 42 has no memory: it has exited, or is a kernel thread")
    expect read_file_bytes("a") is none
  })
}

test "of two snaps to one file at once, one is refused" with scenarios {
  with_service(() => {
    runs = [scenarios.start_command("snap 42 a"), scenarios.start_command("snap 42 a")]
    expect runs.map(process => process.wait_for_exit(1m) else -1).sorted() == [0, 1]
    expect saved("a").regions.size == 1
  })
}

test "whatever fails, snap leaves a whole snapshot or none" with scenarios {
  with_service(() => scenarios.check_all_or_nothing("snap 42 a", reads: ["diff a a -n 1"]))
}

test "diff compares snapshots, and plain copies of smaps" with scenarios {
  with_service(() => {
    _ = run_command("snap 42 a")
    scenarios.wait(1m)
    write_file("/proc/42/smaps", heap(3000, swap: 172))
    _ = run_command("snap 42 b")
    write_file("copy", heap(60))

    report = run_command("diff a b").stdout
    expect report.starts_with("api (pid 42), from ") and report.contains("It grew by 3.0 MiB.\n")
    expect run_command("diff b a").stdout.contains("the later snapshot was given first")
    expect run_command("diff a copy").stdout.contains("wasn't checked.\nIt shrank by 40 KiB.\n")
    expect run_command("diff a b --json").stdout.contains(`"growth":3072,`)
    expect run_command("diff a b --top 0").exit_code == 2
  })
}

test "diff refuses snapshots of different address spaces" with scenarios {
  other_process = "the snapshots are of different processes"
  (path, contents, reason) = each(
    ("/proc/42/stat", stat(start_ticks: 501), other_process),
    ("/proc/sys/kernel/random/boot_id", copy "second-boot\n", other_process),
    (
      "/proc/42/stat",
      stat(stack_address: 7000),
      "the process started another program between the snapshots",
    ),
  )

  with_service(() => {
    _ = run_command("snap 42 a")
    write_file(path, contents)
    _ = run_command("snap 42 b")
    expect run_command("diff a b") == refusal(reason)
  })
}

test "diff refuses a file that's missing or damaged" with scenarios {
  with_service(() => {
    _ = run_command("snap 42 a")
    write_file("cut", heap(100).first_bytes(50))
    expect run_command("diff a b") == refusal(`"b": no such file or folder`)
    expect run_command("diff cut a") == refusal(
      "cut isn't a whole snapshot: line 1: this region's Rss, Swap or VmFlags line is missing"
    )
  })
}

test "diff shows each interval of a series, and then the whole" with scenarios {
  with_service(() => {
    write_file("a", heap(100, swap: 50))
    write_file("b", heap(1300, swap: 50))
    write_file("c", heap(1330))
    lines = run_command("diff a b c").stdout.lines().map(line => copy line)
    expect lines[..4] == [
      "Until                 Growth in KiB  Back from swap  Grew most",
      "unknown                      +1,200               0  +1,200 Heap: main heap",
      "unknown                         -20              30",
      "",
    ]
    expect lines[5].starts_with("It grew by 1.2 MiB.")

    expect run_command("diff a b c --json").stdout.lines().map(line => copy line.cut(',').0)
      == [`{"scope":"interval"`, `{"scope":"interval"`, `{"scope":"whole"`]
    expect run_command("diff a").exit_code == 2
  })
}

test "since compares a snapshot with its own process, and no other" with scenarios {
  with_service(() => {
    _ = run_command("snap 42 a")
    write_file("/proc/42/smaps", heap(164))
    expect run_command("since a").stdout.contains("It grew by 64 KiB.")

    write_file("/proc/42/stat", stat(start_ticks: 900))
    expect run_command("since a") == refusal("the snapshots are of different processes")

    write_file("copy", heap(100))
    expect run_command("since copy") == refusal("copy is a plain copy of smaps, which has no pid")
  })
}

// The growth in each interval that a watch printed.
fn intervals(output: Str) -> List<Text> {
  output.cut_text("\n\n").0.lines()[1..].map(line => copy line.words().list()[1])
}

test "watch stops after its count" with scenarios {
  with_service(() => {
    result = run_command("watch 42 --every 1s --count 3")
    expect result.exit_code == 0 and intervals(result.stdout) == ["0", "0", "0"]
    expect run_command("watch 42 --every 0s").exit_code == 2
  })
}

// Starts a watch, and has the heap grow by 20 KiB in its first interval and 300 in its second.
fn watch_growing_heap() -> scenarios.HostProcess {
  process = scenarios.start_command("watch 42")
  scenarios.wait(5s)
  write_file("/proc/42/smaps", heap(120))
  scenarios.wait(10s)
  write_file("/proc/42/smaps", heap(420))
  process
}

test "at Ctrl-C, watch takes a last snapshot and reports" with scenarios {
  with_service(() => {
    process = watch_growing_heap()
    process.signal(each(:int, :term))
    expect process.wait_for_exit(1s) == 0
    expect intervals(process.stdout()) == ["+20", "+300"]
    expect process.stdout().contains("It grew by 320 KiB.")
  })
}

test "if the process ends or is replaced, watch reports on what it saw" with scenarios {
  is_replaced = each(false, true)
  with_service(() => {
    process = watch_growing_heap()
    if is_replaced {
      write_file("/proc/42/stat", stat(start_ticks: 900))
    } else {
      scenarios.remove_file("/proc/42/stat")
    }

    expect process.wait_for_exit(1m) == 1
    expect intervals(process.stdout()) == ["+20"]
    expect process.stdout().contains("It grew by 20 KiB.")
  })
}
