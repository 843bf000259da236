// Watching a process, up to its count, a signal or its end.
import server/scenarios { run_command, write_file }
import ../main { set_regions, with_service }
import ./inputs { heap, stat }

// The growth in each interval that a watch printed.
fn intervals(output: Str) -> List<Text> {
  output.cut_text("\n\n").0.lines()[1..].map(line => copy line.words().list()[1])
}

test "watch stops after its count" with scenarios {
  with_service(() => {
    result = run_command("watch 42 --every 1s --count 3")
    expect result.exit_code == 0 and intervals(result.stdout) == ["0", "0", "0"]
    expect run_command("watch 42 --every 0s").exit_code == 2
  })
}

// Starts a watch, and has the heap grow by 20 KiB in its first interval and 300 in its second.
fn watch_growing_heap() -> scenarios.HostProcess {
  process = scenarios.start_command("watch 42")
  scenarios.wait(5s)
  set_regions([heap(120)])
  scenarios.wait(10s)
  set_regions([heap(420)])
  process
}

test "at Ctrl-C, watch takes a last snapshot and reports" with scenarios {
  with_service(() => {
    process = watch_growing_heap()
    process.signal(each(:int, :term))
    expect process.wait_for_exit(1s) == 0
    expect intervals(process.stdout()) == ["+20", "+300"]
    expect process.stdout().contains("It grew by 320 KiB.")
  })
}

test "if the process ends or is replaced, watch reports on what it saw" with scenarios {
  is_replaced = each(false, true)
  with_service(() => {
    process = watch_growing_heap()
    if is_replaced {
      write_file("/proc/42/stat", stat(start_ticks: 900))
    } else {
      scenarios.remove_file("/proc/42/stat")
    }

    expect process.wait_for_exit(1m) == 1
    expect intervals(process.stdout()) == ["+20"]
    expect process.stdout().contains("It grew by 20 KiB.")
  })
}
