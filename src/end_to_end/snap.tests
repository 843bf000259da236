// Saving a snapshot of a running process.
import file_details
import server/scenarios { CommandResult, read_file_bytes, run_command, write_file }
import ../main { mode_of, refusal, saved, set_regions, with_service }
import ./inputs { heap, zombie_stat }

test "snap saves a process's regions, and never replaces a file" with scenarios {
  with_service(() => {
    expect run_command("snap 42 a") == CommandResult {}
    set_regions([heap(200)])
    expect run_command("snap 42 a") == refusal(`"a": it already exists`)
    expect saved("a").origin?.name == "api"
    expect saved("a").regions.map(region => region.held()) == [100]
  })
}

test "a saved snapshot is private whatever the umask, and one that isn't still opens"
    with scenarios {
  umask = each(0, 0o022, 0o077)
  with_service(() => {
    scenarios.main_host().edit_disk(disk => { disk.default_umask = umask })
    expect run_command("snap 42 a") == CommandResult {}
    expect mode_of("a") == 0o600

    scenarios.main_host().run_function(() => file_details.chmod("a", 0o644))
    expect run_command("since a").exit_code == 0
    expect run_command("snap 42 a").exit_code == 1 and mode_of("a") == 0o644
  })
}

test "snap says why a process can't be read, and saves nothing" with scenarios {
  with_service(() => {
    expect run_command("snap 43 a") == refusal("there's no process 43")
    expect run_command("snap 0 a").exit_code == 2

    write_file("/proc/42/smaps", "")
    expect run_command("snap 42 a")
      == refusal("process 42 has no memory: it has exited, or is a kernel thread")
    expect read_file_bytes("a") is none
  })
}

// One that was just killed looks the same, while another thread is still releasing the memory.
test "a process whose main thread has ended is said neither to have exited nor to be running"
    with scenarios {
  with_service(() => {
    write_file("/proc/42/stat", zombie_stat)
    write_file("/proc/42/smaps", "")
    expect run_command("snap 42 a") == refusal(
      "process 42 is exiting, or else only its main thread has ended: "
        + "if it goes on running, give another thread's id, from /proc/42/task"
    )
  })
}

test "of two snaps to one file at once, one is refused" with scenarios {
  with_service(() => {
    runs = [scenarios.start_command("snap 42 a"), scenarios.start_command("snap 42 a")]
    expect runs.map(process => process.wait_for_exit(1m) else -1).sorted() == [0, 1]
    expect saved("a").regions.size == 1
  })
}

test "whatever fails, snap leaves a whole snapshot or none" with scenarios {
  with_service(() => scenarios.check_all_or_nothing("snap 42 a", reads: ["diff a a -n 1"]))
}
