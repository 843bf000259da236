// Runs the real main on a simulated machine, whose /proc is ordinary files. The tests that do so
// are in end_to_end/, with a file for each subject, and these are the helpers that they share.
import file_details
import server/scenarios { CommandResult, read_file_bytes, run_command, write_file }
import ./end_to_end/inputs { heap, smaps, stat }
import ./regions { Region }

// Runs a scene on a machine where process 42 has 100 KiB of heap.
pub fn with_service(scene: fn()) {
  scenarios.run(main, autostart: false, () => {
    write_file("/proc/sys/kernel/random/boot_id", "first-boot\n")
    write_file("/proc/42/stat", stat())
    set_regions([heap(100)])
    scene()
  })
}

// Gives process 42 these regions.
pub fn set_regions(listed: [Region], has_kinds: Bool = false) {
  write_file("/proc/42/smaps", smaps(listed, has_kinds))
}

pub fn saved(file: Str) -> snapshots.Snapshot {
  snapshots.decode(read_file_bytes(file) else panic("{file} is missing"))
}

pub fn refusal(reason: Str) -> CommandResult {
  CommandResult { exit_code: 1, stderr: "memwent: {reason}\n" }
}

pub fn mode_of(file: Path) -> Int? {
  scenarios.main_host().run_function(() => file_details.metadata(file, follow: false)?.mode)
}

// Saves the snapshots a, b and c, in that order, and a plain copy.
pub fn save_series() {
  for name in ["a", "b", "c"] {
    _ = run_command("snap 42 {name}")
    scenarios.wait(1m)
  }

  write_file("plain_copy", smaps([heap(100)]))
}

// Checks all that diff prints for files with these contents.
pub fn expect_diff(copies: [Text], printed: Str, options: Str = "") {
  with_service(() => {
    var command = "diff {options}"
    for at, contents in copies {
      write_file("copy{at}", contents)
      command.add(" copy{at}")
    }

    expect run_command(command) == CommandResult { stdout: printed }
  })
}

pub fn no_kinds(source: Str) -> CommandResult {
  refusal("{source} has no kinds, which --only needs")
}
