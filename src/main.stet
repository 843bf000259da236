// memwent: where a process's memory went.
import cli
import io
import system
import ./archives { Archive }
import ./comparisons
import ./procfs
import ./report
import ./report_options { ReportOptions }
import ./series { Series }
import ./snapshots { Pid, Snapshot }
import ./watch

// All that it ever writes is a private file with a new name, and it never signals or starts a
// process.
claim never uses files except [files.read, io.save_new_private]
claim never uses programs

// Shows where a process's memory grew, by comparing snapshots of its memory map.
data Options { command: Command }

type Command =
  | snap(pid: Pid, file: cli.File)  // save a snapshot of a running process in a new file
  | diff(files: Files, ReportOptions)  // compare snapshots or plain copies of smaps, oldest first
  | since(file: cli.File, ReportOptions)  // compare a snapshot with its process as it is now
  // take snapshots until Ctrl-C or the process's end, and compare them
  | watch(pid: Pid, Timing, ReportOptions, Saving)

type Files = List<cli.File> where it.size >= 2, "needs at least two snapshots"

// `watch` has its options in three records, in the order of its help.
data Timing {
  every: Interval = 10s,  // wait this long between snapshots
  count: Count?,          // stop after this many intervals
}

data Saving {
  save: cli.File?,  // keep each snapshot in this folder
}

type Count = Int where it >= 1
type Interval = Duration where it > 0s, "must be more than 0"

Options is cli.Cli { command as "COMMAND" }
Saving is cli.Cli { save as "--save DIR" }

data BadFile { path: Text, reason: Text }

fn load(file: Path) -> Snapshot {
  snapshots.decode(io.read(file)) catch snapshots.Damaged(e) {
    fail BadFile { path: "{file}", reason: "isn't a whole snapshot: {e.reason}" }
  }
}

fn diff(files: Files, options: ReportOptions) {
  first = files[0]
  var shown = Series(load(first.path()), first.text(), options, shows_intervals: files.size > 2)
  for file in files[1..] { shown.add(load(file.path()), file.text()) }
  shown.finish()
}

fn since(file: Path, options: ReportOptions) {
  earlier = load(file)
  pid = earlier.origin?.identity.pid
    else fail BadFile { path: "{file}", reason: "is a plain copy of smaps, which has no pid" }
  var shown = Series(earlier, "{file}", options, shows_intervals: false)
  shown.add(procfs.take_snapshot(pid), "process {pid}")
  shown.finish()
}

fn snap(pid: Pid, file: Path) {
  snapshot = procfs.take_snapshot(pid)

  // This morning's snapshot can't be taken again, so it's never replaced. It's private because it
  // has the process's addresses, which /proc hides from other users.
  io.save_new_private(file, snapshot.encode())
  if snapshot.is_unsettled() { io.print_error(report.unsettled_warning) }
}

fn run(command: Command) {
  match command {
    :snap(pid, file) => snap(pid, file.path())
    :diff(files, options) => diff(files, options)
    :since(file, options) => since(file.path(), options)
    :watch(pid, timing, options, saving) => {
      archive = if saving.save is some(folder) { Archive.open(folder.path()) } else { none }
      watch.watch(pid, timing.every, timing.count, options, archive)
    }
  }
}

fn main() -> u8 {
  options = cli.read<Options>("memwent") catch e { return cli.report(e) }
  run(options.command) catch failure {
    reason = match failure {
      procfs.Failure(e) => e.reason()
      BadFile(e) => "{e.path} {e.reason}"
      comparisons.Mismatch(e) => copy e.reason
      series.NoKinds(e) => "{e.source} has no kinds, which --only needs"
      archives.ClockWentBack(_) => "the clock went back, so a snapshot can't be saved in order"
      io.Error(e) => "{e}"
    }

    return io.report(1, "memwent: {system.unquoted_line(reason)}")
  }

  0
}
