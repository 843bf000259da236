// memwent: where a process's memory went.
import cli
import io
import system
import ./archives { Archive }
import ./comparisons
import ./kinds { Choice }
import ./procfs
import ./report { Top }
import ./series { Series, Style }
import ./snapshots { Pid, Snapshot }
import ./watch

// All that it ever writes is a private file with a new name, and it never signals or starts a
// process.
claim never uses files except [files.read, io.save_new_private]
claim never uses programs

// Shows where a process's memory grew, by comparing snapshots of its memory map.
data Options { command: Command }

type Command =
  | snap(pid: Pid, file: cli.File)  // save a snapshot of a running process in a new file
  | diff(files: Files, Output)  // compare snapshots or plain copies of smaps, oldest first
  | since(file: cli.File, Output)  // compare a snapshot with its process as it is now
  | watch(pid: Pid, Watch)  // take snapshots until Ctrl-C or the process's end, and compare them

type Files = List<cli.File> where it.size >= 2, "needs at least two snapshots"

data Output {
  top: Top = 10,       // list this many families and uncertain matches
  json: Bool,          // print everything, as JSON
  only: List<Choice>,  // count just these of own, shared, files and lazy, with commas between them
}

data Watch {
  every: Interval = 10s,  // wait this long between snapshots
  count: Count?,  // stop after this many intervals
  top: Top = 10,  // list this many families and uncertain matches
  json: Bool,  // print everything, as JSON
  only: List<Choice>,  // count just these of own, shared, files and lazy, with commas between them
  save: cli.File?,  // keep each snapshot in this folder
}

type Count = Int where it >= 1
type Interval = Duration where it > 0s, "must be more than 0"

Options is cli.Cli { command as "COMMAND" }
Output is cli.Cli { top as "-n --top N", only as "--only KINDS" }

Watch is cli.Cli {
  top as "-n --top N", only as "--only KINDS", save as "--save DIR"
}

data BadFile { path: Text, reason: Text }

fn load(file: Path) -> Snapshot {
  snapshots.decode(io.read(file)) catch snapshots.Damaged(e) {
    fail BadFile { path: "{file}", reason: "isn't a whole snapshot: {e.reason}" }
  }
}

fn style_of(top: Top, json: Bool) -> Style {
  if json { :json } else { :text(top) }
}

// Order doesn't matter, so each use of --only adds to the others.
fn chosen(given: [Choice]) -> Choice? {
  if given.is_empty() { none } else { Choice(given.flat_map(choice => copy choice.listed)) }
}

fn diff(files: Files, style: Style, only: Choice?) {
  first = files[0]
  var shown = Series(load(first.path()), first.text(), style, only, shows_intervals: files.size > 2)
  for file in files[1..] { shown.add(load(file.path()), file.text()) }
  shown.finish()
}

fn since(file: Path, style: Style, only: Choice?) {
  earlier = load(file)
  pid = earlier.origin?.identity.pid
    else fail BadFile { path: "{file}", reason: "is a plain copy of smaps, which has no pid" }
  var shown = Series(earlier, "{file}", style, only, shows_intervals: false)
  shown.add(procfs.take_snapshot(pid), "process {pid}")
  shown.finish()
}

fn snap(pid: Pid, file: Path) {
  snapshot = procfs.take_snapshot(pid)

  // This morning's snapshot can't be taken again, so it's never replaced. It's private because it
  // has the process's addresses, which /proc hides from other users.
  io.save_new_private(file, snapshot.encode())
  if snapshot.is_unsettled() { io.print_error(report.unsettled_warning) }
}

fn run(command: Command) {
  match command {
    :snap(pid, file) => snap(pid, file.path())
    :diff(files, output) => diff(files, style_of(output.top, output.json), chosen(output.only))
    :since(file, output) =>
      since(file.path(), style_of(output.top, output.json), chosen(output.only))
    :watch(pid, how) => {
      archive = if how.save is some(folder) { Archive.open(folder.path()) } else { none }
      watch.watch(pid, how.every, how.count, style_of(how.top, how.json), chosen(how.only), archive)
    }
  }
}

fn main() -> u8 {
  options = cli.read<Options>("memwent") catch e { return cli.report(e) }
  run(options.command) catch failure {
    reason = match failure {
      procfs.Failure(e) => e.reason()
      BadFile(e) => "{e.path} {e.reason}"
      comparisons.Mismatch(e) => copy e.reason
      series.NoKinds(e) => "{e.source} has no kinds, which --only needs"
      archives.ClockWentBack(_) => "the clock went back, so a snapshot can't be saved in order"
      io.Error(e) => "{e}"
    }

    return io.report(1, "memwent: {system.unquoted_line(reason)}")
  }

  0
}
