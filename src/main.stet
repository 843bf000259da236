// memwent: where a process's memory went.
import cli
import io
import system
import ./comparisons
import ./procfs
import ./series { Series, Style }
import ./snapshots { Pid, Snapshot }

// Shows where a process's memory grew, by comparing snapshots of its memory map.
data Options { command: Command }

type Command =
  | snap(pid: Pid, file: cli.File)  // save a snapshot of a running process in a new file
  | diff(files: Files, Output)      // compare snapshots or plain copies of smaps, oldest first

type Files = List<cli.File> where it.size >= 2, "needs at least two snapshots"

data Output {
  top: Top = 10,  // list this many families and uncertain matches
  json: Bool,     // print everything, as JSON
}

type Top = Size where it > 0, "must be at least 1"

Options is cli.Cli { command as "COMMAND" }
Output is cli.Cli { top as "-n --top N" }

data BadFile { path: Text, reason: Text }

fn load(file: Path) -> Snapshot {
  snapshots.decode(io.read(file)) catch snapshots.Damaged(e) {
    fail BadFile { path: "{file}", reason: e.reason }
  }
}

fn Output.style(self) -> Style {
  if @json { :json } else { :text(@top) }
}

fn diff(files: Files, style: Style) {
  var shown = Series(load(files[0].path()), style, shows_intervals: files.size > 2)
  for file in files[1..] { shown.add(load(file.path())) }
  shown.finish()
}

fn snap(pid: Pid, file: Path) {
  // This morning's snapshot can't be taken again, so it's never replaced.
  io.save_new(file, procfs.take_snapshot(pid).encode())
}

fn run(command: Command) {
  match command {
    :snap(pid, file) => snap(pid, file.path())
    :diff(files, output) => diff(files, output.style())
  }
}

fn main() -> u8 {
  options = cli.read<Options>("memwent") catch e { return cli.report(e) }
  run(options.command) catch failure {
    reason = match failure {
      procfs.Failure(e) => e.reason()
      BadFile(e) => "{e.path} isn't a whole snapshot: {e.reason}"
      comparisons.Mismatch(e) => copy e.reason
      io.Error(e) => "{e}"
    }

    return io.report(1, "memwent: {system.unquoted_line(reason)}")
  }

  0
}
