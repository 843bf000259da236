// memwent: where a process's memory went.
import cli
import io
import system
import ./procfs
import ./snapshots { Pid }

// Shows where a process's memory grew, by comparing snapshots of its memory map.
data Options { command: Command }

type Command =
  | snap(pid: Pid, file: cli.File)  // save a snapshot of a running process in a new file

Options is cli.Cli { command as "COMMAND" }

fn snap(pid: Pid, file: Path) {
  // This morning's snapshot can't be taken again, so it's never replaced.
  io.save_new(file, procfs.take_snapshot(pid).encode())
}

fn run(command: Command) {
  match command {
    :snap(pid, file) => snap(pid, file.path())
  }
}

fn main() -> u8 {
  options = cli.read<Options>("memwent") catch e { return cli.report(e) }
  run(options.command) catch failure {
    reason = match failure {
      procfs.Failure(e) => e.reason()
      io.Error(e) => "{e}"
    }

    return io.report(1, "memwent: {system.unquoted_line(reason)}")
  }

  0
}
