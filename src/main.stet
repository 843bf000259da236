// memwent: where a process's memory went.
import cli
import io
import system
import ./regions
import ./smaps

// Adds up the memory in a copy of /proc/PID/smaps.
data Options { file: cli.File }

Options is cli.Cli { file as "FILE" }

fn main() -> u8 {
  options = cli.read<Options>("memwent") catch e { return cli.report(e) }
  text = io.read(options.file.path()) catch e { return io.report(1, "memwent: {e}") }
  found = smaps.parse(text) catch e {
    return io.report(1, "memwent: line {e.line_number}: {system.unquoted_line(e.problem.message)}")
  }

  total = regions.usage(found)
  Console.print("{total.resident} KiB resident, {total.swap} KiB in swap")
  0
}
