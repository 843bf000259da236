// Takes snapshots of a process at intervals, and reports on them.
import sockets
import tasks
import ./kinds { Choice }
import ./procfs
import ./series { Series, Style }
import ./snapshots { Pid }

// Runs for `intervals`, or else until a signal comes, which ends the interval that it's in.
pub fn watch(pid: Pid, every: Duration, intervals: Int?, style: Style, only: Choice?) {
  source = "process {pid}"
  sockets.receive_signals([:int, :term], signals => {
    var shown = Series(procfs.take_snapshot(pid), source, style, only, shows_intervals: true)
    var done = 0
    loop {
      (signal, _) = tasks.race(() => signals.next(), () => tasks.sleep(every))

      // A process that was killed for its size is the one whose report is wanted most.
      shown.add(procfs.take_snapshot(pid), source) catch e {
        shown.finish()
        fail e
      }

      done += 1
      if signal is not none or done == intervals { break }
    }

    shown.finish()
  })
}
