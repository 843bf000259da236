// Takes snapshots of a process at intervals, and reports on them.
import sockets
import tasks
import ./procfs
import ./series { Series, Style }
import ./snapshots { Pid }

// Runs for `intervals`, or else until a signal comes, which ends the interval that it's in.
pub fn watch(pid: Pid, every: Duration, intervals: Int?, style: Style) {
  sockets.receive_signals([:int, :term], signals => {
    var shown = Series(procfs.take_snapshot(pid), style, shows_intervals: true), done = 0
    loop {
      (signal, _) = tasks.race(() => signals.next(), () => tasks.sleep(every))

      // A process that was killed for its size is the one whose report is wanted most.
      shown.add(procfs.take_snapshot(pid)) catch e {
        shown.finish()
        fail e
      }

      done += 1
      if signal is not none or done == intervals { break }
    }

    shown.finish()
  })
}
