// Takes snapshots of a process at intervals, and reports on them.
import sockets
import tasks
import ./archives { Archive }
import ./kinds { Choice }
import ./procfs
import ./series { Series, Style }
import ./snapshots { Pid, Snapshot }

// Runs for `intervals`, or else until a signal comes, which ends the interval that it's in.
pub fn watch(
  pid: Pid,
  every: Duration,
  intervals: Int?,
  style: Style,
  only: Choice?,
  take archive: Archive?,
) {
  source = "process {pid}"
  sockets.receive_signals([:int, :term], signals => {
    var shown = Series(procfs.take_snapshot(pid), source, style, only, shows_intervals: true)
    if archive is some(kept) { kept.save(shown.first) }
    var done = 0
    loop {
      (signal, _) = tasks.race(() => signals.next(), () => tasks.sleep(every))

      // A process that was killed for its size is the one whose report is wanted most.
      record(edit shown, archive, procfs.take_snapshot(pid), source) catch e {
        shown.finish()
        fail e
      }

      done += 1
      if signal is not none or done == intervals { break }
    }

    shown.finish()
  })
}

// Saves a snapshot, if there's an archive, and then reports on it.
fn record(edit shown: Series, archive: Archive?, take next: Snapshot, source: Str) {
  if archive is some(kept) {
    shown.refuse_misfit(next, source)
    kept.save(next)
  }

  shown.add(next, source)
}
