// Takes snapshots of a process at intervals, and reports on them.
import sockets
import tasks
import ./archives { Archive }
import ./procfs
import ./report_options { ReportOptions }
import ./series { Series }
import ./snapshots { Pid, Snapshot }

// Runs for `intervals`, or else until a signal comes, which ends the interval that it's in.
pub fn watch(
  pid: Pid,
  every: Duration,
  intervals: Int?,
  options: ReportOptions,
  take archive: Archive?,
) {
  source = "process {pid}"
  sockets.receive_signals([:int, :term], signals => {
    if archive is some(kept) { kept.wait_for_new_name() }
    var shown = Series(procfs.take_snapshot(pid), source, options, shows_intervals: true)
    if edit archive is some(kept) { kept.save(shown.first) }
    var done = 0
    loop {
      is_interrupted = wait_out_interval(signals, every, archive)

      // A process that was killed for its size is the one whose report is wanted most.
      record(edit shown, edit archive, procfs.take_snapshot(pid), source) catch e {
        shown.finish()
        fail e
      }

      done += 1
      if is_interrupted or done == intervals { break }
    }

    shown.finish()
  })
}

// Returns whether a signal came.
fn wait_out_interval(signals: sockets.SignalQueue, every: Duration, archive: Archive?) -> Bool {
  (signal, _) = tasks.race(() => signals.next(), () => tasks.sleep(every))
  kept = archive else return signal is not none
  kept.wait_for_new_name()
  signal is not none or signals.next(wait: 0s) is not none
}

// Saves a snapshot, if there's an archive, and then reports on it.
fn record(edit shown: Series, edit archive: Archive?, take next: Snapshot, source: Str) {
  // Just the snapshots that it accepts are saved, and each before its line is printed.
  claim before Series.add(_, added, _) {
    (old archive) is none
      or Archive.save(_, added) returned _
      or Archive.holds(_, added) returned true
  }

  claim before Archive.save(_, saved) { Series.refuse_misfit(_, saved, _) returned _ }
  claim if succeeds { Series.add(_, next, _) returned _ }

  if edit archive is some(kept) {
    shown.refuse_misfit(next, source)
    kept.save(next) catch e {
      // The report has to end where a diff of the files would.
      if kept.holds(next) { shown.add(next, source) }
      fail e
    }
  }

  shown.add(next, source)
}
