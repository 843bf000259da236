// Reports on snapshots as they come: a line for each interval, and then the first against the last.
import io
import ./comparisons { Comparison }
import ./export
import ./report { Top }
import ./snapshots { Snapshot }

pub type Style = text(top: Top) | json

// However long it runs, it keeps only two snapshots.
pub type Series { style: Style, shows_intervals: Bool, first: Snapshot, latest: Snapshot? = none }

pub fn Series.new(take first: Snapshot, style: Style, shows_intervals: Bool) -> Series {
  Series { style, shows_intervals, first }
}

pub fn Series.add(edit self, take next: Snapshot) {
  if @shows_intervals {
    if @latest is some(previous) {
      @print_interval(comparisons.compare(previous, next), is_first: false)
    } else {
      @print_interval(comparisons.compare(@first, next), is_first: true)
    }
  }

  @latest = next
}

fn Series.print_interval(self, interval: Comparison, is_first: Bool) {
  match @style {
    :text(_) => {
      if is_first { io.write_stdout(report.interval_heading()) }
      io.write_stdout(report.interval(interval))
    }
    :json => io.write_stdout(export.text(interval, :interval))
  }
}

// With only one snapshot, there's nothing to print.
pub fn Series.finish(self) {
  last = @latest else return
  whole = comparisons.compare(@first, last)
  match @style {
    :text(top) => {
      if @shows_intervals { io.write_stdout("\n") }
      io.write_stdout(report.text(whole, top))
    }
    :json => io.write_stdout(export.text(whole, :whole))
  }
}
