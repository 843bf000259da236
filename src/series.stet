// Reports on snapshots as they come: a line for each interval, and then the first against the last.
import io
import ./comparisons { Comparison }
import ./export
import ./kinds { Choice }
import ./report { Caveats }
import ./report_options { ReportOptions, Style }
import ./snapshots { Origin, Snapshot }

// `source` says where the snapshot came from.
pub data NoKinds { source: Text }

// However long it runs, it keeps only two snapshots.
pub type Series {
  style: Style,
  only: Choice?,
  shows_intervals: Bool,
  owner: Origin?,  // The first that any snapshot gave, since a plain copy of smaps has none.
  pub readonly first: Snapshot,
  latest: Snapshot? = none,
  last_taken: Moment?,  // The last time that any snapshot gave.
  caveats: Caveats,
}
  claim belongs_to(@first, @owner)
  claim if @latest is some(last) { belongs_to(last, @owner) }
  claim can_count(@first, @only)
  claim if @latest is some(last) { can_count(last, @only) }

spec fn can_count(snapshot: Snapshot, only: Choice?) -> Bool {
  only is none or snapshot.has_kinds()
}

spec fn belongs_to(snapshot: Snapshot, owner: Origin?) -> Bool {
  snapshot.origin is none or snapshot.origin?.identity == owner?.identity
}

fn refuse_unknown_kinds(snapshot: Snapshot, source: Str, only: Choice?) {
  claim succeeds == can_count(snapshot, only)

  if only is not none and not snapshot.has_kinds() { fail NoKinds { source } }
}

pub fn Series.new(
  take first: Snapshot,
  source: Str,
  options: ReportOptions,
  shows_intervals: Bool,
) -> Series {
  only = options.chosen_kinds()
  refuse_unknown_kinds(first, source, only)
  caveats = Caveats { has_plain_copy: first.origin is none }
  Series {
    style: options.style(),
    only,
    shows_intervals,
    owner: first.origin,
    last_taken: first.origin?.taken,
    caveats,
    first,
  }
}

// Fails if the snapshot can't join the series.
pub fn Series.refuse_misfit(self, next: Snapshot, source: Str) {
  claim succeeds == ((@owner is none or belongs_to(next, @owner)) and can_count(next, @only))

  comparisons.refuse_mismatch(@owner, next.origin)
  refuse_unknown_kinds(next, source, @only)
}

pub fn Series.add(edit self, take next: Snapshot, source: Str) {
  // So all the snapshots of a series that name an address space name the same one.
  claim if succeeds { belongs_to(next, @owner) }
  claim (old @owner) is none or @owner == old @owner

  @refuse_misfit(next, source)
  is_first = @latest is none
  interval = if @shows_intervals { @compare(@latest else @first, next) } else { none }

  if next.origin is some(origin) {
    if @last_taken is some(taken) and origin.taken < taken { @caveats.is_out_of_order = true }
    @last_taken = origin.taken
  } else {
    @caveats.has_plain_copy = true
  }

  if @owner is none { @owner = next.origin }
  @latest = next

  // This comes last, so that a saved snapshot is in the report even if its line is lost.
  if interval is some(line) { @print_interval(line, is_first) }
}

fn Series.compare(self, before: Snapshot, after: Snapshot) -> Comparison {
  proved require can_count(before, @only) and can_count(after, @only)

  claim if succeeds { result.only == @only }

  only = @only else return comparisons.compare(before, after)
  comparisons.compare_only(before, after, only)
}

fn Series.print_interval(self, interval: Comparison, is_first: Bool) {
  match @style {
    :text(_) => {
      if is_first { io.write_stdout(report.interval_heading(interval.only)) }
      io.write_stdout(report.interval(interval))
    }
    :json => io.write_stdout(export.text(interval, :interval))
  }
}

// With only one snapshot, there's nothing to print.
pub fn Series.finish(self) {
  last = @latest else return
  whole = @compare(@first, last)
  match @style {
    :text(top) => {
      if @shows_intervals { io.write_stdout("\n") }
      io.write_stdout(report.text(whole, top, @caveats))
    }
    :json => io.write_stdout(export.text(whole, :whole))
  }
}
