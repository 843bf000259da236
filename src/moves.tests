// The rules for both sorts of move, and the helpers that each sort's own tests use.
import ./changes { Evidence, Move }
import ./matching
import ./regions { Region }
import ./samples { anonymous, file, page_kib }

// For each move: where it came from and went to, in KiB, why, and the growth that's left there.
pub fn followed(before: [Region], after: [Region]) -> List<(Int, Int, Evidence, Int)> {
  matching.between(before, after).flat_map(change => {
    change.moved_in.map(
      move => (Int(move.from / 1024), Int(move.to / 1024), move.evidence, change.growth())
    )
  })
}

pub fn guesses(before: [Region], after: [Region]) -> List<Bool> {
  matching.between(before, after).flat_map(change => change.moved_in.map(move => move.is_guess()))
}

test "a region may move to eight times its size" {
  expect followed([anonymous(100, 200, 40)], [anonymous(1000, 1800, 40)])
    == [(100, 1000, :neighbors, 0)]
}

test "a move names the addresses that were left and taken, and not their lineages'" {
  before = [anonymous(100, 300, 200), anonymous(1000, 1100, 100)]
  after = [anonymous(100, 200, 100), anonymous(1000, 1200, 200)]
  expect followed(before, after) == [(200, 1100, :twin, 0)]
}

test "a region that has been followed isn't followed again" {
  before = [anonymous(100, 200, 40), anonymous(300, 420, 40)]
  expect followed(before, [anonymous(1000, 1200, 120)]) == [(100, 1000, :neighbors, 80)]
}

test "a move takes no more than fits at the addresses that were left" {
  // The mapping gave up 40 KiB of addresses, and dropped all its other pages too.
  after = [file(1, 0, 360), file(1, 1000, 1320, 320, offset: 360)]
  expect followed([file(1, 0, 400, 400)], after) == [(360, 1000, :same_file, 280)]
}

// Six pages of addresses. A window of the file has its first page at the window's start.
pub type Page = unmapped | empty | resident

pub data Window { before: [Page; 6], after: [Page; 6] }

// Each run of mapped pages is a region.
fn map_of(windows: [[Page; 6]], is_file: Bool) -> List<Region> {
  var map = List<Region>()
  for number, pages in windows {
    for at, page in pages {
      if page is :unmapped { continue }
      start = 1000 * (number + 1) + at * page_kib
      if at == 0 or pages[at - 1] is :unmapped {
        end = start + page_kib
        map.push(
          if is_file { file(1, start, end, offset: at * page_kib) } else { anonymous(start, end) }
        )
      }

      edit region = map.last() else panic("a run has begun")
      region.end = u64(start + page_kib) * 1024
      if page is :resident { region.resident += page_kib }
    }
  }

  map
}

pub fn changes_in(windows: [Window], is_file: Bool) -> List<Change> {
  matching.between(
    map_of(windows.map(window => window.before), is_file),
    map_of(windows.map(window => window.after), is_file),
  )
}

// The addresses, in KiB, of a region's pages that none of the others has.
pub fn pages_outside(region: Region, others: [Region]) -> List<Int> {
  List
    .filled_by(region.size() / page_kib, at => Int(region.start / 1024) + at * page_kib)
    .filter(page => not others.any(other => other.start <= u64(page) * 1024 < other.end))
}

fn most_outside(these: [Region], others: [Region]) -> Int {
  these.sum(region => min(region.held(), pages_outside(region, others).size * page_kib))
}

test "what's said to have moved fits at the addresses that were left, and at those taken" (
  windows: [Window; 4],
  is_file: Bool,
) {
  for change in changes_in(windows, is_file) {
    (before, after) = (change.lineage.before, change.lineage.after)
    expect change.moved_out.sum(move => move.amount.held()) <= most_outside(before, after)
    expect change.moved_in.sum(move => move.amount.held()) <= most_outside(after, before)
  }
}

// A region that came or went. `unused` is in pages, and the rest of it is resident.
data Lone { is_above_library: Bool, held: Pages, unused: Pages }

type Pages = Int where 1 <= it <= 12

// Each list of regions has its own `lane`, so that no two have an address in common.
fn placed(lone: [Lone], lane: Int, is_file: Bool) -> List<Region> {
  List.filled_by(lone.size, at => {
    start = (if lone[at].is_above_library { 1 << 30 } else { 0 }) + (at * 3 + lane) * 100
    (end, resident) =
      (start + (lone[at].held + lone[at].unused) * page_kib, lone[at].held * page_kib)
    if is_file { file(1, start, end, resident) } else { anonymous(start, end, resident) }
  })
}

pub fn moves_among(before: [Region], after: [Region]) -> List<Move> {
  middle = file(9, 1 << 29, 1 << 30)
  matching.between(
    (before + [middle]).sorted_by(region => region.start),
    (after + [middle]).sorted_by(region => region.start),
  ).flat_map(change => copy change.moved_out)
}

test "new regions that hold less than any move would bring make no difference to it" (
  left: List<Lone>,
  came: List<Lone>,
  others: List<Lone>,
  is_file: Bool,
) {
  (before, after) = (placed(left, 0, is_file), placed(came, 1, is_file))
  least = before.map(region => region.resident).min() else return
  small = placed(others, 2, is_file)
    .map(region => Region { ..region, resident: min(region.resident, least - 1) })
  (alone, beside_small) = (moves_among(before, after), moves_among(before, after + small))

  // A file's pages may have been dropped, so a mapping with few of them can still be where it went.
  if not is_file { expect beside_small == alone }
  for region in before {
    if took_all_of(region, alone) { expect took_all_of(region, beside_small) }
  }
}

fn took_all_of(region: Region, found: [Move]) -> Bool {
  found.any(move => move.from == region.start and move.amount.held() == region.held())
}
