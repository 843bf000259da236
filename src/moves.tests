import ./changes { Evidence, Move }
import ./matching
import ./regions { Region }
import ./samples { anonymous, arena, dev_zero, file, guard, named, page_kib }

// For each move: where it came from and went to, in KiB, why, and the growth that's left there.
fn moves(before: [Region], after: [Region]) -> List<(Int, Int, Evidence, Int)> {
  matching.between(before, after).flat_map(change => {
    change.moved_in.map(
      move => (Int(move.from / 1024), Int(move.to / 1024), move.evidence, change.growth())
    )
  })
}

fn guesses(before: [Region], after: [Region]) -> List<Bool> {
  matching.between(before, after).flat_map(change => change.moved_in.map(move => move.is_guess()))
}

const library = file(9, 5000, 5100, 20)

test "a file is followed to another address for certain, unless it's mapped there twice" {
  before = [file(1, 100, 200, 40), file(2, 200, 300, 40)]
  expect moves(before, [file(1, 700, 900, 48)]) == [(100, 700, :same_file, 8)]
  expect guesses(before, [file(1, 700, 800, 12)]) == [false]
  expect guesses(before, [file(1, 700, 800, 40), file(1, 800, 900, 40)]) == [true]
  expect moves(before, [file(1, 700, 800, 40, offset: 100)]) == []
}

test "a file's move is a guess if that part of it came or went anywhere else, at any size" {
  (from, to, other) =
    (file(1, 100, 200, 40), file(1, 700, 800, 40), file(1, 1000, each(1020, 9000), 8))
  expect guesses([from], [to, other]) == [true]
  expect guesses([from, other], [to]) == [true]
  expect guesses([from, other], [to, other]) == [false]
}

test "an anonymous region is followed by its size, which is always a guess" {
  before = [anonymous(100, 200, 40, swap: 20), library]
  after = [library, anonymous(6000, 6100, 60)]
  expect moves(before, after) == [(100, 6000, :twin, 0)]
  expect guesses(before, after) == [true]
  expect matching.between(before, after).map(change => change.back_from_swap()) == [0, 0, 20]
}

test "neighbors choose between twins" {
  before = [library, anonymous(6000, 6100, 40)]
  after = [anonymous(100, 200, 40), library, anonymous(7000, 7100, 40)]
  expect moves(before, after) == [(6000, 7000, :twin_nearby, 0)]
}

test "a region that moved as it grew is followed by its neighbors, or as the only fit" {
  before = [library, anonymous(6000, 6100, 100)]
  (far, near) = (anonymous(100, 300, 200), anonymous(7000, 7400, 400))
  expect moves(before, [far, library, near]) == [(6000, 7000, :neighbors, 300)]
  expect moves(before, [far, library]) == [(6000, 100, :only_fit, 100)]
  expect moves(before, [far, anonymous(400, 600, 200), library]) == []
}

test "a part of a merged region can move" {
  after = [anonymous(100, 300, 200), anonymous(1100, 1112, 12)]
  expect moves([anonymous(1000, 1112, 112)], after) == [(1000, 100, :neighbors, 100)]
}

test "unlike regions aren't paired" {
  other = each(
    anonymous(1000, 1060, 60),   // Too small.
    anonymous(1000, 1804, 804),  // Too large.
    anonymous(1000, 1100, 20),   // It doesn't have the pages.
    Region { ..guard(1000, 1100), resident: 40 },
    named("[anon:cache]", 1000, 1100, 40),
    named("[heap]", 1000, 1100, 40),
    file(1, 1000, 1100, 40),
  )

  expect moves([anonymous(100, 200, 40)], [other]) == []
}

test "anonymous memory that has a file's name is still only followed by a guess" {
  before = [dev_zero(100, 200, 40)]
  expect guesses(before, [dev_zero(700, 900, 48)]) == [true]
  expect moves(before, [dev_zero(700, 900, 48)]) == [(100, 700, :neighbors, 8)]
  expect moves(before, [dev_zero(700, 900, 20)]) == []  // It doesn't have the pages.
}

test "a region may move to eight times its size" {
  expect moves([anonymous(100, 200, 40)], [anonymous(1000, 1800, 40)])
    == [(100, 1000, :neighbors, 0)]
}

test "of two regions that left, neither is the only fit for one that came" {
  before = [library, anonymous(6000, 6100, 100), anonymous(7000, 7080, 80)]
  expect moves(before, [anonymous(100, 300, 200), library]) == []
}

test "a move names the addresses that were left and taken, and not their lineages'" {
  before = [anonymous(100, 300, 200), anonymous(1000, 1100, 100)]
  after = [anonymous(100, 200, 100), anonymous(1000, 1200, 200)]
  expect moves(before, after) == [(200, 1100, :twin, 0)]
}

test "a region that has been followed isn't followed again" {
  before = [anonymous(100, 200, 40), anonymous(300, 420, 40)]
  expect moves(before, [anonymous(1000, 1200, 120)]) == [(100, 1000, :neighbors, 80)]
}

test "the heap, the main stack, arenas and the kernel's pages aren't taken to move" {
  name = each("[heap]", "[stack]", "[vdso]", "")
  expect moves([Region { ..arena(1, 40), name }], [Region { ..arena(4, 40), name }]) == []
}

test "a move takes no more than fits at the addresses that were left" {
  // The mapping gave up 40 KiB of addresses, and dropped all its other pages too.
  after = [file(1, 0, 360), file(1, 1000, 1320, 320, offset: 360)]
  expect moves([file(1, 0, 400, 400)], after) == [(360, 1000, :same_file, 280)]
}

// Six pages of addresses. A window of the file has its first page at the window's start.
type Page = unmapped | empty | resident
data Window { before: [Page; 6], after: [Page; 6] }

// Each run of mapped pages is a region.
fn map_of(windows: [[Page; 6]], is_file: Bool) -> List<Region> {
  var map = List<Region>()
  for number, pages in windows {
    for at, page in pages {
      if page is :unmapped { continue }
      start = 1000 * (number + 1) + at * page_kib
      if at == 0 or pages[at - 1] is :unmapped {
        end = start + page_kib
        map.push(
          if is_file { file(1, start, end, offset: at * page_kib) } else { anonymous(start, end) }
        )
      }

      edit region = map.last() else panic("a run has begun")
      region.end = u64(start + page_kib) * 1024
      if page is :resident { region.resident += page_kib }
    }
  }

  map
}

fn changes_in(windows: [Window], is_file: Bool) -> List<Change> {
  matching.between(
    map_of(windows.map(window => window.before), is_file),
    map_of(windows.map(window => window.after), is_file),
  )
}

// The addresses, in KiB, of a region's pages that none of the others has.
fn pages_outside(region: Region, others: [Region]) -> List<Int> {
  List
    .filled_by(region.size() / page_kib, at => Int(region.start / 1024) + at * page_kib)
    .filter(page => not others.any(other => other.start <= u64(page) * 1024 < other.end))
}

fn most_outside(these: [Region], others: [Region]) -> Int {
  these.sum(region => min(region.held(), pages_outside(region, others).size * page_kib))
}

test "what's said to have moved fits at the addresses that were left, and at those taken" (
  windows: [Window; 4],
  is_file: Bool,
) {
  for change in changes_in(windows, is_file) {
    (before, after) = (change.lineage.before, change.lineage.after)
    expect change.moved_out.sum(move => move.amount.held()) <= most_outside(before, after)
    expect change.moved_in.sum(move => move.amount.held()) <= most_outside(after, before)
  }
}

test "a file's move is a guess if the addresses that left only begin with that part" {
  // It's trimmed by a page at the start and 400 KiB at the end, and the start is mapped again.
  after = [file(1, 4, 800, 796, offset: 4), file(1, 2000, 2404, 404)]
  expect guesses([file(1, 0, 1200, 1200)], after) == [true]
}

test "a file's move is a guess if that part also came inside a larger one" {
  (from, to) = (file(1, 0, 100, 100, offset: 100), file(1, 1000, 1100, 100, offset: 100))
  expect guesses([from], [to, file(1, 2000, 2300, 300)]) == [true]

  // The parts on either side of it aren't rivals.
  beside = [file(1, 2000, 2100, 100), file(1, 3000, 3100, 100, offset: 200)]
  expect guesses([from], [to] + beside) == [false]
}

// The offsets in the file, in KiB, of the pages whose addresses a change gave up if it shrank, or
// took on if it grew.
fn unmatched_pages(change: Change) -> List<Int> {
  (before, after) = (change.lineage.before, change.lineage.after)
  pages = match change.lineage.after.sum(region => region.held())
      - before.sum(region => region.held()) {
    ..0 => before.flat_map(region => pages_outside(region, after))
    0 => []
    else => after.flat_map(region => pages_outside(region, before))
  }

  pages.map(page => page % 1000)
}

test "all that left in a certain move came to its other end, and left or came nowhere else" (
  windows: [Window; 3],
) {
  found = changes_in(windows, is_file: true)
  for source in found {
    for move in source.moved_out.filter(move => not move.is_guess()) {
      for page in unmatched_pages(source) {
        others = found.filter(other => other != source and unmatched_pages(other).has(page))
        expect others.map(other => other.moved_in.has(move)) == [true]
      }
    }
  }
}

test "a region that grew too little is neither where a move went, nor another that fits" {
  before = [library, anonymous(6000, 6100, 100)]
  small = anonymous(1000, each(1100, 1400), 96)
  expect moves(before, [anonymous(100, 300, 100), small, library]) == [(6000, 100, :only_fit, 0)]
}

test "but it may still be where a move that brings less went" {
  before = [anonymous(100, 200, 100), anonymous(300, 420, 8)]
  after = [anonymous(1000, 1140, 8), anonymous(2000, 2200, 100)]
  expect moves(before, after) == [(300, 1000, :neighbors, 0), (100, 2000, :neighbors, 0)]
}

test "a file's move goes to a mapping that has its pages, though one without them is a rival" {
  (before, after) = ([file(1, 100, 200, 40)], [file(1, 700, 800, 8), file(1, 1000, 1200, 40)])
  expect moves(before, after) == [(100, 1000, :same_file, 0)]
  expect guesses(before, after) == [true]
}

// A region that came or went. `unused` is in pages, and the rest of it is resident.
data Lone { is_above_library: Bool, held: Pages, unused: Pages }
type Pages = Int where 1 <= it <= 12

// Each list of regions has its own `lane`, so that no two have an address in common.
fn placed(lone: [Lone], lane: Int, is_file: Bool) -> List<Region> {
  List.filled_by(lone.size, at => {
    start = (if lone[at].is_above_library { 1 << 30 } else { 0 }) + (at * 3 + lane) * 100
    (end, resident) =
      (start + (lone[at].held + lone[at].unused) * page_kib, lone[at].held * page_kib)
    if is_file { file(1, start, end, resident) } else { anonymous(start, end, resident) }
  })
}

fn moves_among(before: [Region], after: [Region]) -> List<Move> {
  middle = file(9, 1 << 29, 1 << 30)
  matching.between(
    (before + [middle]).sorted_by(region => region.start),
    (after + [middle]).sorted_by(region => region.start),
  ).flat_map(change => copy change.moved_out)
}

test "new regions that hold less than any move would bring make no difference to it" (
  left: List<Lone>,
  came: List<Lone>,
  others: List<Lone>,
  is_file: Bool,
) {
  (before, after) = (placed(left, 0, is_file), placed(came, 1, is_file))
  least = before.map(region => region.resident).min() else return
  small = placed(others, 2, is_file)
    .map(region => Region { ..region, resident: min(region.resident, least - 1) })
  (alone, beside_small) = (moves_among(before, after), moves_among(before, after + small))

  // A file's pages may have been dropped, so a mapping with few of them can still be where it went.
  if not is_file { expect beside_small == alone }
  for region in before {
    if took_all_of(region, alone) { expect took_all_of(region, beside_small) }
  }
}

fn took_all_of(region: Region, found: [Move]) -> Bool {
  found.any(move => move.from == region.start and move.amount.held() == region.held())
}

test "a region that another move has taken still fits, if it grew by enough" {
  before = [anonymous(100, 200, 8), anonymous(300, 420, 100)]
  (held, has_rivals) = each((100, true), (96, false))
  found = moves_among(before, [anonymous(1000, 1200, held), anonymous(2000, 2900, 100)])
  expect found.map(move => (move.to / 1024, move.has_rivals)) == [(1000, true), (2000, has_rivals)]
}
