import ./buffers { Area }
import ./matching
import ./regions { Region }
import ./samples { anonymous, arena, file, mib, named }
import ./verdicts { doubts_about, is_uncertain }

// This goes by what really happened to the buffers, and knows nothing of how moves are found.
test "growth with no mark was really acquired, but for a tenth of it or under 1 MiB" (
  areas: List<Area>,
) {
  outcome = buffers.outcome_of(areas)
  for change in matching.between(outcome.before, outcome.after) {
    acquired = change.lineage.after.sum(region => outcome.acquired[region.start])
    only_moved = change.growth() - acquired
    expect is_uncertain(change) or only_moved < 1024 or only_moved * 10 <= change.growth()
  }
}

// Where the regions that may be memory that moved start, in MiB.
fn maybe_moved(before: [Region], after: [Region]) -> List<Int> {
  matching.between(before, after)
    .filter(change => doubts_about(change).has(:may_have_moved))
    .map(change => Int(change.lineage.start >> 20))
}

test "what several regions lost adds up, but each only up to the addresses that it gave up" {
  arrival = anonymous(1000 * mib, 2000 * mib, 20 * mib)
  (first, second) = (anonymous(0, 2 * mib, 2 * mib), anonymous(10 * mib, 90 * mib, 80 * mib))
  expect maybe_moved([first, second], [anonymous(10 * mib, 90 * mib), arrival]) == []
  expect maybe_moved([first, second], [anonymous(10 * mib + 4, 90 * mib), arrival]) == [1000]
}

test "and it only counts up to the size of a region's new addresses" {
  before = [anonymous(0, 500 * mib, 500 * mib), anonymous(1000 * mib, 2000 * mib)]
  expect maybe_moved(before, [anonymous(1000 * mib, 2002 * mib, 20 * mib)]) == []
  expect maybe_moved(before, [anonymous(1000 * mib, 2002 * mib + 4, 20 * mib)]) == [1000]
}

test "memory that a guess put in one region may still be in another" {
  after = [anonymous(100 * mib, 108 * mib, 9 * mib / 2), anonymous(200 * mib, 300 * mib, 4 * mib)]
  expect matching.between([anonymous(0, 4 * mib, 4 * mib)], after).map(doubts_about)
    == [[:guessed_move], [:guessed_move], [:may_have_moved]]
}

test "nothing is taken to have moved out of or into an arena" {
  expect maybe_moved([arena(1, 8 * mib)], [anonymous(1000 * mib, 1008 * mib, 8 * mib)]) == []
  expect maybe_moved([anonymous(0, 8 * mib, 8 * mib)], [arena(1, 8 * mib)]) == []
}

test "but vanished swap could have gone to an arena that came, and not to one that stayed" {
  before = [
    anonymous(0, 8 * mib, swap: 8 * mib),
    arena(1, 0),
    named("[heap]", 500 * mib, 600 * mib),
  ]
  after = [
    arena(1, 8 * mib),
    arena(3, 8 * mib),
    named("[heap]", 500 * mib, 600 * mib, 8 * mib),
    anonymous(1000 * mib, 2000 * mib, 900 * mib),
  ]

  expect maybe_moved(before, after) == [192]
}

test "swap that left with its addresses is of both sorts, and counts once" {
  after = [anonymous(100 * mib, 200 * mib, 2 * mib), anonymous(300 * mib, 400 * mib, 90 * mib)]
  expect maybe_moved([anonymous(0, mib, swap: 1020)], after) == []
  expect maybe_moved([anonymous(0, mib, 4, swap: 1020)], after) == [100]
}

test "a file's swap could only have gone elsewhere in that file, unless it was followed for certain" {
  before = [Region { ..file(1, 0, 4 * mib), swap: 4 * mib }]
  others = [
    file(1, 100 * mib, 104 * mib, 4 * mib, offset: 50 * mib),
    file(1, 200 * mib, 208 * mib, 8 * mib, offset: 60 * mib),
    file(2, 300 * mib, 304 * mib, 4 * mib),
    anonymous(400 * mib, 404 * mib, 4 * mib),
  ]

  expect maybe_moved(before, others) == [100]
  expect maybe_moved(before, others + [file(1, 500 * mib, 504 * mib, 4 * mib)]) == []
}
