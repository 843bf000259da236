import ./matching { between, outcome, reported_as_new }
import ./regions { Region }
import ./samples { anonymous, arena, block_kib, file, guard, named, unreserved }
import ./simulated { Range, Space, Step }

// What counts can't show: swapped pages that left a lineage while others in it went out to swap.
fn hidden(changes: [Change], space: Space) -> Int {
  changes.sum(change => space.hidden_by_swap_out(change.lineage.before, change.lineage.after))
}

// Resident pages that move unnoticed may be taken for new ones, but swapped pages only if hidden.
fn expect_swapped_pages_are_not_growth(history: [Step], steps: [Step]) {
  (changes, space) = outcome(history, steps)
  expect reported_as_new(changes)
    <= space.acquired() + space.moved_from_resident() + hidden(changes, space)
}

test "whatever moves, pages that were in swap aren't growth" (
  history: List<Step>,
  steps: List<Step>,
) {
  expect_swapped_pages_are_not_growth(history, steps)
}

// Drawn steps seldom have both a move and a swap-out that matter, so each of these rounds has both.
test "nor are they when pages are swapped out and released around each move" (
  history: List<Step>,
  rounds: List<(Range, Range, Range, simulated.Place)>,
) {
  expect_swapped_pages_are_not_growth(history, rounds.flat_map(((out, released, moved, to)) => {
    [Step.swap_out(out), Step.discard(released), Step.remap(moved, to)]
  }))
}

// Pages 7 to 9 of the first region start in swap, and here they come back in another region.
// Returns what's reported as new, as back from swap, and what's hidden.
fn after_return_elsewhere(others: [Step]) -> (Int, Int, Int) {
  history = [Step.map(Range { first: 26, length: 5 }, :memory)]
  departure: List<Step> = [
    :remap(Range { first: 7, length: 3 }, to: 27),
    :swap_in(Range { first: 27, length: 3 }),
  ]
  (changes, space) = outcome(history, departure + others)
  (reported_as_new(changes), changes.sum(change => change.back_from_swap()), hidden(changes, space))
}

test "if swapped pages leave a region while others in it go out to swap, the net fall counts" {
  expect after_return_elsewhere([]) == (0, 12, 0)
  expect after_return_elsewhere([:swap_out(Range { first: 2, length: 1 })]) == (4, 8, 4)
  expect after_return_elsewhere([:swap_out(Range { first: 2, length: 5 })]) == (12, 0, 12)

  // Neither a release there nor a swap-out in another region hides anything.
  expect after_return_elsewhere([:discard(Range { first: 2, length: 5 })]) == (0, 12, 0)
  expect after_return_elsewhere([:swap_out(Range { first: 21, length: 1 })]) == (0, 12, 0)
}

test "swap that was followed to another region doesn't vanish again" {
  mapped = Region { ..file(1, 0, 400, 200), swap: 100 }
  after = [
    Region { ..mapped, end: 200 * 1024, resident: 40, swap: 20 },
    file(1, 1000, 1200, 60, offset: 200),
    file(1, 2000, 2400, 400, offset: 800),
  ]

  [source, _, leak] = between([mapped], after) else panic("expected three lineages")
  expect source.moved_out.map(move => (move.evidence, move.amount.swap))
    == [(:same_file, 60), (:vanished_swap, 20)]
  expect (source.growth(), leak.growth()) == (-160, 380)
}

test "a swapped process that's shuffled and brought back shows no growth anywhere" (
  history: List<Step>,
  moves: List<(Range, simulated.Place)>,
) {
  everywhere = [0, 12, 24].map(first => Range { first, length: 12 })
  (changes, _) = outcome(
    history + everywhere.map(range => Step.swap_out(range)),
    moves.map(((range, to)) => Step.remap(range, to))
      + everywhere.map(range => Step.swap_in(range)),
  )

  expect reported_as_new(changes) == 0
}

test "swap that vanishes is set against growth in other anonymous memory, but not the heap's" {
  before = [named("[heap]", 0, 100, 20), anonymous(200, 300, 0, swap: 60)]
  after = [named("[heap]", 0, 100, 80), anonymous(1000, 9000, 5000)]
  [heap, gone, new] = between(before, after) else panic("expected three lineages")
  expect (heap.growth(), gone.growth(), new.growth()) == (60, 0, 4940)
  expect new.back_from_swap() == 60
  expect new.moved_in.map(move => (move.evidence, move.is_guess())) == [(:vanished_swap, true)]
}

test "vanished swap is first taken from a region that left, and given to one that came" {
  before = [anonymous(0, 100, 0, swap: 60), anonymous(200, 300, 0, swap: 60), anonymous(400, 500)]
  after = [anonymous(0, 100), anonymous(400, 500, 80), anonymous(1000, 9000, 40)]
  expect between(before, after)
      .map(change => change.moved_in.map(move => (move.from / 1024, move.amount.swap)))
    == [[], [], [(200, 20), (0, 60)], [(200, 40)]]
}

test "swapped pages aren't growth when their region moves to where it looks like an arena" {
  before = unreserved(4, block_kib + 4, swap: 600)
  after = arena(2, 600)
  changes = between([before], [after])
  expect changes[1].role == :arena and reported_as_new(changes) == 0
}

test "nor when they leave or join a region that looks like an arena" {
  half = arena(1)
  whole = unreserved(block_kib, 3 * block_kib)
  elsewhere = unreserved(400_000, 400_000 + block_kib)
  left = between([Region { ..whole, swap: 600 }], [half, Region { ..elsewhere, resident: 600 }])
  joined = between([half, Region { ..elsewhere, swap: 600 }], [Region { ..whole, resident: 600 }])
  expect (reported_as_new(left), reported_as_new(joined)) == (0, 0)
}

test "an arena that grows into its own reserve isn't where vanished swap went" {
  before = [
    anonymous(100, 200, 0, swap: 60),
    unreserved(block_kib, block_kib + 132, 100),
    guard(block_kib + 132, 2 * block_kib),
  ]
  after = [unreserved(block_kib, block_kib + 464, 400), guard(block_kib + 464, 2 * block_kib)]
  expect between(before, after).map(change => change.growth()) == [-60, 300]
}
