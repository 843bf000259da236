import ./samples { anonymous, named }
import ./simulated { Range, Space, Step }

// The changes that are found after the steps, and the space that knows the truth.
pub fn outcome(history: [Step], steps: [Step]) -> (List<Change>, Space) {
  var space = Space.new(history)
  before = space.regions()
  space.run(steps)
  (between(before, space.regions()), space)
}

// All the growth that's reported anywhere, before any release is set against it.
pub fn reported_as_new(changes: [Change]) -> Int { changes.sum(change => max(change.growth(), 0)) }

test "the changes add up to what happened to the pages" (history: List<Step>, steps: List<Step>) {
  start = Space.new(history)
  (changes, end) = outcome(history, steps)
  expect changes.sum(change => change.resident_change()) == end.resident() - start.resident()
  expect changes.sum(change => change.swap_change()) == end.swap() - start.swap()
  expect changes.sum(change => change.growth())
    == end.resident() + end.swap() - start.resident() - start.swap()
}

test "splits and merges change nothing" (history: List<Step>, cuts: List<(Range, Bool)>) {
  (changes, _) = outcome(history, cuts.map(((range, on)) => Step.protect(range, on)))
  expect changes.all(change => change.was == change.now)
}

test "pages that return from swap, among splits and merges, are all seen as that" (
  history: List<Step>,
  steps: List<(Range, Bool, Range)>,
) {
  (changes, space) = outcome(history, steps.flat_map(((cut, on, back)) => {
    [Step.protect(cut, on), Step.swap_in(back)]
  }))

  expect changes.all(change => change.growth() == 0)
  expect changes.sum(change => change.back_from_swap()) == space.returned()
}

test "with no moves, only pages that were acquired are growth" (
  history: List<Step>,
  steps: List<Step>,
) {
  (changes, space) = outcome(history, steps.filter(step => step is not :remap(_, _)))
  expect reported_as_new(changes) <= space.acquired()
}

// Returns the growth, and what came back from swap and went out to it.
fn figures(resident: Int, swap: Int) -> (Int, Int, Int) {
  change = between([anonymous(0, 1000, 200, 100)], [anonymous(0, 1000, resident, swap)])[0]
  (change.growth(), change.back_from_swap(), change.out_to_swap())
}

test "growth and swap are told apart in one region that had 200 resident and 100 in swap" {
  expect figures(resident: 300, swap: 0) == (0, 100, 0)
  expect figures(resident: 340, swap: 40) == (80, 60, 0)
  expect figures(resident: 120, swap: 180) == (0, 0, 80)
  expect figures(resident: 200, swap: 160) == (60, 0, 0)  // New pages can be in swap already.
  expect figures(resident: 200, swap: 0) == (-100, 0, 0)  // Freeing swap brings nothing back.
}

test "a lineage takes the role of the region that holds the most" {
  change = between([anonymous(0, 100, 8)], [anonymous(0, 20, 8), named("[heap]", 20, 100, 60)])[0]
  expect change.role == :heap and change.has_mixed_roles
}
