import ./matching
import ./moves { followed, guesses, moves_among }
import ./regions { Region }
import ./samples { anonymous, arena, dev_zero, file, guard, named }

const library = file(9, 5000, 5100, 20)

test "an anonymous region is followed by its size, which is always a guess" {
  before = [anonymous(100, 200, 40, swap: 20), library]
  after = [library, anonymous(6000, 6100, 60)]
  expect followed(before, after) == [(100, 6000, :twin, 0)]
  expect guesses(before, after) == [true]
  expect matching.between(before, after).map(change => change.back_from_swap()) == [0, 0, 20]
}

test "neighbors choose between twins" {
  before = [library, anonymous(6000, 6100, 40)]
  after = [anonymous(100, 200, 40), library, anonymous(7000, 7100, 40)]
  expect followed(before, after) == [(6000, 7000, :twin_nearby, 0)]
}

test "a region that moved as it grew is followed by its neighbors, or as the only fit" {
  before = [library, anonymous(6000, 6100, 100)]
  (far, near) = (anonymous(100, 300, 200), anonymous(7000, 7400, 400))
  expect followed(before, [far, library, near]) == [(6000, 7000, :neighbors, 300)]
  expect followed(before, [far, library]) == [(6000, 100, :only_fit, 100)]
  expect followed(before, [far, anonymous(400, 600, 200), library]) == []
}

test "a part of a merged region can move" {
  after = [anonymous(100, 300, 200), anonymous(1100, 1112, 12)]
  expect followed([anonymous(1000, 1112, 112)], after) == [(1000, 100, :neighbors, 100)]
}

test "unlike regions aren't paired" {
  other = each(
    anonymous(1000, 1060, 60),   // Too small.
    anonymous(1000, 1804, 804),  // Too large.
    anonymous(1000, 1100, 20),   // It doesn't have the pages.
    Region { ..guard(1000, 1100), resident: 40 },
    named("[anon:cache]", 1000, 1100, 40),
    named("[heap]", 1000, 1100, 40),
    file(1, 1000, 1100, 40),
  )

  expect followed([anonymous(100, 200, 40)], [other]) == []
}

test "anonymous memory that has a file's name is still only followed by a guess" {
  before = [dev_zero(100, 200, 40)]
  expect guesses(before, [dev_zero(700, 900, 48)]) == [true]
  expect followed(before, [dev_zero(700, 900, 48)]) == [(100, 700, :neighbors, 8)]
  expect followed(before, [dev_zero(700, 900, 20)]) == []  // It doesn't have the pages.
}

test "of two regions that left, neither is the only fit for one that came" {
  before = [library, anonymous(6000, 6100, 100), anonymous(7000, 7080, 80)]
  expect followed(before, [anonymous(100, 300, 200), library]) == []
}

test "the heap, the main stack, arenas and the kernel's pages aren't taken to move" {
  name = each("[heap]", "[stack]", "[vdso]", "")
  expect followed([Region { ..arena(1, 40), name }], [Region { ..arena(4, 40), name }]) == []
}

test "a region that grew too little is neither where a move went, nor another that fits" {
  before = [library, anonymous(6000, 6100, 100)]
  small = anonymous(1000, each(1100, 1400), 96)
  expect followed(before, [anonymous(100, 300, 100), small, library]) == [(6000, 100, :only_fit, 0)]
}

test "but it may still be where a move that brings less went" {
  before = [anonymous(100, 200, 100), anonymous(300, 420, 8)]
  after = [anonymous(1000, 1140, 8), anonymous(2000, 2200, 100)]
  expect followed(before, after) == [(300, 1000, :neighbors, 0), (100, 2000, :neighbors, 0)]
}

test "a region that another move has taken still fits, if it grew by enough" {
  before = [anonymous(100, 200, 8), anonymous(300, 420, 100)]
  (held, has_rivals) = each((100, true), (96, false))
  found = moves_among(before, [anonymous(1000, 1200, held), anonymous(2000, 2900, 100)])
  expect found.map(move => (move.to / 1024, move.has_rivals)) == [(1000, true), (2000, has_rivals)]
}
