import ./samples { anonymous, file, guard, named }

// How many regions of each snapshot each lineage has.
fn shapes(before: [Region], after: [Region]) -> List<(Int, Int)> {
  match_in_place(before, after).map(lineage => (lineage.before.size, lineage.after.size))
}

test "a split or a merge stays in one lineage, whatever the parts are called" {
  whole = [named("[heap]", 100, 200)]
  parts = [named("[heap]", 100, 120), guard(120, 124), named("[anon:cache]", 124, 200)]
  expect shapes(whole, parts) == [(1, 3)]
  expect shapes(parts, whole) == [(3, 1)]
}

test "regions that only touch are separate" {
  both = [anonymous(100, 200), guard(200, 300)]
  expect shapes(both, both) == [(1, 1), (1, 1)]
  expect shapes([anonymous(100, 200)], [anonymous(200, 300)]) == [(1, 0), (0, 1)]
}

test "a boundary that shifts joins the regions on both sides" {
  expect shapes([anonymous(100, 200), guard(200, 300)], [anonymous(100, 240), guard(240, 300)])
    == [(2, 2)]
}

test "another file, or another part of one, doesn't match at the same address" {
  expect shapes([file(1, 100, 200)], [file(2, 100, 200)]) == [(1, 0), (0, 1)]
  expect shapes([file(1, 100, 200)], [file(1, 100, 200, offset: 400)]) == [(1, 0), (0, 1)]
  expect shapes([file(1, 100, 200)], [file(1, 140, 200, offset: 40)]) == [(1, 1)]
  expect shapes([file(1, 100, 200)], [Region { ..file(1, 100, 200), name: "/old" }]) == [(1, 1)]
}

test "a file that's mapped over the middle of a region doesn't part its ends" {
  after = [anonymous(100, 140), file(1, 140, 160), anonymous(160, 200)]
  expect shapes([anonymous(100, 200)], after) == [(1, 2), (0, 1)]
}

test "a lineage knows the addresses that it gained and vacated" {
  lineage =
    match_in_place([anonymous(100, 200, 60)], [anonymous(80, 140, 60), anonymous(160, 208, 4)])[0]
  expect lineage.gained() == Extent { start: 80 * 1024, end: 208 * 1024, size: 28, most_held: 24 }
  expect lineage.vacated() == Extent { start: 140 * 1024, end: 160 * 1024, size: 20, most_held: 20 }
  expect match_in_place([anonymous(100, 200)], [guard(100, 200)])[0].gained() is none
}
