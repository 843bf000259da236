import ./drawn { compared }
import ./regions { Region }
import ./samples { anonymous, arena, file, guard, named }

fn listed(before: [Region], after: [Region]) -> List<(Cause, Int, Int, Int, Int)> {
  by_cause(compared(before, after)).rows.map(row => {
    (
      row.cause,
      row.figures.growth,
      row.figures.resident,
      row.figures.swap,
      row.figures.back_from_swap,
    )
  })
}

test "each kind of memory is under its own cause" {
  before = [named("[heap]", 0, 100, 10, swap: 30), anonymous(200, 300), anonymous(400, 500, 4)]
  after = [
    named("[heap]", 0, 100, 31, swap: 10),
    anonymous(200, 300, 0, swap: 3),
    anonymous(600, 620, 2),
    file(1, 700, 800, 5),
    Region { ..file(2, 800, 900, 6), name: "/dev/shm/ring" },
    guard(1020, 1024),
    anonymous(1024, 2048, 7),
    named("[stack]", 3000, 3100, 70),
    named("[vdso]", 3100, 3108, 8),
    arena(1, 100),
  ]

  expect listed(before, after) == [
    (:heap, 101, 121, -20, 20),
    (:new_anonymous, 2, 2, 0, 0),
    (:old_anonymous, 3, 0, 3, 0),
    (:unmapped_anonymous, -4, -4, 0, 0),
    (:mapped_files, 5, 5, 0, 0),
    (:shared_memory, 6, 6, 0, 0),
    (:stacks, 77, 77, 0, 0),
    (:kernel, 8, 8, 0, 0),
  ]
}

test "a cause has a row if any of its figures isn't zero" {
  before = [named("[heap]", 0, 100, 0, swap: 40), named("[stack]", 200, 300, 8)]
  expect listed(before, before) == []
  expect listed(before, [named("[heap]", 0, 100, 40), before[1]]) == [(:heap, 0, 40, -40, 40)]
}
