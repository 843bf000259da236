import ./moves { Window, changes_in, followed, guesses, pages_outside }
import ./samples { file }

test "a file is followed to another address for certain, unless it's mapped there twice" {
  before = [file(1, 100, 200, 40), file(2, 200, 300, 40)]
  expect followed(before, [file(1, 700, 900, 48)]) == [(100, 700, :same_file, 8)]
  expect guesses(before, [file(1, 700, 800, 12)]) == [false]
  expect guesses(before, [file(1, 700, 800, 40), file(1, 800, 900, 40)]) == [true]
  expect followed(before, [file(1, 700, 800, 40, offset: 100)]) == []
}

test "a file's move is a guess if that part of it came or went anywhere else, at any size" {
  (from, to, other) =
    (file(1, 100, 200, 40), file(1, 700, 800, 40), file(1, 1000, each(1020, 9000), 8))
  expect guesses([from], [to, other]) == [true]
  expect guesses([from, other], [to]) == [true]
  expect guesses([from, other], [to, other]) == [false]
}

test "a file's move is a guess if the addresses that left only begin with that part" {
  // It's trimmed by a page at the start and 400 KiB at the end, and the start is mapped again.
  after = [file(1, 4, 800, 796, offset: 4), file(1, 2000, 2404, 404)]
  expect guesses([file(1, 0, 1200, 1200)], after) == [true]
}

test "a file's move is a guess if that part also came inside a larger one" {
  (from, to) = (file(1, 0, 100, 100, offset: 100), file(1, 1000, 1100, 100, offset: 100))
  expect guesses([from], [to, file(1, 2000, 2300, 300)]) == [true]

  // The parts on either side of it aren't rivals.
  beside = [file(1, 2000, 2100, 100), file(1, 3000, 3100, 100, offset: 200)]
  expect guesses([from], [to] + beside) == [false]
}

// The offsets in the file, in KiB, of the pages whose addresses a change gave up if it shrank, or
// took on if it grew.
fn unmatched_pages(change: Change) -> List<Int> {
  (before, after) = (change.lineage.before, change.lineage.after)
  pages = match change.lineage.after.sum(region => region.held())
      - before.sum(region => region.held()) {
    ..0 => before.flat_map(region => pages_outside(region, after))
    0 => []
    else => after.flat_map(region => pages_outside(region, before))
  }

  pages.map(page => page % 1000)
}

test "all that left in a certain move came to its other end, and left or came nowhere else" (
  windows: [Window; 3],
) {
  found = changes_in(windows, is_file: true)
  for source in found {
    for move in source.moved_out.filter(move => not move.is_guess()) {
      for page in unmatched_pages(source) {
        others = found.filter(other => other != source and unmatched_pages(other).has(page))
        expect others.map(other => other.moved_in.has(move)) == [true]
      }
    }
  }
}

test "a file's move goes to a mapping that has its pages, though one without them is a rival" {
  (before, after) = ([file(1, 100, 200, 40)], [file(1, 700, 800, 8), file(1, 1000, 1200, 40)])
  expect followed(before, after) == [(100, 1000, :same_file, 0)]
  expect guesses(before, after) == [true]
}
