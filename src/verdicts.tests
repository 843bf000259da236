import ./drawn { Piece, enlarged, map_of }
import ./matching
import ./regions { Region }
import ./samples { anonymous, file, guard, kernel_object, named }

fn verdicts(before: [Region], after: [Region]) -> List<(Cause, Story, List<Doubt>)> {
  matching.between(before, after)
    .map(change => (cause_of(change), story_of(change), doubts_about(change)))
}

test "the heap, files and anonymous regions are told apart" {
  before = [named("[heap]", 0, 100, 50), anonymous(200, 300, 20), file(1, 400, 500, 8)]
  after = [named("[heap]", 0, 160, 150), anonymous(200, 300, 80), anonymous(600, 700, 40)]
  expect verdicts(before, after) == [
    (:heap, :extended, []),
    (:old_anonymous, :in_place, []),
    (:mapped_files, :gone, []),
    (:new_anonymous, :new, []),
  ]
}

test "splits and merges are certain" {
  (whole, parts) = ([anonymous(0, 100, 60)], [anonymous(0, 60, 60), guard(60, 100)])
  expect verdicts(whole, parts) == [(:old_anonymous, :split, [])]
  expect verdicts(parts, whole) == [(:old_anonymous, :merged, [])]
}

test "a new region that the kernel merged into its neighbor is still new" {
  expect verdicts([anonymous(1000, 1012, 8)], [anonymous(0, 1012, 1008)])
    == [(:new_anonymous, :extended, [])]
  expect verdicts([anonymous(4, 1004, 0)], [anonymous(0, 1004, 900)])
    == [(:old_anonymous, :extended, [])]
  expect verdicts([anonymous(500, 1000, 0)], [anonymous(0, 1000, 400)])
    == [(:new_anonymous, :extended, [:new_or_old])]
}

test "both ends of a guessed move are marked" {
  expect verdicts([anonymous(0, 100, 100)], [anonymous(500, 700, 200)]) == [
    (:unmapped_anonymous, :moved_away, [:guessed_move]),
    (:old_anonymous, :moved, [:guessed_move]),
  ]
}

test "a match by overlap alone is marked, and so is one between different roles" {
  expect verdicts([anonymous(100, 200, 100)], [anonymous(140, 240, 100)])
    == [(:old_anonymous, :rearranged, [:no_common_end])]
  expect verdicts([anonymous(100, 200, 20)], [named("[heap]", 100, 200, 80)])
    == [(:heap, :in_place, [:mixed_roles])]
}

fn pages_of(map: [Region], page_kib: Int) -> List<Int> {
  map.flat_map(
    region => List.filled_by(
      region.size() / page_kib,
      at => Int(region.start / 1024) + at * page_kib,
    )
  )
}

fn is_on_disk(region: Region) -> Bool { region.name.starts_with("/data/") }

fn is_just_heap(change: Change) -> Bool {
  (change.lineage.before + change.lineage.after).all(region => region.name == "[heap]")
}

// The size of the addresses that these regions have, and the others don't.
fn size_outside(these: [Region], others: [Region], page_kib: Int) -> Int {
  covered = pages_of(others, page_kib)
  pages_of(these, page_kib).count(page => not covered.has(page)) * page_kib
}

// What could have moved to a change from any of those that were found, by README.md's rule.
fn could_have_moved_to(change: Change, found: [Change], page_kib: Int) -> Int {
  if is_just_heap(change) { return 0 }
  var swap = 0, from_alike = 0
  for other in found {
    if other == change or is_just_heap(other) or other.main.backing != change.main.backing {
      continue
    }

    (before, after) = (other.lineage.before, other.lineage.after)
    lost = max(before.sum(region => region.held()) - after.sum(region => region.held()), 0)
    swap_fall = max(before.sum(region => region.swap) - after.sum(region => region.swap), 0)
    lost_swap = min(swap_fall, lost)
    swap += lost_swap
      - other.moved_out.filter(move => not move.is_guess()).sum(move => move.amount.swap)

    is_alike =
      other.main.permissions == change.main.permissions and other.main.name == change.main.name
    if is_alike and not is_on_disk(change.main) {
      from_alike += min(lost - lost_swap, size_outside(before, after, page_kib))
    }
  }

  swap + min(from_alike, size_outside(change.lineage.after, change.lineage.before, page_kib))
}

// Works out the doubts from their descriptions, with none of the code's own helpers. In a drawn
// map, a region's name decides its role.
fn expected_doubts(change: Change, found: [Change], page_kib: Int) -> List<Doubt> {
  (before, after) = (change.lineage.before, change.lineage.after)
  (old_pages, new_pages) = (pages_of(before, page_kib), pages_of(after, page_kib))
  all = before + after
  growth = change.growth()
  var doubts = List<Doubt>()

  if (change.moved_in + change.moved_out).any(move => {
    not is_on_disk(all[0]) or move.has_rivals or move.evidence != :same_file
  }) {
    doubts.push(:guessed_move)
  }

  is_in_both = not before.is_empty() and not after.is_empty()
  shares_an_end = old_pages.first() == new_pages.first() or old_pages.last() == new_pages.last()
  if is_in_both and not is_on_disk(all[0]) and not shares_an_end { doubts.push(:no_common_end) }
  has_several_names = all.any(region => region.name != all[0].name)
  if has_several_names and (growth != 0 or is_on_disk(all[0])) { doubts.push(:mixed_roles) }

  room_in_new = new_pages.count(page => not old_pages.has(page)) * page_kib
  room_in_old = old_pages.size * page_kib - before.sum(region => region.resident + region.swap)
  is_anonymous = change.main.name is "" | "[anon:pool]" | "/dev/zero"
  if is_anonymous and growth > 0 and min(room_in_new, room_in_old) * 10 > growth {
    doubts.push(:new_or_old)
  }

  moved = min(could_have_moved_to(change, found, page_kib), growth)
  if moved * 10 > growth and moved >= 1024 and not doubts.has(:guessed_move) {
    doubts.push(:may_have_moved)
  }

  doubts
}

test "a change has just the doubts that a plain model gives it" (
  before: List<Piece>,
  after: List<Piece>,
) {
  for factor in [1, 128] {
    found = matching.between(enlarged(map_of(before), factor), enlarged(map_of(after), factor))
    for change in found {
      expected = expected_doubts(change, found, samples.page_kib * factor)
      expect doubts_about(change) == expected
      expect is_uncertain(change) == not expected.is_empty()
    }
  }
}

test "nothing is in doubt if nothing changed" (pieces: List<Piece>) {
  expect verdicts(map_of(pieces), map_of(pieces))
    .all(((_, story, doubts)) => story == :in_place and doubts.is_empty())
}

test "it's only worth a mark if over a tenth of the growth could be in the old region" {
  expect verdicts([anonymous(1000, 1100, 60)], [anonymous(0, 1100, 460)])[0].2 == []
  expect verdicts([anonymous(1000, 1100, 60)], [anonymous(0, 1100, 456)])[0].2 == [:new_or_old]
}

// ext4 gives a deleted file's inode to the next file that's made.
test "a file that has another's inode isn't taken for it without a mark" {
  deleted = Region { ..file(7, 100, 200, 100), name: "/var/old.log" }
  at = each(100, 900)
  created = Region { ..file(7, at, at + 100, 100), name: "/srv/cache.bin" }
  expect matching.between([deleted], [created]).all(change => is_uncertain(change))
}

test "nor is one of the kernel's objects, which share an inode" {
  (freed, made) = (kernel_object(100, 200, 100), kernel_object(900, 1000, 100))
  expect matching.between([freed], [made]).all(change => is_uncertain(change))
}

test "a move with no mark is within one file on a disk, which has kept its name" (
  before: List<Piece>,
  after: List<Piece>,
) {
  found = matching.between(map_of(before), map_of(after))
  for target in found {
    for move in target.moved_in.filter(move => not move.is_guess()) {
      source = found.first_where(change => change.moved_out.has(move)) else panic("it has two ends")
      ends = source.lineage.before + target.lineage.after
      expect ends.all(region => is_on_disk(region) and region.name == ends[0].name)
    }
  }
}

test "any of the kernel's objects is shared memory, and is only followed by a guess" (
  rest_of_name: Text,
  is_private: Bool,
  has_inode: Bool,
) {
  freed = Region {
    ..named("anon_inode:{rest_of_name}", 100, 200, 100),
    permissions: if is_private { "rw-p" } else { "rw-s" },
    backing: if has_inode { :file("00:0e", 13) } else { :anonymous },
  }

  made = Region { ..freed, start: 900 * 1024, end: 1000 * 1024 }
  expect verdicts([freed], [made])
    == [(:shared_memory, :moved_away, [:guessed_move]), (:shared_memory, :moved, [:guessed_move])]
}
