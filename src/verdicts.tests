import ./matching
import ./regions { Region }
import ./samples { anonymous, file, guard, named }

fn verdicts(before: [Region], after: [Region]) -> List<(Cause, Story, List<Doubt>)> {
  matching.between(before, after)
    .map(change => (cause_of(change), story_of(change), doubts_about(change)))
}

test "the heap, files and anonymous regions are told apart" {
  before = [named("[heap]", 0, 100, 50), anonymous(200, 300, 20), file(1, 400, 500, 8)]
  after = [named("[heap]", 0, 160, 150), anonymous(200, 300, 80), anonymous(600, 700, 40)]
  expect verdicts(before, after) == [
    (:heap, :extended, []),
    (:old_anonymous, :in_place, []),
    (:mapped_files, :gone, []),
    (:new_anonymous, :new, []),
  ]
}

test "splits and merges are certain" {
  (whole, parts) = ([anonymous(0, 100, 60)], [anonymous(0, 60, 60), guard(60, 100)])
  expect verdicts(whole, parts) == [(:old_anonymous, :split, [])]
  expect verdicts(parts, whole) == [(:old_anonymous, :merged, [])]
}

test "a new region that the kernel merged into its neighbor is still new" {
  expect verdicts([anonymous(1000, 1012, 8)], [anonymous(0, 1012, 1008)])
    == [(:new_anonymous, :extended, [])]
  expect verdicts([anonymous(4, 1004, 0)], [anonymous(0, 1004, 900)])
    == [(:old_anonymous, :extended, [])]
  expect verdicts([anonymous(500, 1000, 0)], [anonymous(0, 1000, 400)])
    == [(:new_anonymous, :extended, [:new_or_old])]
}

test "both ends of a guessed move are marked" {
  expect verdicts([anonymous(0, 100, 100)], [anonymous(500, 700, 200)]) == [
    (:unmapped_anonymous, :moved_away, [:guessed_move]),
    (:old_anonymous, :moved, [:guessed_move]),
  ]
}

test "a match by overlap alone is marked, and so is one between different roles" {
  expect verdicts([anonymous(100, 200, 100)], [anonymous(140, 240, 100)])
    == [(:old_anonymous, :rearranged, [:no_common_end])]
  expect verdicts([anonymous(100, 200, 20)], [named("[heap]", 100, 200, 80)])
    == [(:heap, :in_place, [:mixed_roles])]
}
