// Says what a change is put down to, what happened to its regions, and what's uncertain about it.
import ./changes { Change }

pub table Cause      | title: Str {
  heap               | "Heap"
  new_anonymous      | "New anonymous regions"
  old_anonymous      | "Existing anonymous regions"
  unmapped_anonymous | "Unmapped anonymous regions"
  mapped_files       | "Mapped files"
  shared_memory      | "Shared memory"
  stacks             | "Stacks"
  kernel             | "The kernel's pages"
}

pub fn cause_of(change: Change) -> Cause {
  match change.role {
    :heap | :arena => :heap
    :main_stack | :thread_stack => :stacks
    :file(_) => :mapped_files
    :shared(_) => :shared_memory
    :kernel => :kernel
    :anonymous(_) => match story_of(change) {
      :new => :new_anonymous
      :gone | :moved_away => :unmapped_anonymous
      :moved => :old_anonymous
      else => if is_mostly_new(change) { :new_anonymous } else { :old_anonymous }
    }
  }
}

// The kernel merges a new anonymous region into a like neighbor, so it shows as that one's growth.
fn is_mostly_new(change: Change) -> Bool {
  (in_new, in_old) = room_for_growth(change)
  in_new > 0 and in_new >= in_old
}

// The most of the growth that could be at new addresses, and the most at old ones.
fn room_for_growth(change: Change) -> (Int, Int) {
  gained = change.gained?.size else 0
  unused = change.lineage.before.sum(region => region.size() - region.held())
  (min(change.growth(), gained), min(change.growth(), unused))
}

pub table Story | phrase: Str {
  in_place      | "in place"
  extended      | "extended"
  trimmed       | "trimmed"
  split         | "split"
  merged        | "merged"
  rearranged    | "rearranged"
  moved         | "moved"
  moved_away    | "moved away"
  new           | "new"
  gone          | "gone"
}

pub fn story_of(change: Change) -> Story {
  lineage = change.lineage
  (before, after) = (lineage.before.size, lineage.after.size)
  if change.moved_in.any(move => move.is_followed()) { return :moved }
  if after == 0 and change.moved_out.any(move => move.is_followed()) { return :moved_away }
  if before == 0 { return :new }
  if after == 0 { return :gone }
  if before == 1 and after > 1 { return :split }
  if before > 1 and after == 1 { return :merged }

  match (change.gained, change.vacated) {
    (some(_), none) => :extended
    (none, some(_)) => :trimmed
    (none, none) if before == 1 => :in_place
    else => :rearranged
  }
}

pub table Doubt  | description: Str {
  guessed_move   | "a move is a guess"
  no_common_end  | "it shares neither end with the old region, so it may be another in its place"
  mixed_roles    | "regions with different names or uses are counted together"
  new_or_old     | "the growth may be in a new region or in the old one that it merged with"
  may_have_moved | "it may be memory that moved here"
}

pub fn doubts_about(change: Change) -> List<Doubt> {
  claim if result.is_empty() { rests_on_no_guess(change) }

  Doubt.all.filter(doubt => match doubt {
    :guessed_move => change.has_guessed_move()
    :no_common_end => has_no_common_end(change)
    :mixed_roles => has_doubtful_mix(change)
    :new_or_old => is_new_or_old(change)
    :may_have_moved => may_have_moved(change)
  })
}

pub fn is_uncertain(change: Change) -> Bool {
  claim result or rests_on_no_guess(change)

  not doubts_about(change).is_empty()
}

// What a reader may take for granted about a change that has no mark.
pub spec fn rests_on_no_guess(change: Change) -> Bool {
  (before, after) = (change.lineage.before, change.lineage.after)
  moves = change.moved_in + change.moved_out
  is_anchored = before.is_empty()
    or after.is_empty()
    or before[0].start == after[0].start
    or before[before.size - 1].end == after[after.size - 1].end
  is_measured = moves.is_empty() and change.exact_growth() == change.lineage.difference()
  possible_arrivals = change.possible_arrivals else return false
  in_doubt = min(possible_arrivals, change.exact_growth())

  (every move in moves { move.evidence is :same_file and not move.has_rivals })
    and (change.is_known_by_file() or (is_anchored and is_measured))
    and (change.exact_growth() == 0 or not change.has_mixed_roles)
    and not (change.is_known_by_file() and change.has_mixed_roles)
    and (in_doubt < 1024 or in_doubt * 10 <= change.exact_growth())
}

// A file with two names was either renamed, or deleted and its inode given to another.
fn has_doubtful_mix(change: Change) -> Bool {
  change.has_mixed_roles and (change.growth() != 0 or change.is_known_by_file())
}

// A file is known by its inode, but only addresses tie anonymous regions together.
fn has_no_common_end(change: Change) -> Bool {
  (before, after) = (change.lineage.before, change.lineage.after)
  ([old_first, ..], [new_first, ..]) = (before, after) else return false
  not change.is_known_by_file()
    and old_first.start != new_first.start
    and before.last()?.end != after.last()?.end
}

// It's only worth a mark if over a tenth of the growth could be under the wrong cause.
fn is_new_or_old(change: Change) -> Bool {
  (in_new, in_old) = room_for_growth(change)
  change.role is :anonymous(_)
    and change.growth() > 0
    and min(in_new, in_old) > change.growth() / 10
}

const least_moved_kib = 1024

// It's only worth a mark if over a tenth of the growth, and 1 MiB or more, could have moved there.
fn may_have_moved(change: Change) -> Bool {
  possible_arrivals =
    change.possible_arrivals else panic("`matching.between` measures every change")
  in_doubt = min(possible_arrivals, change.growth())
  in_doubt >= least_moved_kib and in_doubt > change.growth() / 10 and not change.has_guessed_move()
}
