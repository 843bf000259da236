// Works out what happened to the memory of each lineage.
//
// `matching.between` makes each change in three stages:
// 1. `Change.new` has just the lineage's own figures.
// 2. `transfer` is called for each move that's found, and adjusts both of its ends.
// 3. Once there are no more moves, `possible_moves.measure` calls `Change.allow_for`.
import json { Json }
import ./lineages { Extent, Lineage }
import ./possible_moves { Departures }
import ./regions { Backing, Region, Usage, total_resident, total_swap }
import ./roles { Role }

// Why memory is thought to have moved.
pub table Evidence | description: Str {
  same_file        | "it's the same part of the same file"
  same_inode       | "it has the same inode by another name, so it may be another file"
  same_start       | "it starts at the same place in the same file, but is in pieces"
  twin_nearby      | "it has the same size, amount held and neighbors"
  twin             | "it has the same size and amount held"
  neighbors        | "its size fits, and it has the same neighbors"
  only_fit         | "it's the only region whose size fits"
  vanished_swap    | "swapped pages vanished there, and may have come back here"
}

// Readers of `--json` rely on the older word.
pub Evidence is Json { vanished_swap as "stray_swap" }

pub data Move { from: u64, to: u64, amount: Usage, evidence: Evidence, has_rivals: Bool }

// Anonymous memory that moved looks just like some that was freed and allocated again.
pub fn Move.is_guess(self) -> Bool { @has_rivals or @evidence is not :same_file }

// Whether a region was traced from one end to the other, and not just an amount of swap.
pub fn Move.is_followed(self) -> Bool { @evidence is not :vanished_swap }

pub type Change {
  pub readonly lineage: Lineage,
  pub readonly gained: Extent?,  // Kept, since a large lineage may take part in many moves.
  pub readonly vacated: Extent?,
  pub readonly main: Region,  // The lineage's region that holds the most, which stands for it.
  pub readonly role: Role,    // The role of `main`.
  pub readonly has_mixed_roles: Bool,
  // What it held before, counting what has moved in and not what has moved out.
  pub readonly was: Usage,
  pub readonly now: Usage,
  pub readonly moved_in: List<Move> = [],
  pub readonly moved_out: List<Move> = [],
  // The most memory that could have moved to it, wherever that's thought to have gone, or 0 if it
  // didn't grow. It's unknown until `allow_for`, and every change in a Comparison has it.
  pub readonly possible_arrivals: Int? = none,
}
  // Its figures are those of its own regions, apart from the moves that it lists.
  claim @now.resident == total_resident(@lineage.after) and @now.swap == total_swap(@lineage.after)
  claim @was.resident
    == total_resident(@lineage.before) + resident_moved(@moved_in) - resident_moved(@moved_out)
  claim @was.swap == total_swap(@lineage.before) + swap_moved(@moved_in) - swap_moved(@moved_out)

  // Every move of anonymous memory is a guess.
  claim @is_known_by_file() or every move in @moved_in + @moved_out { move.is_guess() }

  // Following moves can only explain a difference away. It can't make one, or add to it.
  claim 0 <= @exact_growth() <= @lineage.difference()
    or @lineage.difference() <= @exact_growth() <= 0

  // It's never said to have lost more swapped pages to others than its swap count fell by.
  claim swap_moved(@moved_out) <= @lineage.swap_fall()

  // Nor more than moves have explained of the fall in its total.
  claim every move in @moved_out { move.amount.swap >= 0 }
  claim swap_moved(@moved_out) <= max(@exact_growth() - @lineage.difference(), 0)

  // If it shrank, the fall that's left is what hasn't gone to others already.
  claim if @lineage.difference() < 0 {
    @swap_fall() + swap_moved(@moved_out) == @lineage.swap_fall()
  }

spec fn resident_moved(moves: [Move]) -> Int { moves.sum(move => move.amount.resident) }

spec fn swap_moved(moves: [Move]) -> Int { moves.sum(move => move.amount.swap) }

pub spec fn Change.exact_growth(self) -> Int {
  @now.resident + @now.swap - @was.resident - @was.swap
}

pub spec fn total_growth(found: [Change]) -> Int { found.sum(change => change.exact_growth()) }

pub spec fn total_resident_change(found: [Change]) -> Int {
  found.sum(change => change.now.resident - change.was.resident)
}

pub spec fn total_swap_change(found: [Change]) -> Int {
  found.sum(change => change.now.swap - change.was.swap)
}

// The fall in swap that's left to it once moves are counted. Only this can have come back.
pub spec fn Change.swap_fall(self) -> Int { max(@was.swap - @now.swap, 0) }

pub spec fn Change.exact_back_from_swap(self) -> Int {
  min(@swap_fall(), max(@now.resident - @was.resident, 0))
}

pub spec fn total_swap_fall(found: [Change]) -> Int { found.sum(change => change.swap_fall()) }

// Whether it's the same change, with no more left to explain than it had.
spec fn Change.continues(self, earlier: Change) -> Bool {
  (@lineage, @gained, @vacated) == (earlier.lineage, earlier.gained, earlier.vacated)
    and (@role, @has_mixed_roles) == (earlier.role, earlier.has_mixed_roles)
    and (@exact_growth() <= 0 or earlier.exact_growth() > 0)
    and (not @has_vanished_swap() or earlier.has_vanished_swap())
}

// Whether every move is listed where it began just as often as where it ended.
pub spec fn lists_both_ends(found: [Change]) -> Bool {
  every move: Move {
    found.sum(change => change.moved_out.count_of(move))
      == found.sum(change => change.moved_in.count_of(move))
  }
}

// Whether one change gave up a part of a file, and the other took on all of that part. An inode is
// used again once its file is deleted, so the file must have kept its name too.
pub spec fn is_same_part_of_a_file(source: Change, target: Change) -> Bool {
  (here, there) = (source.lineage.placement, target.lineage.placement)
  source.is_known_by_file()
    and target.is_known_by_file()
    and here.backing == there.backing
    and source.role == target.role
    and not (source.has_mixed_roles or target.has_mixed_roles)
    and source.vacated is some(vacated)
    and target.gained is some(gained)
    and vacated.start -% here.base == gained.start -% there.base
    and not (vacated.is_in_pieces() or gained.is_in_pieces())
    and vacated.size <= gained.size
}

// Whether the later changes differ from the earlier only by memory that went from one to another.
pub spec fn only_moves_memory(earlier: [Change], later: [Change]) -> Bool {
  later.size == earlier.size
    and (every at in 0..later.size { later[at].continues(earlier[at]) })
    and total_growth(later) == total_growth(earlier)
    and total_resident_change(later) == total_resident_change(earlier)
    and total_swap_change(later) == total_swap_change(earlier)
    and total_swap_fall(later) <= total_swap_fall(earlier)
    and (lists_both_ends(later) or not lists_both_ends(earlier))
}

// Whether the changes add up to the change in the snapshots' totals, in each column.
pub spec fn adds_up(found: [Change], before: [Region], after: [Region]) -> Bool {
  total_resident_change(found) == total_resident(after) - total_resident(before)
    and total_swap_change(found) == total_swap(after) - total_swap(before)
    and total_growth(found) == regions.total_held(after) - regions.total_held(before)
}

pub spec fn has_each_region_once(found: [Change], before: [Region], after: [Region]) -> Bool {
  every region: Region {
    found.sum(change => change.lineage.before.count_of(region)) == before.count_of(region)
      and found.sum(change => change.lineage.after.count_of(region)) == after.count_of(region)
  }
}

// `before` and `after` are the whole snapshots.
pub fn Change.new(lineage: Lineage, before: [Region], after: [Region]) -> Change {
  claim result.exact_growth() == lineage.difference() and result.lineage == lineage
  claim result.swap_fall() == lineage.swap_fall()
  claim result.moved_in.is_empty() and result.moved_out.is_empty()

  // The later regions come first, so that they win a tie.
  members = lineage.after.map(region => (region, roles.role_of(region, after)))
    + lineage.before.map(region => (region, roles.role_of(region, before)))
  (main, role) =
    members.min_by(((region, _)) => -region.held()) else panic("a lineage has a region")

  Change {
    lineage,
    gained: lineage.gained(),
    vacated: lineage.vacated(),
    main,
    role,
    has_mixed_roles: members.any(((_, other)) => other != role),
    was: regions.usage(lineage.before),
    now: regions.usage(lineage.after),
  }
}

pub fn Change.resident_change(self) -> Int { @now.resident - @was.resident }

pub fn Change.swap_change(self) -> Int { @now.swap - @was.swap }

// The memory that was newly acquired, or released if it's negative. A page that comes back from
// swap adds to one count what it takes from the other, so it isn't growth.
pub fn Change.growth(self) -> Int {
  claim result == @exact_growth()

  @now.held() - @was.held()
}

// How far its own regions' total fell, including what's thought to have moved out.
pub fn Change.loss(self) -> Int { max(regions.usage(@lineage.before).held() - @now.held(), 0) }

// The part of a rise in resident memory that a fall in swap explains. If swap just falls, those
// pages were released.
pub fn Change.back_from_swap(self) -> Int {
  claim result == @exact_back_from_swap() and 0 <= result <= @swap_fall()

  max(min(@resident_change(), -@swap_change()), 0)
}

pub fn Change.out_to_swap(self) -> Int { max(min(-@resident_change(), @swap_change()), 0) }

// Swapped pages have vanished as far as the swap count and the total both fell. What has moved out
// is in neither figure, so it doesn't count again.
pub fn Change.vanished_swap(self) -> Int {
  claim (result > 0) == @has_vanished_swap()

  max(min(-@growth(), -@swap_change()), 0)
}

// The swapped pages that it lost, and that aren't known for certain to have gone anywhere.
pub spec fn Change.exact_unaccounted_swap(self) -> Int {
  max(min(-@exact_growth(), @swap_fall()), 0)
    + @moved_out.sum(move => if move.is_guess() { move.amount.swap } else { 0 })
}

pub fn Change.unaccounted_swap(self) -> Int {
  claim result == @exact_unaccounted_swap()
  claim 0 <= result <= max(-@lineage.difference(), 0)

  @vanished_swap() + @moved_out.sum(move => if move.is_guess() { move.amount.swap } else { 0 })
}

pub spec fn Change.has_vanished_swap(self) -> Bool { @swap_fall() > 0 and @exact_growth() < 0 }

// Whether a file tells it from other memory, wherever it's mapped.
pub fn Change.is_known_by_file(self) -> Bool {
  @lineage.placement.backing is not :anonymous and not @role.shares_its_inode()
}

// Whether its regions can move, with their pages.
pub fn Change.can_move(self) -> Bool { @has_mixed_roles or not @role.is_pinned() }

// Whether swapped pages could have left or joined it. An arena is only known by its shape, so a
// part that came or went may be a region that moved.
pub fn Change.can_swap_move(self) -> Bool {
  claim result
    or @role is :heap | :main_stack | :kernel
    or (@role is :arena and @gained is none and @vacated is none)

  came_or_went = @gained is not none or @vacated is not none
  @can_move() or (@role is :arena and came_or_went)
}

// Whether it can move, and would have no file to be known by where it arrived.
pub fn Change.moves_anonymously(self) -> Bool {
  claim result or @is_known_by_file() or @role is :heap | :arena | :main_stack | :kernel

  @can_move() and not @is_known_by_file()
}

// What anonymous memory keeps when it moves.
pub data Traits { backing: Backing, permissions: Text, label: Text }

pub fn Change.traits(self) -> Traits {
  Traits { backing: @lineage.placement.backing, permissions: @main.permissions, label: @main.name }
}

pub fn Change.has_moved(self) -> Bool { not (@moved_in.is_empty() and @moved_out.is_empty()) }

pub fn Change.has_guessed_move(self) -> Bool {
  @moved_in.any(move => move.is_guess()) or @moved_out.any(move => move.is_guess())
}

// Records how much of the memory that left anywhere could have come here.
pub fn Change.allow_for(edit self, departures: Departures) {
  @possible_arrivals = if @growth() > 0 { departures.could_reach(self) } else { 0 }
}

// Treats what one lineage lost as having moved to another, as far as that one has grown.
pub fn transfer(
  edit found: List<Change>,
  from: Size,
  to: Size,
  evidence: Evidence,
  has_rivals: Bool,
) {
  // No other evidence makes a move certain.
  proved require if evidence is :same_file {
    from < found.size and to < found.size and is_same_part_of_a_file(found[from], found[to])
  }

  claim only_moves_memory(old found, found)

  // The move is listed with the evidence and the rivals that it was given.
  claim every move in found[to].moved_in {
    (old found)[to].moved_in.has(move)
      or (move.evidence == evidence and move.has_rivals == has_rivals)
  }

  amount = movable(found[from], found[to], evidence)
  if amount.held() == 0 { return }

  move = Move {
    from: found[from].vacated?.start else found[from].lineage.start,
    to: found[to].gained?.start else found[to].lineage.start,
    amount,
    evidence,
    has_rivals,
  }

  found[from].give(move)
  found[to].receive(move)
}

fn movable(source: Change, target: Change, evidence: Evidence) -> Usage {
  if evidence is :vanished_swap {
    return Usage { swap: max(min(source.vanished_swap(), target.growth()), 0) }
  }

  // Either lineage may also have changed at addresses that it kept, which is no part of a move.
  room = min(source.vacated?.most_held else 0, target.gained?.most_held else 0)
  total = max(min(min(-source.growth(), target.growth()), room), 0)
  swap = min(max(-source.swap_change(), 0), total)
  Usage { resident: total - swap, swap }
}

fn Change.give(edit self, move: Move) {
  proved require 0 <= move.amount.resident + move.amount.swap <= -@exact_growth()
  proved require move.is_guess() or @is_known_by_file()
  proved require move.amount.resident >= 0 and 0 <= move.amount.swap <= @swap_fall()

  @was.resident -= move.amount.resident
  @was.swap -= move.amount.swap
  @moved_out.push(move)
}

fn Change.receive(edit self, move: Move) {
  proved require 0 <= move.amount.resident + move.amount.swap <= @exact_growth()
  proved require move.is_guess() or @is_known_by_file()
  proved require move.amount.resident >= 0 and move.amount.swap >= 0

  @was.resident += move.amount.resident
  @was.swap += move.amount.swap
  @moved_in.push(move)
}

// Regions that hold as much together as they did show no growth, however they were split or merged.
pub proof fn regrouping_is_not_growth(change: Change) {
  require regions.total_held(change.lineage.after) == regions.total_held(change.lineage.before)

  claim change.exact_growth() == 0
}

// If a lineage's swap fell by `returned`, that much of any rise in its resident memory isn't
// growth.
pub proof fn returning_pages_are_not_growth(change: Change, returned: Size) {
  require regions.total_swap(change.lineage.after)
    == regions.total_swap(change.lineage.before) - returned

  spec rise =
    regions.total_resident(change.lineage.after) - regions.total_resident(change.lineage.before)
  claim change.exact_growth() <= max(rise - returned, 0)
}

// No page is shown both as growth and as back from swap.
pub proof fn nothing_is_counted_twice(change: Change) {
  claim if change.exact_back_from_swap() > 0 {
    max(change.exact_growth(), 0) + change.exact_back_from_swap()
      == change.now.resident - change.was.resident
  }
}
