// All that a report says about two snapshots.
import ./changes { Change, total_growth }
import ./families { Family }
import ./kinds { Choice, Tally }
import ./lineages { parts_of }
import ./matching
import ./possible_moves
import ./regions { Region, Usage, total_held, total_resident, total_swap }
import ./snapshots { Origin, Snapshot }
import ./vanished_swap
import ./verdicts

pub type Comparison {
  pub readonly from: Origin?,
  pub readonly to: Origin?,
  pub readonly only: Choice? = none,  // If there's one, all but `by_kind` counts just those kinds.
  pub readonly before: Usage,  // The snapshots' own totals, which don't depend on any matching.
  pub readonly after: Usage,
  pub readonly by_kind: (Tally, Tally)?,  // Before and after, if both snapshots have kinds.
  pub readonly families: List<Family>,
}
  // The changes add up to the change in each total.
  claim changes.total_resident_change(@changes()) == @after.resident - @before.resident
  claim changes.total_swap_change(@changes()) == @after.swap - @before.swap

  // Swapped pages that vanished aren't shown as growth anywhere that they could have gone.
  claim vanished_swap.is_all_traced(@changes())

  // Growth is judged against all the memory that could have moved there.
  claim possible_moves.is_all_allowed_for(@changes())

  // A guess puts both of its ends in doubt, and the list of guesses finds it where it ended.
  claim changes.lists_both_ends(@changes())

  // Moves only share out the fall in the swap counts, which is all that can be back from swap.
  claim changes.total_swap_fall(@changes()) <= @changes().sum(change => change.lineage.swap_fall())

  // Its totals are those of all the kinds, or else of the ones that it says it counts.
  claim @only is none or @by_kind is not none
  claim if @by_kind is some((was, now)) {
    @before.resident + @before.swap == counted_total(was, @only)
      and @after.resident + @after.swap == counted_total(now, @only)
  }

spec fn counted_total(tally: Tally, only: Choice?) -> Int {
  choice = only else return tally.own + tally.shared + tally.files + tally.lazy
  choice.sum(kind => tally.at(kind))
}

pub table Mismatch | reason: Str {
  other_process    | "the snapshots are of different processes"
  other_program    | "the process started another program between the snapshots"
}

// Addresses mean nothing from one address space to another, so those are refused.
pub fn refuse_mismatch(from: Origin?, to: Origin?) {
  claim fails == (from is some(a) and to is some(b) and a.identity != b.identity)

  if from is some(a) and to is some(b) and a.identity != b.identity {
    is_same_process = a.identity.is_same_process(b.identity)
    fail if is_same_process { Mismatch.other_program } else { Mismatch.other_process }
  }
}

pub fn compare(before: Snapshot, after: Snapshot) -> Comparison {
  // The changes add up exactly to the change in the totals, and those are the snapshots' own.
  claim if succeeds {
    result.families.sum(family => total_growth(family.members))
      == total_held(after.regions) - total_held(before.regions)
  }

  claim if succeeds {
    result.before.resident == total_resident(before.regions)
      and result.before.swap == total_swap(before.regions)
      and result.after.resident == total_resident(after.regions)
      and result.after.swap == total_swap(after.regions)
  }

  // A family has only changes of its own cause, and the one that grew most is first.
  claim if succeeds {
    every family in result.families {
      every change in family.members { verdicts.cause_of(change) == family.cause }
    }
  }

  claim if succeeds {
    every at in 1..result.families.size {
      total_growth(result.families[at - 1].members) >= total_growth(result.families[at].members)
    }
  }

  // Each region of either snapshot is in exactly one change.
  claim if succeeds {
    changes.has_each_region_once(result.changes(), before.regions, after.regions)
  }

  // Regions that overlap, with the same thing behind them, are in the same change.
  claim if succeeds {
    every change in result.changes() { change.lineage.is_complete(before.regions, after.regions) }
  }

  // Splits, merges and returns from swap aren't growth.
  claim if succeeds {
    every change in result.changes() {
      is_judged_by_its_parts(change, before.regions, after.regions)
    }
  }

  // It has figures for the kinds just if both snapshots do, and those are the snapshots' own.
  claim if succeeds {
    result.only is none and result.has_the_kinds_of(before, after)
  }

  // A comparison is unsettled just if one of its own snapshots is.
  claim if succeeds {
    result.is_unsettled() == (before.is_unsettled() or after.is_unsettled())
  }

  // Only snapshots of different address spaces are refused, and those always are.
  claim fails == (before.origin is some(a) and after.origin is some(b) and a.identity != b.identity)

  refuse_mismatch(before.origin, after.origin)
  ranked = families.rank(matching.between(before.regions, after.regions))
  prove every change in families.members_of(ranked) {
    is_judged_by_its_parts(change, before.regions, after.regions)
  } by {
    complete_changes_are_judged_by_their_parts(change, before.regions, after.regions)
  }

  Comparison {
    from: before.origin,
    to: after.origin,
    before: regions.usage(before.regions),
    after: regions.usage(after.regions),
    by_kind: tallies(before, after),
    families: ranked,
  }
}

// Compares the snapshots as if every region held only the chosen kinds.
pub fn compare_only(before: Snapshot, after: Snapshot, only: Choice) -> Comparison {
  proved require before.has_kinds() and after.has_kinds()

  // Growth is exactly the chosen kinds' change.
  claim if succeeds {
    total_growth(result.changes())
      == only.sum(kind => kinds.total_of(after.regions, kind))
        - only.sum(kind => kinds.total_of(before.regions, kind))
  }

  // Each region is still in one change, and splits, merges and returns from swap aren't growth.
  claim if succeeds {
    were = kinds.narrowed(before.regions, only)
    are = kinds.narrowed(after.regions, only)
    changes.has_each_region_once(result.changes(), were, are)
      and every change in result.changes() { is_judged_by_its_parts(change, were, are) }
  }

  // Its families are those that `compare` finds, so all that's proved of those holds of these.
  claim if succeeds {
    result.families == compare(narrowed(before, only), narrowed(after, only)).families
  }

  // It says what it counts, and its figures for the kinds still cover all the memory.
  claim if succeeds {
    result.only == only and result.has_the_kinds_of(before, after)
  }

  claim if succeeds {
    result.is_unsettled() == (before.is_unsettled() or after.is_unsettled())
  }

  claim fails == (before.origin is some(a) and after.origin is some(b) and a.identity != b.identity)

  counted = compare(narrowed(before, only), narrowed(after, only))
  by_kind = tallies(before, after)

  // What was counted is the chosen kinds' part of each tally.
  prove counted.before.resident + counted.before.swap
    == only.sum(kind => kinds.total_of(before.regions, kind))
  prove counted.after.resident + counted.after.swap
    == only.sum(kind => kinds.total_of(after.regions, kind))
  prove if by_kind is some((was, now)) {
    counted_total(was, only) == only.sum(kind => kinds.total_of(before.regions, kind))
      and counted_total(now, only) == only.sum(kind => kinds.total_of(after.regions, kind))
  }

  Comparison { ..counted, only, by_kind }
}

fn narrowed(snapshot: Snapshot, only: Choice) -> Snapshot {
  proved require snapshot.has_kinds()

  Snapshot { origin: snapshot.origin, regions: kinds.narrowed(snapshot.regions, only) }
}

fn tallies(before: Snapshot, after: Snapshot) -> (Tally, Tally)? {
  (try kinds.tally(before.regions), try kinds.tally(after.regions))
}

spec fn Comparison.has_the_kinds_of(self, before: Snapshot, after: Snapshot) -> Bool {
  are_known = before.has_kinds() and after.has_kinds()
  (was, now) = @by_kind else return not are_known
  are_known and was.is_of(before.regions) and now.is_of(after.regions)
}

pub spec fn Comparison.changes(self) -> [Change] { families.members_of(@families) }

pub fn Comparison.growth(self) -> Int {
  claim result == total_growth(@changes())

  @after.held() - @before.held()
}

pub fn Comparison.is_unsettled(self) -> Bool {
  @from?.is_unsettled == true or @to?.is_unsettled == true
}

// Adds up a figure over every change.
pub fn Comparison.total(self, figure: fn(Change) -> Int) -> Int {
  @families.sum(family => family.members.sum(figure))
}

// Whether a region that's only split or merged within its own addresses has its growth decided by
// what's at those addresses, whatever happened around it.
spec fn is_judged_by_its_parts(change: Change, before: [Region], after: [Region]) -> Bool {
  every whole in change.lineage.before + change.lineage.after {
    if lineages.keeps_its_bounds(whole, before, after) {
      shows_no_false_growth(change, parts_of(whole, before), parts_of(whole, after))
    }
  }
}

// If the parts hold as much as they did, there's no growth. And as far as their swap fell, a rise
// in their resident memory isn't growth.
spec fn shows_no_false_growth(change: Change, were: [Region], are: [Region]) -> Bool {
  rise = total_resident(are) - total_resident(were)
  returned = total_swap(were) - total_swap(are)
  (total_held(are) != total_held(were) or change.exact_growth() == 0)
    and change.exact_growth() <= max(rise - returned, 0)
}

proof fn complete_changes_are_judged_by_their_parts(
  change: Change,
  before: [Region],
  after: [Region],
) {
  require change.lineage.is_complete(before, after)

  claim is_judged_by_its_parts(change, before, after)

  prove every whole in change.lineage.before + change.lineage.after {
    if lineages.keeps_its_bounds(whole, before, after) {
      shows_no_false_growth(change, parts_of(whole, before), parts_of(whole, after))
    }
  } by {
    lineages.a_region_is_compared_with_its_parts(change.lineage, whole, before, after)
  }
}
