// All that a report says about two snapshots.
import ./changes { Change, total_growth }
import ./families { Family }
import ./matching
import ./regions { Usage, total_held }
import ./snapshots { Origin, Snapshot }
import ./verdicts { Cause }

pub data Comparison {
  from: Origin?,
  to: Origin?,
  before: Usage,  // The snapshots' own totals, which don't depend on any matching.
  after: Usage,
  families: List<Family>,
}

pub table Mismatch | reason: Str {
  other_process    | "the snapshots are of different processes"
  other_program    | "the process started another program between the snapshots"
}

// Addresses mean nothing from one address space to another, so those are refused.
pub fn refuse_mismatch(from: Origin?, to: Origin?) {
  claim fails == (from is some(a) and to is some(b) and a.identity != b.identity)

  if from is some(a) and to is some(b) and a.identity != b.identity {
    is_same_process = a.identity.is_same_process(b.identity)
    fail if is_same_process { Mismatch.other_program } else { Mismatch.other_process }
  }
}

pub fn compare(before: Snapshot, after: Snapshot) -> Comparison {
  // The changes add up exactly to the change in the totals, and those are the snapshots' own.
  claim if succeeds {
    result.families.sum(family => total_growth(family.members))
      == total_held(after.regions) - total_held(before.regions)
  }

  claim if succeeds {
    result.before.resident + result.before.swap == total_held(before.regions)
      and result.after.resident + result.after.swap == total_held(after.regions)
  }

  // Only snapshots of different address spaces are refused, and those always are.
  claim fails == (before.origin is some(a) and after.origin is some(b) and a.identity != b.identity)

  refuse_mismatch(before.origin, after.origin)
  Comparison {
    from: before.origin,
    to: after.origin,
    before: regions.usage(before.regions),
    after: regions.usage(after.regions),
    families: families.rank(matching.between(before.regions, after.regions)),
  }
}

pub fn Comparison.growth(self) -> Int { @after.held() - @before.held() }

// Adds up a figure over every change.
pub fn Comparison.total(self, figure: fn(Change) -> Int) -> Int {
  @families.sum(family => family.members.sum(figure))
}

// Adds up a figure over the changes that have this cause.
pub fn Comparison.total_for(self, cause: Cause, figure: fn(Change) -> Int) -> Int {
  @families.sum(family => if family.cause == cause { family.members.sum(figure) } else { 0 })
}
