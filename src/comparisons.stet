// All that a report says about two snapshots.
import ./changes { Change }
import ./families { Family }
import ./matching
import ./regions { Usage }
import ./snapshots { Origin, Snapshot }
import ./verdicts { Cause }

pub data Comparison {
  from: Origin?,
  to: Origin?,
  before: Usage,  // The snapshots' own totals, which don't depend on any matching.
  after: Usage,
  families: List<Family>,
}

pub table Mismatch | reason: Str {
  other_process    | "the snapshots are of different processes"
  other_program    | "the process started another program between the snapshots"
}

// Addresses mean nothing from one address space to another, so those are refused.
pub fn compare(before: Snapshot, after: Snapshot) -> Comparison {
  if before.origin is some(from) and after.origin is some(to) and from.identity != to.identity {
    is_same_process = from.identity.is_same_process(to.identity)
    fail if is_same_process { Mismatch.other_program } else { Mismatch.other_process }
  }

  Comparison {
    from: before.origin,
    to: after.origin,
    before: regions.usage(before.regions),
    after: regions.usage(after.regions),
    families: families.rank(matching.between(before.regions, after.regions)),
  }
}

pub fn Comparison.growth(self) -> Int { @after.held() - @before.held() }

// Adds up a figure over every change.
pub fn Comparison.total(self, figure: fn(Change) -> Int) -> Int {
  @families.sum(family => family.members.sum(figure))
}

// Adds up a figure over the changes that have this cause.
pub fn Comparison.total_for(self, cause: Cause, figure: fn(Change) -> Int) -> Int {
  @families.sum(family => if family.cause == cause { family.members.sum(figure) } else { 0 })
}
