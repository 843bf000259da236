// The whole report as JSON, with every region in it. Amounts are in KiB. Addresses are text, since
// many JSON readers would round them.
import json { Json }
import ./changes { Change, Evidence, Move }
import ./comparisons { Comparison }
import ./families { Family }
import ./formats { address }
import ./kinds { Kind, Tally }
import ./regions { Region, Usage }
import ./verdicts { Cause, Doubt, Story }

// Whether a report is on one interval of a series, or on all of it.
pub type Scope = interval | whole

data ReportJson {
  scope: Scope,
  pid: Int?,
  from: Moment?,
  to: Moment?,
  before: Usage,
  after: Usage,
  growth: Int,
  is_unsettled: Bool = false,
  only: List<Kind>?,
  kinds: Map<Text, KindJson>?,
  families: List<FamilyJson>,
}

ReportJson is Json { omits_defaults = true }

data KindJson { before: Int, after: Int }

data FamilyJson { cause: Cause, name: Text, growth: Int, members: List<MemberJson> }

data MemberJson {
  story: Story,
  growth: Int,
  resident_change: Int,
  swap_change: Int,
  back_from_swap: Int,
  doubts: List<Doubt>,
  before: List<RegionJson>,
  after: List<RegionJson>,
  moved_in: List<MoveJson>,
  moved_out: List<MoveJson>,
}

data RegionJson { start: Text, end: Text, permissions: Text, name: Text, resident: Int, swap: Int }

data MoveJson { from: Text, to: Text, amount: Usage, evidence: Evidence, is_guess: Bool }

pub fn text(comparison: Comparison, scope: Scope) -> Text {
  report = ReportJson {
    scope,
    pid: comparison.to?.identity.pid,
    from: comparison.from?.taken,
    to: comparison.to?.taken,
    before: comparison.before,
    after: comparison.after,
    growth: comparison.growth(),
    is_unsettled: comparison.is_unsettled(),
    only: comparison.only?.listed,
    kinds: comparison.by_kind.map(((before, after)) => kinds_json(before, after)),
    families: comparison.families.map(family_json),
  }

  json.encode(report) + "\n"
}

fn kinds_json(before: Tally, after: Tally) -> Map<Text, KindJson> {
  Map.of(
    Kind.all,
    kind => (copy kind.name, KindJson { before: before.at(kind), after: after.at(kind) }),
  )
}

fn family_json(family: Family) -> FamilyJson {
  FamilyJson {
    cause: family.cause,
    name: family.name,
    growth: family.growth(),
    members: family.members.map(member_json),
  }
}

fn member_json(change: Change) -> MemberJson {
  MemberJson {
    story: verdicts.story_of(change),
    growth: change.growth(),
    resident_change: change.resident_change(),
    swap_change: change.swap_change(),
    back_from_swap: change.back_from_swap(),
    doubts: verdicts.doubts_about(change),
    before: change.lineage.before.map(region_json),
    after: change.lineage.after.map(region_json),
    moved_in: change.moved_in.map(move_json),
    moved_out: change.moved_out.map(move_json),
  }
}

fn region_json(region: Region) -> RegionJson {
  RegionJson {
    start: address(region.start),
    end: address(region.end),
    permissions: region.permissions,
    name: region.name,
    resident: region.resident,
    swap: region.swap,
  }
}

fn move_json(move: Move) -> MoveJson {
  MoveJson {
    from: address(move.from),
    to: address(move.to),
    amount: move.amount,
    evidence: move.evidence,
    is_guess: move.is_guess(),
  }
}
