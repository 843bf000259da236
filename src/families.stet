// Gathers like changes into families, and ranks them by growth.
import ./changes { Change, total_growth }
import ./proofs/grouping
import ./verdicts { Cause }

pub data Family {
  cause: Cause,
  name: Text,
  members: List<Change>,  // The one that grew most is first.
}

fn Family.new(cause: Cause, kin: Str, members: [Change]) -> Family {
  claim total_growth(result.members) == total_growth(members)
  claim is_permutation(result.members, members) and result.cause == cause

  Family {
    cause,
    name: name_of(kin, members),
    members: members.sorted_by(change => -change.growth()),
  }
}

pub fn Family.growth(self) -> Int {
  claim result == total_growth(@members)

  @members.sum(change => change.growth())
}

// The growth of just the members that grew.
fn Family.gain(self) -> Int {
  claim result >= 0 and (result > 0) == @has_a_member_that_grew()

  @members.sum(change => max(change.growth(), 0))
}

spec fn Family.has_a_member_that_grew(self) -> Bool {
  any change in @members { change.exact_growth() > 0 }
}

pub fn Family.is_uncertain(self) -> Bool {
  claim result or every change in @members { verdicts.rests_on_no_guess(change) }

  @members.any(change => verdicts.is_uncertain(change))
}

pub spec fn members_of(ranked: [Family]) -> [Change] { ranked.flat_map(family => family.members) }

// Puts each change in one family. The family that grew most is first.
pub fn rank(found: [Change]) -> List<Family> {
  claim result.sum(family => total_growth(family.members)) == total_growth(found)
  claim is_permutation(members_of(result), found)
  claim every family in result {
    every change in family.members { verdicts.cause_of(change) == family.cause }
  }

  claim every at in 1..result.size {
    total_growth(result[at - 1].members) >= total_growth(result[at].members)
  }

  var groups = Map<(Cause, Text), List<Change>>()
  for done, change in found {
    invariant every one: Change {
      groups.values().sum(members => members.count_of(one)) == found[..done].count_of(one)
    }

    invariant every key, members in groups {
      every member in members { verdicts.cause_of(member) == key.0 }
    }

    groups.get_or_insert((verdicts.cause_of(change), kin_of(change)), []).push(change)
  }

  var ranked = groups.map(((cause, kin), members) => Family(cause, kin, members))
  prove ranked.size == groups.size
    and every at in 0..ranked.size { is_permutation(ranked[at].members, groups.values()[at]) }
  prove every one: Change {
    ranked.sum(family => family.members.count_of(one))
      == groups.values().sum(members => members.count_of(one))
  } by {
    prove every at in 0..ranked.size {
      ranked[at].members.count_of(one) == groups.values()[at].count_of(one)
    }
  }

  ranked.sort_by(family => -family.growth())
  prove every one: Change { members_of(ranked).count_of(one) == found.count_of(one) } by {
    grouping.count_by_group(ranked, family => family.members, one)
  }

  // Each change is in one family, so the families' growth adds up.
  proof grouping.subtotals_add_up(
    ranked,
    family => family.members,
    found,
    change => change.exact_growth(),
  )
  ranked
}

// The parts of the ranking. A family in which nothing grew or shrank is in none of them.
pub data Tiers { grew: [Family], grew_in_part: List<Family>, shrank: List<Family> }

spec fn growth_of(group: [Family]) -> Int { group.sum(family => total_growth(family.members)) }

// `ranked` is in order of growth.
pub fn tiers(ranked: [Family]) -> Tiers {
  // A family with a region that grew is never left out, or counted among those that shrank.
  claim every family in ranked {
    if family.has_a_member_that_grew() {
      result.grew.has(family) or result.grew_in_part.has(family)
    }
  }

  claim every family in result.shrank { not family.has_a_member_that_grew() }

  // The parts add up to the whole.
  claim growth_of(result.grew) + growth_of(result.grew_in_part) + growth_of(result.shrank)
    == growth_of(ranked)

  growing = ranked.find_where(family => family.growth() <= 0) else ranked.size
  rest = ranked[growing..]
  grew_in_part = rest.filter(family => family.gain() > 0).sorted_by(family => -family.gain())
  shrank = rest.filter(family => family.gain() == 0 and family.growth() < 0)

  // Each of the rest that isn't in either part has no growth at all.
  prove every family in rest {
    if not family.has_a_member_that_grew() { total_growth(family.members) <= 0 }
  }

  prove growth_of(grew_in_part) == growth_of(rest.filter(family => family.has_a_member_that_grew()))
  prove growth_of(shrank) == growth_of(rest.filter(family => not family.has_a_member_that_grew()))
  prove growth_of(grew_in_part) + growth_of(shrank) == growth_of(rest)
  Tiers { grew: ranked[..growing], grew_in_part, shrank }
}

// What the members of a family have in common.
fn kin_of(change: Change) -> Text {
  match change.role {
    :heap => "main heap"
    :arena => "malloc arenas"
    :main_stack => "main stack"
    :thread_stack => "thread stacks"
    :kernel => "vdso and the like"
    :file(path) | :shared(path) => without_numbers(path)
    :anonymous("") => "{change.main.permissions}, {size_class(change.main.size())}"
    :anonymous(label) => without_numbers(label)
  }
}

// A pattern is only worth showing if it stands for several names.
fn name_of(kin: Str, members: [Change]) -> Text {
  names = members.filter_map(change => change.role.given_name())
  if names.first() is some(first) and names.all(name => name == first) { first } else { kin }
}

table size_class(kib: Int) -> Str {
  ..1024        => "under 1 MiB each"
  1024..16384   => "1 to 16 MiB each"
  16384..262144 => "16 to 256 MiB each"
  else          => "256 MiB or more each"
}

// Replaces each number with #, since a store's shards and segments, or a set of logs, usually
// differ only in that.
fn without_numbers(name: Str) -> Text {
  var pattern = "", is_in_number = false
  for char in name.chars {
    if not char.is_digit() {
      pattern.push_char(char)
    } else if not is_in_number {
      pattern.push('#')
    }

    is_in_number = char.is_digit()
  }

  pattern
}
