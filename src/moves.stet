// Finds regions that moved, by pairing address space that was vacated with some that was gained.
//
// This module only proposes pairs. `changes.transfer` decides how much memory goes with each, so a
// bad guess can't upset the totals.
import ./changes { Change, Evidence }
import ./lineages { Extent }
import ./max_tree { MaxTree }
import ./regions { Backing }

// realloc often moves a region because it has to grow. Past this factor, what it brought along
// hardly matters, and it's treated as new.
const max_growth_factor = 8

// One end of a possible move.
data Candidate {
  at: Size,  // The position of its change.
  extent: Extent,
  amount: Int,  // The memory that was lost or gained there.
  gap: Int,     // Ends in the same gap have the same surviving neighbors.
}

// What the two ends of a move must have in common.
data Likeness {
  backing: Backing,
  label: Text = "",
  permissions: Text,
  file_offset: u64? = none,
  size_and_amount: (Int, Int)? = none,
  gap: Int? = none,
}

data Ends { departures: List<Candidate> = [], arrivals: List<Candidate> = [] }

const strongest_first: [Evidence] = [:same_file, :twin_nearby, :twin, :neighbors, :only_fit]

pub fn follow(edit found: List<Change>) {
  claim changes.only_moves_memory(old found, found)

  survivors = surviving_addresses(found)
  for evidence in strongest_first {
    spec grouped = found
    groups = group_ends(found, survivors, evidence)
    parts = parts_by_file(groups)
    for key, ends in groups {
      for (departure, arrival, has_rivals) in pair_up(ends, evidence) {
        invariant changes.only_moves_memory(old found, found)
          and changes.only_moves_memory(grouped, found)

        grounds = weigh(evidence, found[departure.at], found[arrival.at])
        is_contested = has_rivals or has_third_mapping(parts, key, departure.extent)
        changes.transfer(edit found, departure.at, arrival.at, grounds, is_contested)
      }
    }
  }
}

// The ends of a file's move are paired by inode and offset, which may not show that it's the same.
fn weigh(evidence: Evidence, source: Change, target: Change) -> Evidence {
  if evidence is not :same_file { return evidence }
  if source.role != target.role or source.has_mixed_roles or target.has_mixed_roles {
    return :same_inode
  }

  (some(left), some(taken)) = (source.vacated, target.gained) else panic("a move has two ends")
  is_all_there = not (left.is_in_pieces() or taken.is_in_pieces()) and left.size <= taken.size
  if is_all_there { :same_file } else { :same_start }
}

// Where the parts of a file that left or came start and end in it, in KiB. Each list is sorted.
data Parts { starts: List<Int> = [], ends: List<Int> = [] }

// They're kept by the file and the permissions.
fn parts_by_file(groups: Map<Likeness, Ends>) -> Map<(Backing, Text), Parts> {
  var by_file = Map<(Backing, Text), Parts>()
  for key, ends in groups {
    start = key.file_offset_kib() else continue
    edit parts = by_file.get_or_insert((key.backing, key.permissions), Parts {})
    for candidate in ends.departures + ends.arrivals {
      parts.starts.push(start)
      parts.ends.push(start + candidate.extent.span())
    }
  }

  for _, edit parts in by_file {
    parts.starts.sort()
    parts.ends.sort()
  }

  by_file
}

fn Likeness.file_offset_kib(self) -> Int? { @file_offset.map(offset => Int(offset / 1024)) }

// Whether any of the part of a file that left also left or came somewhere besides the move's ends.
fn has_third_mapping(by_file: Map<(Backing, Text), Parts>, key: Likeness, left: Extent) -> Bool {
  start = key.file_offset_kib() else return false
  parts = by_file.get((key.backing, key.permissions)) else panic("the move's own ends are there")
  overlapping = parts.starts.partition_point(other => other < start + left.span())
    - parts.ends.partition_point(other => other <= start)
  overlapping > 2
}

// An address for each lineage that's in both snapshots, in order.
fn surviving_addresses(found: [Change]) -> List<u64> {
  found
    .filter_map(change => {
      max((try change.lineage.before.first()).start, (try change.lineage.after.first()).start)
    })
    .sorted()
}

// Groups the ends that aren't paired yet by what this kind of evidence compares.
fn group_ends(found: [Change], survivors: [u64], evidence: Evidence) -> Map<Likeness, Ends> {
  claim if evidence is :same_file {
    every key, ends in result { are_of_one_part(ends, key, found) }
  }

  var groups = Map<Likeness, Ends>()
  for at, change in found {
    invariant if evidence is :same_file {
      every key, ends in groups { are_of_one_part(ends, key, found) }
    }

    if change.is_known_by_file() != (evidence is :same_file) { continue }
    if change.growth() == 0 or not change.can_move() or change.has_moved() { continue }

    is_arrival = change.growth() > 0
    extent = (if is_arrival { change.gained } else { change.vacated }) else continue
    gap = survivors.partition_point(address => address < extent.start)
    candidate = Candidate { at, extent, amount: change.growth().abs(), gap }
    edit ends = groups.get_or_insert(likeness(change, candidate, evidence), Ends {})
    if is_arrival { ends.arrivals.push(candidate) } else { ends.departures.push(candidate) }
  }

  groups
}

// Whether all the ends are at the place in a file that `key` names.
spec fn are_of_one_part(ends: Ends, key: Likeness, found: [Change]) -> Bool {
  (every end in ends.departures {
    found.get(end.at) is some(change) and is_at(change, change.vacated, key)
  })
    and every end in ends.arrivals {
      found.get(end.at) is some(change) and is_at(change, change.gained, key)
    }
}

spec fn is_at(change: Change, extent: Extent?, key: Likeness) -> Bool {
  placement = change.lineage.placement
  change.is_known_by_file()
    and placement.backing == key.backing
    and extent is some(addresses)
    and key.file_offset == addresses.start -% placement.base
}

fn likeness(change: Change, candidate: Candidate, evidence: Evidence) -> Likeness {
  placement = change.lineage.placement
  basics = Likeness { backing: placement.backing, permissions: change.main.permissions }
  if evidence is :same_file {
    return Likeness { ..basics, file_offset: candidate.extent.start -% placement.base }
  }

  size_and_amount = (candidate.extent.size, candidate.amount)
  Likeness {
    ..basics,
    label: change.main.name,
    size_and_amount: if evidence is :twin_nearby | :twin { size_and_amount } else { none },
    gap: if evidence is :twin_nearby | :neighbors { candidate.gap } else { none },
  }
}

// Pairs each departure with the smallest arrival that has room for it and has grown by as much, and
// says whether either had another to choose from.
fn pair_up(ends: Ends, evidence: Evidence) -> List<(Candidate, Candidate, Bool)> {
  claim every pair in result { ends.departures.has(pair.0) and ends.arrivals.has(pair.1) }

  // A file's move is only certain if there was nothing to choose from.
  claim if evidence is :same_file {
    every pair in result {
      pair.2 or (ends.departures.size == 1 and ends.arrivals.size == 1)
    }
  }

  if ends.departures.is_empty() or ends.arrivals.is_empty() { return [] }

  departures = ends.departures.sorted_by(candidate => candidate.extent.size)
  arrivals = ends.arrivals.sorted_by(candidate => candidate.extent.size)
  amounts = MaxTree(arrivals.map(arrival => arrival.amount))
  var pairs = List<(Candidate, Candidate, Bool)>(), unpaired = copy amounts
  for departure in departures {
    (size, lost) = (departure.extent.size, departure.amount)
    (start, end) = range_sized(arrivals, size, size * max_growth_factor)

    // Anonymous pages go with their region, while a file's may have been dropped.
    var choice = unpaired.find(start, end, least: lost)
    if choice is none and evidence is :same_file { choice = unpaired.find(start, end, least: 1) }
    at = choice else continue
    arrival = arrivals[at]

    // Choosing by size is a guess too, so any other mapping of a file's part is a rival.
    has_rivals = if evidence is :same_file {
      arrivals.size > 1 or departures.size > 1
    } else {
      new_size = arrival.extent.size
      (first, past) = range_sized(departures, new_size.ceil_div(max_growth_factor), new_size)
      past - first > 1
        or amounts.find(start, at, least: lost) is not none
        or amounts.find(at + 1, end, least: lost) is not none
    }

    if has_rivals and evidence is :only_fit { continue }

    pairs.push((departure, arrival, has_rivals))
    unpaired.set_to_zero(at)
  }

  pairs
}

// Where the candidates with sizes in this range start and end.
fn range_sized(sorted: [Candidate], smallest: Int, largest: Int) -> (Int, Int) {
  (
    sorted.partition_point(candidate => candidate.extent.size < smallest),
    sorted.partition_point(candidate => candidate.extent.size <= largest),
  )
}
