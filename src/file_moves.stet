// Follows a part of a file from one mapping to another, by its inode and offset. This is the only
// sort of move that can be certain.
import ./changes { Change, Evidence }
import ./lineages { Extent }
import ./moves { Arrivals, End, Ends, Pair }
import ./regions { Backing }

// What the two ends of a move have in common.
data Place { backing: Backing, permissions: Text, offset: u64 }

pub fn follow(edit found: List<Change>) {
  claim changes.only_moves_memory(old found, found)

  groups = ends_by_place(found)
  parts = parts_by_file(groups)
  for place, ends in groups {
    for pair in pair_up(place, ends, parts) {
      invariant changes.only_moves_memory(old found, found)

      (from, to) = (pair.departure.at, pair.arrival.at)
      changes.transfer(edit found, from, to, evidence_for(found[from], found[to]), pair.has_rivals)
    }
  }
}

fn ends_by_place(found: [Change]) -> Map<Place, Ends> {
  claim every place, ends in result { are_all_at(ends, place, found) }

  var groups = Map<Place, Ends>()
  for at, change in found {
    if not change.is_known_by_file() { continue }
    end = moves.end_of(change, at) else continue
    groups.get_or_insert(place_of(change, end), Ends {}).add(end)
  }

  groups
}

fn place_of(change: Change, end: End) -> Place {
  placement = change.lineage.placement
  Place {
    backing: placement.backing,
    permissions: change.main.permissions,
    offset: end.extent.start -% placement.base,
  }
}

spec fn are_all_at(ends: Ends, place: Place, found: [Change]) -> Bool {
  (every end in ends.departures {
    found.get(end.at) is some(change) and is_at(change, change.vacated, place)
  })
    and every end in ends.arrivals {
      found.get(end.at) is some(change) and is_at(change, change.gained, place)
    }
}

spec fn is_at(change: Change, extent: Extent?, place: Place) -> Bool {
  placement = change.lineage.placement
  change.is_known_by_file()
    and placement.backing == place.backing
    and extent is some(addresses)
    and place.offset == addresses.start -% placement.base
}

fn pair_up(place: Place, ends: Ends, parts: PartsByFile) -> List<Pair> {
  claim every pair in result {
    ends.departures.has(pair.departure) and ends.arrivals.has(pair.arrival)
  }

  // A move is only certain if there was nothing to choose from.
  claim every pair in result {
    pair.has_rivals or (ends.departures.size == 1 and ends.arrivals.size == 1)
  }

  if not ends.has_both_sides() { return [] }

  var pairs = List<Pair>(), arrivals = Arrivals(ends.arrivals)
  for departure in moves.smallest_first(ends.departures) {
    need = arrivals.need_of(departure)

    // A file's pages can be dropped, so it may have gone to a mapping that holds less.
    at = arrivals.smallest_that_fits(need) else arrivals.smallest_with_room(need) else continue
    arrivals.mark_taken(at)
    pairs.push(Pair {
      departure,
      arrival: arrivals.by_size[at],
      has_rivals: has_rivals(departure, place, ends, parts),
    })
  }

  pairs
}

// Whether any of the part that left also left or came somewhere besides the move's two ends.
// Choosing by size is a guess too, so that counts whatever its size, and wherever it starts.
fn has_rivals(departure: End, place: Place, ends: Ends, parts: PartsByFile) -> Bool {
  claim result or (ends.departures.size <= 1 and ends.arrivals.size <= 1)

  if ends.departures.size > 1 or ends.arrivals.size > 1 { return true }
  of_file = parts.get(place.file()) else panic("the move's own ends are there")
  of_file.count_overlapping(place.offset_kib(), departure.extent.span()) > 2
}

// Having the same place may not show that the two ends are the same part of the same file.
fn evidence_for(source: Change, target: Change) -> Evidence {
  if source.role != target.role or source.has_mixed_roles or target.has_mixed_roles {
    return :same_inode
  }

  (some(left), some(taken)) = (source.vacated, target.gained) else panic("a move has two ends")
  is_all_there = not (left.is_in_pieces() or taken.is_in_pieces()) and left.size <= taken.size
  if is_all_there { :same_file } else { :same_start }
}

// Where the parts of a file that left or came start and end in it, in KiB. Each list is sorted.
data Parts { starts: List<Int> = [], ends: List<Int> = [] }

// Mappings with different permissions are kept apart.
type PartsByFile = Map<(Backing, Text), Parts>

fn Place.file(self) -> (Backing, Text) { (@backing, @permissions) }

fn Place.offset_kib(self) -> Int { Int(@offset / 1024) }

fn parts_by_file(groups: Map<Place, Ends>) -> PartsByFile {
  var by_file: PartsByFile = Map()
  for place, ends in groups {
    edit parts = by_file.get_or_insert(place.file(), Parts {})
    for end in ends.departures + ends.arrivals {
      parts.starts.push(place.offset_kib())
      parts.ends.push(place.offset_kib() + end.extent.span())
    }
  }

  for _, edit parts in by_file {
    parts.starts.sort()
    parts.ends.sort()
  }

  by_file
}

fn Parts.count_overlapping(self, start: Int, size: Int) -> Int {
  @starts.partition_point(other => other < start + size)
    - @ends.partition_point(other => other <= start)
}
