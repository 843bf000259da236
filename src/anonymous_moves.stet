// Guesses where anonymous regions moved, by their sizes, the amounts that they hold and their
// neighbors.
import ./changes { Change, Evidence, Traits }
import ./moves { Arrivals, End, Ends, Pair }

// Each pass pairs some of the ends that the stronger ones above it left. Twins have the same size
// and amount held, and ends that are nearby have the same neighbors.
table Pass    | evidence: Evidence | twins_only: Bool | nearby_only: Bool | allows_rivals: Bool {
  twin_nearby | :twin_nearby       | true             | true              | true
  twin        | :twin              | true             | false             | true
  neighbors   | :neighbors         | false            | true              | true
  only_fit    | :only_fit          | false            | false             | false
}

// What a pass needs the two ends of a move to have in common.
data Likeness {
  traits: Traits,
  size_and_amount: (Int, Int)? = none,
  gap: Int? = none,  // Ends in the same gap have the same surviving neighbors.
}

pub fn follow(edit found: List<Change>) {
  claim changes.only_moves_memory(old found, found)

  survivors = surviving_addresses(found)
  for pass in Pass.all {
    for _, ends in ends_by_likeness(found, survivors, pass) {
      for pair in pair_up(ends, pass) {
        (from, to) = (pair.departure.at, pair.arrival.at)
        changes.transfer(edit found, from, to, pass.evidence, pair.has_rivals)
      }
    }
  }
}

// An address for each lineage that's in both snapshots, in order.
fn surviving_addresses(found: [Change]) -> List<u64> {
  found
    .filter_map(change => {
      max((try change.lineage.before.first()).start, (try change.lineage.after.first()).start)
    })
    .sorted()
}

fn ends_by_likeness(found: [Change], survivors: [u64], pass: Pass) -> Map<Likeness, Ends> {
  var groups = Map<Likeness, Ends>()
  for at, change in found {
    if not change.moves_anonymously() { continue }
    end = moves.end_of(change, at) else continue
    groups.get_or_insert(likeness(change, end, survivors, pass), Ends {}).add(end)
  }

  groups
}

fn likeness(change: Change, end: End, survivors: [u64], pass: Pass) -> Likeness {
  var needed = Likeness { traits: change.traits() }
  if pass.twins_only { needed.size_and_amount = (end.extent.size, end.amount) }
  if pass.nearby_only {
    needed.gap = survivors.partition_point(address => address < end.extent.start)
  }

  needed
}

fn pair_up(ends: Ends, pass: Pass) -> List<Pair> {
  claim every pair in result {
    ends.departures.has(pair.departure) and ends.arrivals.has(pair.arrival)
  }

  if not ends.has_both_sides() { return [] }

  departures = moves.smallest_first(ends.departures)
  var pairs = List<Pair>(), arrivals = Arrivals(ends.arrivals)
  for departure in departures {
    need = arrivals.need_of(departure)

    // Anonymous pages go with their region, so it can't have gone to one that holds less.
    at = arrivals.smallest_that_fits(need) else continue
    arrival = arrivals.by_size[at]
    has_rivals =
      moves.count_with_room_in(arrival, departures) > 1 or arrivals.has_another_fit(need, at)
    if has_rivals and not pass.allows_rivals { continue }

    pairs.push(Pair { departure, arrival, has_rivals })
    arrivals.mark_taken(at)
  }

  pairs
}
