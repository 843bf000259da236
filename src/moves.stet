// What file_moves and anonymous_moves have in common. Each finds regions that moved, by pairing
// address space that was vacated with some that was gained.
//
// They only propose pairs. `changes.transfer` decides how much memory goes with each, so a bad
// guess can't upset the totals.
import ./changes { Change }
import ./lineages { Extent }
import ./max_tree { MaxTree }

// realloc often moves a region because it has to grow. Past this factor, what it brought along
// hardly matters, and it's treated as new.
const max_growth_factor = 8

// One end of a possible move.
pub data End {
  at: Size,  // The position of its change.
  is_arrival: Bool,
  extent: Extent,  // The addresses that were gained, or else vacated.
  amount: Int,     // The memory that was gained or lost there, which is never 0.
}

// A change is an end if its addresses and its memory went the same way, and it has no move yet.
pub fn end_of(change: Change, at: Size) -> End? {
  claim if result is some(end) {
    end.at == at and end.extent == if end.is_arrival { change.gained } else { change.vacated }
  }

  if change.growth() == 0 or not change.can_move() or change.has_moved() { return none }

  is_arrival = change.growth() > 0
  extent = try (if is_arrival { change.gained } else { change.vacated })
  End { at, is_arrival, extent, amount: change.growth().abs() }
}

// Ends that are enough alike to be paired.
pub data Ends { departures: List<End> = [], arrivals: List<End> = [] }

pub fn Ends.add(edit self, end: End) {
  if end.is_arrival { @arrivals.push(end) } else { @departures.push(end) }
}

pub fn Ends.has_both_sides(self) -> Bool { not (@departures.is_empty() or @arrivals.is_empty()) }

pub data Pair { departure: End, arrival: End, has_rivals: Bool }

pub fn smallest_first(ends: [End]) -> List<End> {
  claim is_permutation(result, ends)

  ends.sorted_by(end => end.extent.size)
}

// The arrivals that departures choose from. Each can be taken once, and is known by its position.
pub type Arrivals {
  pub readonly by_size: List<End>,
  amounts: MaxTree,
  untaken: MaxTree,  // The same, with 0 for each that's taken.
}

pub fn Arrivals.new(ends: [End]) -> Arrivals {
  claim is_permutation(result.by_size, ends)

  by_size = smallest_first(ends)
  amounts = MaxTree(by_size.map(arrival => arrival.amount))
  Arrivals { by_size, amounts, untaken: amounts }
}

// The arrivals in `start..end` have room for a departure. Those of them fit that have also grown by
// all that it `lost`.
pub type Need { start: Int, end: Int, lost: Int }

pub fn Arrivals.need_of(self, departure: End) -> Need {
  size = departure.extent.size
  (start, end) = range_sized(@by_size, size, size * max_growth_factor)
  Need { start, end, lost: departure.amount }
}

// The smallest that's left of those that fit.
pub fn Arrivals.smallest_that_fits(self, need: Need) -> Int? {
  @untaken.find(need.start, need.end, least: need.lost)
}

// The smallest that's left of those that have room, however little it has grown.
pub fn Arrivals.smallest_with_room(self, need: Need) -> Int? {
  @untaken.find(need.start, need.end, least: 1)  // Each has grown, so only a taken one has less.
}

// Whether any but the chosen one fits, even if it's taken.
pub fn Arrivals.has_another_fit(self, need: Need, chosen: Int) -> Bool {
  @amounts.find(need.start, chosen, least: need.lost) is not none
    or @amounts.find(chosen + 1, need.end, least: need.lost) is not none
}

pub fn Arrivals.mark_taken(edit self, at: Int) { @untaken.set_to_zero(at) }

// How many of the departures the arrival has room for. They have to be smallest first.
pub fn count_with_room_in(arrival: End, departures: [End]) -> Int {
  size = arrival.extent.size
  (start, end) = range_sized(departures, size.ceil_div(max_growth_factor), size)
  end - start
}

// Where the ends with sizes in this range start and stop.
fn range_sized(by_size: [End], smallest: Int, largest: Int) -> (Int, Int) {
  (
    by_size.partition_point(end => end.extent.size < smallest),
    by_size.partition_point(end => end.extent.size <= largest),
  )
}
