// Works out how much memory could have moved to each region that grew.
//
// The counts often can't show where memory went, and a guess may have put it in the wrong place. So
// the same memory is counted for every region that it could have gone to. This changes no figure.
import ./changes { Change }
import ./regions { Backing }
import ./stray_swap

// What anonymous memory keeps when it moves.
data Sort { backing: Backing, permissions: Text, label: Text }

pub fn measure(edit found: List<Change>) {
  claim changes.only_moves_memory(old found, found)

  departures = departures_in(found)
  for edit change in found {
    if change.growth() > 0 { change.set_possible_arrivals(departures.could_reach(change)) }
  }
}

// The memory that may have moved. Swap that's of both sorts is only in the first.
data Departures { swap: Map<Backing, Int> = Map(), anonymous: Map<Sort, Int> = Map() }

fn departures_in(found: [Change]) -> Departures {
  var departures = Departures {}
  for change in found {
    if change.loss() == 0 or not stray_swap.is_suspect(change) { continue }

    swap = change.unaccounted_swap()
    departures.swap.get_or_insert(change.lineage.placement.backing, 0) += swap
    if moves_anonymously(change) {
      departures.anonymous.get_or_insert(sort_of(change), 0) += min(
        change.loss() - swap,
        change.vacated?.size else 0,
      )
    }
  }

  departures
}

fn Departures.could_reach(self, change: Change) -> Int {
  if not stray_swap.is_suspect(change) { return 0 }
  swap = @swap.get(change.lineage.placement.backing) else 0
  if not moves_anonymously(change) { return swap }
  swap + min(@anonymous.get(sort_of(change)) else 0, change.gained?.size else 0)
}

fn moves_anonymously(change: Change) -> Bool { change.can_move() and not change.is_known_by_file() }

fn sort_of(change: Change) -> Sort {
  Sort {
    backing: change.lineage.placement.backing,
    permissions: change.main.permissions,
    label: change.main.name,
  }
}
