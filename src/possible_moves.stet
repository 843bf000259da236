// Works out how much memory could have moved to each region that grew.
//
// The counts often can't show where memory went, and a guess may have put it in the wrong place. So
// the same memory is counted for every region that it could have gone to. This changes no figure.
import ./changes { Change }
import ./regions { Backing }

// What anonymous memory keeps when it moves.
data Sort { backing: Backing, permissions: Text, label: Text }

pub fn measure(edit found: List<Change>) {
  claim changes.only_moves_memory(old found, found)

  var departed = Map<Sort, Int>()
  for change in found {
    if change.loss() > 0 and moves_anonymously(change) {
      departed.get_or_insert(sort_of(change), 0) += min(change.loss(), change.vacated?.size else 0)
    }
  }

  for edit change in found {
    if change.growth() > 0 and moves_anonymously(change) {
      alike = departed.get(sort_of(change)) else 0
      change.set_possible_arrivals(min(alike, change.gained?.size else 0))
    }
  }
}

fn moves_anonymously(change: Change) -> Bool { change.can_move() and not change.is_known_by_file() }

fn sort_of(change: Change) -> Sort {
  Sort {
    backing: change.lineage.placement.backing,
    permissions: change.main.permissions,
    label: change.main.name,
  }
}
