// Works out how much memory could have moved to each region that grew.
//
// The counts often can't show where memory went, and a guess may have put it in the wrong place. So
// the same memory is counted for every region that it could have gone to. This changes no figure.
import ./changes { Change, Traits }
import ./regions { Backing }

// Whether every change has been measured, and each that grew allows for all the memory, of either
// sort, that could have moved to it.
pub spec fn is_all_allowed_for(found: [Change]) -> Bool {
  every target in found {
    target.possible_arrivals is some(kib)
      and if target.exact_growth() > 0 { allows_for(kib, target, found) }
  }
}

spec fn allows_for(kib: Int, target: Change, found: [Change]) -> Bool {
  (if target.can_swap_move() { kib >= swap_from(found, target.lineage.placement.backing) })
    and if target.moves_anonymously() {
      kib >= min(left_by(found, target.traits()), target.gained?.size else 0)
    }
}

spec fn swap_from(found: [Change], backing: Backing) -> Int {
  found.sum(source => {
    could_move = source.can_swap_move() and source.lineage.placement.backing == backing
    if could_move { source.exact_unaccounted_swap() } else { 0 }
  })
}

spec fn left_by(found: [Change], traits: Traits) -> Int {
  found.sum(source => {
    is_alike = source.moves_anonymously() and source.traits() == traits
    if is_alike {
      min(max(-source.lineage.difference(), 0), source.vacated?.size else 0)
    } else {
      0
    }
  })
}

// This comes after the last move, since a move changes both what left and what grew.
pub fn measure(edit found: List<Change>) {
  claim changes.only_moves_memory(old found, found)
  claim is_all_allowed_for(found)

  departures = departures_in(found)
  for at, edit change in found {
    invariant changes.only_moves_memory(old found, found) and departures.covers(found)
    invariant every done in 0..at {
      found[done].possible_arrivals is some(kib)
        and if found[done].exact_growth() > 0 { kib == departures.could_reach(found[done]) }
    }

    change.allow_for(departures)
  }

  prove every target in found {
    if target.exact_growth() > 0 and target.possible_arrivals is some(kib) {
      allows_for(kib, target, found)
    }
  } by {
    covered_departures_are_allowed_for(departures, target, found)
  }
}

// The memory that may have moved. Swap that's of both sorts is only in the first.
pub type Departures { swap: Map<Backing, Int> = Map(), anonymous: Map<Traits, Int> = Map() }

spec fn Departures.covers(self, found: [Change]) -> Bool {
  (every backing: Backing { (@swap.get(backing) else 0) == swap_from(found, backing) })
    and (every backing: Backing { swap_from(found, backing) >= 0 })
    and (every traits: Traits { (@anonymous.get(traits) else 0) >= 0 })
    and every traits: Traits {
      (@anonymous.get(traits) else 0) + swap_from(found, traits.backing) >= left_by(found, traits)
    }
}

fn departures_in(found: [Change]) -> Departures {
  claim result.covers(found)

  var departures = Departures {}
  for done, change in found {
    invariant departures.covers(found[..done])

    if change.loss() == 0 { continue }

    swap = change.unaccounted_swap()
    if change.can_swap_move() {
      departures.swap.get_or_insert(change.lineage.placement.backing, 0) += swap
    }

    if change.moves_anonymously() {
      departures.anonymous.get_or_insert(change.traits(), 0) += min(
        change.loss() - swap,
        change.vacated?.size else 0,
      )
    }
  }

  departures
}

pub fn Departures.could_reach(self, target: Change) -> Int {
  @swap_that_could_reach(target) + @anonymous_that_could_reach(target)
}

fn Departures.swap_that_could_reach(self, target: Change) -> Int {
  if not target.can_swap_move() { return 0 }
  @swap.get(target.lineage.placement.backing) else 0
}

fn Departures.anonymous_that_could_reach(self, target: Change) -> Int {
  if not target.moves_anonymously() { return 0 }
  min(@anonymous.get(target.traits()) else 0, target.gained?.size else 0)
}

proof fn covered_departures_are_allowed_for(
  departures: Departures,
  target: Change,
  found: [Change],
) {
  require departures.covers(found)

  claim allows_for(departures.could_reach(target), target, found)
}
