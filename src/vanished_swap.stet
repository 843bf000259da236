// Keeps swapped pages from being counted as new when they moved in a way that couldn't be followed.
//
// A region that loses pages from swap has either freed them or moved them, and the counts don't say
// which. So as much growth elsewhere is taken to be those pages, and is marked as a guess.
import ./changes { Change }
import ./regions { Backing }

// Whether no growth is left anywhere that swapped pages which vanished could have gone.
pub spec fn is_all_traced(found: [Change]) -> Bool {
  every source in found {
    every target in found {
      not (could_move_between(source, target) and is_left_to_trace(source, target))
    }
  }
}

spec fn could_move_between(source: Change, target: Change) -> Bool {
  source.can_swap_move()
    and target.can_swap_move()
    and source.lineage.placement.backing == target.lineage.placement.backing
}

// Whether one still has vanished swap, and the other has growth that it could explain.
spec fn is_left_to_trace(source: Change, target: Change) -> Bool {
  source.has_vanished_swap() and target.exact_growth() > 0
}

spec fn is_traced_within(found: [Change], group: [Size]) -> Bool {
  every from in group {
    every to in group {
      from < found.size and to < found.size and not is_left_to_trace(found[from], found[to])
    }
  }
}

pub fn trace(edit found: List<Change>) {
  claim changes.only_moves_memory(old found, found)
  claim is_all_traced(found)

  groups = group_by_backing(found)
  for _, group in groups {
    invariant changes.only_moves_memory(old found, found)
    invariant every backing, done in groups { _rest.has(backing) or is_traced_within(found, done) }

    set_against_growth(edit found, group)
  }
}

// Groups the changes that swap can move between. Pages can't move from one file to another.
fn group_by_backing(found: [Change]) -> Map<Backing, List<Size>> {
  claim every _, group in result {
    every at in group { at < found.size }
  }

  claim every at, change in found {
    if change.can_swap_move() {
      result.get(change.lineage.placement.backing) is some(group) and group.has(at)
    }
  }

  var groups = Map<Backing, List<Size>>()
  for at, change in found {
    invariant every done in 0..at {
      if found[done].can_swap_move() {
        groups.get(found[done].lineage.placement.backing) is some(group) and group.has(done)
      }
    }

    if change.can_swap_move() {
      groups.get_or_insert(change.lineage.placement.backing, []).push(at)
    }
  }

  groups
}

// Sets a group's vanished swap against its growth, until one of them runs out.
fn set_against_growth(edit found: List<Change>, group: [Size]) {
  proved require every at in group { at < found.size }

  claim changes.only_moves_memory(old found, found)
  claim is_traced_within(found, group)

  // A move can land on old addresses, but it's likelier where address space came or went.
  sources =
    group.filter(at => found[at].vanished_swap() > 0).sorted_by(at => found[at].vacated is none)
  var targets = group
    .filter(at => found[at].growth() > 0)
    .sorted_by(at => (found[at].gained is not none, found[at].growth()))

  for done, source in sources {
    invariant changes.only_moves_memory(old found, found)
    invariant every at in group { found[at].exact_growth() <= 0 or targets.has(at) }
    invariant every at in group {
      not found[at].has_vanished_swap() or targets.is_empty() or sources[done..].has(at)
    }

    while found[source].vanished_swap() > 0 and targets.last() is some(target) {
      invariant changes.only_moves_memory(old found, found)
      invariant every at in group { found[at].exact_growth() <= 0 or targets.has(at) }
      invariant every at in group {
        not found[at].has_vanished_swap() or targets.is_empty() or sources[done..].has(at)
      }

      changes.transfer(edit found, source, target, :vanished_swap, has_rivals: true)
      if found[target].growth() == 0 { _ = targets.pop() }
    }
  }
}
