// Keeps swapped pages from being counted as new when they moved in a way that couldn't be followed.
//
// A region that loses pages from swap has either freed them or moved them, and the counts don't say
// which. So as much growth elsewhere is taken to be those pages, and is marked as a guess.
import ./changes { Change }
import ./regions { Backing }

pub fn trace(edit found: List<Change>) {
  claim changes.only_moves_memory(old found, found)

  // Pages can't move from one file to another.
  var groups = Map<Backing, List<Size>>()
  for at, change in found {
    if is_suspect(change) {
      groups.get_or_insert(change.lineage.placement.backing, []).push(at)
    }
  }

  for _, group in groups {
    // A move can land on old addresses, but it's likelier where address space came or went.
    sources =
      group.filter(at => found[at].stray_swap() > 0).sorted_by(at => found[at].vacated is none)
    var targets = group
      .filter(at => found[at].growth() > 0)
      .sorted_by(at => (found[at].gained is not none, found[at].growth()))

    for source in sources {
      while found[source].stray_swap() > 0 and targets.last() is some(target) {
        changes.transfer(edit found, source, target, :stray_swap, has_rivals: true)
        if found[target].growth() == 0 { _ = targets.pop() }
      }
    }
  }
}

// An arena is only known by its shape, so one that came or went may be a region that moved.
fn is_suspect(change: Change) -> Bool {
  came_or_went = change.lineage.before.is_empty() or change.lineage.after.is_empty()
  change.can_move() or (change.role is :arena and came_or_went)
}
