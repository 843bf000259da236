// Follows every region from one snapshot to the next.
import ./anonymous_moves
import ./changes { Change }
import ./file_moves
import ./lineages
import ./possible_moves
import ./regions { Region }
import ./vanished_swap

// Accounts for every region of both snapshots.
pub fn between(before: [Region], after: [Region]) -> List<Change> {
  claim changes.adds_up(result, before, after)
  claim changes.has_each_region_once(result, before, after)
  claim changes.lists_both_ends(result)
  claim every change in result { change.lineage.is_complete(before, after) }
  claim every j in 0..result.size {
    every i in 0..j { lineages.are_apart(result[i].lineage, result[j].lineage) }
  }

  claim vanished_swap.is_all_traced(result)
  claim possible_moves.is_all_allowed_for(result)

  // Moves only share out the fall in the swap counts, and never add to it. So no more than that is
  // back from swap, and nothing is if no count fell.
  claim changes.total_swap_fall(result) <= result.sum(change => change.lineage.swap_fall())

  var found = before_any_move(before, after)
  file_moves.follow(edit found)
  anonymous_moves.follow(edit found)
  vanished_swap.trace(edit found)
  possible_moves.measure(edit found)
  found
}

fn before_any_move(before: [Region], after: [Region]) -> List<Change> {
  claim changes.adds_up(result, before, after)
  claim changes.total_swap_fall(result) == result.sum(change => change.lineage.swap_fall())
  claim changes.has_each_region_once(result, before, after)
  claim changes.lists_both_ends(result)
  claim every change in result { change.lineage.is_complete(before, after) }
  claim every j in 0..result.size {
    every i in 0..j { lineages.are_apart(result[i].lineage, result[j].lineage) }
  }

  matched = lineages.match_in_place(before, after)
  var found = List<Change>()
  for done, lineage in matched {
    invariant found.size == done and every at in 0..done { found[at].lineage == matched[at] }
    invariant every change in found { change.moved_in.is_empty() and change.moved_out.is_empty() }
    invariant every change in found {
      change.exact_growth() == change.lineage.difference()
        and change.swap_fall() == change.lineage.swap_fall()
    }

    found.push(Change(lineage, before, after))
  }

  found
}
