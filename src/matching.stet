// Follows every region from one snapshot to the next.
import ./changes { Change }
import ./lineages
import ./moves
import ./regions { Region }
import ./stray_swap

// Accounts for every region of both snapshots.
pub fn between(before: [Region], after: [Region]) -> List<Change> {
  claim changes.total_growth(result) == regions.total_held(after) - regions.total_held(before)
  claim every j in 0..result.size {
    every i in 0..j { lineages.are_apart(result[i].lineage, result[j].lineage) }
  }

  // Moves only share out the fall in the swap counts, and never add to it. So no more than that is
  // back from swap, and nothing is if no count fell.
  claim changes.total_swap_fall(result) <= result.sum(change => change.lineage.swap_fall())

  var found = lineages.match_in_place(before, after).map(lineage => Change(lineage, before, after))
  moves.follow(edit found)
  stray_swap.trace(edit found)
  found
}
