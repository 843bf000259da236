// Lemmas about a list that's shared out among groups, as regions are among lineages and changes are
// among families.

pub proof fn count_by_group<G: Exact, T>(groups: [G], items_of: fn(G) -> [T], item: T) {
  claim groups.flat_map(group => items_of(group)).count_of(item)
    == groups.sum(group => items_of(group).count_of(item))
}

pub proof fn sum_by_group<G: Exact, T>(groups: [G], items_of: fn(G) -> [T], figure: fn(T) -> Int) {
  claim groups.flat_map(group => items_of(group)).sum(figure)
    == groups.sum(group => items_of(group).sum(figure))
}

// If each item is in exactly one group, the groups' subtotals add up to the total.
pub proof fn subtotals_add_up<G: Exact, T>(
  groups: [G],
  items_of: fn(G) -> [T],
  whole: [T],
  figure: fn(T) -> Int,
) {
  require every item: T {
    groups.sum(group => items_of(group).count_of(item)) == whole.count_of(item)
  }

  claim groups.sum(group => items_of(group).sum(figure)) == whole.sum(figure)

  spec joined = groups.flat_map(group => items_of(group))
  prove every item in joined + whole { joined.count_of(item) == whole.count_of(item) } by {
    count_by_group(groups, items_of, item)
  }

  permutation_sum(joined, whole, figure)
  sum_by_group(groups, items_of, figure)
}
