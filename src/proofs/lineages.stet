// Lemmas about which regions a lineage has.
part of lineages

// Any other lineage is apart from this one, so it can have no region that belongs here.
proof fn each_is_complete(found: [Lineage], before: [Region], after: [Region], at: Size) {
  require has_each_region_once(found, before, after), at < found.size
  require every j in 0..found.size {
    every i in 0..j { are_apart(found[i], found[j]) }
  }

  claim found[at].is_complete(before, after)

  spec own = found[at]
  prove every region: Region {
    own.before.count_of(region)
        == regions_at(before, own.placement, own.start, own.end).count_of(region)
      and own.after.count_of(region)
        == regions_at(after, own.placement, own.start, own.end).count_of(region)
  } by {
    if placement_of(region) == own.placement and region.start < own.end and own.start < region.end {
      // No other lineage has this region.
      prove every i in 0..found.size {
        i == at or (found[i].before.count_of(region) == 0 and found[i].after.count_of(region) == 0)
      }

      // So this lineage has all the copies that the earlier snapshot has,
      sum_of_one(found, at, lineage => lineage.before.count_of(region))

      // and all that the later one has.
      sum_of_one(found, at, lineage => lineage.after.count_of(region))
    }
  }
}

proof fn sum_of_one(found: [Lineage], at: Size, term: fn(Lineage) -> Int) {
  require at < found.size, every i in 0..found.size { i == at or term(found[i]) == 0 }
  claim found.sum(term) == term(found[at])
}

// A lineage is no larger than it has to be, so no neighbor's growth is put down to a region that
// only split or merged.
pub proof fn a_region_is_compared_with_its_parts(
  lineage: Lineage,
  whole: Region,
  before: [Region],
  after: [Region],
) {
  require lineage.is_complete(before, after), keeps_its_bounds(whole, before, after)
  require lineage.before.has(whole) or lineage.after.has(whole)

  claim is_permutation(lineage.before, parts_of(whole, before))
  claim is_permutation(lineage.after, parts_of(whole, after))

  prove not straddles(lineage.before, whole.start) and not straddles(lineage.after, whole.start)
  prove not straddles(lineage.before, whole.end) and not straddles(lineage.after, whole.end)

  // No overlap crosses either end of the region, so the lineage can't reach past them.
  prove lineage.start == whole.start and lineage.end == whole.end
}

// Each region is counted once, so the lineages' totals are the snapshots'.
proof fn totals_agree(found: [Lineage], before: [Region], after: [Region]) {
  require has_each_region_once(found, before, after)

  claim found.sum(lineage => total_resident(lineage.before)) == total_resident(before)
  claim found.sum(lineage => total_resident(lineage.after)) == total_resident(after)
  claim found.sum(lineage => total_swap(lineage.before)) == total_swap(before)
  claim found.sum(lineage => total_swap(lineage.after)) == total_swap(after)

  grouping.subtotals_add_up(found, lineage => lineage.before, before, region => region.resident)
  grouping.subtotals_add_up(found, lineage => lineage.after, after, region => region.resident)
  grouping.subtotals_add_up(found, lineage => lineage.before, before, region => region.swap)
  grouping.subtotals_add_up(found, lineage => lineage.after, after, region => region.swap)
}
