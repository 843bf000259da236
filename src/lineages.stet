// Matches the regions of two snapshots by address and backing file.
//
// The kernel only counts pages by region, so the counts of a region that split or merged can't be
// compared one to one. Instead, all the regions that share addresses form one lineage, which is
// compared as a whole.
import ./proofs/grouping
import ./regions { Backing, Region, total_held, total_resident, total_swap }

part proofs/lineages

// Two regions with one placement have the same contents at any address that they share. Names and
// permissions are left out, since a part of a region can change either and keep its pages.
pub data Placement { backing: Backing, base: u64 }

pub fn placement_of(region: Region) -> Placement {
  // The base is where the file's first byte would be, which may be below address 0.
  base = if region.backing is :anonymous { 0 } else { region.start -% region.offset }
  Placement { backing: region.backing, base }
}

// Regions of both snapshots that are joined by overlaps. Each list is in address order, and one of
// them is empty if the region is new or gone.
pub type Lineage {
  pub readonly placement: Placement,
  pub readonly start: u64,
  pub readonly end: u64,
  pub readonly before: List<Region> = [],
  pub readonly after: List<Region> = [],
}
  claim every region in @before { lies_within(region, @placement, @start, @end) }
  claim every region in @after { lies_within(region, @placement, @start, @end) }

  // It can't be cut in two without cutting a region, so regions that only touch stay separate.
  claim every address: u64 {
    if @start < address < @end { straddles(@before, address) or straddles(@after, address) }
  }

spec fn straddles(map: [Region], address: u64) -> Bool {
  any region in map { region.start < address < region.end }
}

spec fn lies_within(region: Region, placement: Placement, start: u64, end: u64) -> Bool {
  placement_of(region) == placement and start <= region.start and region.end <= end
}

// Whether the lineages have no address in common, or else have different things behind it.
pub spec fn are_apart(lower: Lineage, higher: Lineage) -> Bool {
  lower.placement != higher.placement or lower.end <= higher.start
}

// How much more the lineage's regions hold than they did, resident or in swap.
pub spec fn Lineage.difference(self) -> Int { total_held(@after) - total_held(@before) }

// How far the swap count of the lineage's regions fell, which is 0 if it rose.
pub spec fn Lineage.swap_fall(self) -> Int { max(total_swap(@before) - total_swap(@after), 0) }

// Whether each region of the two snapshots is in exactly one lineage, and no other region is in
// any.
pub spec fn has_each_region_once(found: [Lineage], before: [Region], after: [Region]) -> Bool {
  every region: Region {
    found.sum(lineage => lineage.before.count_of(region)) == before.count_of(region)
      and found.sum(lineage => lineage.after.count_of(region)) == after.count_of(region)
  }
}

// The regions of a snapshot that have some of these addresses, with this behind them.
pub spec fn regions_at(map: [Region], placement: Placement, start: u64, end: u64) -> [Region] {
  map.filter(
    region => placement_of(region) == placement and region.start < end and start < region.end
  )
}

// Whether it has all that the snapshots have at its addresses with its placement, and nothing else.
pub spec fn Lineage.is_complete(self, before: [Region], after: [Region]) -> Bool {
  is_permutation(@before, regions_at(before, @placement, @start, @end))
    and is_permutation(@after, regions_at(after, @placement, @start, @end))
}

// What a snapshot has in the place of a region: itself, or the parts that it splits into or was
// merged from.
pub spec fn parts_of(whole: Region, map: [Region]) -> [Region] {
  regions_at(map, placement_of(whole), whole.start, whole.end)
}

// Whether all that overlaps a region, in either snapshot, is inside it.
pub spec fn keeps_its_bounds(whole: Region, before: [Region], after: [Region]) -> Bool {
  every part in parts_of(whole, before) + parts_of(whole, after) {
    whole.start <= part.start and part.end <= whole.end
  }
}

type Sighting { region: Region, is_before: Bool }

fn Lineage.of(sighting: Sighting) -> Lineage {
  region = sighting.region
  Lineage {
    placement: placement_of(region),
    start: region.start,
    end: region.end,
    before: if sighting.is_before { [region] } else { [] },
    after: if sighting.is_before { [] } else { [region] },
  }
}

fn Lineage.add(edit self, sighting: Sighting) {
  proved require placement_of(sighting.region) == @placement
  proved require @start <= sighting.region.start < @end

  @end = max(@end, sighting.region.end)
  if sighting.is_before { @before.push(sighting.region) } else { @after.push(sighting.region) }
}

fn in_address_order(before: [Region], after: [Region]) -> List<Sighting> {
  claim every region: Region {
    result.count_of(Sighting { region, is_before: true }) == before.count_of(region)
      and result.count_of(Sighting { region, is_before: false }) == after.count_of(region)
  }

  claim every i in 0..result.size {
    every j in i..result.size { result[i].region.start <= result[j].region.start }
  }

  earlier = sightings_of(before, is_before: true)
  later = sightings_of(after, is_before: false)
  (earlier + later).sorted_by(sighting => sighting.region.start)
}

fn sightings_of(map: [Region], is_before: Bool) -> List<Sighting> {
  claim every seen: Sighting {
    result.count_of(seen) == if seen.is_before == is_before { map.count_of(seen.region) } else { 0 }
  }

  map.map(region => Sighting { region, is_before })
}

// Puts each region in one lineage. The lineages are in the order of their first addresses.
pub fn match_in_place(before: [Region], after: [Region]) -> List<Lineage> {
  claim result.sum(lineage => lineage.difference()) == total_held(after) - total_held(before)
  claim result.sum(lineage => total_swap(lineage.after) - total_swap(lineage.before))
    == total_swap(after) - total_swap(before)
  claim result.sum(lineage => total_resident(lineage.after) - total_resident(lineage.before))
    == total_resident(after) - total_resident(before)
  claim has_each_region_once(result, before, after)
  claim every lineage in result { lineage.is_complete(before, after) }

  // So the parts of a split or a merge are never compared separately.
  claim every j in 0..result.size {
    every i in 0..j { are_apart(result[i], result[j]) }
  }

  sightings = in_address_order(before, after)

  // A file can be mapped over the middle of a region, so each placement has its own open lineage.
  var lineages = List<Lineage>(), latest = Map<Placement, Size>()
  for done, sighting in sightings {
    invariant every region: Region {
      lineages.sum(lineage => lineage.before.count_of(region))
          == sightings[..done].count_of(Sighting { region, is_before: true })
        and lineages.sum(lineage => lineage.after.count_of(region))
          == sightings[..done].count_of(Sighting { region, is_before: false })
    }

    invariant every j in 0..lineages.size {
      every i in 0..j { are_apart(lineages[i], lineages[j]) }
    }

    invariant every lineage in lineages {
      done > 0 and lineage.start <= sightings[done - 1].region.start
    }

    invariant every i in 0..lineages.size {
      latest.get(lineages[i].placement) is some(at) and i <= at
    }

    invariant every placement, at in latest {
      at < lineages.size and lineages[at].placement == placement
    }

    placement = placement_of(sighting.region)
    if latest.get(placement) is some(at) and sighting.region.start < lineages[at].end {
      lineages[at].add(sighting)
    } else {
      latest[placement] = lineages.size
      lineages.push(Lineage.of(sighting))
    }
  }

  proof totals_agree(lineages, before, after)
  prove every at in 0..lineages.size { lineages[at].is_complete(before, after) } by {
    each_is_complete(lineages, before, after, at)
  }

  lineages
}

// Addresses that one snapshot has and the other doesn't. They may be in pieces, which run from the
// first one's `start` to the last one's `end`.
pub data Extent {
  start: u64,
  end: u64,
  size: Size,
  most_held: Int,  // The most memory that can be there, since only whole regions have counts.
}

// In KiB, counting any gaps between the pieces.
pub fn Extent.span(self) -> Int { Int((@end - @start) / 1024) }

pub fn Extent.is_in_pieces(self) -> Bool { @span() != @size }

// The address space that the lineage took on.
pub fn Lineage.gained(self) -> Extent? { uncovered(@after, @before) }

pub fn Lineage.vacated(self) -> Extent? { uncovered(@before, @after) }

fn uncovered(these: [Region], cover: [Region]) -> Extent? {
  parts = these.filter_map(region => uncovered_part(region, cover))
  Extent {
    start: (try parts.first()).start,
    end: (try parts.last()).end,
    size: parts.sum(part => part.size),
    most_held: parts.sum(part => part.most_held),
  }
}

fn uncovered_part(region: Region, cover: [Region]) -> Extent? {
  var gaps = List<(u64, u64)>(), next = region.start
  for other in cover[cover.partition_point(other => other.end <= region.start)..] {
    if other.start >= region.end { break }
    if next < other.start { gaps.push((next, other.start)) }
    next = other.end
  }

  if next < region.end { gaps.push((next, region.end)) }

  ((start, _), (_, end)) = (try gaps.first(), try gaps.last())
  size = gaps.sum(((from, to)) => Int((to - from) / 1024))
  Extent { start, end, size, most_held: min(size, region.held()) }
}

// Two regions that share an address, with the same thing behind it, are never in different
// lineages.
pub proof fn overlapping_regions_stay_together(
  lower: Lineage,
  higher: Lineage,
  a: Region,
  b: Region,
) {
  require are_apart(lower, higher)
  require lower.before.has(a) or lower.after.has(a)
  require higher.before.has(b) or higher.after.has(b)
  require a.backing == b.backing
  require a.backing is :anonymous or a.start - a.offset == b.start - b.offset

  claim a.end <= b.start
}
