// The regions of an address space, as the kernel lists them. Every amount of memory is in KiB.

// An amount of memory that fits in a 64-bit address space.
pub type Kib = Int where 0 <= it <= 1 << 54

// What is behind a region. A file keeps its device and inode when it's renamed or deleted.
pub type Backing = anonymous | file(device: Text, inode: u64)

// The counts of resident memory that tell a region's kinds apart.
pub data KindCounts {
  anonymous: Kib,
  lazy_free: Kib,  // A part of `anonymous`.
  hugetlb: Kib,    // No part of `anonymous`.
} where lazy_free <= anonymous, "more memory is lazily freed than is anonymous"

pub data Region {
  start: u64,
  end: u64,           // The first address after the region.
  permissions: Text,  // As in "rw-p".
  backing: Backing = :anonymous,
  offset: u64 = 0,              // Where `start` is in the file.
  name: Text = "",              // A path, a label such as "[heap]", or nothing.
  is_unreserved: Bool = false,  // It was mapped with MAP_NORESERVE.
  resident: Kib = 0,
  swap: Kib = 0,
  kinds: KindCounts? = none,  // Older kernels and older snapshots don't give them.
}
  where is_possible(start, end, resident, swap), "a region holds more memory than it has room for",
    fits(kinds, resident), "a region's kinds come to more than its resident memory"

fn is_possible(start: u64, end: u64, resident: Kib, swap: Kib) -> Bool {
  start < end and u64(max(resident, swap)) <= (end - start) / 1024
}

fn fits(kinds: KindCounts?, resident: Kib) -> Bool {
  counts = kinds else return true
  counts.anonymous + counts.hugetlb <= resident
}

// The address space that the region takes, whether or not there's memory behind it.
pub fn Region.size(self) -> Kib { Kib((@end - @start) / 1024) }

// The memory that the region has acquired, wherever the kernel keeps it for now.
pub fn Region.held(self) -> Int { @resident + @swap }

pub fn Region.is_private(self) -> Bool { @permissions.ends_with("p") }

// Whether the regions are in address order, with no two overlapping.
pub fn is_orderly(regions: [Region]) -> Bool {
  for at in 1..regions.size {
    if regions[at - 1].end > regions[at].start { return false }
  }

  true
}

pub fn all_or_none_have_kinds(regions: [Region]) -> Bool {
  regions.all(region => region.kinds is none) or regions.all(region => region.kinds is not none)
}

pub data Usage { resident: Int = 0, swap: Int = 0 }

pub fn Usage.held(self) -> Int { @resident + @swap }

pub spec fn total_resident(regions: [Region]) -> Int { regions.sum(region => region.resident) }

pub spec fn total_swap(regions: [Region]) -> Int { regions.sum(region => region.swap) }

pub spec fn total_held(regions: [Region]) -> Int { total_resident(regions) + total_swap(regions) }

pub fn usage(regions: [Region]) -> Usage {
  claim result.resident == total_resident(regions) and result.swap == total_swap(regions)

  Usage {
    resident: regions.sum(region => Int(region.resident)),
    swap: regions.sum(region => Int(region.swap)),
  }
}
