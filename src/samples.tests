// Short ways to write regions in tests. Addresses and amounts are all in KiB.
import ./regions { Kib, Region }

pub const page_kib = 4
pub const mib = 1024

pub fn anonymous(start: Int, end: Int, resident: Kib = 0, swap: Kib = 0) -> Region {
  Region { start: u64(start) * 1024, end: u64(end) * 1024, permissions: "rw-p", resident, swap }
}

pub fn named(name: Str, start: Int, end: Int, resident: Kib = 0, swap: Kib = 0) -> Region {
  Region { ..anonymous(start, end, resident, swap), name }
}

pub fn read_only(start: Int, end: Int) -> Region {
  Region { ..anonymous(start, end), permissions: "r--p" }
}

pub fn file(inode: u64, start: Int, end: Int, resident: Kib = 0, offset: Int = 0) -> Region {
  Region {
    ..named("/data/part-{inode}.db", start, end, resident),
    permissions: "r--p",
    backing: :file("08:01", inode),
    offset: u64(offset) * 1024,
  }
}

// A private mapping of /dev/zero. They all have the same inode.
pub fn dev_zero(start: Int, end: Int, resident: Kib = 0, offset: Int = 0) -> Region {
  Region { ..file(4, start, end, resident, offset), permissions: "rw-p", name: "/dev/zero" }
}

// The kernel's objects share an inode too.
pub fn kernel_object(start: Int, end: Int, resident: Kib = 0) -> Region {
  Region { ..file(13, start, end, resident), name: "anon_inode:bpf-map" }
}

// Address space that's only reserved.
pub fn guard(start: Int, end: Int) -> Region {
  Region { ..anonymous(start, end), permissions: "---p" }
}

// Memory that was mapped with MAP_NORESERVE. Its addresses decide whether it looks like an arena.
pub fn unreserved(start: Int, end: Int, resident: Kib = 0, swap: Kib = 0) -> Region {
  Region { ..anonymous(start, end, resident, swap), is_unreserved: true }
}

// An arena is made of blocks of this size, which are aligned to it.
pub const block_kib = 64 * mib

// An arena that fills the block with this number.
pub fn arena(block: Int, resident: Kib = 0, swap: Kib = 0) -> Region {
  unreserved(block * block_kib, (block + 1) * block_kib, resident, swap)
}
