// Short ways to write regions in tests. Addresses and amounts are all in KiB.
import ./regions { Kib, Region }

pub fn anonymous(start: Int, end: Int, resident: Kib = 0, swap: Kib = 0) -> Region {
  Region { start: u64(start) * 1024, end: u64(end) * 1024, permissions: "rw-p", resident, swap }
}

pub fn named(name: Str, start: Int, end: Int, resident: Kib = 0, swap: Kib = 0) -> Region {
  Region { ..anonymous(start, end, resident, swap), name }
}

pub fn file(inode: u64, start: Int, end: Int, resident: Kib = 0, offset: Int = 0) -> Region {
  Region {
    ..named("/data/part-{inode}.db", start, end, resident),
    permissions: "r--p",
    backing: :file("08:01", inode),
    offset: u64(offset) * 1024,
  }
}

// Address space that's only reserved.
pub fn guard(start: Int, end: Int) -> Region {
  Region { ..anonymous(start, end), permissions: "---p" }
}
