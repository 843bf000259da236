// Writes the files that the program reads. Addresses are in bytes, and amounts in KiB.
//
// Each format is spelled out here, and not by the code under test.
import ../regions { Backing, KindCounts, Region }
import ../samples { mib }

// All that a region's first line and flags say, apart from its addresses.
pub data Mapping {
  permissions: Text = "rw-p",
  backing: Backing = :anonymous,
  offset: u64 = 0,
  name: Text = "",
  is_unreserved: Bool = false,
}

pub fn named(name: Str) -> Mapping { Mapping { name } }

pub fn file(inode: u64, name: Str, permissions: Str = "r--s", offset: u64 = 0) -> Mapping {
  Mapping { permissions, backing: :file("08:01", inode), offset, name }
}

pub const guard = Mapping { permissions: "---p" }
pub const index_db = file(11, "/srv/index.db")
pub const model_bin = file(12, "/srv/model.bin", "rw-p")
pub const shm_queue = file(13, "/dev/shm/queue", "rw-s")

// The counts are named as in smaps. Unless `anonymous` is given, it's all of `rss` if there's no
// file, and otherwise none of it.
pub fn region(
  start: u64,
  size: Int,
  rss: Int = 0,
  swap: Int = 0,
  of: Mapping = Mapping {},
  anonymous: Int? = none,
  lazy_free: Int = 0,
  hugetlb: Int = 0,
) -> Region {
  usual_anonymous = if of.backing is :anonymous { rss } else { 0 }
  Region {
    start,
    end: start + u64(size * 1024),
    permissions: of.permissions,
    backing: of.backing,
    offset: of.offset,
    name: of.name,
    is_unreserved: of.is_unreserved,
    resident: rss + hugetlb,
    swap,
    kinds: KindCounts { anonymous: anonymous else usual_anonymous, lazy_free, hugetlb },
  }
}

// The size that `stat` gives for its process. A read of smaps is off unless its regions have as
// much.
const process_size = 128 * mib

pub fn heap(rss: Int, swap: Int = 0, lazy_free: Int = 0, size: Int = process_size) -> Region {
  region(0x5500_0000_0000, size, rss, swap, of: named("[heap]"), lazy_free: lazy_free)
}

// The text of /proc/PID/smaps. With no kinds, it's that of a kernel that has no LazyFree.
pub fn smaps(listed: [Region], has_kinds: Bool = false) -> Text {
  listed.map(one => smaps_entry(one, has_kinds)).join("")
}

fn smaps_entry(listed: Region, has_kinds: Bool) -> Text {
  counts = counts_of(listed)
  device_and_inode: Text = match listed.backing {
    :anonymous => "00:00 0"
    :file(device, inode) => "{device} {inode}"
  }

  var text = "{listed.start.hex(8)}-{listed.end.hex(8)} {listed.permissions} "
  text.add("{listed.offset.hex(8)} {device_and_inode} {listed.name}\n")
  text.add("Size: {listed.size()} kB\nRss: {listed.resident - counts.hugetlb} kB\n")
  text.add("Anonymous: {counts.anonymous} kB\n")
  if has_kinds {
    text.add("LazyFree: {counts.lazy_free} kB\nPrivate_Hugetlb: {counts.hugetlb} kB\n")
  }

  text + "Swap: {listed.swap} kB\nVmFlags: rd wr {if listed.is_unreserved { "nr" } else { "" }}\n"
}

// The file that `snap` saved at this hour of a day. With no kinds, it's that of an older build.
pub fn snapshot_file(
  hour: Int,
  listed: [Region],
  has_kinds: Bool = false,
  is_unsettled: Bool? = none,
  start_ticks: Int = 1,
) -> Text {
  var text = `{"origin":{"identity":{"pid":5883,"boot_id":"b",`
    + "\"start_ticks\":{start_ticks},\"code_address\":4096,\"stack_address\":8192},"
    + "\"name\":\"api\",\"taken\":\"2027-01-06T{hour.zero_pad(2)}:00:00Z\""
  if is_unsettled is some(flag) { text.add(",\"is_unsettled\":{flag}") }
  text + `},"regions":[` + listed.map(one => saved_entry(one, has_kinds)).join(",") + "]}\n"
}

fn saved_entry(listed: Region, has_kinds: Bool) -> Text {
  backing: Text = match listed.backing {
    :anonymous => `"anonymous"`
    :file(device, inode) => "\{\"file\":[\"{device}\",{inode}]}"
  }

  var text = "\{\"start\":{listed.start},\"end\":{listed.end},"
    + "\"permissions\":\"{listed.permissions}\",\"backing\":{backing},\"offset\":{listed.offset},"
    + "\"name\":\"{listed.name}\",\"is_unreserved\":{listed.is_unreserved},"
    + "\"resident\":{listed.resident},\"swap\":{listed.swap}"
  if has_kinds {
    counts = counts_of(listed)
    text.add(",\"kinds\":\{\"anonymous\":{counts.anonymous},")
    text.add("\"lazy_free\":{counts.lazy_free},\"hugetlb\":{counts.hugetlb}}")
  }

  text + "}"
}

fn counts_of(listed: Region) -> KindCounts { listed.kinds else panic("`region` gives the counts") }

// The text of /proc/42/stat.
pub fn stat(start_ticks: Int = 500, stack_address: Int = 9000) -> Text {
  bytes = process_size * 1024
  "42 (api) S{" 0".repeat(18)} {start_ticks} {bytes} 0 0 4096 8192 {stack_address} 0 0\n"
}

// The same once the main thread has ended, while another is still there.
pub const zombie_stat: Text = "42 (api) Z{" 0".repeat(16)} 2 0 500 0 0 0 0 0 0 0 0\n"
