// Reads the text of /proc/PID/smaps. Each region has a heading, and then a line for each count.
import ./regions { Backing, Kib, KindCounts, Region }

pub table Problem  | message: Str {
  empty            | "there are no regions"
  bad_heading      | "expected the heading of a region, as in /proc/PID/smaps"
  bad_count        | "expected a number of kB"
  incomplete       | "this region's Rss, Swap or VmFlags line is missing"
  repeated         | "this region already has that count"
  cut_short        | "this line is cut short"
  impossible       | "this region holds more memory than it has room for"
  overlapping      | "this region overlaps the one before it, or is out of order"
  partial_kinds    | "only some regions have both an Anonymous and a LazyFree line"
  excess_lazy      | "this region's LazyFree exceeds its Anonymous"
  excess_anonymous | "this region's Anonymous exceeds its Rss"
}

pub data Malformed { line_number: Int, problem: Problem }

pub fn Malformed.reason(self) -> Text { "line {@line_number}: {@problem.message}" }

// A region whose lines are still being read.
type Draft {
  line_number: Int,
  heading: Region,
  rss: Kib? = none,
  swap: Kib? = none,
  anonymous: Kib? = none,
  lazy_free: Kib? = none,
  shared_hugetlb: Kib = 0,
  private_hugetlb: Kib = 0,
}

// Returns the regions in address order.
pub fn parse(text: [u8]) -> List<Region> {
  var found = List<Region>(), open: Draft? = none, line_number = 0
  for padded in text.split('\n') {
    line_number += 1
    line = padded.trim_end()  // A copy that was made through a terminal has CR LF.
    if line.is_empty() { continue }

    if edit open is some(draft) {
      // The kernel prints VmFlags last, so a region without it was cut short.
      if line.strip_prefix("VmFlags:") is some(flags) {
        draft.heading.is_unreserved = flags.words().has("nr")
        add(edit found, draft)
        open = none
      } else {
        draft.read_count(line, line_number)
      }
    } else {
      heading = parse_heading(line) else fail Malformed { line_number, problem: :bad_heading }
      open = Draft { line_number, heading }
    }
  }

  if open is some(draft) { fail draft.malformed(:incomplete) }
  if found.is_empty() { fail Malformed { line_number: 1, problem: :empty } }

  // A cut in a VmFlags line leaves a region that looks whole, and loses all those after it.
  if not text.ends_with("\n") { fail Malformed { line_number, problem: :cut_short } }
  found
}

fn add(edit found: List<Region>, draft: Draft) {
  region = draft.finish()
  if found.last() is some(previous) {
    if previous.end > region.start { fail draft.malformed(:overlapping) }
    if (previous.kinds is none) != (region.kinds is none) { fail draft.malformed(:partial_kinds) }
  }

  found.push(region)
}

fn Draft.malformed(self, problem: Problem) -> Malformed {
  Malformed { line_number: @line_number, problem }
}

fn Draft.read_count(edit self, line: [u8], line_number: Int) {
  (key, some(value)) = line.cut(':') else fail @malformed(:incomplete)
  if key.has(' ') { fail @malformed(:incomplete) }  // The next region's heading came too soon.

  match key {
    "Rss" => read_once(edit @rss, value, line_number)
    "Swap" => read_once(edit @swap, value, line_number)
    "Anonymous" => read_once(edit @anonymous, value, line_number)
    "LazyFree" => read_once(edit @lazy_free, value, line_number)
    "Shared_Hugetlb" => @shared_hugetlb = parse_count(value, line_number)
    "Private_Hugetlb" => @private_hugetlb = parse_count(value, line_number)
    else => {}
  }
}

fn read_once(edit count: Kib?, value: [u8], line_number: Int) {
  if count is not none { fail Malformed { line_number, problem: :repeated } }
  count = parse_count(value, line_number)
}

fn Draft.finish(self) -> Region {
  (some(rss), some(swap)) = (@rss, @swap) else fail @malformed(:incomplete)

  // The kernel leaves hugetlb pages out of Rss, though they're resident.
  resident = rss + @shared_hugetlb + @private_hugetlb
  if max(resident, swap) > @heading.size() { fail @malformed(:impossible) }
  Region { ..@heading, resident, swap, kinds: @kind_counts(rss) }
}

fn Draft.kind_counts(self, rss: Kib) -> KindCounts? {
  anonymous = try @anonymous
  if anonymous > rss { fail @malformed(:excess_anonymous) }
  lazy_free = try @lazy_free
  if lazy_free > anonymous { fail @malformed(:excess_lazy) }
  KindCounts { anonymous, lazy_free, hugetlb: @shared_hugetlb + @private_hugetlb }
}

fn parse_count(value: [u8], line_number: Int) -> Kib {
  if value.trim().strip_suffix(" kB") is some(digits)
      and digits.parse_digits(10) is some(number)
      and Kib.of(number) is some(count) {
    return count
  }

  fail Malformed { line_number, problem: :bad_count }
}

// Reads a line such as "7f00a000-7f00c000 r--p 00002000 fe:00 247026    /usr/bin/cat".
fn parse_heading(line: [u8]) -> Region? {
  text = line.utf8_lossy()
  (range, some(after_range)) = text.cut(' ') else return none
  (permissions, some(after_permissions)) = after_range.cut(' ') else return none
  (offset, some(after_offset)) = after_permissions.cut(' ') else return none
  (device, some(after_device)) = after_offset.cut(' ') else return none
  (inode, name) = after_device.cut(' ')

  (low, high) = range.cut('-')
  (start, end) = (try parse_hex(low), try parse_hex(try high))
  if start >= end or permissions.size != 4 { return none }

  Region {
    start,
    end,
    permissions,
    backing: backing_of(device, try inode.to_u64()),
    offset: try parse_hex(offset),
    name: (name else "").trim_start(),
  }
}

// A System V segment can have inode 0, but it has a device.
fn backing_of(device: Str, inode: u64) -> Backing {
  if device == "00:00" and inode == 0 { :anonymous } else { :file(device, inode) }
}

// An address can be too large for an Int, as that of [vsyscall] is.
fn parse_hex(digits: Str) -> u64? {
  if not 1 <= digits.size <= 16 { return none }
  var number: u64 = 0
  for digit in digits.bytes { number = (number << 4) | u64(try digit.to_digit(16)) }
  number
}
