const sample = """
  55a223f33000-55a223f35000 r--p 00002000 fe:00 247026                     /srv/my app (deleted)
  Size:                  8 kB
  Rss:                   8 kB
  Pss:                   2 kB
  Swap:                  0 kB
  SwapPss:               0 kB
  THPeligible:           0
  VmFlags: rd mr mw me
  7f0000000000-7f0000400000 rw-p 00000000 00:00 0
  Rss:                 100 kB
  Shared_Hugetlb:        0 kB
  Private_Hugetlb:    2048 kB
  Swap:                 12 kB
  SwapPss:               6 kB
  VmFlags: rd wr mr mw me nr
  ffffffffff600000-ffffffffff601000 --xp 00000000 00:00 0                  [vsyscall]
  Rss:                   0 kB
  Swap:                  0 kB
  VmFlags: ex

  """

fn block(heading: Str, rss: Str = "4 kB") -> Text {
  "{heading}\nRss: {rss}\nSwap: 0 kB\nVmFlags: rd\n"
}

test "reads a file, anonymous memory with huge pages, and the highest address" {
  [file, anonymous, vsyscall] = parse(sample) else panic("expected three regions")
  expect file == Region {
    start: 0x55a223f33000,
    end: 0x55a223f35000,
    permissions: "r--p",
    backing: :file("fe:00", 247026),
    offset: 0x2000,
    name: "/srv/my app (deleted)",
    resident: 8,
  }

  expect anonymous.backing == :anonymous and anonymous.name == ""
  expect anonymous.is_unreserved
  expect (anonymous.resident, anonymous.swap) == (2148, 12)
  expect vsyscall.start == 0xffffffffff600000 and vsyscall.size() == 4
}

test "huge pages that are shared count as resident too" {
  text = sample.replace("Shared_Hugetlb:        0", "Shared_Hugetlb:     1024")
  expect parse(text)[1].resident == 3172
}

test "a System V segment with id 0 isn't anonymous" {
  expect parse(block("1000-2000 rw-s 0 00:01 0 /SYSV00000000"))[0].backing == :file("00:01", 0)
}

test "a file's name needn't be UTF-8" {
  text = concat(["1000-2000 r--p 0 08:01 7 /a", [u8(0xff)], block("")])
  expect parse(text)[0].name == "/a\u{fffd}"
}

test "says where the text is malformed, and how" {
  heading = "1000-2000 rw-p 0 00:00 0"
  expect parse("") fails Malformed { problem: :empty, .. }
  expect parse("hello") fails Malformed { line_number: 1, problem: :bad_heading }
  expect parse(block("2000-1000 rw-p 0 00:00 0")) fails Malformed { problem: :bad_heading, .. }
  expect parse(block(heading, "-4 kB")) fails Malformed { line_number: 2, problem: :bad_count }
  expect parse(block(heading, "8 kB")) fails Malformed { line_number: 1, problem: :impossible }
  expect parse(block(heading).repeat(2)) fails Malformed { line_number: 5, problem: :overlapping }
  expect parse("{heading}\nRss: 4 kB\n") fails Malformed { line_number: 1, problem: :incomplete }
  expect parse("{heading}\nRss: 4 kB\nVmFlags:") fails Malformed { problem: :incomplete, .. }

  // This is what /proc/PID/maps looks like. It has no counts.
  expect parse("{heading}\n{heading}\n") fails Malformed { line_number: 1, problem: :incomplete }
}

test "damaged text is refused or read, and never crashes" (
  position: u16,
  new_byte: u8?,
  has_kinds: Bool,
) {
  whole: Text = if has_kinds { block_with(both_lines) + block_with(both_lines, 2) } else { sample }
  var text = copy whole.bytes
  at = Int(position) % text.size
  if new_byte is some(byte) { text[at] = byte } else { text.truncate(at) }
  found = parse(text) catch _ { return }
  expect regions.is_orderly(found)
}

test "a copy that's cut short is refused, unless the cut is exactly between two regions" {
  for size in 0..sample.size {
    kept = sample[..size]
    if kept.ends_with("\n") and kept.lines().last() is some(last) and last.starts_with("VmFlags:") {
      expect parse(kept) == parse(sample)[..kept.count("VmFlags:")]
    } else {
      expect parse(kept) fails Malformed { .. }
    }
  }
}

test "a region that runs on into the counts of a later one is refused" {
  expect parse(
    sample.replace("THPeligible:           0", each("Rss: 4 kB", "Swap: 4 kB"))
  ) fails Malformed { line_number: 7, problem: :repeated }
}

table Blank       | text: Str {
  space           | " "
  tab             | "\t"
  carriage_return | "\r"
}

test "blanks that a terminal or an editor leaves at the ends of lines change nothing" (
  blanks: List<Blank>,
) {
  line_end = blanks.map(blank => blank.text).join("") + "\n"
  expect parse("\n{sample}".replace("\n", line_end)) == parse(sample)
}

// A region at this many MiB, with an Rss of 40 kB, and these lines from its third on.
fn block_with(lines: Str, mib: Int = 1) -> Text {
  "{mib}00000-{mib}80000 rw-p 0 00:00 0\nRss: 40 kB\n{lines}\nSwap: 8 kB\nVmFlags: rd\n"
}

const both_lines = "Anonymous: 40 kB\nLazyFree: 12 kB"

test "a region has kinds just if it has both an Anonymous and a LazyFree line" {
  text = block_with("{both_lines}\nShared_Hugetlb: 64 kB\nPrivate_Hugetlb: 128 kB")
  expect parse(text)[0].kinds == KindCounts { anonymous: 40, lazy_free: 12, hugetlb: 192 }

  text_without = block_with("") + block_with("Anonymous: 4 kB", 2) + block_with("LazyFree: 4 kB", 3)
  expect parse(text_without).all(region => region.kinds is none)
}

test "a copy is refused if only some of its regions have kinds" {
  fewer = each("", "Anonymous: 4 kB", "LazyFree: 0 kB")
  text = each(
    block_with(both_lines) + block_with(fewer, 2),
    block_with(fewer) + block_with(both_lines, 2),
  )

  expect parse(text) fails Malformed { problem: :partial_kinds, .. }
}

test "so is one whose lines about kinds are malformed, repeated or impossible" {
  (lines, line_number, problem) = each(
    ("Anonymous: 4\nLazyFree: 0 kB", 3, Problem.bad_count),
    ("Anonymous: 4 kB\nLazyFree: -4 kB", 4, Problem.bad_count),
    ("LazyFree: some", 3, Problem.bad_count),
    ("Anonymous: 4 kB\nAnonymous: 4 kB", 4, Problem.repeated),
    ("LazyFree: 0 kB\nAnonymous: 4 kB\nLazyFree: 0 kB", 5, Problem.repeated),
    ("Anonymous: 4 kB\nLazyFree: 5 kB", 1, Problem.excess_lazy),
    ("Anonymous: 41 kB", 1, Problem.excess_anonymous),
    ("Anonymous: 41 kB\nLazyFree: 0 kB\nPrivate_Hugetlb: 64 kB", 1, Problem.excess_anonymous),
  )

  _ = parse(block_with(lines)) catch e {
    expect e == Malformed { line_number, problem }
    return
  }

  panic("expected it to be refused")
}
