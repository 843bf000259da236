// These tests script each read of /proc, so that the process can change in the middle of a
// snapshot.
import system { FakeDisk, Fs }
import unix { FileControl, FileInfo }

with Fs, Disk, FileInfo, FileControl = FakeDisk.new()

fn will_read(text: Str) { Fs.read.answer_next(:ok(copy text.bytes)) }

// The addresses are 0 once the process has exited.
fn will_read_origin(start_ticks: Int = 500, address: Int = 4096, mapped_mib: Int = 0) {
  size = mapped_mib << 20
  will_read("42 (api) S{" 0".repeat(18)} {start_ticks} {size} 0 0 {address} 0 {address} 0 0\n")
  will_read("first-boot\n")
}

fn will_read_steadily(smaps_text: Str, start_ticks: Int = 500, address: Int = 4096) {
  will_read_origin(start_ticks, address)
  will_read(smaps_text)
  will_read_origin(start_ticks, address)
}

fn mapping(range: Str) -> Text {
  "{range} rw-p 0 00:00 0\nRss: 4 kB\nSwap: 0 kB\nVmFlags: rd\n"
}

const one_region: Text = mapping("1000-2000")
const two_regions: Text = one_region + mapping("3000-4000")

test "if the process exits while it's read, the part that was read isn't a snapshot" {
  will_read_origin()
  will_read(one_region)
  will_read_origin(address: 0)
  will_read_steadily("", address: 0)
  expect take_snapshot(42) fails Failure { pid: 42, cause: :no_memory }
}

test "if it's replaced while it's read, the snapshot is all of the new one" {
  (start_ticks, address) = each((501, 4096), (500, 8192))
  will_read_origin()
  will_read(one_region)
  will_read_origin(start_ticks, address)
  will_read_steadily(two_regions, start_ticks, address)

  snapshot = take_snapshot(42)
  expect snapshot.regions.size == 2
  expect snapshot.origin?.identity.start_ticks == u64(start_ticks)
  expect snapshot.origin?.identity.stack_address == u64(address)
}

// A region that merges with one that was already listed is listed again, with its pages.
const merged_meanwhile: Text = one_region + mapping("1000-3000")

test "if regions merge while they're read, it reads them again" {
  for _ in 1..attempts { will_read_steadily(merged_meanwhile) }
  will_read_steadily(two_regions)
  expect take_snapshot(42).regions.map(region => region.start) == [0x1000, 0x3000]
}

test "it gives up on regions that never settle" {
  for _ in 0..attempts { will_read_steadily(merged_meanwhile) }
  expect take_snapshot(42) fails Failure { pid: 42, cause: :kept_changing }
}

// Smaps lists regions of these sizes, and stat has the others just before and after. All are MiB.
fn will_read_sizes(before: Int, listed: [Int], after: Int) {
  var text = copy one_region
  for at, size in listed {
    start = (at + 1) << 32
    text.add(mapping("{start.hex(1)}-{(start + (size << 20)).hex(1)}"))
  }

  will_read_origin(mapped_mib: before)
  will_read(text)
  will_read_origin(mapped_mib: after)
}

fn sizes_taken() -> List<Int> {
  take_snapshot(42).regions[1..].map(region => region.size() / 1024)
}

test "a region that moves while it's read isn't counted twice, or lost" {
  will_read_sizes(100, List.filled(each(2, 0), 100), 100)
  will_read_sizes(100, [100], 100)
  expect sizes_taken() == [100]
}

type Tens = Int where 1 <= it <= 6
data Sizes { before: Tens, listed: Tens, after: Tens }  // In tens of MiB.

// How far what's listed is from any size that the process had on its way from one to the other.
fn Sizes.error(self) -> Int {
  var nearest = Int.max_value()
  for size in min(@before, @after)..=max(@before, @after) {
    nearest = min(nearest, (@listed - size).abs())
  }

  nearest
}

test "however regions come and go, there's a snapshot, and no read is nearer the true size" (
  first: Sizes,
  rest: List<Sizes>,
) {
  reads = List.filled_by(attempts, at => ([first] + rest)[at % (rest.size + 1)])
  for at, sizes in reads {
    // The first region's size tells which read it was.
    will_read_sizes(sizes.before * 10 + 1, [at + 1, sizes.listed * 10 - at], sizes.after * 10 + 1)
  }

  expect reads[sizes_taken()[0] - 1].error() == reads.map(sizes => sizes.error()).min()
}

type BadRead = too_much | too_little | overlapping | replaced
type Attempt = Int where 0 <= it < 10

test "a snapshot is saved as unsettled just if no read agreed with the process's size" (
  bad_reads: [BadRead; 10],
  good_at: Attempt?,
) {
  for at, bad_read in bad_reads {
    // The process's size is 0 unless it's given, so this is 4 KiB short of being 1 MiB off.
    if at == good_at { will_read_steadily(mapping("1000-100000")) }
    match bad_read {
      :too_much => will_read_steadily(mapping("1000-101000"))
      :too_little => will_read_sizes(100, [], 100)
      :overlapping => will_read_steadily(merged_meanwhile)
      :replaced => {
        will_read_origin(start_ticks: 499)
        will_read(one_region)
        will_read_origin()
      }
    }
  }

  if good_at is none and bad_reads.all(bad_read => bad_read is :overlapping | :replaced) {
    expect take_snapshot(42) fails Failure { pid: 42, cause: :kept_changing }
  } else {
    snapshot = take_snapshot(42)
    expect snapshot.encode().contains(`"is_unsettled":true`) == (good_at is none)
    expect (snapshot.regions[0].size() == 1020) == (good_at is not none)
  }
}

test "text that it can't understand is never a snapshot" {
  will_read_steadily(two_regions.trim_end())
  expect take_snapshot(42) fails Failure {
    pid: 42,
    cause: :unreadable("line 8: this line is cut short"),
  }

  will_read(each("42 api S", "42 api) S", "42 (api) S 1 2 3"))
  will_read("first-boot\n")
  expect take_snapshot(42) fails Failure {
    pid: 42,
    cause: :unreadable("its stat file is malformed"),
  }
}

test "a read that fails is told apart from a process that has ended" {
  will_read_origin()
  Fs.read.answer_next(:failed(:denied))
  expect take_snapshot(42) fails Failure { pid: 42, cause: :denied }

  Fs.read.answer_next(:failed(:other))
  expect take_snapshot(42) fails Failure { pid: 42, cause: :gone }

  Fs.files["/proc/42/stat"] = []
  Fs.read.answer_next(:failed(:other))
  expect take_snapshot(42) fails Failure { pid: 42, cause: :unreadable(_) }
}
