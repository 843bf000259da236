// Buffers for generated tests, each drawn with what really happens to it. The kernel merges those
// that are side by side, so the code under test only sees their sum.
import ./regions { Region }
import ./samples { anonymous, dev_zero, named, read_only }

const unit_kib = 256
const far_kib = 1 << 20  // No region here is as large.

pub type Units = Int where 0 <= it <= 12
pub type Factor = Int where 1 <= it <= 10
pub type Sort = plain | read_only | labeled | from_dev_zero

pub type Fate =
  | stays
  | freed
  | moves(factor: Factor, acquired: Units)  // To new addresses, `factor` times as many as it needs.
  | strays(is_executable: Bool, is_onto_old_addresses: Bool)  // Only its swapped pages are kept.

pub data Buffer { resident: Units, swap: Units, unused: Units, comes_back: Bool, fate: Fate }

pub type Area = merged(Sort, List<Buffer>) | leak(Sort, acquired: Units, is_new: Bool)

// The two maps, and the KiB that each region of the later one really acquired, by its start.
pub data Outcome {
  before: List<Region> = [],
  after: List<Region> = [],
  acquired: Map<u64, Int> = Map(),
}

pub fn outcome_of(areas: [Area]) -> Outcome {
  var outcome = Outcome {}, start = 0
  for area in areas {
    start += far_kib
    match area {
      :merged(sort, buffers) => start = outcome.add_merged(sort, buffers, start)
      :leak(sort, acquired, is_new) => {
        empty = sort.region(start, max(acquired, 1))
        if not is_new { outcome.before.push(empty) }
        outcome.add_later(Region { ..empty, resident: acquired * unit_kib }, acquired)
      }
    }
  }

  outcome.after.sort_by(region => region.start)
  outcome
}

// Returns the start of the last region that it placed.
fn Outcome.add_merged(edit self, sort: Sort, buffers: [Buffer], start: Int) -> Int {
  if buffers.is_empty() { return start }
  @before.push(Region {
    ..sort.region(start, buffers.sum(buffer => buffer.size())),
    resident: buffers.sum(buffer => Int(buffer.resident)) * unit_kib,
    swap: buffers.sum(buffer => Int(buffer.swap)) * unit_kib,
  })

  var offset = 0, last_start = start
  for buffer in buffers {
    match buffer.fate {
      :stays => @add_later(buffer.filling(sort.region(start, buffer.size(), offset), 0), 0)
      :freed => {}
      :moves(factor, acquired) => {
        last_start += far_kib
        empty = sort.region(last_start, (buffer.size() + acquired) * factor)
        @add_later(buffer.filling(empty, acquired), acquired)
      }
      :strays(is_executable, is_onto_old_addresses) => {
        last_start += far_kib
        var empty = sort.region(last_start, buffer.size())
        if is_executable { empty.permissions = "rwxp" }
        if is_onto_old_addresses { @before.push(empty) }
        @add_later(Buffer { ..buffer, resident: 0 }.filling(empty, 0), 0)
      }
    }

    offset += buffer.size() * unit_kib
  }

  last_start
}

fn Outcome.add_later(edit self, region: Region, acquired: Units) {
  @after.push(region)
  @acquired[region.start] = acquired * unit_kib
}

fn Buffer.size(self) -> Int { max(@resident + @swap + @unused, 1) }

fn Buffer.filling(self, empty: Region, acquired: Units) -> Region {
  swap = if @comes_back { 0 } else { @swap }
  Region {
    ..empty,
    resident: (@resident + @swap - swap + acquired) * unit_kib,
    swap: swap * unit_kib,
  }
}

// An empty region that's `offset` KiB into a mapping at `base`.
fn Sort.region(self, base: Int, units: Int, offset: Int = 0) -> Region {
  (start, end) = (base + offset, base + offset + units * unit_kib)
  match self {
    :plain => anonymous(start, end)
    :read_only => read_only(start, end)
    :labeled => named("[anon:pool]", start, end)
    :from_dev_zero => dev_zero(start, end, offset: offset)
  }
}
