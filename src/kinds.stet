// Divides all that a region holds, resident or in swap, into four kinds.
import ./regions { Region, Usage, total_held }
import ./roles

pub table Kind | title: Str {
  own          | "Own"
  shared       | "Shared"
  files        | "File pages"
  lazy         | "Lazily freed"
}

// What a snapshot holds of each kind.
pub data Tally { own: Int, shared: Int, files: Int, lazy: Int }

pub fn Tally.at(self, kind: Kind) -> Int {
  match kind {
    :own => @own
    :shared => @shared
    :files => @files
    :lazy => @lazy
  }
}

pub fn Tally.total(self) -> Int { @own + @shared + @files + @lazy }

// How much of a kind a region holds, as README.md defines it.
pub spec fn held_of(region: Region, kind: Kind) -> Int {
  counts = region.kinds else return 0
  own = counts.anonymous
    - counts.lazy_free
    + if region.is_private() { region.swap + counts.hugetlb } else { 0 }
  rest = region.resident + region.swap - own - counts.lazy_free
  match kind {
    :own => own
    :shared => if roles.is_shared_memory(region) { rest } else { 0 }
    :files => if roles.is_shared_memory(region) { 0 } else { rest }
    :lazy => counts.lazy_free
  }
}

pub spec fn total_of(map: [Region], kind: Kind) -> Int { map.sum(region => held_of(region, kind)) }

pub spec fn Tally.is_of(self, map: [Region]) -> Bool {
  @own == total_of(map, :own)
    and @shared == total_of(map, :shared)
    and @files == total_of(map, :files)
    and @lazy == total_of(map, :lazy)
}

pub fn are_known(map: [Region]) -> Bool {
  not map.is_empty() and map.all(region => region.kinds is not none)
}

pub fn tally(map: [Region]) -> Tally? {
  // Unknown kinds have no figures.
  claim (result is not none) == are_known(map)
  claim if result is some(found) { found.is_of(map) }

  // Every KiB is of exactly one kind.
  claim if result is some(found) {
    found.own + found.shared + found.files + found.lazy == total_held(map)
      and every kind: Kind { found.at(kind) >= 0 }
  }

  if not are_known(map) { return none }
  Tally {
    own: add_up(map, :own),
    shared: add_up(map, :shared),
    files: add_up(map, :files),
    lazy: add_up(map, :lazy),
  }
}

fn add_up(map: [Region], kind: Kind) -> Int {
  proved require are_known(map)

  claim result == total_of(map, kind) and result >= 0

  map.sum(region => part_of(region, kind).held())
}

// The kinds that a report counts.
pub type Choice { pub readonly listed: List<Kind> }  // Each is there once, in the usual order.

pub fn Choice.new(given: [Kind]) -> Choice {
  Choice { listed: Kind.all.filter(kind => given.has(kind)) }
}

pub Choice is Shown {
  fn text(self) -> Text { @listed.map(kind => kind.name).join(",") }
}

pub Choice is FromText {
  misfit = "must be own, shared, files or lazy, or several with commas between them"

  fn read(text: Str) -> Choice? {
    var given = List<Kind>()
    for word in text.split(',') { given.push(try Kind.from_name(word)) }
    Choice(given)
  }
}

// Adds up the figures of the chosen kinds.
pub spec fn Choice.sum(self, figure: fn(Kind) -> Int) -> Int {
  Kind.all.sum(kind => if @listed.has(kind) { figure(kind) } else { 0 })
}

// The regions as they'd be if they held only the chosen kinds.
pub fn narrowed(map: [Region], only: Choice) -> List<Region> {
  proved require are_known(map)

  claim total_held(result) == only.sum(kind => total_of(map, kind))
  claim result.size == map.size
  claim every at in 0..map.size { holds_only(result[at], map[at], only) }

  map.map(region => narrowed_region(region, only))
}

// Whether `part` is the same region as `whole`, with just what that holds of the chosen kinds.
spec fn holds_only(part: Region, whole: Region, only: Choice) -> Bool {
  part.resident + part.swap == only.sum(kind => held_of(whole, kind))
    and part.resident <= whole.resident
    and part.swap <= whole.swap
    and emptied(part) == emptied(whole)
}

spec fn emptied(region: Region) -> Region { Region { ..region, resident: 0, swap: 0, kinds: none } }

fn narrowed_region(region: Region, only: Choice) -> Region {
  proved require region.kinds is not none

  claim holds_only(result, region, only)

  var resident = 0, swap = 0
  for kind in Kind.all {
    if not only.listed.has(kind) { continue }
    part = part_of(region, kind)
    resident += part.resident
    swap += part.swap
  }

  Region { ..region, resident, swap, kinds: none }
}

fn part_of(region: Region, kind: Kind) -> Usage {
  proved require region.kinds is not none

  claim result.resident + result.swap == held_of(region, kind)
  claim result.resident >= 0 and result.swap >= 0

  counts = region.kinds else panic("its kinds are known")
  var own = Usage { resident: counts.anonymous - counts.lazy_free }
  if region.is_private() {
    own.resident += counts.hugetlb
    own.swap = region.swap
  }

  match kind {
    :own => own
    :lazy => Usage { resident: counts.lazy_free }
    :shared | :files if (kind is :shared) != roles.is_shared_memory(region) => Usage {}
    else => Usage {
      resident: region.resident - own.resident - counts.lazy_free,
      swap: region.swap - own.swap,
    }
  }
}

// Pages that come back from swap keep their kind, if they come back as Anonymous just when the
// mapping is private. The kernel's only exception is a private mapping of a file in memory.
pub proof fn returning_pages_keep_their_kind(was: Region, now: Region, returned: Size) {
  require emptied(now) == emptied(was)
  require now.swap == was.swap - returned and now.resident == was.resident + returned
  require was.kinds is some(earlier)
    and now.kinds is some(later)
    and later.anonymous == earlier.anonymous + (if was.is_private() { returned } else { 0 })
    and (later.lazy_free, later.hugetlb) == (earlier.lazy_free, earlier.hugetlb)

  claim every kind: Kind { held_of(now, kind) == held_of(was, kind) }
}
