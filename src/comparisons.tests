// Maps that are drawn page by page. Each page knows its own kind, which the code under test has to
// work out from the counts that the kernel would give.
import ./drawn { Few }
import ./export
import ./kinds { Kind }
import ./regions { KindCounts }
import ./report
import ./samples { anonymous, file, named, page_kib }

type Sort =
  | plain
  | heap
  | private_file
  | shared_file
  | shared_memory
  | shared_object  // One of the kernel's, such as an io_uring ring.
  | private_object

// A page is only what it says if its region can have such pages, and otherwise it's written.
type Page = absent | clean | written | lazily_freed | huge | swapped

data Mapping { sort: Sort, gap: Few, pages: [Page; 4], is_split: Bool }

table kind_of(sort: Sort, page: Page) -> Kind {
  :shared_memory  | _             => :shared
  :shared_object  | _             => :shared
  :private_object | :clean        => :shared
  :shared_file    | _             => :files
  :private_file   | :clean        => :files
  :plain or :heap | :lazily_freed => :lazy
  _               | _             => :own
}

fn Sort.empty_region(self, start: Int, end: Int, offset: Int) -> Region {
  of_file = file(u64(Int(self)), start, end, offset: offset)
  match self {
    :plain => anonymous(start, end)
    :heap => named("[heap]", start, end)
    :private_file => of_file
    :shared_file => Region { ..of_file, permissions: "rw-s" }
    :shared_memory => Region { ..of_file, permissions: "rw-s", name: "/dev/shm/queue" }
    :shared_object => Region { ..of_file, permissions: "rw-s", name: "anon_inode:[io_uring]" }
    :private_object => Region { ..of_file, name: "anon_inode:bpf-map" }
  }
}

// Fills a region with those of the pages that are of these kinds.
fn Sort.filled(self, region: Region, pages: [Page], kept: [Kind]) -> Region {
  held = pages.filter(page => page != :absent and kept.has(kind_of(self, page)))
  in_rss = held.filter(page => page != :swapped and page != :huge).map(page => kind_of(self, page))
  Region {
    ..region,
    resident: page_kib * held.count(page => page != :swapped),
    swap: page_kib * held.count(page => page == :swapped),
    kinds: KindCounts {
      anonymous: page_kib * in_rss.count(kind => kind is :own | :lazy),
      lazy_free: page_kib * in_rss.count(kind => kind == :lazy),
      hugetlb: page_kib * held.count(page => page == :huge),
    },
  }
}

fn snapshot_of(mappings: [Mapping], kept: [Kind]) -> Snapshot {
  var found = List<Region>(), start = page_kib
  for mapping in mappings {
    start += mapping.gap * page_kib
    var offset = 0
    for pages in mapping.pages.chunks(if mapping.is_split { 2 } else { 4 }) {
      size = pages.size * page_kib
      empty = mapping.sort.empty_region(start, start + size, offset)
      found.push(mapping.sort.filled(empty, pages, kept))
      start += size
      offset += size
    }
  }

  Snapshot { origin: none, regions: found }
}

fn true_total(mappings: [Mapping], kind: Kind) -> Int {
  page_kib * mappings.sum(mapping => {
    mapping.pages.count(page => page != :absent and kind_of(mapping.sort, page) == kind)
  })
}

type Mappings = List<Mapping> where it.size > 0
type Chosen = List<Kind> where it.size > 0

fn compared_only(before: [Mapping], after: [Mapping], chosen: [Kind]) -> Comparison {
  compare_only(snapshot_of(before, Kind.all), snapshot_of(after, Kind.all), Choice(chosen))
}

test "each kind has just its own pages, whichever are counted" (
  before: Mappings,
  after: Mappings,
  chosen: Chosen,
) {
  whole = compare(snapshot_of(before, Kind.all), snapshot_of(after, Kind.all))
  (was, now) = whole.by_kind else panic("expected kinds")
  for kind in Kind.all {
    expect (was.at(kind), now.at(kind)) == (true_total(before, kind), true_total(after, kind))
  }

  expect compared_only(before, after, chosen).by_kind == whole.by_kind
}

// The text from one mark up to the next.
fn span_of(text: Str, from: Str, until: Str) -> Text {
  (_, some(rest)) = text.cut_text(from) else panic("{from} is missing")
  from + rest.cut_text(until).0
}

test "counting some kinds gives the report for a process that has no other pages, and says so" (
  before: Mappings,
  after: Mappings,
  chosen: Chosen,
) {
  counted = compared_only(before, after, chosen)
  model = compare(snapshot_of(before, chosen), snapshot_of(after, chosen))
  whole = compare(snapshot_of(before, Kind.all), snapshot_of(after, Kind.all))
  in_order = Set.of(chosen).keys().sorted_by(kind => Int(kind))

  var sections = report.text(model, 3).split_text("\n\n").map(section => copy section)
  titles = in_order.map(kind => kind.title).join(", ")
  sections[0] = sections[0].replace("\nIt", "\nCounting only: {titles}.\nIt")
  sections[2] = span_of(report.text(whole, 3), "Kind  ", "\n\n")
  expect report.text(counted, 3) == sections.join("\n\n")

  words = in_order.map(kind => "\"{kind.name}\"").join(",")
  expected = export.text(model, :whole)
  expect export.text(counted, :whole) == expected.replace(
    span_of(expected, `"kinds"`, `"families"`),
    "\"only\":[{words}]," + span_of(export.text(whole, :whole), `"kinds"`, `"families"`),
  )
}

// What happens to a mapping that acquires nothing. A flipped page goes out to swap or comes back.
data Stir { is_split: Bool, flips: [Bool; 4] }

fn Mapping.stirred(self, stir: Stir) -> Mapping {
  var pages = @pages
  for at, is_flipped in stir.flips {
    pages[at] = match pages[at] {
      :swapped if is_flipped => :written
      :written if is_flipped => :swapped
      else => pages[at]
    }
  }

  Mapping { ..self, pages, is_split: stir.is_split }
}

test "splits, merges and returns from swap aren't growth of any kinds" (
  first: (Mapping, Stir),
  rest: List<(Mapping, Stir)>,
  chosen: Chosen,
) {
  pairs = [first] + rest
  before = pairs.map(((mapping, _)) => mapping)
  after = pairs.map(((mapping, stir)) => mapping.stirred(stir))
  expect compared_only(before, after, chosen).total(change => change.growth().abs()) == 0
}

test "but swap in a private mapping of a file in memory is own, so its return may change kind" {
  counts = KindCounts { anonymous: 0, lazy_free: 0, hugetlb: 0 }
  queue = Region { ..file(1, 0, 100), name: "/dev/shm/queue", kinds: counts }
  before = Snapshot { origin: none, regions: [Region { ..queue, swap: 40 }] }
  after = Snapshot { origin: none, regions: [Region { ..queue, resident: 40 }] }
  expect compare_only(before, after, Choice([:own])).growth() == -40
  expect compare_only(before, after, Choice([:shared])).growth() == 40
  expect compare_only(before, after, Choice([:own, :shared])).growth() == 0
}
