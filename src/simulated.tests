// A small address space that is simulated page by page. It knows what really happened to each page,
// which the code under test has to work out from the regions' counts.
import ./regions { Region }
import ./samples { page_kib }

const page_count = 32

pub type Place = Int where 0 <= it < page_count
pub type Length = Int where 1 <= it <= 12
pub type Source = memory | first_file | second_file

// A step acts on the pages of its range that are inside the address space.
pub data Range { first: Place, length: Length }

pub type Step =
  | map(Range, Source)
  | unmap(Range)
  | protect(Range, is_writable: Bool)  // This is what splits and merges regions.
  | touch(Range)
  | discard(Range)
  | swap_out(Range)
  | swap_in(Range)
  | remap(Range, to: Place)

type State = absent | resident | swapped

type Page {
  source: Source,
  file_page: Int,
  is_writable: Bool = true,
  state: State = :absent,
  was_resident: Bool = false,  // As of the latest `mark`.
  was_swapped: Bool = false,
  was_at: Int = 0,
  has_moved: Bool = false,
}

pub type Space { pages: List<Page?> }

// Starts with regions of each source that hold resident and swapped pages, and takes the steps.
pub fn Space.new(steps: [Step]) -> Space {
  var space = Space { pages: List.filled(page_count, none) }
  space.run([
    :map(Range { first: 0, length: 10 }, :memory),
    :map(Range { first: 12, length: 4 }, :first_file),
    :map(Range { first: 18, length: 5 }, :memory),
    :touch(Range { first: 2, length: 12 }),
    :touch(Range { first: 18, length: 4 }),
    :swap_out(Range { first: 7, length: 6 }),
    :swap_out(Range { first: 18, length: 3 }),
  ])

  space.run(steps)
  space.mark()
  space
}

fn Space.mark(edit self) {
  for at in 0..page_count {
    if edit @pages[at] is some(page) {
      page.was_resident = page.state is :resident
      page.was_swapped = page.state is :swapped
      page.was_at = at
      page.has_moved = false
    }
  }
}

pub fn Space.run(edit self, steps: [Step]) {
  for step in steps {
    match step {
      :map(range, source) => for at in range.places() {
        @pages[at] = Page { source, file_page: at - range.first }
      }
      :unmap(range) => for at in range.places() { @pages[at] = none }
      :protect(range, is_writable) => @change(range, page => page.is_writable = is_writable)
      :touch(range) => @change(range, page => page.state = :resident)
      :discard(range) => @change(range, page => {
        page = Page {
          source: page.source,
          file_page: page.file_page,
          is_writable: page.is_writable,
        }
      })
      :swap_out(range) => @change(range, page => {
        if page.state is :resident { page.state = :swapped }
      })
      :swap_in(range) => @change(range, page => {
        if page.state is :swapped { page.state = :resident }
      })
      :remap(range, to) => {
        @change(range, page => page.has_moved = true)
        lifted = range.places().map(at => @pages[at].take())
        for index, page in lifted {
          if to + index < page_count { @pages[to + index] = page }
        }
      }
    }
  }
}

fn Range.places(self) -> List<Int> {
  List.filled_by(min(@length, page_count - @first), index => @first + index)
}

fn Space.change(edit self, range: Range, action: fn(edit Page)) {
  for at in range.places() {
    if edit @pages[at] is some(page) { action(edit page) }
  }
}

// Lists the regions as the kernel would, with like neighbors merged.
pub fn Space.regions(self) -> List<Region> {
  var found = List<Region>()
  for at, slot in @pages {
    page = slot else continue
    next = page.region(at)
    if edit found.last() is some(last) and continues(last, next) {
      last.end = next.end
      last.resident += next.resident
      last.swap += next.swap
    } else {
      found.push(next)
    }
  }

  found
}

fn address_of(at: Int) -> u64 { u64(at + 1) * 4096 }

fn Page.region(self, at: Int) -> Region {
  is_file = @source is not :memory
  Region {
    start: address_of(at),
    end: address_of(at + 1),
    permissions: if @is_writable { "rw-p" } else { "r--p" },
    backing: if is_file { :file("08:01", u64(Int(@source))) } else { :anonymous },
    offset: if is_file { u64(@file_page) * 4096 } else { 0 },
    name: if is_file { "/data/{@source.name}" } else { "" },
    resident: if @state is :resident { page_kib } else { 0 },
    swap: if @state is :swapped { page_kib } else { 0 },
  }
}

fn continues(last: Region, next: Region) -> Bool {
  last.end == next.start
    and (last.permissions, last.backing) == (next.permissions, next.backing)
    and (last.backing is :anonymous or last.offset + (last.end - last.start) == next.offset)
}

fn Space.kib(self, matches: fn(Page) -> Bool) -> Int {
  page_kib * @pages.count(slot => slot is some(page) and matches(page))
}

pub fn Space.resident(self) -> Int { @kib(page => page.state is :resident) }

pub fn Space.swap(self) -> Int { @kib(page => page.state is :swapped) }

// The pages that the process holds now, and didn't hold at the start.
pub fn Space.acquired(self) -> Int {
  @kib(page => page.state is not :absent and not page.was_resident and not page.was_swapped)
}

pub fn Space.returned(self) -> Int { @kib(page => page.was_swapped and page.state is :resident) }

// The pages that were resident at the start, and have been given another address since.
pub fn Space.moved_from_resident(self) -> Int { @kib(page => page.was_resident and page.has_moved) }

// The swapped pages that moved out of some regions, as far as others there took their place in the
// swap count by going out to swap. `before` and `after` are those regions at the start and now.
pub fn Space.hidden_by_swap_out(self, before: [Region], after: [Region]) -> Int {
  var left = 0, went_out = 0
  for at, slot in @pages {
    page = slot else continue
    if not covers(before, page.was_at) { continue }
    if page.was_swapped and not covers(after, at) { left += page_kib }
    if page.was_resident and page.state is :swapped and not page.has_moved { went_out += page_kib }
  }

  min(left, went_out)
}

fn covers(regions: [Region], at: Int) -> Bool {
  regions.any(region => region.start <= address_of(at) < region.end)
}
