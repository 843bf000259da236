// Maps for generated tests, with each sort of region that matching treats differently. They have
// few sizes and offsets, so that two maps often have regions that overlap or look alike.
import ./comparisons { Comparison }
import ./regions { Region }
import ./samples { anonymous, dev_zero, file, kernel_object, named, page_kib, read_only }
import ./snapshots { Snapshot }

pub type Sort =
  | plain
  | read_only
  | labeled
  | heap
  | from_dev_zero
  | first_file
  | second_file
  | reused_inode  // Another file, with the first one's inode.
  | kernel_object

pub type Few = Int where 0 <= it <= 3

// Every number is of pages.
pub data Piece { sort: Sort, gap: Few, resident: Few, swap: Few, unused: Few, is_at_offset: Bool }

// Lays the pieces out in address order.
pub fn map_of(pieces: [Piece]) -> List<Region> {
  var end = page_kib
  pieces.map(piece => {
    start = end + piece.gap * 2 * page_kib
    end = start + max(piece.resident + piece.swap + piece.unused, 1) * page_kib
    Region {
      ..piece.region(start, end),
      resident: piece.resident * page_kib,
      swap: piece.swap * page_kib,
    }
  })
}

// The same map with larger pages, since some rules only apply from 1 MiB.
pub fn enlarged(map: [Region], factor: Size) -> List<Region> {
  map.map(region => Region {
    ..region,
    start: region.start * u64(factor),
    end: region.end * u64(factor),
    offset: region.offset * u64(factor),
    resident: region.resident * factor,
    swap: region.swap * factor,
  })
}

fn Piece.region(self, start: Int, end: Int) -> Region {
  offset = if @is_at_offset { page_kib } else { 0 }
  match @sort {
    :plain => anonymous(start, end)
    :read_only => read_only(start, end)
    :labeled => named("[anon:pool]", start, end)
    :heap => named("[heap]", start, end)
    :from_dev_zero => dev_zero(start, end)
    :first_file => file(1, start, end, offset: offset)
    :second_file => file(2, start, end, offset: offset)
    :reused_inode => Region { ..file(1, start, end, offset: offset), name: "/data/index" }
    :kernel_object => kernel_object(start, end)
  }
}

pub fn compared(before: [Region], after: [Region]) -> Comparison {
  comparisons.compare(
    Snapshot { origin: none, regions: before },
    Snapshot { origin: none, regions: after },
  )
}
