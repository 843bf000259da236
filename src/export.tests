import ./drawn { Piece, compared, map_of }
import ./regions { Region }
import ./samples { anonymous }
import ./simulated { Space, Step }

fn exported(before: [Region], after: [Region]) -> Text { text(compared(before, after), :whole) }

test "a region that moved and came back from swap" {
  report = json.parse(exported([anonymous(4, 104, 10, swap: 30)], [anonymous(1024, 1224, 50)]))
  expect report.at("families").item(0).json()
    == `{"cause":"old_anonymous","name":"rw-p, under 1 MiB each","growth":10,"members":[{`
      + `"story":"moved","growth":10,"resident_change":40,"swap_change":-30,"back_from_swap":30,`
      + `"doubts":["guessed_move"],"before":[],"after":[{"start":"00100000","end":"00132000",`
      + `"permissions":"rw-p","name":"","resident":50,"swap":0}],"moved_in":[{"from":"00001000",`
      + `"to":"00100000","amount":{"resident":10,"swap":30},"evidence":"neighbors","is_guess":true}],`
      + `"moved_out":[]}]}`
}

fn held(listed: [RegionJson]) -> Int { listed.sum(region => region.resident + region.swap) }

fn moved(listed: [MoveJson]) -> Int { listed.sum(move => move.amount.held()) }

test "every region is listed once, and a reader can check each figure from them" (
  history: List<Step>,
  steps: List<Step>,
) {
  start = Space.new(history)
  var end = copy start
  end.run(steps)
  report = json.decode<ReportJson>(exported(start.regions(), end.regions()))
  members = report.families.flat_map(family => copy family.members)

  expect members.flat_map(member => member.before.map(region => region.start)).sorted()
    == start.regions().map(region => region.start.hex(8))
  expect members.flat_map(member => member.after.map(region => region.start)).sorted()
    == end.regions().map(region => region.start.hex(8))
  expect report.growth == end.resident() + end.swap() - start.resident() - start.swap()
  expect report.growth == report.families.sum(family => family.growth)
  expect report.families.map(family => -family.growth).is_sorted()
  for member in members {
    expect member.growth
      == held(member.after) - held(member.before) - moved(member.moved_in) + moved(member.moved_out)
  }
}

type Pages = Int where 0 <= it <= 4
data Counts { resident: Pages, swap: Pages }

// Lays out regions of one size side by side, with a hole for each none.
fn row(slots: [Counts?], size: Int) -> List<Region> {
  var found = List<Region>()
  for at, slot in slots {
    counts = slot else continue
    found.push(anonymous(at * size, (at + 1) * size, counts.resident * 4, counts.swap * 4))
  }

  found
}

fn swap_fall(member: MemberJson) -> Int {
  max(member.before.sum(region => region.swap) - member.after.sum(region => region.swap), 0)
}

// The two sizes differ, so that regions also split, merge, shift and seem to move.
test "swap is set against growth just as far as a region's swap count and total both fell" (
  before: List<Counts?>,
  after: List<Counts?>,
) {
  report = json.decode<ReportJson>(exported(row(before, size: 32), row(after, size: 48)))
  members = report.families.flat_map(family => copy family.members)
  is_growth_left = members.any(member => member.growth > 0)
  for member in members {
    vanished = min(swap_fall(member), max(held(member.before) - held(member.after), 0))
    lost_to_others = member.moved_out.sum(move => move.amount.swap)
    expect lost_to_others <= vanished
    if is_growth_left { expect lost_to_others == vanished }
    expect member.moved_out.all(move => move.is_guess)
  }

  expect members.sum(member => member.back_from_swap) <= members.sum(swap_fall)
}

test "the JSON has each change's doubts and figures, and both ends of each guess" (
  before: List<Piece>,
  after: List<Piece>,
) {
  comparison = compared(map_of(before), map_of(after))
  report = json.decode<ReportJson>(text(comparison, :whole))
  members = report.families.flat_map(family => copy family.members)
  found = comparison.families.flat_map(family => copy family.members)
  expect members.map(member => member.doubts) == found.map(change => verdicts.doubts_about(change))
  expect members.map(member => member.back_from_swap)
    == found.map(change => change.back_from_swap())
  expect members.sum(member => member.resident_change)
    == report.after.resident - report.before.resident
  expect members.sum(member => member.swap_change) == report.after.swap - report.before.swap
  expect (report.before, report.after)
    == (regions.usage(map_of(before)), regions.usage(map_of(after)))
  for member in members {
    expect member.doubts.has(:guessed_move)
      == (member.moved_in + member.moved_out).any(move => move.is_guess)
  }
}
