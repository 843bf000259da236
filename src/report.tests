import ./drawn { Piece, compared, map_of }
import ./regions { Region }
import ./samples { anonymous, file, guard, named }
import ./simulated { Space, Step }
import ./snapshots { Snapshot }

fn report_on(before: [Region], after: [Region], top: Top = 10) -> Text {
  text(compared(before, after), top)
}

test "a report with a little of everything" {
  before = [
    named("[heap]", 4096, 8192, 1000, swap: 2000),
    anonymous(10_240, 11_264, 1024),
    file(1, 16_384, 20_480, 100),
    anonymous(32_768, 36_864, 500),
    file(9, 40_960, 41_984, 64),
  ]

  after = [
    named("[heap]", 4096, 10_240, 5500, swap: 500),
    anonymous(12_288, 14_336, 2048),
    file(1, 16_384, 20_480, 400),
    file(2, 20_480, 24_576, 200),
    anonymous(32_768, 33_792, 500),
    guard(33_792, 36_864),
    anonymous(65_536, 131_072, 60_000),
  ]

  expect report_on(before, after) == """
    A plain copy of smaps doesn't name its process, so that wasn't checked.
    It grew by 62.9 MiB. 1.5 MiB came back from swap, which isn't growth.

    KiB       Before   After   Change
    Resident   2,688  68,648  +65,960
    In swap    2,000     500   -1,500
    Total      4,688  69,148  +64,460

    Cause                        Growth  Resident  In swap  Back from swap
    Heap                         +3,000    +4,500   -1,500           1,500
    New anonymous regions       +60,000   +60,000        0               0
    Existing anonymous regions   +1,024    +1,024        0               0
    Mapped files                   +436      +436        0               0
    Total                       +64,460   +65,960   -1,500           1,500

     Growth     Growing families
    +60,000     1. New anonymous regions: rw-p, 16 to 256 MiB each
                     +60,000 at 04000000-08000000, new
     +3,000     2. Heap: main heap
                     +3,000 at 00400000-00a00000, extended
     +1,024  ?  3. Existing anonymous regions: rw-p, 1 to 16 MiB each
             ?       +1,024 at 00c00000-00e00000, moved
       +436     4. Mapped files: /data/part-#.db
                     +300 at 01000000-01400000, in place, /data/part-1.db
                     +200 at 01400000-01800000, new, /data/part-2.db
                     -64 at 02800000-02900000, gone, /data/part-9.db
    +64,460     Total

    At stake     Uncertain matches
       1,024  ?  00a00000 to 00c00000: its size fits, and it has the same neighbors

    Regions: 1 in place, 1 extended, 1 split, 1 moved, 2 new, 1 gone.

    """
}

// The numbers in one column of a table, counted from the right, with the total last.
fn column(table_text: Str, from_right: Size) -> List<Int> {
  table_text.lines()[1..].map(line => number(line.words().list().reversed()[from_right]))
}

fn number(word: Str) -> Int {
  word.replace(",", "").to_int() else panic("{word} isn't a number")
}

fn adds_up_to(figures: [Int], total: Int) -> Bool {
  figures.last() == total and figures[..figures.size - 1].sum() == total
}

type Few = Int where 1 <= it <= 3

test "the printed figures add up, however few families are shown" (
  history: List<Step>,
  steps: List<Step>,
  top: Few,
) {
  start = Space.new(history)
  var end = copy start
  end.run(steps)
  (resident, swap) = (end.resident() - start.resident(), end.swap() - start.swap())
  report = report_on(start.regions(), end.regions(), top)
  sections = report.split_text("\n\n")

  expect column(sections[1], 0) == [resident, swap, resident + swap]
  expect adds_up_to(column(sections[2], 3), resident + swap)
  expect adds_up_to(column(sections[2], 2), resident)
  expect adds_up_to(column(sections[2], 1), swap)

  // Each family's row is followed by rows for its members, which are indented past the marks.
  var family_figures = List<Int>(), unexplained = 0
  for line in sections[3].lines()[1..] {
    words = line.words().filter(word => word != "?")
    if words[1] is "at" | "in" {
      unexplained -= number(words[0])
    } else {
      expect unexplained == 0
      family_figures.push(number(words[0]))
      if words[1].ends_with(".") or words[1] == "Grew" { unexplained = number(words[0]) }
    }
  }

  expect adds_up_to(family_figures, resident + swap)
}

test "a file's name can't control the terminal" {
  report = report_on([], [Region { ..file(1, 0, 100, 40), name: "/tmp/\u{1b}[2J" }])
  expect report.contains("/tmp/\u{fffd}[2J") and not report.contains("\u{1b}")
}

test "an interval's line has a mark if a guess may have hidden what grew most" {
  before = [named("[heap]", 0, 100, 20), anonymous(200, 2000, 0, swap: 1000)]
  leak = anonymous(10_000, 90_000, 1000)
  expect interval(compared(before, [before[0], leak]))
    == "unknown                           0           1,000  (? a move is a guess)\n"
  expect interval(compared(before, [named("[heap]", 0, 100, 28), leak]))
    == "unknown                          +8           1,000  +8 Heap: main heap (? a move is a guess)\n"
  expect interval(compared(before, [named("[heap]", 0, 100, 28), before[1]]))
    == "unknown                          +8               0  +8 Heap: main heap\n"
}

fn has_doubts(members: [Change]) -> Bool {
  members.any(change => not verdicts.doubts_about(change).is_empty())
}

fn gained(family: Family) -> Int { family.members.sum(change => max(change.growth(), 0)) }

// The changes that each line of the ranking stands for, between its heading and its total.
fn changes_by_line(ranked: [Family], top: Top) -> List<List<Change>> {
  growing = ranked.filter(family => family.growth() > 0)
  var others = ranked.filter(family => family.growth() <= 0), in_part = List<Family>()
  for amount in Set.of(others.map(gained)).keys().sorted().reversed() {
    if amount > 0 {
      in_part.append(others.filter(family => gained(family) == amount))
    }
  }

  others.retain(family => gained(family) == 0 and family.growth() < 0)
  var lines = List<List<Change>>()
  for group in [growing, in_part] {
    for family in group.first_items(top) {
      lines.push(family.members)
      var changed = family.members.filter(change => change.growth() != 0)
      rest = changed.split_off(min(3, changed.size))
      for change in changed { lines.push([change]) }
      lines.push(rest)
    }

    lines.push(group[min(top, group.size)..].flat_map(family => copy family.members))
  }

  lines.push(others.flat_map(family => copy family.members))
  lines.filter(members => not members.is_empty())
}

test "a line of the ranking is marked just if a change that it stands for is in doubt" (
  before: List<Piece>,
  after: List<Piece>,
  top: Few,
) {
  comparison = compared(map_of(before), map_of(after))
  lines = text(comparison, top).split_text("\n\n")[3].lines().map(line => copy line)
  printed = lines[1..lines.size - 1].map(line => {
    (number(line.words().filter(word => word != "?")[0]), line.has('?'))
  })

  expect printed == changes_by_line(comparison.families, top).map(members => {
    (members.sum(change => change.growth()), has_doubts(members))
  })
}

// What a region holds in each snapshot, in KiB.
data Held { before: Few, after: Few }

// The figure and the count in the ranking's row that ends with these words.
fn summed_row(ranking_text: Str, words: Str) -> (Int, Int) {
  line = ranking_text.lines().first_where(line => line.ends_with(words)) else return (0, 0)
  (number(line.words().list()[0]), number(line.words().list()[1]))
}

// It has no digits, so that no two folders' files are one family.
fn folder_name(number: Int) -> Text { "x".repeat(number + 1) }

// Each folder's files are a family. What should be shown is taken from the counts alone.
test "a region that grew is never hidden by what the rest of its family did" (
  folders: List<List<Held>>,
  top: Few,
) {
  var before = List<Region>(), after = List<Region>()
  for folder, files in folders {
    for held in files {
      at = before.size
      region = Region {
        ..file(u64(at + 1), at * 8, at * 8 + 4),
        name: "/{folder_name(folder)}/part-{at}",
      }

      before.push(Region { ..region, resident: held.before })
      after.push(Region { ..region, resident: held.after })
    }
  }

  shown = copy report_on(before, after, top).split_text("\n\n")[3]
  var unlisted = (0, 0), shrank = (0, 0)
  for folder, files in folders {
    growth = files.sum(held => held.after - held.before)
    most = files.map(held => held.after - held.before).max() else 0
    if shown.cut_text("Mapped files: /{folder_name(folder)}/").1 is some(listing) {
      expect most > 0 and listing.lines()[1].trim().starts_with("+{most} at ")
    } else if most > 0 {
      unlisted = (unlisted.0 + growth, unlisted.1 + 1)
    } else if growth < 0 {
      shrank = (shrank.0 + growth, shrank.1 + 1)
    }
  }

  (grew, in_part) = (summed_row(shown, "that grew"), summed_row(shown, "that grew in part"))
  expect (grew.0 + in_part.0, grew.1 + in_part.1) == unlisted
  expect summed_row(shown, "that shrank") == shrank
}

// A change that didn't grow has no line in the ranking, so this list is its only mark.
test "each guess is listed as uncertain, or counted in the rest" (
  before: List<Piece>,
  after: List<Piece>,
  top: Few,
) {
  comparison = compared(map_of(before), map_of(after))
  var guesses = List<(Int, Text)>()
  for change in comparison.families.flat_map(family => copy family.members) {
    for move in change.moved_out.filter(move => move.is_guess()) {
      guesses.push((move.amount.held(), "{address(move.from)} to {address(move.to)}"))
    }

    for _ in verdicts.doubts_about(change).filter(doubt => doubt != :guessed_move) {
      guesses.push((change.growth().abs(), span(change)))
    }
  }

  expect listed_as_uncertain(comparison, guesses.size + 1).sorted() == guesses.sorted()

  few = listed_as_uncertain(comparison, top)
  expect few.sum(((at_stake, _)) => at_stake) == guesses.sum(((at_stake, _)) => at_stake)
  if guesses.size > top { expect few[top].1 == "{guesses.size - top} more" }
}

// What's at stake in each line, and the addresses that it names.
fn listed_as_uncertain(comparison: Comparison, top: Top) -> List<(Int, Text)> {
  (_, some(rest)) = text(comparison, top).cut_text("Uncertain matches\n") else return []
  rest.cut_text("\n\n").0.lines().map(line => {
    (at_stake, some(what)) = line.cut('?') else panic("the line has no mark")
    (number(at_stake.trim()), copy what.cut(':').0.trim())
  })
}

test "an interval's line is marked just if its leader or any move is in doubt" (
  before: List<Piece>,
  after: List<Piece>,
) {
  comparison = compared(map_of(before), map_of(after))
  guessed_moves = comparison.total(change => change.moved_in.count(move => move.is_guess()))
  leader = comparison.families.first_where(family => family.growth() > 0)
  expect interval(comparison).has('?')
    == (guessed_moves > 0 or (leader is some(family) and has_doubts(family.members)))
}

test "the guess with the most at stake is first, and says if others fit too" {
  before = [anonymous(100, 200, 8), anonymous(300, 2300, 900)]
  after = [anonymous(4000, 4100, 8), anonymous(4200, 4300, 8), anonymous(8000, 10_000, 900)]
  expect uncertain_matches(compared(before, after), 10) == """
    At stake     Uncertain matches
         900  ?  0004b000 to 007d0000: it has the same size, amount held and neighbors
           8  ?  00019000 to 003e8000: it has the same size, amount held and neighbors, but others fit too

    """
}

fn origin_at(second: Int, is_unsettled: Bool) -> snapshots.Origin {
  identity = snapshots.Identity {
    pid: 7,
    boot_id: "b",
    start_ticks: 1,
    code_address: 2,
    stack_address: 3,
  }

  snapshots.Origin { identity, name: "api", taken: Moment.from_ms(second * 1000), is_unsettled }
}

// The later snapshot is the one that may be unsettled.
fn compared_at(before: [Piece], after: [Piece], second: Int, is_unsettled: Bool) -> Comparison {
  comparisons.compare(
    Snapshot { origin: origin_at(5, is_unsettled: false), regions: map_of(before) },
    Snapshot { origin: origin_at(second, is_unsettled), regions: map_of(after) },
  )
}

test "an unsettled snapshot adds its warnings, and changes nothing else" (
  before: List<Piece>,
  after: List<Piece>,
) {
  settled = compared_at(before, after, 9, is_unsettled: false)
  unsettled = compared_at(before, after, 9, is_unsettled: true)
  expect text(unsettled, 3) == text(settled, 3).replace("09Z\n", "09Z\n{unsettled_warning}\n")

  line = copy interval(settled).trim_end()
  is_grew_most_empty = line.words().count() == 3
  gap = if is_grew_most_empty { "  " } else { " " }
  expect interval(unsettled) == "{line}{gap}(? unsettled snapshot)\n"
}

test "its warning is after one about order, and before one about a plain copy" {
  comparison = compared_at([], [], each(1, 9), is_unsettled: true)
  report = text(comparison, 3, Caveats { has_plain_copy: true, is_out_of_order: true })
  lines = report.lines()
  expect lines[1].ends_with(" first.") and lines[2] == unsettled_warning
  expect lines[3].starts_with("A plain copy")
}
