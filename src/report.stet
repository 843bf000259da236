// The report as text. Whatever a table leaves out is summed in a row, so each adds up to its total.
import printf
import unicode
import ./breakdown { Breakdown, Figures }
import ./changes { Change, Move }
import ./comparisons { Comparison }
import ./families { Family }
import ./formats { address, rounded, signed }
import ./kinds { Choice, Kind }
import ./verdicts { Doubt, Story }

const members_shown = 3

pub const unsettled_warning = "Careful: regions kept changing while a snapshot was read, so one may be missing or counted twice."

// How many are listed of the families that grew, those that grew in part, and uncertain matches.
pub type Top = Int where it >= 1

// What's amiss in a series, which a comparison of its first and last snapshots may not show.
pub data Caveats { has_plain_copy: Bool = false, is_out_of_order: Bool = false }

pub fn text(comparison: Comparison, top: Top, caveats: Caveats = Caveats {}) -> Text {
  by_cause = breakdown.by_cause(comparison)
  sections: List<Text> = [
    subject(comparison, caveats)
      + counting(comparison.only)
      + headline(comparison, by_cause.total.back_from_swap),
    totals(comparison),
    totals_by_kind(comparison),
    causes(by_cause),
    ranking(comparison.families, top),
    uncertain_matches(comparison, top),
    stories(comparison),
  ]

  sections.filter(section => not section.is_empty()).join("\n")
}

// Says what was compared, and warns of what's amiss with it.
fn subject(comparison: Comparison, caveats: Caveats) -> Text {
  var lines = "", is_reversed = false
  if comparison.from is some(from) and comparison.to is some(to) {
    lines.add("{printf.replace_control_chars(to.name)} (pid {to.identity.pid}), ")
    lines.add("from {formats.moment(from.taken)} to {formats.moment(to.taken)}\n")
    is_reversed = to.taken < from.taken
  }

  if is_reversed {
    lines.add("Careful: the later snapshot was given first.\n")
  } else if caveats.is_out_of_order {
    lines.add("Careful: the snapshots weren't given oldest first.\n")
  }

  if comparison.is_unsettled() { lines.add("{unsettled_warning}\n") }
  if comparison.from is none or comparison.to is none or caveats.has_plain_copy {
    lines.add("A plain copy of smaps doesn't name its process, so that wasn't checked.\n")
  }

  lines
}

fn counting(only: Choice?) -> Text {
  choice = only else return ""
  "Counting only: {choice.listed.map(kind => kind.title).join(", ")}.\n"
}

fn headline(comparison: Comparison, back: Int) -> Text {
  growth = comparison.growth()
  var line: Text = match growth.sign() {
    1 => "It grew by {rounded(growth)}."
    0 => "Its total didn't change."
    else => "It shrank by {rounded(-growth)}."
  }

  out = comparison.total(change => change.out_to_swap())
  if back > 0 {
    line.add(" {rounded(back)} came back from swap, which isn't growth.")
  }

  if out > 0 {
    line.add(" {rounded(out)} went out to swap, and is still held.")
  }

  line + "\n"
}

fn totals(comparison: Comparison) -> Text {
  (before, after) = (comparison.before, comparison.after)
  rows: List<List<Text>> = [
    ["KiB", "Before", "After", "Change"],
    total_row("Resident", before.resident, after.resident),
    total_row("In swap", before.swap, after.swap),
    total_row("Total", before.held(), after.held()),
  ]

  unicode.format_table(rows, [:left, :right, :right, :right])
}

fn totals_by_kind(comparison: Comparison) -> Text {
  (before, after) = comparison.by_kind else return ""
  var rows: List<List<Text>> = [["Kind", "Before", "After", "Change"]]
  for kind in Kind.all {
    rows.push(total_row(kind.title, before.at(kind), after.at(kind)))
  }

  rows.push(total_row("Total", before.total(), after.total()))
  unicode.format_table(rows, [:left, :right, :right, :right])
}

fn total_row(label: Str, before: Int, after: Int) -> List<Text> {
  [label, before.with_commas(), after.with_commas(), signed(after - before)]
}

fn causes(shown: Breakdown) -> Text {
  var rows: List<List<Text>> = [["Cause", "Growth", "Resident", "In swap", "Back from swap"]]
  for row in shown.rows { rows.push(cause_row(row.cause.title, row.figures)) }
  rows.push(cause_row("Total", shown.total))
  unicode.format_table(rows, [:left, :right, :right, :right, :right])
}

fn cause_row(label: Str, figures: Figures) -> List<Text> {
  [
    label,
    signed(figures.growth),
    signed(figures.resident),
    signed(figures.swap),
    figures.back_from_swap.with_commas(),
  ]
}

fn ranking(ranked: [Family], top: Top) -> Text {
  tiers = families.tiers(ranked)
  var rows: List<List<Text>> = [["Growth", "", "Growing families"]]
  add_tier(edit rows, tiers.grew, top, "more that grew", at => "{at + 1}.")
  add_tier(edit rows, tiers.grew_in_part, top, "more that grew in part", _ => "Grew in part:")
  add_rest(edit rows, tiers.shrank, "that shrank")
  rows.push([signed(ranked.sum(family => family.growth())), "", "Total"])
  unicode.format_table(rows, [:right, :left, :left])
}

// Lists the first families, each with its label and its regions, and sums the rest in a row.
fn add_tier(
  edit rows: List<List<Text>>,
  tier: [Family],
  top: Top,
  what: Str,
  label: fn(Int) -> Text,
) {
  shown = tier.first_items(top)
  for at, family in shown {
    rows.push([signed(family.growth()), mark(family.is_uncertain()), "{label(at)} {title(family)}"])
    rows.append(member_rows(family))
  }

  add_rest(edit rows, tier[shown.size..], what)
}

fn title(family: Family) -> Text {
  "{family.cause.title}: {printf.replace_control_chars(family.name)}"
}

fn add_rest(edit rows: List<List<Text>>, rest: [Family], what: Str) {
  if rest.is_empty() { return }
  is_uncertain = rest.any(family => family.is_uncertain())
  rows.push([signed(rest.sum(family => family.growth())), mark(is_uncertain), "{rest.size} {what}"])
}

fn member_rows(family: Family) -> List<List<Text>> {
  changed = family.members.filter(change => change.growth() != 0)
  shown = changed.first_items(members_shown)
  var rows = shown.map(change => {
    var line = "{signed(change.growth())} at {span(change)}, {verdicts.story_of(change).phrase}"
    if change.role.given_name() is some(name) and name != family.name {
      line.add(", {printf.replace_control_chars(name)}")
    }

    member_row(verdicts.is_uncertain(change), line)
  })

  rest = changed[shown.size..]
  if not rest.is_empty() {
    line = "{signed(rest.sum(change => change.growth()))} in {rest.size.with_commas()} more"
    rows.push(member_row(rest.any(change => verdicts.is_uncertain(change)), line))
  }

  rows
}

fn member_row(is_uncertain: Bool, line: Str) -> List<Text> {
  ["", mark(is_uncertain), "     {line}"]
}

fn mark(is_uncertain: Bool) -> Text {
  if is_uncertain { "?" } else { "" }
}

fn span(change: Change) -> Text {
  "{address(change.lineage.start)}-{address(change.lineage.end)}"
}

// Lists the doubts, beginning with those that put the most memory at stake.
fn uncertain_matches(comparison: Comparison, top: Top) -> Text {
  var doubts = List<(Int, Text)>()
  for family in comparison.families {
    for change in family.members {
      for move in change.moved_in {
        if move.is_guess() { doubts.push((move.amount.held(), describe(move))) }
      }

      for doubt in verdicts.doubts_about(change) {
        if doubt is :guessed_move { continue }
        doubts.push((change.growth().abs(), "{span(change)}: {doubt.description}"))
      }
    }
  }

  if doubts.is_empty() { return "" }
  doubts.sort_by(((at_stake, _)) => -at_stake)
  var rows: List<List<Text>> = [["At stake", "", "Uncertain matches"]]
  for (at_stake, line) in doubts.first_items(top) { rows.push([at_stake.with_commas(), "?", line]) }
  if doubts.size > top {
    at_stake = doubts[top..].sum(((kib, _)) => kib)
    rows.push([at_stake.with_commas(), "?", "{(doubts.size - top).with_commas()} more"])
  }

  unicode.format_table(rows, [:right, :left, :left])
}

fn describe(move: Move) -> Text {
  rivals = if move.has_rivals and move.is_followed() { ", but others fit too" } else { "" }
  "{address(move.from)} to {address(move.to)}: {move.evidence.description}{rivals}"
}

fn stories(comparison: Comparison) -> Text {
  counts = Story.all.filter(story => story is not :moved_away).filter_map(story => {
    count = comparison.total(change => if verdicts.story_of(change) == story { 1 } else { 0 })
    if count > 0 { "{count.with_commas()} {story.phrase}" } else { none }
  })

  "Regions: {counts.join(", ")}.\n"
}

pub fn interval_heading(only: Choice?) -> Text {
  counting(only) + interval_row("Until", "Growth in KiB", "Back from swap", "Grew most")
}

// One line on one interval of a series.
pub fn interval(comparison: Comparison) -> Text {
  var leader = "", is_marked = false
  if comparison.families.first() is some(family) and family.growth() > 0 {
    is_marked = family.is_uncertain()
    leader = "{signed(family.growth())} {title(family)} {mark(is_marked)}"
  }

  // A guess elsewhere may have decided what's back from swap, or hidden the family that grew most.
  has_guessed_move =
    comparison.families.any(family => family.members.any(change => change.has_guessed_move()))
  if has_guessed_move and not is_marked { leader.add("(? {Doubt.guessed_move.description})") }
  if comparison.is_unsettled() {
    leader = "{leader.trim_end()} (? unsettled snapshot)".trim_start()
  }

  interval_row(
    comparison.to.map(origin => formats.moment(origin.taken)) else "unknown",
    signed(comparison.growth()),
    breakdown.by_cause(comparison).total.back_from_swap.with_commas(),
    leader,
  )
}

// The widths are fixed, since each row is printed before the next is known.
fn interval_row(until: Str, growth: Str, back: Str, leader: Str) -> Text {
  "{until.pad_end(20)}  {growth.pad_start(13)}  {back.pad_start(14)}  {leader}".trim_end() + "\n"
}
