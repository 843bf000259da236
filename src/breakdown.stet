// The figures in the table of causes.
import ./changes { Change }
import ./comparisons { Comparison }
import ./families { Family }
import ./proofs/grouping
import ./verdicts { Cause }

pub data Figures { growth: Int = 0, resident: Int = 0, swap: Int = 0, back_from_swap: Int = 0 }

pub data Row { cause: Cause, figures: Figures }

// There's a row for each cause that has anything to show.
pub data Breakdown { rows: List<Row>, total: Figures }

type Column = growth | resident | swap | back_from_swap

spec fn Figures.at(self, column: Column) -> Int {
  match column {
    :growth => @growth
    :resident => @resident
    :swap => @swap
    :back_from_swap => @back_from_swap
  }
}

// What a change adds to a column.
spec fn share_of(change: Change, column: Column) -> Int {
  match column {
    :growth => change.exact_growth()
    :resident => change.now.resident - change.was.resident
    :swap => change.now.swap - change.was.swap
    :back_from_swap => change.exact_back_from_swap()
  }
}

// The sum of a column over the families that have a cause, or over them all.
spec fn subtotal(ranked: [Family], cause: Cause?, column: Column) -> Int {
  ranked.sum(family => {
    if cause is none or cause == family.cause {
      family.members.sum(change => share_of(change, column))
    } else {
      0
    }
  })
}

pub fn by_cause(comparison: Comparison) -> Breakdown {
  // Each row has the figures of its cause's families, and in each column the rows add up.
  claim every row in result.rows {
    every column: Column {
      row.figures.at(column) == subtotal(comparison.families, row.cause, column)
    }
  }

  claim every column: Column {
    result.rows.sum(row => row.figures.at(column)) == result.total.at(column)
  }

  // The totals are the change in the snapshots' own.
  claim result.total.resident == comparison.after.resident - comparison.before.resident
  claim result.total.swap == comparison.after.swap - comparison.before.swap
  claim result.total.growth == result.total.resident + result.total.swap

  // No more is back from swap than the swap counts fell by, so nothing is if no count fell.
  claim result.total.back_from_swap
    <= comparison.changes().sum(change => change.lineage.swap_fall())

  var rows = List<Row>()
  for done, cause in Cause.all {
    invariant every row in rows {
      every column: Column {
        row.figures.at(column) == subtotal(comparison.families, row.cause, column)
      }
    }

    invariant every column: Column {
      rows.sum(row => row.figures.at(column))
        == Cause.all[..done].sum(each => subtotal(comparison.families, each, column))
    }

    figures = figures_of(comparison.families, cause)
    if figures != Figures {} { rows.push(Row { cause, figures }) }
  }

  prove every column: Column {
    Cause.all.sum(each => subtotal(comparison.families, each, column))
      == subtotal(comparison.families, none, column)
  } by {
    each_family_has_one_cause(comparison.families, column)
  }

  prove every column: Column {
    subtotal(comparison.families, none, column)
      == comparison.changes().sum(change => share_of(change, column))
  } by {
    grouping.sum_by_group(
      comparison.families,
      family => family.members,
      change => share_of(change, column),
    )
  }

  total = figures_of(comparison.families, none)
  prove total.at(:growth) == changes.total_growth(comparison.changes())
  prove total.at(:resident) == changes.total_resident_change(comparison.changes())
  prove total.at(:swap) == changes.total_swap_change(comparison.changes())
  prove total.at(:back_from_swap) <= changes.total_swap_fall(comparison.changes())
  Breakdown { rows, total }
}

fn figures_of(ranked: [Family], cause: Cause?) -> Figures {
  claim every column: Column { result.at(column) == subtotal(ranked, cause, column) }

  var figures = Figures {}
  for family in ranked {
    if cause is none or cause == family.cause { figures.add(family.members) }
  }

  figures
}

fn Figures.add(edit self, members: [Change]) {
  claim every column: Column {
    @at(column) == (old self).at(column) + members.sum(change => share_of(change, column))
  }

  @growth += members.sum(change => change.growth())
  @resident += members.sum(change => change.resident_change())
  @swap += members.sum(change => change.swap_change())
  @back_from_swap += members.sum(change => change.back_from_swap())
}

proof fn each_family_has_one_cause(ranked: [Family], column: Column) {
  claim Cause.all.sum(cause => subtotal(ranked, cause, column)) == subtotal(ranked, none, column)
}
