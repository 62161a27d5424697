// The terms that a walk's claims are written in. Nothing here runs.

part of racktables

// Each export that edits a walk has to claim this, which test/header.sh checks. It isn't a
// `claim every pub method`, since the C header calls those "not proved" even when they are.
spec fn Walk.continues(self, earlier: Walk) -> Bool {
  (earlier.failure is none or identical(self, earlier))
    and @version == earlier.version
    and @community == earlier.community
    and @grid.keeps_cells_of(earlier.grid)
    and @keeps_ids_of(earlier)
}

// An id that has been sent is spent for good, unless the walk still asks the same question.
spec fn Walk.keeps_ids_of(self, earlier: Walk) -> Bool {
  asks_the_same = identical(@grid, earlier.grid)
    and @batch_size == earlier.batch_size
    and @max_columns == earlier.max_columns

  @spent_ids.has_all(earlier.spent_ids) and every id in earlier.current_ids {
    @spent_ids.has(id) or (asks_the_same and @current_ids.has(id))
  }
}

// What a walk does about an error status. The numbers are written out again, from RFC 3416.
spec fn Walk.obeys_status(self, earlier: Walk, columns: [Size], reply: Reply) -> Bool {
  blamed = columns.get(reply.error_index - 1)

  if reply.error_status == 2 and earlier.batch_size == 1 and blamed is some(column) {
    return @failure is none and ends_only(@grid, earlier.grid, column)
  }

  identical(@grid, earlier.grid)
    and if reply.error_status != 1 {
      @failure is some(:refused(refusal))
        and refusal.status == reply.error_status
        and refusal.column == blamed
    } else if earlier.batch_size > 1 {
      @failure is none
        and @batch_size == earlier.batch_size / 2
        and @max_columns == earlier.max_columns
    } else if columns.size > 1 {
      @failure is none and @batch_size == 1 and @max_columns == columns.size / 2
    } else {
      @failure == :too_big
    }
}

// This column has ended, and no column has a new value.
spec fn ends_only(grid: Grid, earlier: Grid, ended: Size) -> Bool {
  grid.scans.size == earlier.scans.size and every column, scan in grid.scans {
    before = earlier.scans[column]
    scan.last == before.last
      and scan.values == before.values
      and scan.is_at_end_of_view == (before.is_at_end_of_view or column == ended)
  }
}

// A column has only moved to an identifier that was given for it, and has only reached the end of
// the view if that was given for it.
spec fn only_moves_by(grid: Grid, earlier: Grid, columns: [Size], bindings: [Binding]) -> Bool {
  require columns.size > 0

  grid.scans.size == earlier.scans.size and every column, scan in grid.scans {
    before = earlier.scans[column]
    (scan.last == before.last or any at, binding in bindings {
      columns[at % columns.size] == column
        and binding.answer is not :end_of_view
        and binding.oid == scan.last
    })
      and (scan.is_at_end_of_view == before.is_at_end_of_view or any at, binding in bindings {
        columns[at % columns.size] == column and binding.answer is :end_of_view
      })
  }
}

// Each value that's new came in its own column's place in the reply, under its cell's identifier.
spec fn only_gains_in_place(
  grid: Grid,
  earlier: Grid,
  columns: [Size],
  bindings: [Binding],
) -> Bool {
  require columns.size > 0

  grid.scans.size == earlier.scans.size and every column, scan in grid.scans {
    every index, value in scan.values {
      earlier.scans[column].values.get(index) == value or any at, binding in bindings {
        columns[at % columns.size] == column
          and binding.oid == scan.column + index
          and binding.answer == :found(value)
      }
    }
  }
}

// Each column that was asked about has ended if the reply ended it, and otherwise stands at the
// last identifier given for it.
spec fn stops_after(grid: Grid, earlier: Grid, columns: [Size], bindings: [Binding]) -> Bool {
  require columns.size > 0, grid.scans.size == earlier.scans.size
  require every column in columns { column < grid.scans.size }

  every next in bindings.size..bindings.size + columns.size {
    scan = grid.scans[columns[next % columns.size]]
    scan.is_finished() == has_ended_before(earlier, columns, bindings, next)
      and (scan.is_finished() or scan.last == previous(earlier, columns, bindings, next))
  }
}

// Each binding's value is in the column that it was given for.
spec fn holds_all(grid: Grid, columns: [Size], bindings: [Binding]) -> Bool {
  require columns.size > 0, every column in columns { column < grid.scans.size }

  every at, binding in bindings { grid.scans[columns[at % columns.size]].holds(binding) }
}

spec fn all_advance(grid: Grid, columns: [Size], bindings: [Binding]) -> Bool {
  require columns.size > 0, every column in columns { column < grid.scans.size }

  every at in 0..bindings.size { advances(grid, columns, bindings, at) }
}

// Until its column has ended, an identifier has to come after the one before it. From then on, it
// only has to lie beyond the column.
spec fn advances(grid: Grid, columns: [Size], bindings: [Binding], at: Int) -> Bool {
  require 0 <= at < bindings.size
  require columns.size > 0, every column in columns { column < grid.scans.size }

  binding = bindings[at]
  binding.answer is :end_of_view
    or if has_ended_before(grid, columns, bindings, at) {
      lies_beyond(binding.oid, grid.scans[columns[at % columns.size]].column)
    } else {
      precedes(previous(grid, columns, bindings, at), binding.oid)
    }
}

// The error names one of the bindings and its column, and is true of that binding. Those before it
// advanced, and their values are kept.
spec fn is_at_fault(
  failure: WalkError,
  grid: Grid,
  earlier: Grid,
  columns: [Size],
  bindings: [Binding],
) -> Bool {
  require columns.size > 0, grid.scans.size == earlier.scans.size
  require every column in columns { column < grid.scans.size }

  :not_advancing(offender) | :bad_key(offender) = failure else return false
  any at, binding in bindings {
    offender.column == columns[at % columns.size]
      and offender.oid == binding.oid
      and all_advance(earlier, columns, bindings[..at])
      and holds_all(grid, columns, bindings[..at])
      and if failure is :bad_key(_) {
        earlier.has_bad_key(offender.column, binding)
      } else {
        not advances(earlier, columns, bindings, at)
      }
  }
}

// This binding's column had already ended, by an end of view or an identifier beyond it. One round
// back is enough, since nothing else advances after those.
spec fn has_ended_before(grid: Grid, columns: [Size], bindings: [Binding], at: Int) -> Bool {
  require 0 <= at < bindings.size + columns.size
  require columns.size > 0, every column in columns { column < grid.scans.size }

  scan = grid.scans[columns[at % columns.size]]
  if at < columns.size { return scan.is_finished() }

  before = bindings[at - columns.size]
  before.answer is :end_of_view or lies_beyond(before.oid, scan.column)
}

// What a binding has to come after: the identifier that was asked about, or the one a round
// earlier.
spec fn previous(grid: Grid, columns: [Size], bindings: [Binding], at: Int) -> [u32] {
  require 0 <= at < bindings.size + columns.size
  require columns.size > 0, every column in columns { column < grid.scans.size }

  if at < columns.size { grid.scans[columns[at]].last } else { bindings[at - columns.size].oid }
}
