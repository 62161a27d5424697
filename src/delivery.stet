// What a reply's bindings have to do to the grid, in terms for a walk's claims. Nothing here runs.

import ./failure { WalkError }
import ./grid { Grid }
import ./oid { lies_beyond, precedes }
import ./reply { Binding }

// A reply's bindings, with the columns that were asked about and the grid as it was before them.
pub spec data Delivery { earlier: Grid, columns: [Size], bindings: [Binding] }
  where columns.size > 0 and every column in columns { column < earlier.scans.size }

// A column has only moved to an identifier that was given for it, and has only reached the end of
// the view if that was given for it.
pub spec fn Delivery.explains_moves_in(self, grid: Grid) -> Bool {
  grid.scans.size == @earlier.scans.size and every column, scan in grid.scans {
    before = @earlier.scans[column]
    (scan.last == before.last or any at, binding in @bindings {
      @column_at(at) == column and binding.answer is not :end_of_view and binding.oid == scan.last
    })
      and (scan.is_at_end_of_view == before.is_at_end_of_view or any at, binding in @bindings {
        @column_at(at) == column and binding.answer is :end_of_view
      })
  }
}

// Each value that's new came in its own column's place in the reply, under its cell's identifier.
pub spec fn Delivery.explains_values_in(self, grid: Grid) -> Bool {
  grid.scans.size == @earlier.scans.size and every column, scan in grid.scans {
    every index, value in scan.values {
      @earlier.scans[column].values.get(index) == value or any at, binding in @bindings {
        @column_at(at) == column
          and binding.oid == scan.column + index
          and binding.answer == :found(value)
      }
    }
  }
}

// Each binding's value is in the column that it was given for.
pub spec fn Delivery.is_kept_in(self, grid: Grid) -> Bool {
  grid.scans.size == @earlier.scans.size
    and every at, binding in @bindings { grid.scans[@column_at(at)].holds(binding) }
}

// Each column that was asked about has ended if the reply ended it, and otherwise stands at the
// last identifier given for it.
pub spec fn Delivery.is_resumed_by(self, grid: Grid) -> Bool {
  grid.scans.size == @earlier.scans.size
    and every next in @bindings.size..@bindings.size + @columns.size {
      scan = grid.scans[@column_at(next)]
      scan.is_finished() == @column_has_ended_before(next)
        and (scan.is_finished() or scan.last == @oid_before(next))
    }
}

// The error names one of the bindings and its column, and is true of that binding. Those before it
// advanced, and their values are kept.
pub spec fn Delivery.explains_failure(self, failure: WalkError, grid: Grid) -> Bool {
  :not_advancing(offender) | :bad_key(offender) = failure else return false
  any at, binding in @bindings {
    offender.column == @column_at(at)
      and offender.oid == binding.oid
      and @up_to(at).advances_throughout()
      and @up_to(at).is_kept_in(grid)
      and if failure is :bad_key(_) {
        @earlier.has_bad_key(offender.column, binding)
      } else {
        not @advances_at(at)
      }
  }
}

pub spec fn Delivery.advances_throughout(self) -> Bool {
  every at in 0..@bindings.size { @advances_at(at) }
}

// Just the bindings before this position.
pub spec fn Delivery.up_to(self, at: Int) -> Delivery {
  require 0 <= at <= @bindings.size

  Delivery { ..self, bindings: @bindings[..at] }
}

// Until its column has ended, an identifier has to come after the one before it. From then on, it
// only has to lie beyond the column.
spec fn Delivery.advances_at(self, at: Int) -> Bool {
  require 0 <= at < @bindings.size

  binding = @bindings[at]
  binding.answer is :end_of_view
    or if @column_has_ended_before(at) {
      lies_beyond(binding.oid, @earlier.scans[@column_at(at)].column)
    } else {
      precedes(@oid_before(at), binding.oid)
    }
}

// This position's column had already ended, by an end of view or an identifier beyond it. One round
// back is enough, since nothing else advances after those.
pub spec fn Delivery.column_has_ended_before(self, at: Int) -> Bool {
  require 0 <= at < @bindings.size + @columns.size

  scan = @earlier.scans[@column_at(at)]
  if at < @columns.size { return scan.is_finished() }

  before = @bindings[at - @columns.size]
  before.answer is :end_of_view or lies_beyond(before.oid, scan.column)
}

// What the binding at this position has to come after: the identifier that was asked about, or the
// one a round earlier.
pub spec fn Delivery.oid_before(self, at: Int) -> [u32] {
  require 0 <= at < @bindings.size + @columns.size

  if at < @columns.size {
    @earlier.scans[@column_at(at)].last
  } else {
    @bindings[at - @columns.size].oid
  }
}

// The column that a position in the reply is for. They go round the asked columns in turn.
spec fn Delivery.column_at(self, at: Int) -> Size {
  require at >= 0

  @columns[at % @columns.size]
}
