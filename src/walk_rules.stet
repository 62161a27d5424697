// The terms that a walk's claims are written in. Nothing here runs.

part of racktables

// Each export that edits a walk has to claim this, which test/header.sh checks. It isn't a
// `claim every pub method`, since the C header calls those "not proved" even when they are.
spec fn Walk.continues(self, earlier: Walk) -> Bool {
  (earlier.failure is none or identical(self, earlier))
    and @version == earlier.version
    and @community == earlier.community
    and @grid.keeps_cells_of(earlier.grid)
    and @keeps_ids_of(earlier)
}

// An id that has been sent is spent for good, unless the walk still asks the same question.
spec fn Walk.keeps_ids_of(self, earlier: Walk) -> Bool {
  asks_the_same = identical(@grid, earlier.grid)
    and @batch_size == earlier.batch_size
    and @max_columns == earlier.max_columns

  @spent_ids.has_all(earlier.spent_ids) and every id in earlier.current_ids {
    @spent_ids.has(id) or (asks_the_same and @current_ids.has(id))
  }
}

// What a walk does with a reply that has no error status. A column only moves on, or ends, where
// the device says so, and the walk only ends with an error that says what's wrong with the reply.
// Otherwise each binding advanced and is kept, and the next request resumes where they stopped.
spec fn Walk.takes_values(self, earlier: Walk, delivery: Delivery) -> Bool {
  count = delivery.bindings.size

  delivery.explains_moves_in(@grid)
    and if count == 0 or (earlier.batch_size == 1 and count != delivery.columns.size) {
      @failure is some(:wrong_count(named)) and named == count
    } else if @failure is some(failure) {
      delivery.explains_failure(failure, @grid)
    } else {
      delivery.advances_throughout()
        and delivery.is_kept_in(@grid)
        and delivery.is_resumed_by(@grid)
    }
}

// What a walk does about an error status. It never fills a cell, and only "no such name" ends a
// column. The numbers are written out again, from RFC 3416.
spec fn Walk.obeys_status(self, earlier: Walk, columns: [Size], reply: Reply) -> Bool {
  blamed = columns.get(reply.error_index - 1)

  if reply.error_status == 2 and earlier.batch_size == 1 and blamed is some(column) {
    return @failure is none and ends_only(@grid, earlier.grid, column)
  }

  identical(@grid, earlier.grid)
    and if reply.error_status != 1 {
      @failure is some(:refused(refusal))
        and refusal.status == reply.error_status
        and refusal.column == blamed
    } else if earlier.batch_size > 1 {
      @failure is none
        and @batch_size == earlier.batch_size / 2
        and @max_columns == earlier.max_columns
    } else if columns.size > 1 {
      @failure is none and @batch_size == 1 and @max_columns == columns.size / 2
    } else {
      @failure == :too_big
    }
}

// This column has ended, and no column has a new value.
spec fn ends_only(grid: Grid, earlier: Grid, ended: Size) -> Bool {
  grid.scans.size == earlier.scans.size and every column, scan in grid.scans {
    before = earlier.scans[column]
    scan.last == before.last
      and scan.values == before.values
      and scan.is_at_end_of_view == (before.is_at_end_of_view or column == ended)
  }
}
