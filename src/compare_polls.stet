// The call that compares two walks. It's a part, since it reads their grids, and comparison.stet
// does the work.

part of racktables

import ./change { is_only_gain }
import ./comparison { CompareError, Comparison, Role, keeps_markers }
import ./timing { Timing, rules_out_restart }

// Compares two polls of one table, and gives each counter's increase, or why there's none. A poll
// is what a walk has read, complete or not, with its timing. There's a role for each column.
export fn compare_polls(
  earlier: Walk,
  earlier_timing: Timing,
  later: Walk,
  later_timing: Timing,
  roles: [Role],
) -> Comparison fails CompareError {
  claim terminates

  spec has_one_layout = earlier.grid.fields == later.grid.fields
    and earlier.grid.scans.map(scan => scan.column) == later.grid.scans.map(scan => scan.column)
  spec has_each_role = roles.size == later.grid.scans.size
  spec is_in_order = earlier_timing.began_ms <= earlier_timing.ended_ms
    and earlier_timing.ended_ms < later_timing.began_ms <= later_timing.ended_ms

  // It only refuses what can't be compared, and its error is true.
  claim succeeds
    == (has_one_layout and has_each_role and not roles.has(:counter(0)) and is_in_order)
  claim if fails error {
    match error {
      :different_layouts => not has_one_layout
      :wrong_role_count => not has_each_role
      :zero_ceiling(position) => roles.get(position) is some(:counter(0))
      :times_out_of_order => not is_in_order
    }
  }

  claim if succeeds {
    result.interval_ms == later_timing.began_ms - earlier_timing.began_ms
      and result.is_complete == (earlier.is_complete() and later.is_complete())
  }

  // The rows are just the later poll's, in order.
  claim if succeeds and later.grid.rows() returns rows {
    result.rows.size == rows.size and every at, row in result.rows {
      row.index == rows[at].index and row.key == rows[at].key and row.cells.size == roles.size
    }
  }

  claim if succeeds {
    every row in result.rows {
      every at, cell in row.cells {
        cell.follows_rules(
          at, row.index, earlier.grid, earlier_timing, later.grid, later_timing, roles,
        )
      }
    }
  }

  // An increase is exactly what that row's counter gained between its two readings.
  claim if succeeds {
    every row in result.rows {
      every at, cell in row.cells {
        if cell is :change(:increase(amount)) {
          roles[at] is :counter(ceiling)
            and earlier.grid.scans[at].values.get(row.index) is some(before)
            and later.grid.scans[at].values.get(row.index) is some(after)
            and is_only_gain(
              amount,
              before,
              after,
              ceiling,
              later_timing.ended_ms - earlier_timing.began_ms,
            )
        }
      }
    }
  }

  // No increase is given across a restart, or a change of marker.
  claim if succeeds {
    every row in result.rows {
      if row.cells.any(cell => cell is :change(:increase(_))) {
        rules_out_restart(earlier_timing, later_timing)
          and keeps_markers(row.index, earlier.grid, later.grid, roles)
      }
    }
  }

  comparison.check(earlier.grid, earlier_timing, later.grid, later_timing, roles)

  span = timing.unbroken_span(earlier_timing, later_timing)
  Comparison {
    interval_ms: timing.interval(earlier_timing, later_timing),
    is_complete: earlier.is_complete() and later.is_complete(),
    rows: comparison.compare_rows(earlier.grid, later.grid, roles, span),
  }
}
