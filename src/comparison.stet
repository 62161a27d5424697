// Compares what two walks have read, row by row.

must not panic

import ./change { Change, Span, measure }
import ./grid { Grid }
import ./key { Key }
import ./scan { Cell }
import ./timing { Timing }

pub type Role =
  | counter(u64)  // Its ceiling, which is the most that it can gain in a second.
  | marker        // It changes when its row comes to mean something else, as a port's name does.
  | plain

pub data Comparison {
  interval_ms: u64,         // From the earlier poll's beginning to the later's.
  is_complete: Bool,        // Both walks were complete.
  rows: List<ComparedRow>,  // The later poll's, in order.
}

pub data ComparedRow { index: List<u32>, key: Key, cells: List<ComparedCell> }

pub type ComparedCell =
  | change(Change)  // In a counter's column.
  | later(Cell)     // In any other column, the later poll's cell.

pub type CompareError =
  | different_layouts
  | wrong_role_count
  | zero_ceiling(Size)  // The role's position, counting from 0.
  | times_out_of_order

export fn CompareError.message(self) -> Text {
  match self {
    :different_layouts => "the polls have different key fields or columns"
    :wrong_role_count => "there has to be exactly one role for each column"
    :zero_ceiling(position) => "column {position} has a ceiling of 0"
    :times_out_of_order =>
      "each poll has to begin by its end, and the later after the earlier's end"
  }
}

pub fn check(
  earlier: Grid,
  earlier_timing: Timing,
  later: Grid,
  later_timing: Timing,
  roles: [Role],
) fails CompareError {
  if earlier.fields != later.fields or earlier.columns() != later.columns() {
    fail :different_layouts
  }

  if roles.size != later.scans.size { fail :wrong_role_count }
  if roles.find_where(role => role is :counter(0)) is some(position) {
    fail :zero_ceiling(position)
  }

  if not timing.are_in_order(earlier_timing, later_timing) { fail :times_out_of_order }
}

// The span is none if the device restarted.
pub fn compare_rows(earlier: Grid, later: Grid, roles: [Role], span: Span?) -> List<ComparedRow> {
  proved require earlier.scans.size == roles.size and later.scans.size == roles.size

  // The grids have the same key fields, so the same index is the same whole key.
  later.rows().map(row => ComparedRow {
    index: row.index,
    key: row.key,
    cells: compare_cells(earlier.cells(row.index), row.cells, roles, span),
  })
}

fn compare_cells(before: [Cell], after: [Cell], roles: [Role], span: Span?) -> List<ComparedCell> {
  proved require before.size == roles.size and after.size == roles.size

  claim result.size == roles.size and every at, cell in result {
    if roles[at] is :counter(ceiling) {
      markers = compare_markers(before, after, roles)
      cell == :change(compare_counter(before[at], after[at], ceiling, markers, span))
    } else {
      cell == :later(after[at])
    }
  }

  markers = compare_markers(before, after, roles)
  List.filled_by(roles.size, at => match roles[at] {
    :counter(ceiling) => :change(compare_counter(before[at], after[at], ceiling, markers, span))
    :marker | :plain => :later(after[at])
  })
}

// What a row's markers show, taken together.
type Markers = same | different | unread

fn compare_markers(before: [Cell], after: [Cell], roles: [Role]) -> Markers {
  proved require before.size == roles.size and after.size == roles.size

  claim (result is :unread) == any at, role in roles {
    role is :marker and (before[at] is :unread or after[at] is :unread)
  }

  claim if result is not :unread {
    (result is :different) == any at, role in roles { role is :marker and before[at] != after[at] }
  }

  var markers = Markers.same
  for at, role in roles {
    if role is not :marker { continue }
    if before[at] is :unread or after[at] is :unread { return :unread }
    if before[at] != after[at] { markers = :different }
  }

  markers
}

fn compare_counter(
  before: Cell,
  after: Cell,
  ceiling: u64,
  markers: Markers,
  span: Span?,
) -> Change {
  unbroken = span else return :restarted
  if before is :unread or after is :unread or markers is :unread { return :unread }
  (:present(first), :present(second)) = (before, after) else return :missing
  if markers is :different { return :replaced }
  measure(first, second, ceiling, unbroken)
}

// The rules for one cell of a comparison, in the row with this index.
pub spec fn ComparedCell.follows_rules(
  self,
  column: Size,
  index: [u32],
  earlier: Grid,
  earlier_timing: Timing,
  later: Grid,
  later_timing: Timing,
  roles: [Role],
) -> Bool {
  require column < roles.size, earlier.scans.size == roles.size, later.scans.size == roles.size

  before = earlier.scans[column].cell(index)
  after = later.scans[column].cell(index)
  :counter(ceiling) = roles[column] else return self is :later(cell) and cell == after
  :change(change) = self else return false

  span = later_timing.ended_ms - earlier_timing.began_ms
  if later_timing.uptime < earlier_timing.uptime or 10 * later_timing.uptime < span {
    return change is :restarted
  }

  is_unread = any at, role in roles {
    (at == column or role is :marker)
      and (earlier.scans[at].cell(index) is :unread or later.scans[at].cell(index) is :unread)
  }

  is_replaced = any at, role in roles {
    role is :marker and earlier.scans[at].cell(index) != later.scans[at].cell(index)
  }

  if is_unread { return change is :unread }
  (:present(first), :present(second)) = (before, after) else return change is :missing
  if is_replaced { change is :replaced } else { change.is_measure_of(first, second, ceiling, span) }
}

// Both walks have read each marker at this index, and have the same value for it or none.
pub spec fn keeps_markers(index: [u32], earlier: Grid, later: Grid, roles: [Role]) -> Bool {
  require earlier.scans.size == roles.size, later.scans.size == roles.size

  every at, role in roles {
    if role is :marker {
      earlier.scans[at].has_passed(index)
        and later.scans[at].has_passed(index)
        and earlier.scans[at].values.get(index) == later.scans[at].values.get(index)
    }
  }
}
