// Collects the values of several columns, and joins them into rows by their indexes.

must not panic

import ./failure { Offender, WalkError }
import ./key { Key, KeyField, key_spelling, read_key }
import ./oid { Oid, is_before, lies_beyond, precedes }
import ./reply { Binding }
import ./scan { Cell, Scan }

pub data Row {
  index: List<u32>,   // What follows a column's identifier in each of this row's cells.
  key: Key,           // One part for each of the layout's key fields.
  cells: List<Cell>,  // One for each of the layout's columns.
}

pub type Grid {
  pub readonly fields: List<KeyField>,
  pub readonly scans: List<Scan>,
  keys: Map<List<u32>, Key> = Map(),  // By index.
}
  claim every index, key in @keys { key_spelling(@fields, key) == index }
  claim every scan in @scans {
    every index, _ in scan.values { @keys.has(index) }
  }
  claim every index, _ in @keys {
    any scan in @scans { scan.values.has(index) }
  }

pub fn Grid.new(fields: [KeyField], columns: [Oid]) -> Grid {
  proved require every column in columns { oid.is_valid(column) }

  claim result.fields == fields and result.scans.size == columns.size
  claim every at, scan in result.scans { scan.column == columns[at] and scan.values.is_empty() }

  Grid { fields, scans: columns.map(column => Scan.new(column)) }
}

// Takes in the next binding that the device gave for a column.
pub fn Grid.add(edit self, column: Size, binding: Binding) fails WalkError {
  proved require column < @scans.size

  spec before = old @scans[column]
  spec is_beyond = lies_beyond(binding.oid, before.column)
  spec is_in_order = binding.answer is :end_of_view
    or if before.is_finished() { is_beyond } else { precedes(before.last, binding.oid) }

  claim (fails :not_advancing(_)) == not is_in_order
  claim if is_beyond { succeeds }
  claim if fails failure and is_in_order {
    failure is :bad_key(_) and (old self).has_bad_key(column, binding)
  }

  claim if fails { identical(self, old self) } else { @scans[column].holds(binding) }
  claim if fails :not_advancing(offender) | :bad_key(offender) {
    offender.column == column and offender.oid == binding.oid
  }

  claim if succeeds {
    scan = @scans[column]
    if binding.answer is :end_of_view {
      scan.is_at_end_of_view and scan.last == before.last and scan.values == before.values
    } else if before.is_finished() {
      identical(self, old self)
    } else {
      not scan.is_at_end_of_view and scan.last == binding.oid and scan.is_finished() == is_beyond
    }
  }

  claim @keeps_cells_of(old self) and @only_gains_from([binding], old self)
  claim every other in 0..@scans.size {
    other == column or identical(@scans[other], (old @scans)[other])
  }

  if @scans[column].ignores(binding) { return }
  if not @scans[column].is_advanced_by(binding) {
    fail :not_advancing(Offender { column, oid: binding.oid })
  }

  if @scans[column].index_of(binding) is some(index) and not @keys.has(index) {
    @keys[index] =
      read_key(@fields, index) else fail :bad_key(Offender { column, oid: binding.oid })
  }

  @scans[column].advance(binding)
}

// Returns a row for each index that has a value in any column, in the order of a walk.
pub fn Grid.rows(self) -> List<Row> {
  // A row's key spells its whole index, and each of its cells is what that column has there.
  claim every row in result {
    key_spelling(@fields, row.key) == row.index and row.cells.size == @scans.size
  }

  claim every row in result {
    every at, scan in @scans { row.cells[at] == scan.cell(row.index) }
  }

  // No value is left out, and no index is split over two rows.
  claim every scan in @scans {
    every index, _ in scan.values {
      any row in result { row.index == index }
    }
  }

  // No row is made up.
  claim every row in result {
    any cell in row.cells { cell is :present(_) }
  }

  claim every at in 1..result.size { precedes(result[at - 1].index, result[at].index) }

  indexes = @keys.keys().sorted()
  prove every at in 1..indexes.size { precedes(indexes[at - 1], indexes[at]) } by {
    prove is_before(indexes[at - 1], indexes[at])
  }

  indexes.map(index => Row { index, key: @keys[index], cells: @cells(index) })
}

// Returns what each column has at an index, whether or not there's a row for it.
pub fn Grid.cells(self, index: [u32]) -> List<Cell> { @scans.map(scan => scan.cell(index)) }

pub fn Grid.columns(self) -> List<Oid> { @scans.map(scan => scan.column) }

// The binding has a value for this column, under an index that the key fields don't fit.
pub spec fn Grid.has_bad_key(self, column: Size, binding: Binding) -> Bool {
  require column < @scans.size

  prefix = @scans[column].column
  binding.answer is :found(_)
    and binding.oid.starts_with(prefix)
    and read_key(@fields, binding.oid[prefix.size..]) is none
}

pub spec fn Grid.keeps_cells_of(self, earlier: Grid) -> Bool {
  @fields == earlier.fields
    and @scans.size == earlier.scans.size
    and every at, scan in @scans { scan.keeps_cells_of(earlier.scans[at]) }
}

pub spec fn Grid.only_gains_from(self, bindings: [Binding], earlier: Grid) -> Bool {
  @scans.size == earlier.scans.size
    and every at, scan in @scans { scan.only_gains_from(bindings, earlier.scans[at]) }
}
