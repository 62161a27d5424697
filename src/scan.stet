// A walk's progress down one column.

must not panic

import ./oid { Oid, is_before, lies_beyond, precedes }
import ./reply { Binding }
import ./value { Value }

pub type Cell =
  | present(Value)
  | missing  // The device has no value here.
  | unread   // The walk hasn't got this far in the column.

pub type Scan {
  pub readonly column: Oid,
  // The last identifier that the device gave, or at first the column's own.
  pub readonly last: Oid,
  pub readonly is_at_end_of_view: Bool = false,
  pub readonly values: Map<List<u32>, Value> = Map(),  // By index.
}
  claim oid.is_valid(@column) and not precedes(@last, @column)
  claim every index, _ in @values { not precedes(@last, @column + index) }

pub fn Scan.new(column: Oid) -> Scan {
  proved require oid.is_valid(column)

  claim result.column == column and result.values.is_empty() and not result.is_finished()

  Scan { column, last: column }
}

pub fn Scan.is_finished(self) -> Bool {
  claim result == (@is_at_end_of_view or not @column.is_prefix_of(@last))

  @is_at_end_of_view or not @last.starts_with(@column)
}

// Returns true for an identifier beyond a column that has already ended. A batch runs on into
// whatever follows a column, and the order there says nothing about the table.
pub fn Scan.ignores(self, binding: Binding) -> Bool {
  @is_finished()
    and binding.answer is not :end_of_view
    and is_before(@column, binding.oid)
    and not binding.oid.starts_with(@column)
}

// Returns true if the column hasn't ended, and the binding comes after all that the device has
// given. An end of view always advances, whatever identifier it carries.
pub fn Scan.is_advanced_by(self, binding: Binding) -> Bool {
  binding.answer is :end_of_view or (not @is_finished() and is_before(@last, binding.oid))
}

// Returns the index of the cell that a binding fills, or none if it has no value for this column.
pub fn Scan.index_of(self, binding: Binding) -> [u32]? {
  from binding
  claim (result is not none) == (binding.answer is :found(_) and binding.oid.starts_with(@column))
  claim if result is some(index) { binding.oid == @column + index }

  if binding.answer is :found(_) { binding.oid.strip_prefix(@column) } else { none }
}

pub fn Scan.advance(edit self, binding: Binding) {
  proved require @is_advanced_by(binding)

  claim @column == old @column
  claim @is_at_end_of_view == (binding.answer is :end_of_view)
  claim @last == if binding.answer is :end_of_view { old @last } else { binding.oid }
  claim @is_finished() == (binding.answer is :end_of_view or lies_beyond(binding.oid, @column))

  claim @holds(binding) and @keeps_cells_of(old self) and @only_gains_from([binding], old self)

  if binding.answer is :end_of_view {
    @is_at_end_of_view = true
    return
  }

  // Whatever the last identifier had passed, a later one has passed too.
  proof oid.order_is_transitive(@column, @last, binding.oid)
  prove every index: List<u32> {
    if not precedes(@last, @column + index) { not precedes(binding.oid, @column + index) }
  } by {
    oid.order_is_transitive(@column + index, @last, binding.oid)  // cell <= last < binding
  }

  proof oid.order_is_strict(binding.oid, binding.oid)

  if binding.answer is :found(value) and @index_of(binding) is some(index) {
    @values[index] = value
  }

  @last = binding.oid
}

pub fn Scan.cell(self, index: [u32]) -> Cell {
  claim (result is :unread) == not @has_passed(index)
  claim if @values.get(index) is some(value) {
    result == :present(value)
  } else {
    result is not :present(_)
  }

  claim if @is_finished() { result is not :unread } by {
    // A finished scan's last identifier lies beyond the column.
    oid.order_is_strict(@column, @last)
    oid.beyond_every_cell(@last, @column)  // So it comes after this cell's.
    oid.order_is_strict(@column + index, @last)
  }

  if @values.get(index) is some(value) { return :present(value) }
  if @is_at_end_of_view or not is_before(@last, @column + index) { :missing } else { :unread }
}

// The device has given this cell's identifier or a later one, or has said that none is left.
pub spec fn Scan.has_passed(self, index: [u32]) -> Bool {
  @is_at_end_of_view or not precedes(@last, @column + index)
}

// A cell that has been called present or missing never changes.
pub spec fn Scan.keeps_cells_of(self, earlier: Scan) -> Bool {
  @column == earlier.column and every index: List<u32> {
    if earlier.has_passed(index) {
      @has_passed(index) and @values.get(index) == earlier.values.get(index)
    }
  }
}

// The binding has taken effect: its value for this column is in its cell, or its end is the scan's.
pub spec fn Scan.holds(self, binding: Binding) -> Bool {
  if binding.answer is :found(value) and binding.oid.starts_with(@column) {
    @values.get(binding.oid[@column.size..]) == value
  } else {
    binding.answer is not :end_of_view or @is_at_end_of_view
  }
}

// Each value that's new came in one of the bindings, under exactly its cell's identifier.
pub spec fn Scan.only_gains_from(self, bindings: [Binding], earlier: Scan) -> Bool {
  every index, value in @values {
    earlier.values.get(index) == value or any binding in bindings {
      binding.oid == @column + index and binding.answer == :found(value)
    }
  }
}
