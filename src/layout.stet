// A caller's description of a table.

must not panic

import ./key { KeyField }
import ./oid { Oid }

// The columns may come from several of a MIB's tables, if those have the same key.
pub data Layout { key: List<KeyField>, columns: List<Oid> }

// A position counts from 0.
pub type SetupError =
  | no_key
  | no_columns
  | implied_not_last(Size)  // The key field at this position would leave nothing for the next.
  | bad_column(Size)        // The column at this position isn't a valid identifier.
  | bad_batch_size

export fn SetupError.message(self) -> Text {
  match self {
    :no_key => "the layout has no key fields"
    :no_columns => "the layout has no columns"
    :implied_not_last(position) => "key field {position} is implied, but isn't the last"
    :bad_column(position) => "column {position} isn't a valid identifier"
    :bad_batch_size => "the batch size has to be at least 1"
  }
}

pub fn Layout.check(self) fails SetupError {
  claim if succeeds {
    every column in @columns { oid.is_valid(column) }
  }

  if @key.is_empty() { fail :no_key }
  if @columns.is_empty() { fail :no_columns }

  leading = @key[..@key.size - 1]
  if leading.find_where(field => field is :implied_string | :implied_oid) is some(position) {
    fail :implied_not_last(position)
  }

  if @columns.find_where(column => not oid.is_valid(column)) is some(position) {
    fail :bad_column(position)
  }
}
