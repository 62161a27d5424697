// Why a walk ends early.

must not panic

import ./oid { Oid, format_oid }

pub type WalkError =
  | not_advancing(Offender)  // An identifier doesn't come after the one before it in its column.
  | bad_key(Offender)        // A cell's index doesn't fit the layout's key fields.

// An identifier in a reply, and the position in the layout of the column that it was given for.
pub data Offender { column: Size, oid: Oid }

export fn WalkError.message(self) -> Text {
  match self {
    :not_advancing(at) => "column {at.column} failed to advance at {format_oid(at.oid)}"
    :bad_key(at) => "in column {at.column}, {format_oid(at.oid)} doesn't fit the key fields"
  }
}
