// Why a walk ends early.

must not panic

import ./oid { Oid, format_oid }

pub type WalkError =
  | not_advancing(Offender)  // An identifier doesn't come after the one before it in its column.
  | bad_key(Offender)  // A cell's index doesn't fit the layout's key fields.
  | wrong_count(Size)  // The reply has this many values: none, or not one for each column asked.
  | too_big  // The device can't fit even one value in a reply.
  | refused(Refusal)

// An identifier in a reply, and the position in the layout of the column that it was given for.
pub data Offender { column: Size, oid: Oid }

// The device's error status (RFC 3416, section 3), and the column that it blames, if any.
pub data Refusal { status: Int, column: Size? }

export fn WalkError.message(self) -> Text {
  match self {
    :not_advancing(at) => "column {at.column} failed to advance at {format_oid(at.oid)}"
    :bad_key(at) => "in column {at.column}, {format_oid(at.oid)} doesn't fit the key fields"
    :wrong_count(count) =>
      "a reply with {count.with_noun("value", "values")} doesn't answer the request"
    :too_big => "the device can't fit even one value in a reply"
    :refused(refusal) => {
      what = if refusal.column is some(column) { "column {column}" } else { "the request" }
      "the device refused {what}, with error status {refusal.status}"
    }
  }
}
