// Object identifiers, such as 1.3.6.1.2.1.1.3.0. An identifier is a list of numbers, and is never
// compared as text, which would put .10 before .9.

must not panic

pub type Oid = List<u32>

// Returns true if a request can carry this identifier. The first two numbers share one field of a
// packet, so any others would arrive as a different identifier.
pub fn is_valid(oid: [u32]) -> Bool {
  oid.size >= 2 and (oid[0] == 2 or (oid[0] < 2 and oid[1] < 40))
}

// Reads an identifier such as "1.3.6.1", which may begin with a dot. It takes bytes, since a
// call from C would abort on a Str that isn't UTF-8.
export fn parse_oid(text: [u8]) -> Oid? {
  var oid = List<u32>()
  for digits in (text.strip_prefix(".") else text).split('.') {
    oid.push(try u32.of(try digits.to_u64()))
  }

  if is_valid(oid) { oid } else { none }
}

// Writes an identifier with a dot between its numbers.
export fn format_oid(oid: [u32]) -> Text { oid.map(number => "{number}").join(".") }

// Returns true if `a` comes before `b` in a walk.
export fn is_before(a: [u32], b: [u32]) -> Bool {
  claim result == precedes(a, b)

  a < b
}

// The first numbers that differ decide, and an identifier comes before any that extends it.
pub spec fn precedes(a: [u32], b: [u32]) -> Bool {
  if b.size == 0 { return false }
  if a.size == 0 { return true }
  if a[0] == b[0] { precedes(a[1..], b[1..]) } else { a[0] < b[0] }
}

// The identifier comes after every one that the column could hold, as `beyond_every_cell` shows.
pub spec fn lies_beyond(oid: [u32], column: [u32]) -> Bool {
  precedes(column, oid) and not column.is_prefix_of(oid)
}

pub proof fn order_is_strict(a: [u32], b: [u32]) {
  claim not (precedes(a, b) and precedes(b, a))
  claim precedes(a, b) or precedes(b, a) or a == b

  if a.size > 0 and b.size > 0 { order_is_strict(a[1..], b[1..]) }
}

pub proof fn order_is_transitive(a: [u32], b: [u32], c: [u32]) {
  claim if precedes(a, b) and precedes(b, c) { precedes(a, c) }
  claim if not precedes(b, a) and precedes(b, c) { precedes(a, c) and not precedes(c, a) }

  if a.size > 0 and b.size > 0 and c.size > 0 { order_is_transitive(a[1..], b[1..], c[1..]) }
}

// "Beyond a column" means after every identifier that the column could hold.
pub proof fn beyond_every_cell(oid: [u32], column: [u32]) {
  claim lies_beyond(oid, column) == every index: List<u32> { precedes(column + index, oid) }

  order_is_strict(oid, oid)  // An identifier in the column doesn't come after itself.
}
