// What the bytes of a packet mean (X.690, section 8, and RFC 3416, section 3). This is only for
// claims. It shares nothing with the code that reads and writes packets, not even a constant, so
// one slip can't change both.

// Requests and replies have the same parts.
pub spec data Message {
  version: Int,
  community: [u8],
  kind: u8,
  id: Int,
  status: Int,  // In a bulk request, this is the count of non-repeaters,
  index: Int,   // and this is the most repetitions.
  pairs: [Pair],
}

// An identifier, and the tag and content of its value.
pub spec data Pair { name: [u32], tag: u8, content: [u8] }

// Returns none unless the packet is exactly one message, with nothing left over at any depth.
pub spec fn message(packet: [u8]) -> Message? {
  whole = try tagged(0x30, packet)
  version = try tagged(0x02, whole.content)
  community = try tagged(0x04, version.rest)
  body = try split(community.rest)
  id = try tagged(0x02, body.content)
  status = try tagged(0x02, id.rest)
  index = try tagged(0x02, status.rest)
  list = try tagged(0x30, index.rest)
  if whole.rest.size > 0 or body.rest.size > 0 or list.rest.size > 0 { return none }

  Message {
    version: try signed(version.content),
    community: community.content,
    kind: body.tag,
    id: try signed(id.content),
    status: try signed(status.content),
    index: try signed(index.content),
    pairs: try pairs(list.content),
  }
}

pub spec fn pairs(bytes: [u8]) -> [Pair]? {
  decreases bytes.size

  if bytes.size == 0 { return [] }
  first = try tagged(0x30, bytes)
  [try pair(first.content)] + try pairs(first.rest)
}

pub spec fn pair(content: [u8]) -> Pair? {
  name = try tagged(0x06, content)
  value = try split(name.rest)
  if value.rest.size > 0 { return none }
  Pair { name: try identifier(name.content), tag: value.tag, content: value.content }
}

pub spec fn tagged(tag: u8, bytes: [u8]) -> Split? {
  first = try split(bytes)
  if first.tag == tag { first } else { none }
}

// An element at the start of some bytes, and the bytes after it.
pub spec data Split { tag: u8, content: [u8], rest: [u8] }

// A length below 0x80 is one byte. Otherwise that byte counts the bytes that hold the length. SNMP
// forbids a tag of several bytes, and a length that's left open (RFC 3417, section 8).
pub spec fn split(bytes: [u8]) -> Split? {
  claim if result is some(first) { first.content.size + first.rest.size + 2 <= bytes.size }

  if bytes.size < 2 or bytes[0] % 32 == 31 or bytes[1] == 128 { return none }
  start = if bytes[1] < 128 { 2 } else { 2 + bytes[1] - 128 }
  if start > bytes.size { return none }
  end = start + if bytes[1] < 128 { Int(bytes[1]) } else { big_endian(bytes[2..start]) }
  if end > bytes.size { return none }
  Split { tag: bytes[0], content: bytes[start..end], rest: bytes[end..] }
}

// The bytes are one element, with this tag and content.
pub spec fn is_element(bytes: [u8], tag: u8, content: [u8]) -> Bool {
  split(bytes) == Split { tag, content, rest: [] }
}

// An integer's content is in two's complement.
pub spec fn signed(content: [u8]) -> Int? {
  if content.size == 0 { return none }
  big_endian(content) - if content[0] >= 128 { pow256(content.size) } else { 0 }
}

pub spec fn is_integer(bytes: [u8], number: Int) -> Bool {
  tagged(0x02, bytes) is some(only) and only.rest.size == 0 and signed(only.content) == number
}

pub spec fn is_identifier(bytes: [u8], numbers: [u32]) -> Bool {
  tagged(0x06, bytes) is some(only) and only.rest.size == 0 and identifier(only.content) == numbers
}

// An identifier's content is a row of fields, and the first holds two numbers, x and y, as 40x + y.
// SNMP limits each number to 32 bits (RFC 2578, section 3.5).
pub spec fn identifier(content: [u8]) -> [u32]? {
  if content.size > 0 and content[content.size - 1] >= 128 { return none }
  numbers = unpacked(fields(content))
  if any number in numbers { number < 0 or number >= 1 << 32 } { return none }
  numbers.map(number => u32.wrap(number))
}

pub spec fn unpacked(packed: [Int]) -> [Int] {
  if packed.size == 0 { return [] }
  root = if packed[0] < 40 { 0 } else if packed[0] < 80 { 1 } else { 2 }
  [root, packed[0] - 40 * root] + packed[1..]
}

// A field is a number in base 128, whose digits have their high bit set, except for the last.
pub spec fn fields(bytes: [u8]) -> [Int] {
  last = bytes.last() else return []
  before = bytes[..bytes.size - 1]
  if last >= 128 { fields(before) } else { fields(before) + [open_field(before) * 128 + last] }
}

// The number in the digits at the end that don't yet make a whole field.
pub spec fn open_field(bytes: [u8]) -> Int {
  claim result >= 0

  last = bytes.last() else return 0
  if last >= 128 { open_field(bytes[..bytes.size - 1]) * 128 + last - 128 } else { 0 }
}

// The bytes after an element don't change how it's read.
pub proof fn split_join(bytes: [u8], later: [u8]) {
  about split(bytes + later)

  claim if split(bytes) is some(first) {
    split(bytes + later) == Split { ..first, rest: first.rest + later }
  }
}

pub proof fn pairs_join(bytes: [u8], later: [u8]) {
  decreases bytes.size

  claim if pairs(bytes) is some(start) and pairs(later) is some(end) {
    pairs(bytes + later) == start + end
  }

  if split(bytes) is some(first) { pairs_join(first.rest, later) }
}
