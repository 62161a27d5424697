// Row keys. A cell's identifier is its column's identifier and then an *index*, which spells the
// row's key one field after another (RFC 2578, section 7.7).

must not panic

import addr
import codec
import ./oid { Oid, format_oid }
import ./value { format_octets }

// How one part of a key is spelled. A MIB lists these in a table's INDEX clause.
pub type KeyField =
  | number
  | ipv4  // Four bytes.
  | mac  // Six bytes.
  | inet_address  // An InetAddressType and its InetAddress (RFC 4001): a family, and then a string.
  | string  // A length, and then that many bytes.
  | fixed_string(u32)  // This many bytes, with no length.
  | implied_string  // All the remaining bytes, for a last field that's marked IMPLIED.
  | oid  // A length, and then that many numbers.
  | implied_oid  // All the remaining numbers, for a last field that's marked IMPLIED.

pub type KeyPart =
  | number(u32)
  | ipv4([u8; 4])
  | mac([u8; 6])
  | inet_address(InetAddress)
  | string(List<u8>)
  | oid(Oid)

// The family is 1 for IPv4 and 2 for IPv6. RFC 4001 lists the others.
pub data InetAddress { family: u32, bytes: List<u8> }

pub type Key = List<KeyPart>

// Returns the key that an index spells, or none unless the fields account for exactly all of it.
pub fn read_key(fields: [KeyField], index: [u32]) -> Key? {
  claim if result is some(key) {
    key.size == fields.size and key_spelling(fields, key) == index
  }

  var key = List<KeyPart>(), rest = index
  for at, field in fields {
    invariant key_spelling(fields[..at], key) + rest == index

    (part, size) = try read_part(field, rest)
    key.push(part)
    rest = rest[size..]
  }

  if rest.is_empty() { key } else { none }
}

// Returns the part at the start of `numbers`, and how many of them spell it.
fn read_part(field: KeyField, numbers: [u32]) -> (KeyPart, Size)? {
  claim if result is some((part, size)) {
    size <= numbers.size and part_spelling(field, part) == numbers[..size]
  }

  match field {
    :number => (:number(try numbers.first()), 1)
    :ipv4 => {
      [a, b, c, d] = try to_bytes(numbers.first_items(4)) else return none
      (:ipv4([a, b, c, d]), 4)
    }
    :mac => {
      [a, b, c, d, e, f] = try to_bytes(numbers.first_items(6)) else return none
      (:mac([a, b, c, d, e, f]), 6)
    }
    :inet_address => {
      family = try numbers.first()
      content = try counted(numbers[1..])
      (:inet_address(InetAddress { family, bytes: try to_bytes(content) }), 2 + content.size)
    }
    :string => {
      content = try counted(numbers)
      (:string(try to_bytes(content)), 1 + content.size)
    }
    :fixed_string(size) => (:string(try to_bytes(try numbers.slice(0, Int(size)))), Int(size))
    :implied_string => (:string(try to_bytes(numbers)), numbers.size)
    :oid => {
      content = try counted(numbers)
      (:oid(content), 1 + content.size)
    }
    :implied_oid => (:oid(numbers), numbers.size)
  }
}

// Reads a length, and returns that many of the numbers after it.
fn counted(numbers: [u32]) -> [u32]? { numbers.slice(1, 1 + Int(try numbers.first())) }

// Returns none if a number is over 255, since cutting it down would give two rows the same key.
fn to_bytes(numbers: [u32]) -> List<u8>? {
  claim if result is some(bytes) { widened(bytes) == numbers }

  if numbers.any(number => number > 255) { return none }
  numbers.map(number => u8(number))
}

// Writes a part in printable ASCII, with an address in its usual form.
export fn format_key_part(part: KeyPart) -> Text {
  match part {
    :number(number) => "{number}"
    :ipv4([a, b, c, d]) => "{a}.{b}.{c}.{d}"
    :mac(bytes) => bytes.map(byte => codec.hex([byte])).join(":")
    :inet_address(address) => format_inet_address(address)
    :string(bytes) => format_octets(bytes)
    :oid(numbers) => format_oid(numbers)
  }
}

fn format_inet_address(address: InetAddress) -> Text {
  match (address.family, addr.from_bytes(address.bytes)) {
    (1, some(ip)) if ip is :v4(_) => "{ip}"
    (2, some(ip)) if ip is :v6(_, _) => "{ip}"
    else => "{address.family}:{format_octets(address.bytes)}"
  }
}

// The index that a device writes for a key.
pub spec fn key_spelling(fields: [KeyField], key: [KeyPart]) -> [u32] {
  if fields.size == 0 or key.size == 0 { return [] }
  key_spelling(fields[..fields.size - 1], key[..key.size - 1])
    + part_spelling(fields[fields.size - 1], key[key.size - 1])
}

spec fn part_spelling(field: KeyField, part: KeyPart) -> [u32] {
  match part {
    :number(number) => [number]
    :ipv4(bytes) => widened(bytes)
    :mac(bytes) => widened(bytes)
    :inet_address(address) => [address.family] + with_length(widened(address.bytes))
    :string(bytes) => if field is :string { with_length(widened(bytes)) } else { widened(bytes) }
    :oid(numbers) => if field is :oid { with_length(numbers) } else { numbers }
  }
}

spec fn with_length(numbers: [u32]) -> [u32] { [u32.wrap(numbers.size)] + numbers }

spec fn widened(bytes: [u8]) -> [u32] { bytes.map(byte => u32(byte)) }
