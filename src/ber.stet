// The part of ASN.1's Basic Encoding Rules (X.690) that SNMP uses. An element is a tag, a length
// and that many bytes of content.
//
// Devices often pad lengths and numbers. Padding has only one meaning, so it's accepted.

must not panic

import ./oid { Oid }
import ./wire

pub const integer_tag: u8 = 0x02
pub const octets_tag: u8 = 0x04
pub const null_tag: u8 = 0x05
pub const oid_tag: u8 = 0x06
pub const sequence_tag: u8 = 0x30

const max_u32 = 0xffff_ffff
const max_u64 = 0xffff_ffff_ffff_ffff

pub data Element { tag: u8, content: [u8] }

// Reads the elements that follow one another in `rest`.
pub data Reader { rest: [u8] }

// Returns the next element, or none unless all of it is there.
pub fn Reader.element(edit self) -> Element? {
  claim if result is not none { @rest.size < old @rest.size }
  claim if wire.split(old @rest) is some(first) {
    result is some(found)
      and found.tag == first.tag
      and found.content == first.content
      and @rest == first.rest
  } else {
    result is none
  }

  [tag, first, ..] = @rest else return none

  // SNMP forbids both a tag of several bytes and a length that's left open.
  if tag & 0x1f == 0x1f or first == 0x80 { return none }

  start = if first < 0x80 { 2 } else { 2 + Int(first) - 0x80 }
  length = if first < 0x80 { u64(first) } else { try read_unsigned(try @rest.slice(2, start)) }
  if length > u64(@rest.size - start) { return none }

  end = start + Int(length)
  content = @rest[start..end]
  @rest = @rest[end..]
  Element { tag, content }
}

// Returns the content of the next element, or none unless it has this tag.
pub fn Reader.content(edit self, tag: u8) -> [u8]? {
  claim if result is not none { @rest.size < old @rest.size }

  element = try @element()
  if element.tag == tag { element.content } else { none }
}

pub fn Reader.integer(edit self) -> Int? { read_signed(try @content(integer_tag)) }

// Returns none if there are no bytes, or if the number needs more than 64 bits. Some devices leave
// out the zero that belongs before a high first byte, so that byte is never taken as a sign.
pub fn read_unsigned(content: [u8]) -> u64? {
  claim (result is not none) == (content.size > 0 and big_endian(content) <= max_u64)
  claim if result is some(number) { number == big_endian(content) }

  if content.is_empty() { return none }
  var number: u64 = 0
  for at, byte in content {
    invariant number == big_endian(content[..at])

    if number > max_u64 / 256 {
      proof big_endian_join(content[..at + 1], content[at + 1..])
      return none
    }

    number = number * 256 + u64(byte)
  }

  number
}

// Reads a number in two's complement. Returns none if there are no bytes, or if it isn't an Int.
pub fn read_signed(content: [u8]) -> Int? {
  claim if wire.signed(content) is some(exact) and -(1 << 63) <= exact < 1 << 63 {
    result is some(number) and number == exact
  } else {
    result is none
  }

  var number = Int(i8.wrap(try content.first()))
  for at, byte in content[1..] {
    invariant wire.signed(content[..at + 1]) is some(exact) and number == exact

    proof signed_grows(content, at + 2)
    number = try number.checked_mul(256)?.checked_add(Int(byte))
  }

  number
}

// Each number has seven bits in a byte, whose high bit says that more follow. The first one holds
// the identifier's first two numbers, x and y, as 40x + y.
pub fn read_oid(content: [u8]) -> Oid? {
  claim if wire.identifier(content) is some(exact) {
    result is some(numbers) and numbers == exact
  } else {
    result is none
  }

  // `is_valid` isn't too strict: a request may carry any identifier that a packet can.
  claim if result is some(numbers) { numbers.is_empty() or oid.is_valid(numbers) }

  if content.last() is some(byte) and byte >= 0x80 { return none }

  var numbers = List<u32>(), packed = 0
  for at, byte in content {
    invariant packed == wire.open_field(content[..at]) and packed <= max_u32 + 80
    invariant numbers.map(number => Int(number)) == wire.unpacked(wire.fields(content[..at]))

    proof fields_stay(content, at + 1)
    packed = packed * 128 + Int(byte & 0x7f)
    if packed > max_u32 + 80 { return none }
    if byte >= 0x80 { continue }

    if numbers.is_empty() {
      root = min(packed / 40, 2)
      numbers.push(u32(root))
      packed -= 40 * root
    }

    numbers.push(try u32.of(packed))
    packed = 0
  }

  numbers
}

// Returns an element, with its length in the shortest form.
pub fn element(tag: u8, content: [u8]) -> List<u8> {
  claim if tag % 32 != 31 { wire.is_element(result, tag, content) }

  if content.size < 0x80 { return concat([[tag, u8(content.size)], content]) }

  length = u64(content.size).be_bytes()
  padding = length.skip(0, "\0")
  prove big_endian(length) == content.size
  proof zeros_add_nothing(length, padding)
  concat([[tag, u8(0x88 - padding)], length[padding..], content])
}

// Returns an integer element, in the fewest bytes that keep its sign.
pub fn integer(number: i32) -> List<u8> {
  claim wire.is_integer(result, number)

  size = match number {
    -0x80..=0x7f => 1
    -0x8000..=0x7fff => 2
    -0x80_0000..=0x7f_ffff => 3
    else => 4
  }

  element(integer_tag, u32.wrap(number).be_bytes()[4 - size..])
}

// Returns an identifier element, in the form that `read_oid` describes.
pub fn identifier(numbers: [u32]) -> List<u8> {
  proved require oid.is_valid(numbers)

  claim wire.is_identifier(result, numbers)

  var content = List<u8>()
  put_base128(edit content, 40 * Int(numbers[0]) + Int(numbers[1]))
  for at, number in numbers[2..] {
    invariant wire.unpacked(wire.fields(content)) == numbers[..at + 2].map(each => Int(each))

    put_base128(edit content, Int(number))
  }

  element(oid_tag, content)
}

fn put_base128(edit out: List<u8>, number: Int) {
  proved require 0 <= number < 1 << 35
  proved require out.size == 0 or out[out.size - 1] < 128

  claim out.size > 0 and out[out.size - 1] < 128
  claim wire.fields(out) == wire.fields(old out) + [number]

  for at, shift in [28, 21, 14, 7] {
    // The digits so far make no whole field, and spell the number's high bits.
    invariant wire.fields(out) == wire.fields(old out)
    invariant wire.open_field(out) == number >> (35 - 7 * at)

    if number >> shift > 0 { out.push(u8((number >> shift) & 0x7f) | 0x80) }
  }

  out.push(u8(number & 0x7f))
}

// More bytes only take a number further from zero.
proof fn signed_grows(content: [u8], size: Int) {
  require 1 <= size <= content.size

  claim wire.signed(content[..size]) is some(start)
    and wire.signed(content) is some(whole)
    and if start >= 0 { whole >= start } else { whole <= start }

  if size < content.size { signed_grows(content[..content.size - 1], size) }
}

// More bytes leave the whole fields alone, and only make an open one larger.
proof fn fields_stay(content: [u8], size: Int) {
  require 0 <= size <= content.size

  spec start = wire.fields(content[..size])
  spec whole = wire.fields(content)

  claim start.is_prefix_of(whole)
  claim wire.open_field(content[..size])
    <= if whole.size > start.size { whole[start.size] } else { wire.open_field(content) }

  if size < content.size { fields_stay(content[..content.size - 1], size) }
}

proof fn zeros_add_nothing(bytes: [u8], count: Int) {
  require 0 <= count <= bytes.size, every at in 0..count { bytes[at] == 0 }

  claim big_endian(bytes[count..]) == big_endian(bytes)

  if count < bytes.size { zeros_add_nothing(bytes[..bytes.size - 1], count) }
}
