// The typed values in a reply (RFC 2578, section 7.1).

must not panic

import codec
import ./ber { Element }
import ./oid { Oid, format_oid }
import ./wire

pub type Value =
  | integer(Int)
  | octets(List<u8>)
  | null
  | oid(Oid)
  | ipv4([u8; 4])
  | counter32(u32)
  | gauge32(u32)
  | time_ticks(u32)  // Hundredths of a second.
  | opaque(List<u8>)
  | counter64(u64)
  // The type is unknown, or the content doesn't fit it. It's passed on as it came, since cutting it
  // down would give a wrong number, and refusing it would cost the rest of the table.
  | unreadable(RawValue)

pub data RawValue { tag: u8, content: List<u8> }

pub fn read_value(element: Element) -> Value {
  claim result.is_spelled_by(element.tag, element.content)

  // Large counters keep every digit.
  spec exact = big_endian(element.content)
  spec has_digits = element.content.size > 0

  claim if result is :counter64(number) { number == exact }
  claim if result is :counter32(number) | :gauge32(number) | :time_ticks(number) { number == exact }
  claim (result is :counter64(_)) == (element.tag == 0x46 and has_digits and exact < 1 << 64)
  claim (result is :counter32(_)) == (element.tag == 0x41 and has_digits and exact < 1 << 32)

  read_known(element) else :unreadable(RawValue { tag: element.tag, content: element.content })
}

fn read_known(element: Element) -> Value? {
  content = element.content
  match element.tag {
    ber.integer_tag => :integer(try ber.read_signed(content))
    ber.octets_tag => :octets(content)
    ber.null_tag if content.is_empty() => :null
    ber.oid_tag => :oid(try ber.read_oid(content))
    0x40 if content is [a, b, c, d] => :ipv4([a, b, c, d])
    0x41 => :counter32(try u32.of(try ber.read_unsigned(content)))
    0x42 => :gauge32(try u32.of(try ber.read_unsigned(content)))
    0x43 => :time_ticks(try u32.of(try ber.read_unsigned(content)))
    0x44 => :opaque(content)
    0x46 => :counter64(try ber.read_unsigned(content))
    else => none
  }
}

// Writes a value in printable ASCII. A number has all of its digits.
export fn format_value(value: Value) -> Text {
  match value {
    :integer(number) => "{number}"
    :counter32(number) | :gauge32(number) | :time_ticks(number) => "{number}"
    :counter64(number) => "{number}"
    :octets(bytes) => format_octets(bytes)
    :null => "null"
    :oid(numbers) => format_oid(numbers)
    :ipv4([a, b, c, d]) => "{a}.{b}.{c}.{d}"
    :opaque(bytes) => "0x{codec.hex(bytes)}"
    :unreadable(raw) => "unreadable(0x{codec.hex([raw.tag])}, 0x{codec.hex(raw.content)})"
  }
}

// Quotes printable text, and writes anything else in hex, so that a device can't send commands to
// a terminal.
pub fn format_octets(bytes: [u8]) -> Text {
  if bytes.all(byte => byte is ' '..='~') {
    "\"{codec.escape_bytes(bytes)}\""
  } else {
    "0x{codec.hex(bytes)}"
  }
}

// The value is the one that an element with this tag and content stands for.
pub spec fn Value.is_spelled_by(self, tag: u8, content: [u8]) -> Bool {
  fits_type(tag, content) == (self is not :unreadable(_)) and match self {
    :integer(number) => tag == 0x02 and wire.signed(content) is some(exact) and number == exact
    :octets(bytes) => tag == 0x04 and bytes == content
    :null => tag == 0x05
    :oid(numbers) => tag == 0x06 and wire.identifier(content) is some(exact) and numbers == exact
    :ipv4(bytes) => tag == 0x40 and bytes[..] == content
    :counter32(number) => tag == 0x41 and number == big_endian(content)
    :gauge32(number) => tag == 0x42 and number == big_endian(content)
    :time_ticks(number) => tag == 0x43 and number == big_endian(content)
    :opaque(bytes) => tag == 0x44 and bytes == content
    :counter64(number) => tag == 0x46 and number == big_endian(content)
    :unreadable(raw) => raw.tag == tag and raw.content == content
  }
}

spec fn fits_type(tag: u8, content: [u8]) -> Bool {
  match tag {
    0x02 => wire.signed(content) is some(number) and -(1 << 63) <= number < 1 << 63
    0x04 | 0x44 => true
    0x05 => content.size == 0
    0x06 => wire.identifier(content) is not none
    0x40 => content.size == 4
    0x41..=0x43 => content.size > 0 and big_endian(content) < 1 << 32
    0x46 => content.size > 0 and big_endian(content) < 1 << 64
    else => false
  }
}
