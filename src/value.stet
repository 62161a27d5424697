// The typed values in a reply (RFC 2578, section 7.1).

must not panic

import codec
import ./ber { Element }
import ./oid { Oid, format_oid }

pub type Value =
  | integer(Int)
  | octets(List<u8>)
  | null
  | oid(Oid)
  | ipv4([u8; 4])
  | counter32(u32)
  | gauge32(u32)
  | time_ticks(u32)  // Hundredths of a second.
  | opaque(List<u8>)
  | counter64(u64)
  // The type is unknown, or the content doesn't fit it. It's passed on as it came, since cutting it
  // down would give a wrong number, and refusing it would cost the rest of the table.
  | unreadable(RawValue)

pub data RawValue { tag: u8, content: List<u8> }

pub fn read_value(element: Element) -> Value {
  // Large counters keep every digit.
  spec exact = big_endian(element.content)
  spec has_digits = element.content.size > 0

  claim if result is :counter64(number) { number == exact }
  claim if result is :counter32(number) | :gauge32(number) | :time_ticks(number) { number == exact }
  claim (result is :counter64(_)) == (element.tag == 0x46 and has_digits and exact < 1 << 64)
  claim (result is :counter32(_)) == (element.tag == 0x41 and has_digits and exact < 1 << 32)

  read_known(element) else :unreadable(RawValue { tag: element.tag, content: element.content })
}

fn read_known(element: Element) -> Value? {
  content = element.content
  match element.tag {
    ber.integer_tag => :integer(try ber.read_signed(content))
    ber.octets_tag => :octets(content)
    ber.null_tag if content.is_empty() => :null
    ber.oid_tag => :oid(try ber.read_oid(content))
    0x40 if content is [a, b, c, d] => :ipv4([a, b, c, d])
    0x41 => :counter32(try u32.of(try ber.read_unsigned(content)))
    0x42 => :gauge32(try u32.of(try ber.read_unsigned(content)))
    0x43 => :time_ticks(try u32.of(try ber.read_unsigned(content)))
    0x44 => :opaque(content)
    0x46 => :counter64(try ber.read_unsigned(content))
    else => none
  }
}

// Writes a value in printable ASCII. A number has all of its digits.
export fn format_value(value: Value) -> Text {
  match value {
    :integer(number) => "{number}"
    :counter32(number) | :gauge32(number) | :time_ticks(number) => "{number}"
    :counter64(number) => "{number}"
    :octets(bytes) => format_octets(bytes)
    :null => "null"
    :oid(numbers) => format_oid(numbers)
    :ipv4([a, b, c, d]) => "{a}.{b}.{c}.{d}"
    :opaque(bytes) => "0x{codec.hex(bytes)}"
    :unreadable(raw) => "unreadable(0x{codec.hex([raw.tag])}, 0x{codec.hex(raw.content)})"
  }
}

// Quotes printable text, and writes anything else in hex, so that a device can't send commands to
// a terminal.
pub fn format_octets(bytes: [u8]) -> Text {
  if bytes.all(byte => byte is ' '..='~') {
    "\"{codec.escape_bytes(bytes)}\""
  } else {
    "0x{codec.hex(bytes)}"
  }
}
