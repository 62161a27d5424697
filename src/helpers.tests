import codec
import ./ber
import ./oid { Oid }
import ./reply { Binding }
import ./scan { Cell }

// Reads bytes such as "30 03 02 01 05".
pub fn hex(text: Str) -> List<u8> { codec.from_hex(text.replace(" ", "")) else panic("not hex") }

// A decoded binding whose value is a number.
pub fn found(oid: Oid, number: Int) -> Binding { Binding { oid, answer: :found(:integer(number)) } }

pub fn present(number: Int) -> Cell { :present(:integer(number)) }

// The bytes of a binding whose value is a number.
pub fn number_at(name: Oid, number: i32) -> List<u8> { binding(name, ber.integer(number)) }

pub fn end_of_view_at(name: Oid) -> List<u8> { binding(name, [0x82, 0]) }

pub fn binding(name: Oid, value: [u8]) -> List<u8> {
  ber.element(0x30, ber.identifier(name) + value)
}

// A reply as a device would send it.
pub data Response {
  version: i32 = 1,
  community: Text = "public",
  id: i32,
  status: i32 = 0,
  index: i32 = 0,
  bindings: List<List<u8>> = [],
}

pub fn Response.bytes(self) -> List<u8> {
  numbers = ber.integer(@id) + ber.integer(@status) + ber.integer(@index)
  body = ber.element(0xa2, numbers + ber.element(0x30, @bindings.flatten()))
  ber.element(0x30, ber.integer(@version) + ber.element(0x04, @community) + body)
}
