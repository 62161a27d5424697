// Decodes a device's reply.

must not panic

import ./ber { Element, Reader }
import ./oid { Oid }
import ./protocol { Version }
import ./value { Value, read_value }

const response_tag: u8 = 0xa2

pub data Reply {
  version: Version,
  community: List<u8>,
  id: i32,            // The id of the request that this answers.
  error_status: Int,  // 0, or why the device refused (RFC 3416, section 3).
  error_index: Int,   // Which identifier the device refused, counting from 1, or else 0.
  bindings: List<Binding>,
}

pub data Binding { oid: Oid, answer: Answer }

pub type Answer = found(Value) | no_such_object | no_such_instance | end_of_view

pub type ReplyError = damaged | unsupported_version | not_a_reply

export fn ReplyError.message(self) -> Text {
  match self {
    :damaged => "the packet isn't one complete SNMP message"
    :unsupported_version => "the packet is neither SNMP v1 nor v2c"
    :not_a_reply => "the packet isn't a reply"
  }
}

// Decodes one whole datagram. Bytes that are left over are refused, since they mean that a length
// is wrong, and values could be hidden behind it.
export fn decode_reply(packet: [u8]) -> Reply fails ReplyError {
  claim terminates

  var datagram = Reader { rest: packet }
  var message = Reader { rest: datagram.content(ber.sequence_tag) else fail :damaged }
  number = message.integer() else fail :damaged
  version = Version.all.first_where(known => known.number == number) else fail :unsupported_version
  community = message.content(ber.octets_tag) else fail :damaged
  body = message.element() else fail :damaged
  if not datagram.rest.is_empty() or not message.rest.is_empty() { fail :damaged }
  if body.tag != response_tag { fail :not_a_reply }

  read_body(version, community, body.content) else fail :damaged
}

fn read_body(version: Version, community: [u8], content: [u8]) -> Reply? {
  var body = Reader { rest: content }
  id = try i32.of(try body.integer())
  error_status = try body.integer()
  error_index = try body.integer()
  var list = Reader { rest: try body.content(ber.sequence_tag) }
  if not body.rest.is_empty() { return none }

  var bindings = List<Binding>()
  while not list.rest.is_empty() {
    bindings.push(try read_binding(try list.content(ber.sequence_tag)))
  }

  Reply { version, community, id, error_status, error_index, bindings }
}

fn read_binding(content: [u8]) -> Binding? {
  var pair = Reader { rest: content }
  oid = try ber.read_oid(try pair.content(ber.oid_tag))
  answer = read_answer(try pair.element())
  if pair.rest.is_empty() { Binding { oid, answer } } else { none }
}

// The three answers that aren't values have no content (RFC 3416, section 3). One that has some may
// be a value with a damaged tag, and taking it for an end of view would cut its column short.
fn read_answer(element: Element) -> Answer {
  match (element.tag, element.content.size) {
    (0x80, 0) => :no_such_object
    (0x81, 0) => :no_such_instance
    (0x82, 0) => :end_of_view
    else => :found(read_value(element))
  }
}
