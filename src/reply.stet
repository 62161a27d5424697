// Decodes a device's reply.

must not panic

import ./ber { Element, Reader }
import ./oid { Oid }
import ./protocol { Version }
import ./value { Value, read_value }
import ./wire

const response_tag: u8 = 0xa2

pub data Reply {
  version: Version,
  community: List<u8>,
  id: i32,            // The id of the request that this answers.
  error_status: Int,  // 0, or why the device refused (RFC 3416, section 3).
  error_index: Int,   // Which identifier the device refused, counting from 1, or else 0.
  bindings: List<Binding>,
}

pub data Binding { oid: Oid, answer: Answer }

pub type Answer = found(Value) | no_such_object | no_such_instance | end_of_view

pub type ReplyError = damaged | unsupported_version | not_a_reply

export fn ReplyError.message(self) -> Text {
  match self {
    :damaged => "the packet isn't one complete SNMP message"
    :unsupported_version => "the packet is neither SNMP v1 nor v2c"
    :not_a_reply => "the packet isn't a reply"
  }
}

// Decodes one whole datagram. Bytes that are left over are refused, since they mean that a length
// is wrong, and values could be hidden behind it.
export fn decode_reply(packet: [u8]) -> Reply fails ReplyError {
  claim terminates

  // Every well-formed reply is decoded, and nothing else is.
  claim succeeds == (wire.message(packet) is some(sent) and is_reply(sent))

  // Each number, identifier and value is the one in the packet's bytes, and none is left out.
  claim if succeeds {
    wire.message(packet) is some(sent) and result.is_spelled_by(sent)
  }

  var datagram = Reader { rest: packet }
  var message = Reader { rest: datagram.content(ber.sequence_tag) else fail :damaged }
  number = message.integer() else fail :damaged
  version = Version.all.first_where(known => known.number == number) else fail :unsupported_version
  community = message.content(ber.octets_tag) else fail :damaged
  body = message.element() else fail :damaged
  if not datagram.rest.is_empty() or not message.rest.is_empty() { fail :damaged }
  if body.tag != response_tag { fail :not_a_reply }

  read_body(version, community, body.content) else fail :damaged
}

fn read_body(version: Version, community: [u8], content: [u8]) -> Reply? {
  var body = Reader { rest: content }
  id = try i32.of(try body.integer())
  error_status = try body.integer()
  error_index = try body.integer()
  list = try body.content(ber.sequence_tag)
  if not body.rest.is_empty() { return none }

  bindings = try read_bindings(list)
  Reply { version, community, id, error_status, error_index, bindings }
}

fn read_bindings(content: [u8]) -> List<Binding>? {
  claim if wire.pairs(content) is some(pairs) {
    result is some(bindings) and are_spelled_by(bindings, pairs)
  } else {
    result is none
  }

  var list = Reader { rest: content }, bindings = List<Binding>()
  while not list.rest.is_empty() {
    invariant if wire.pairs(list.rest) is some(left) {
      wire.pairs(content) is some(all)
        and all.size == bindings.size + left.size
        and all[bindings.size..] == left
        and are_spelled_by(bindings, all[..bindings.size])
    } else {
      wire.pairs(content) is none
    }

    bindings.push(try read_binding(try list.content(ber.sequence_tag)))
  }

  bindings
}

fn read_binding(content: [u8]) -> Binding? {
  claim if wire.pair(content) is some(sent) {
    result is some(binding) and binding.is_spelled_by(sent)
  } else {
    result is none
  }

  var pair = Reader { rest: content }
  oid = try ber.read_oid(try pair.content(ber.oid_tag))
  answer = read_answer(try pair.element())
  if pair.rest.is_empty() { Binding { oid, answer } } else { none }
}

// The three answers that aren't values have no content (RFC 3416, section 3). One that has some may
// be a value with a damaged tag, and taking it for an end of view would cut its column short.
fn read_answer(element: Element) -> Answer {
  match (element.tag, element.content.size) {
    (0x80, 0) => :no_such_object
    (0x81, 0) => :no_such_instance
    (0x82, 0) => :end_of_view
    else => :found(read_value(element))
  }
}

// The message is a reply in version 1 or 2c, with an id of 32 bits and an error that fits in 64.
spec fn is_reply(message: wire.Message) -> Bool {
  0 <= message.version <= 1
    and message.kind == 0xa2
    and -(1 << 31) <= message.id < 1 << 31
    and -(1 << 63) <= message.status < 1 << 63
    and -(1 << 63) <= message.index < 1 << 63
}

spec fn Reply.is_spelled_by(self, message: wire.Message) -> Bool {
  message.version == (if @version is :v1 { 0 } else { 1 })
    and message.community == @community
    and message.id == @id
    and message.status == @error_status
    and message.index == @error_index
    and are_spelled_by(@bindings, message.pairs)
}

spec fn are_spelled_by(bindings: [Binding], pairs: [wire.Pair]) -> Bool {
  bindings.size == pairs.size and every at, binding in bindings { binding.is_spelled_by(pairs[at]) }
}

spec fn Binding.is_spelled_by(self, pair: wire.Pair) -> Bool {
  has_no_value = 0x80 <= pair.tag <= 0x82 and pair.content.size == 0

  @oid == pair.name and match @answer {
    :found(value) => not has_no_value and value.is_spelled_by(pair.tag, pair.content)
    :no_such_object => has_no_value and pair.tag == 0x80
    :no_such_instance => has_no_value and pair.tag == 0x81
    :end_of_view => has_no_value and pair.tag == 0x82
  }
}
