import ./helpers { hex }
import ./value { RawValue }

// Another library, pyasn1, encoded these two.
const batch = "3062 020101 04067075626c6963 a255 02021234 020100 020100 3049"
  + "3012 060a2b060102010202010201 040465746830"
  + "3018 060b2b060102011f0101010601 460900ffffffffffffffff"
  + "3007 06032b0601 8000  3007 06032b0601 8100  3007 06032b0601 8200"

const refusal = "3021 020100 04067075626c6963 a214 020107 020102 020101 3009 3007 06032b0601 0500"

test "a batch is decoded" {
  expect decode_reply(hex(batch)) == Reply {
    version: :v2c,
    community: "public".bytes,
    id: 0x1234,
    error_status: 0,
    error_index: 0,
    bindings: [
      Binding { oid: [1, 3, 6, 1, 2, 1, 2, 2, 1, 2, 1], answer: :found(:octets("eth0".bytes)) },
      Binding {
        oid: [1, 3, 6, 1, 2, 1, 31, 1, 1, 1, 6, 1],
        answer: :found(:counter64(0xffff_ffff_ffff_ffff)),
      },
      Binding { oid: [1, 3, 6, 1], answer: :no_such_object },
      Binding { oid: [1, 3, 6, 1], answer: :no_such_instance },
      Binding { oid: [1, 3, 6, 1], answer: :end_of_view },
    ],
  }
}

test "a refusal in version 1 is decoded" {
  expect decode_reply(hex(refusal))
    is Reply { version: :v1, id: 7, error_status: 2, error_index: 1, .. }
}

test "a reply that's cut short anywhere is refused" {
  packet = hex(batch)
  for size in 0..packet.size { expect decode_reply(packet[..size]) fails :damaged }
}

test "bytes that are left over at any depth are refused" {
  packet = each(
    "3021 020100 04067075626c6963 a214 020107 020102 020101 3009 3007 06032b0601 0500 0500",
    "3023 020100 04067075626c6963 a214 020107 020102 020101 3009 3007 06032b0601 0500 0500",
    "3023 020100 04067075626c6963 a216 020107 020102 020101 3009 3007 06032b0601 0500 0500",
    "3023 020100 04067075626c6963 a216 020107 020102 020101 300b 3007 06032b0601 0500 0500",
    "3023 020100 04067075626c6963 a216 020107 020102 020101 300b 3009 06032b0601 0500 0500",
  )

  expect decode_reply(hex(packet)) fails :damaged
}

test "an id over 32 bits isn't taken for a smaller one" {
  expect decode_reply(hex("3016 020101 0400 a20f 02050100000007 020100 020100 3000")) fails :damaged
  expect decode_reply(hex("3016 020101 0400 a20f 02050000000007 020100 020100 3000")).id == 7
}

test "other messages are told apart from damage" {
  expect decode_reply(hex(refusal.replace("020100", "020103"))) fails :unsupported_version
  expect decode_reply(hex(refusal.replace("a214", each("a014", "a714")))) fails :not_a_reply
}

test "a message that lacks a part is refused" {
  expect decode_reply(hex(each("3000", "3003 020101", "3005 020101 0400"))) fails :damaged
}

test "a part with any other tag is refused" {
  // Where these begin: the message, version, community, id, status, index, list, binding and name.
  at = each(0, 2, 5, 15, 18, 21, 24, 26, 28)
  for change in 1..=255 {
    var packet = hex(refusal)
    packet[at] ^= u8(change)
    expect decode_reply(packet) fails :damaged
  }
}

// Returns the answer in a reply that has one binding, with this value.
fn answer_to(tag: u8, content: [u8]) -> Answer {
  bindings = [helpers.binding([1, 3], ber.element(tag, content))]
  decode_reply(helpers.Response { id: 1, bindings }.bytes()).bindings[0].answer
}

test "of all the tags, only three stand for no value" {
  for number in 0..=255 {
    tag = u8(number)
    if tag & 0x1f == 0x1f { continue }  // Such a tag goes on into a second byte.

    expect answer_to(tag, []) == match tag {
      0x04 => :found(:octets([]))
      0x05 => :found(:null)
      0x06 => :found(:oid([]))
      0x44 => :found(:opaque([]))
      0x80 => :no_such_object
      0x81 => :no_such_instance
      0x82 => :end_of_view
      else => :found(:unreadable(RawValue { tag, content: [] }))
    }
  }
}

// One flipped bit turns the integer 02 01 05 into 82 01 05.
test "an answer that has content isn't taken for a gap or an end" {
  tag: u8 = each(0x80, 0x81, 0x82)
  expect answer_to(tag, [5]) == :found(:unreadable(RawValue { tag, content: [5] }))
}
