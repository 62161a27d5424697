// Encodes a polling request.

must not panic

import ./ber
import ./oid { Oid }
import ./protocol { Version }
import ./wire

pub data Request {
  version: Version,
  community: List<u8>,
  id: i32,  // The reply carries this back.
  operation: Operation,
  oids: List<Oid>,
}

pub type Operation = get | get_next | get_bulk(Bulk)

// Asks for what follows each of the first `non_repeaters` identifiers, and for up to
// `max_repetitions` values after each of the others.
pub data Bulk { non_repeaters: i32, max_repetitions: i32 }

pub type RequestError =
  | bad_oid(Size)  // Its position in the request, counting from 0.
  | bulk_needs_v2c
  | negative_count

export fn RequestError.message(self) -> Text {
  match self {
    :bad_oid(position) => "the identifier at position {position} isn't valid"
    :bulk_needs_v2c => "SNMP v1 has no bulk requests"
    :negative_count => "a bulk request's counts can't be negative"
  }
}

// Returns the datagram to send.
export fn encode_request(request: Request) -> List<u8> fails RequestError {
  claim succeeds == request.is_valid()
  claim if succeeds { request.is_spelled_by(result) }

  if request.oids.find_where(name => not oid.is_valid(name)) is some(position) {
    fail :bad_oid(position)
  }

  if request.operation is :get_bulk(bulk) {
    if request.version == :v1 { fail :bulk_needs_v2c }
    if bulk.non_repeaters < 0 or bulk.max_repetitions < 0 { fail :negative_count }
  }

  encode_valid(request)
}

// Encodes a request that's already known to be valid.
pub fn encode_valid(request: Request) -> List<u8> {
  proved require every name in request.oids { oid.is_valid(name) }

  claim request.is_spelled_by(result)

  var bindings = List<u8>()
  for at, name in request.oids {
    invariant wire.pairs(bindings) is some(pairs) and asks_about(pairs, request.oids[..at])

    pair = ber.element(ber.sequence_tag, ber.identifier(name) + ber.element(ber.null_tag, []))
    proof wire.pairs_join(bindings, pair)
    bindings += pair
  }

  // Only a bulk request uses the two fields in which a reply reports its error.
  no_counts = Bulk { non_repeaters: 0, max_repetitions: 0 }
  (tag, counts): (u8, Bulk) = match request.operation {
    :get => (0xa0, no_counts)
    :get_next => (0xa1, no_counts)
    :get_bulk(bulk) => (0xa5, bulk)
  }

  body = ber.integer(request.id)
    + ber.integer(counts.non_repeaters)
    + ber.integer(counts.max_repetitions)
    + ber.element(ber.sequence_tag, bindings)

  message = ber.integer(i32(request.version.number))
    + ber.element(ber.octets_tag, request.community)
    + ber.element(tag, body)

  ber.element(ber.sequence_tag, message)
}

// A device would read the request as it's meant.
pub spec fn Request.is_valid(self) -> Bool {
  (every name in @oids { oid.is_valid(name) })
    and if @operation is :get_bulk(bulk) {
      @version is :v2c and bulk.non_repeaters >= 0 and bulk.max_repetitions >= 0
    } else {
      true
    }
}

// The packet is one whole message, which says all of this request and nothing else.
pub spec fn Request.is_spelled_by(self, packet: [u8]) -> Bool {
  sent = wire.message(packet) else return false

  sent.version == (if @version is :v1 { 0 } else { 1 })
    and sent.community == @community
    and sent.id == @id
    and asks_about(sent.pairs, @oids)
    and match @operation {
      :get => sent.kind == 0xa0 and sent.status == 0 and sent.index == 0
      :get_next => sent.kind == 0xa1 and sent.status == 0 and sent.index == 0
      :get_bulk(bulk) => sent.kind == 0xa5
        and sent.status == bulk.non_repeaters
        and sent.index == bulk.max_repetitions
    }
}

// The pairs are these identifiers, in order, each with a NULL for its value.
spec fn asks_about(pairs: [wire.Pair], oids: [Oid]) -> Bool {
  pairs.size == oids.size and every at, pair in pairs {
    pair.name == oids[at] and pair.tag == 0x05 and pair.content.size == 0
  }
}
