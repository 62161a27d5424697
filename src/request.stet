// Encodes a polling request.

must not panic

import ./ber
import ./oid { Oid }
import ./protocol { Version }

pub data Request {
  version: Version,
  community: List<u8>,
  id: i32,  // The reply carries this back.
  operation: Operation,
  oids: List<Oid>,
}

pub type Operation = get | get_next | get_bulk(Bulk)

// Asks for what follows each of the first `non_repeaters` identifiers, and for up to
// `max_repetitions` values after each of the others.
pub data Bulk { non_repeaters: i32, max_repetitions: i32 }

pub type RequestError =
  | bad_oid(Size)  // Its position in the request, counting from 0.
  | bulk_needs_v2c
  | negative_count

export fn RequestError.message(self) -> Text {
  match self {
    :bad_oid(position) => "the identifier at position {position} isn't valid"
    :bulk_needs_v2c => "SNMP v1 has no bulk requests"
    :negative_count => "a bulk request's counts can't be negative"
  }
}

// Returns the datagram to send.
export fn encode_request(request: Request) -> List<u8> fails RequestError {
  if request.oids.find_where(name => not oid.is_valid(name)) is some(position) {
    fail :bad_oid(position)
  }

  if request.operation is :get_bulk(bulk) {
    if request.version == :v1 { fail :bulk_needs_v2c }
    if bulk.non_repeaters < 0 or bulk.max_repetitions < 0 { fail :negative_count }
  }

  encode_valid(request)
}

// Encodes a request that's already known to be valid.
pub fn encode_valid(request: Request) -> List<u8> {
  proved require every name in request.oids { oid.is_valid(name) }

  var bindings = List<u8>()
  for name in request.oids {
    bindings += ber.element(ber.sequence_tag, ber.identifier(name) + ber.element(ber.null_tag, []))
  }

  // Only a bulk request uses the two fields in which a reply reports its error.
  no_counts = Bulk { non_repeaters: 0, max_repetitions: 0 }
  (tag, counts): (u8, Bulk) = match request.operation {
    :get => (0xa0, no_counts)
    :get_next => (0xa1, no_counts)
    :get_bulk(bulk) => (0xa5, bulk)
  }

  body = ber.integer(request.id)
    + ber.integer(counts.non_repeaters)
    + ber.integer(counts.max_repetitions)
    + ber.element(ber.sequence_tag, bindings)

  message = ber.integer(i32(request.version.number))
    + ber.element(ber.octets_tag, request.community)
    + ber.element(tag, body)

  ber.element(ber.sequence_tag, message)
}
