import ./helpers { hex }

fn encoded(version: Version, id: i32, operation: Operation, oids: [Oid]) -> List<u8> {
  encode_request(Request { version, community: "public".bytes, id, operation, oids })
}

fn bulk(non_repeaters: i32, max_repetitions: i32) -> Operation {
  :get_bulk(Bulk { non_repeaters, max_repetitions })
}

// Another library, pyasn1, encoded the expected bytes.
test "each kind of request is encoded" {
  expect encoded(:v1, 1, :get, [[1, 3, 6, 1, 2, 1, 1, 3, 0]]) == hex(
    "3026 020100 04067075626c6963 a019 020101 020100 020100 300e 300c06082b060102010103000500"
  )

  expect encoded(:v2c, -129, :get_next, [[2, 999, 4294967295]]) == hex(
    "3026 020101 04067075626c6963 a119 0202ff7f 020100 020100 300d 300b060788378fffffff7f0500"
  )

  columns: List<Oid> = [[1, 3, 6, 1, 2, 1, 2, 2, 1, 2], [1, 3, 6, 1, 2, 1, 31, 1, 1, 1, 6]]
  expect encoded(:v2c, 2147483647, bulk(0, 200), columns)
    == hex("303b 020101 04067075626c6963 a52e 02047fffffff 020100 020200c8 301f")
      + hex("300d06092b06010201020201020500 300e060a2b060102011f010101060500")
}

test "a bulk request carries both of its counts" {
  expect encoded(:v2c, 7, bulk(1, 3), [[1, 3, 1], [1, 3, 2]])
    == hex("3028 020101 04067075626c6963 a51b 020107 020101 020103 3010")
      + hex("3006 06022b01 0500  3006 06022b02 0500")
}

test "a request that a device would misread is refused" {
  expect encoded(:v2c, 1, :get, [[1, 3], []]) fails :bad_oid(1)
  expect encoded(:v2c, 1, :get, [[1, 40]]) fails :bad_oid(0)
  expect encoded(:v1, 1, bulk(0, 10), [[1, 3]]) fails :bulk_needs_v2c
  expect encoded(:v2c, 1, each(bulk(-1, 1), bulk(1, -1)), [[1, 3]]) fails :negative_count
}

fn negative_bulk_message(version: Version, oids: [Oid]) -> Text {
  _ = encoded(version, 1, bulk(0, -1), oids) catch error { return error.message() }
  panic("the request was encoded")
}

test "a request that's wrong in several ways is refused for the first" {
  expect negative_bulk_message(:v1, [[1, 3], [1, 40]]) == "the identifier at position 1 isn't valid"
  expect negative_bulk_message(:v1, [[1, 3]]) == "SNMP v1 has no bulk requests"
  expect negative_bulk_message(:v2c, [[1, 3]]) == "a bulk request's counts can't be negative"
}
