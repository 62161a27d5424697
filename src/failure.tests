fn message(failure: WalkError) -> Text { failure.message() }

test message {
  :not_advancing(Offender { column: 1, oid: [1, 3, 9] }) => "column 1 failed to advance at 1.3.9"
  :bad_key(Offender { column: 0, oid: [1, 3, 9] }) => "in column 0, 1.3.9 doesn't fit the key fields"
  :wrong_count(1)                                  => "a reply with 1 value doesn't answer the request"
  :too_big                                         => "the device can't fit even one value in a reply"
  :refused(Refusal { status: 5, column: 2 })       => "the device refused column 2, with error status 5"
  :refused(Refusal { status: 16, column: none })   => "the device refused the request, with error status 16"
}
