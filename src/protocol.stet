// What requests and replies have in common (RFC 1157, RFC 1901 and RFC 3416).

// Version 1 has neither batches nor 64-bit counters.
pub table Version | number: u8 {
  v1              | 0
  v2c             | 1
}
