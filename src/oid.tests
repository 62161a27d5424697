fn parsed(text: Str) -> Oid { parse_oid(text) else panic("not an identifier") }

test "an identifier is read with or without a leading dot" {
  expect parsed("1.3.6.1.4294967295") == [1, 3, 6, 1, 4294967295]
  expect parsed(".2.999") == [2, 999]
}

test "text that isn't an identifier is refused" {
  expect parse_oid(each("", ".", "1", "1..3", "1.3.", "..1.3", "1.-3", "1.+3", "1.3 ", "1.x"))
    is none
  expect parse_oid(each("1.3.4294967296", "1.3.99999999999999999999", "3.1", "1.40", "0.40"))
    is none
}

test "parsing undoes formatting" (rest: List<u32>) {
  oid: Oid = [1, 3] + rest
  expect parse_oid(format_oid(oid)) == oid
}

test "identifiers are compared number by number" {
  ascending = ["1.3", "1.3.0", "1.3.9", "1.3.9.1", "1.3.10", "1.3.2147483648", "1.4", "2.0"]
  for i, a in ascending {
    for j, b in ascending { expect is_before(parsed(a), parsed(b)) == (i < j) }
  }
}
