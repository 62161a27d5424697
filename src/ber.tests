import ./helpers { hex }

test "elements are read in order, whatever the form of their lengths" {
  bytes = hex("04 {each("02", "81 02", "82 0002", "89 000000000000000002")} 6869  02 01 05")
  var reader = Reader { rest: bytes }
  expect reader.content(octets_tag) == "hi".bytes
  expect reader.integer() == 5
  expect reader.element() is none
}

test "an element that's cut short, left open or oddly tagged is refused" {
  bytes =
    hex(each("04", "04 02 68", "04 82 00", "04 80 68 0000", "1f 01 00", "04 88 ffffffffffffffff"))
  var reader = Reader { rest: bytes }
  expect reader.element() is none
}

test read_unsigned {
  hex("")                        => none
  hex("ff")                      => 255
  hex("00 ffffffffffffffff")     => 0xffff_ffff_ffff_ffff
  hex("000000 0020000000000001") => 9007199254740993
  hex("01 0000000000000000")     => none
}

test read_signed {
  hex("")                    => none
  hex("7f")                  => 127
  hex("80")                  => -128
  hex("0080")                => 128
  hex("ffff7f")              => -129
  hex("8000000000000000")    => Int.min_value()
  hex("00 7fffffffffffffff") => Int.max_value()
  hex("00 8000000000000000") => none
  hex("ff 7fffffffffffffff") => none
}

test "an identifier's first field holds two numbers" {
  expect read_oid(hex("2b 06 01 8237")) == [1, 3, 6, 1, 311]
  expect read_oid(hex("00")) == [0, 0]
  expect read_oid(hex("4f")) == [1, 39]
  expect read_oid(hex("50")) == [2, 0]
  expect read_oid(hex("8837 03")) == [2, 999, 3]
  expect read_oid(hex("908080804f 8fffffff7f")) == [2, 4294967295, 4294967295]
}

test "an identifier may be padded or empty, as some devices send it" {
  expect read_oid(hex("2b 808001")) == [1, 3, 1]
  expect read_oid([]) == []
}

test "an identifier that's cut short or has a number over 32 bits is refused" {
  expect read_oid(hex(each("2b 82", "2b 9080808000", "9080808050", "2b ffffffffffffffffffff7f")))
    is none
}

test "a length is written in its shortest form, and reads back" {
  (size, header) = each((0, "00"), (127, "7f"), (128, "8180"), (256, "820100"), (65536, "83010000"))
  content = List.filled(size, u8(7))
  bytes = element(octets_tag, content)
  expect bytes == hex("04 {header}") + content

  var reader = Reader { rest: bytes }
  expect reader.content(octets_tag) == content[..]
}

test "an integer is written in its shortest form" {
  expect integer(0) == hex("02 01 00")
  expect integer(-128) == hex("02 01 80")
  expect integer(128) == hex("02 02 0080")
  expect integer(-32769) == hex("02 03 ff7fff")
  expect integer(0x80_0000) == hex("02 04 00800000")
}

test "an integer reads back" (number: i32) {
  bytes = integer(number)
  var reader = Reader { rest: bytes }
  expect reader.integer() == Int(number)
}

test "an identifier reads back" (second: u32, rest: List<u32>) {
  root: u32 = each(0, 1, 2)
  numbers: Oid = [root, if root == 2 { second } else { second % 40 }] + rest
  bytes = identifier(numbers)
  var reader = Reader { rest: bytes }
  expect read_oid(reader.content(oid_tag) else panic("no element")) == numbers
}
