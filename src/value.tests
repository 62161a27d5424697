import ./helpers { hex }

fn read(tag: u8, content: Str) -> Value { read_value(Element { tag, content: hex(content) }) }

test read {
  0x02, "ff38"               => :integer(-200)
  0x04, "6869"               => :octets(['h', 'i'])
  0x05, ""                   => :null
  0x06, "2b06"               => :oid([1, 3, 6])
  0x40, "c0a80001"           => :ipv4([192, 168, 0, 1])
  0x41, "00ffffffff"         => :counter32(4294967295)
  0x41, "ffffffff"           => :counter32(4294967295)
  0x42, "3b9aca00"           => :gauge32(1000000000)
  0x43, "64"                 => :time_ticks(100)
  0x44, "9f78"               => :opaque([0x9f, 0x78])
  0x46, "00ffffffffffffffff" => :counter64(0xffff_ffff_ffff_ffff)
}

test "a value that doesn't fit its type is passed on whole" {
  cases: List<(u8, Text)> = [
    (0x02, ""),
    (0x02, "008000000000000000"),
    (0x05, "00"),
    (0x06, "2b86"),
    (0x40, "c0a800"),
    (0x41, "0100000000"),
    (0x42, "0100000000"),
    (0x43, "0100000000"),
    (0x46, "010000000000000000"),
    (0x47, "01"),
  ]

  for (tag, content) in cases {
    expect read(tag, content) == :unreadable(RawValue { tag, content: hex(content) })
  }
}

test format_value {
  :counter64(0xffff_ffff_ffff_ffff) => "18446744073709551615"
  :counter64(9007199254740993)      => "9007199254740993"
  :counter32(4294967295)            => "4294967295"
  :integer(-7)                      => "-7"
  :null                             => "null"
  :oid([1, 3, 6])                   => "1.3.6"
  :ipv4([10, 0, 0, 255])            => "10.0.0.255"
  :octets(`a "b"`.bytes)            => `"a \"b\""`
  :octets([0x1b, 'c'])              => "0x1b63"
  :opaque(['a'])                    => "0x61"
  :unreadable(RawValue { tag: 0x47, content: [1] }) => "unreadable(0x47, 0x01)"
}

test "any value is printed as plain ASCII" (value: Value) {
  expect format_value(value).bytes.all(byte => byte is ' '..='~')
}

test "only the bytes from space to tilde are quoted" {
  expect format_octets([0x20, 0x7e]) == `" ~"`
  expect format_octets(['a', 0x7f]) == "0x617f"
  for byte in 0..=255 {
    expect format_octets([u8(byte)]).starts_with("0x") == (byte < 0x20 or byte > 0x7e)
  }
}
