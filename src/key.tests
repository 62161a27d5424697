fn shown(fields: [KeyField], index: [u32]) -> Text? {
  (try read_key(fields, index)).map(part => format_key_part(part)).join(" ")
}

test "keys of standard tables are recovered" {
  expect shown([:number], [4294967295]) == "4294967295"
  expect shown([:number, :ipv4], [3, 192, 168, 0, 10]) == "3 192.168.0.10"
  expect shown([:number, :mac], [20, 0, 27, 33, 171, 205, 239]) == "20 00:1b:21:ab:cd:ef"
  expect shown([:inet_address, :number], [1, 4, 10, 0, 0, 1, 22]) == "10.0.0.1 22"
  expect shown([:inet_address], [2, 16, 254, 128, 0, 0, 0, 0, 0, 0, 0, 0, 0, 0, 0, 0, 0, 1])
    == "fe80::1"
  expect shown([:string, :implied_string], [2, 'u', 'p', 'p', 's', 'u']) == `"up" "psu"`
  expect shown([:fixed_string(2), :number], [0, 255, 7]) == "0x00ff 7"
  expect shown([:oid, :implied_oid], [2, 1, 300, 1, 3, 6]) == "1.300 1.3.6"
}

test "an address that doesn't match its family is shown as it came" {
  expect shown([:inet_address], [2, 4, 10, 0, 0, 1]) == "2:0x0a000001"
  expect shown([:inet_address], [16, 4, 'r', 'a', 'c', 'k']) == `16:"rack"`
  expect shown([:inet_address], [0, 0]) == `0:""`
}

test "strings that join to the same text are different keys" {
  expect shown([:string, :string], [1, 'a', 2, 'b', 'c']) == `"a" "bc"`
  expect shown([:string, :string], [2, 'a', 'b', 1, 'c']) == `"ab" "c"`
  expect shown([:string, :string], [0, 3, 'a', 'b', 'c']) == `"" "abc"`
}

test "an index that's too short, too long or not made of bytes has no key" {
  expect read_key([:number], []) is none
  expect read_key([:number], [1, 2]) is none
  expect read_key([:ipv4], [10, 0, 0]) is none
  expect read_key([:ipv4], [10, 0, 0, 256]) is none
  expect read_key([:mac], [1, 2, 3, 4, 5]) is none
  expect read_key([:inet_address], [1]) is none
  expect read_key([:string], [2, 'a']) is none
  expect read_key([:string], [1, 353]) is none
  expect read_key([:oid], [4294967295, 1]) is none
  expect read_key([:fixed_string(2)], ['a']) is none
}

test "any key is recovered from its index" (key: List<KeyPart>) {
  var fields = List<KeyField>(), index = List<u32>()
  form = each("counted", "fixed", "implied")
  for at, part in key {
    is_implied = form == "implied" and at == key.size - 1
    (field, numbers): (KeyField, List<u32>) = match part {
      :number(number) => (:number, [number])
      :ipv4(bytes) => (:ipv4, plain(bytes))
      :mac(bytes) => (:mac, plain(bytes))
      :inet_address(ip) => (:inet_address, [ip.family, u32(ip.bytes.size)] + plain(ip.bytes))
      :string(bytes) if is_implied => (:implied_string, plain(bytes))
      :string(bytes) if form == "fixed" => (:fixed_string(u32(bytes.size)), plain(bytes))
      :string(bytes) => (:string, [u32(bytes.size)] + plain(bytes))
      :oid(name) if is_implied => (:implied_oid, name)
      :oid(name) => (:oid, [u32(name.size)] + name)
    }

    fields.push(field)
    index += numbers
  }

  expect read_key(fields, index) == key
}

fn plain(bytes: [u8]) -> List<u32> { bytes.map(byte => u32(byte)) }
