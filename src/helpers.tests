import codec

// Reads bytes such as "30 03 02 01 05".
pub fn hex(text: Str) -> List<u8> { codec.from_hex(text.replace(" ", "")) else panic("not hex") }
