// Ties the bytes that a caller sees to the characters that the rules are about. Only proofs use
// this.

pub spec fn encoded(text: [Char]) -> [u8] { text.flat_map(c => utf8_of(Int(c))) }

pub spec fn decoded(bytes: [u8]) -> [Char] { utf8_chars(bytes).map(char_of) }

spec fn char_of(code_point: Int) -> Char {
  if 0 <= code_point < 0x11_0000 and Char.of(u32(code_point)) is some(c) { c } else { '\u{fffd}' }
}

pub spec data Sequel { bytes: List<u8> }

// The bytes are UTF-8, or would be if the right ones came next.
pub spec fn begins_utf8(bytes: [u8]) -> Bool {
  any sequel: Sequel { is_utf8(bytes + sequel.bytes) }
}

pub proof fn prefix_begins_utf8(prefix: [u8], sequel: Sequel) {
  claim if is_utf8(prefix + sequel.bytes) { begins_utf8(prefix) }
}

// Whole characters make no difference to whether what follows them is UTF-8.
pub proof fn rest_is_utf8(text: [Char], rest: [u8]) {
  claim is_utf8(encoded(text) + rest) == is_utf8(rest)

  encoding_has_code_points(text)
}

pub proof fn rest_begins_utf8(text: [Char], rest: [u8]) {
  claim if begins_utf8(encoded(text) + rest) { begins_utf8(rest) }

  prove every sequel: Sequel {
    if is_utf8(encoded(text) + rest + sequel.bytes) { begins_utf8(rest) }
  } by {
    rest_is_utf8(text, rest + sequel.bytes)
  }
}

pub proof fn decoding_undoes_encoding(text: [Char]) {
  claim is_utf8(encoded(text)) and decoded(encoded(text)) == text

  encoding_has_code_points(text)
}

proof fn encoding_has_code_points(text: [Char]) {
  claim is_utf8(encoded(text)) and utf8_chars(encoded(text)) == text.map(c => Int(u32(c)))

  if text.last() is some(last) {
    encoding_has_code_points(text[..text.size - 1])
    utf8_push(encoded(text[..text.size - 1]), Int(last))
  }
}

pub proof fn encoding_undoes_decoding(bytes: [u8], text: [Char]) {
  require is_utf8(bytes), utf8_chars(bytes) == text.map(c => Int(u32(c)))

  claim encoded(text) == bytes

  encoding_has_code_points(text)
  utf8_back(encoded(text), bytes)
}
