// Decodes UTF-8 that arrives in chunks, which may end in the middle of a character.

import ./counts
import ./spec/utf8 { begins_utf8, encoded, encoding_undoes_decoding }

// The manuscript isn't UTF-8. Adding curly quotes to it would leave a file in two encodings.
pub data NotUtf8 {
  // How many bytes of the manuscript come before the bad one.
  offset: Size,
}

pub NotUtf8 is Shown {
  fn text(self) -> Text { "the text isn't UTF-8 at byte {@offset}" }
}

pub type Decoder { decoded_size: Size = 0, partial_char: List<u8> = [] }
  claim @partial_char.size == 0 or not is_utf8(@partial_char)

// The bytes that have been taken, but aren't yet a whole character.
pub spec fn Decoder.held(self) -> [u8] { @partial_char }

pub fn Decoder.new() -> Decoder { Decoder {} }

// Returns the characters that `chunk` completes.
pub fn Decoder.decode(edit self, chunk: [u8]) -> List<Char> {
  claim if fails { identical(self, old self) }
  claim if succeeds { encoded(result) + @held() == (old self).held() + chunk }
  claim if begins_utf8((old self).held() + chunk) { succeeds }

  bytes = concat([@partial_char, chunk])
  whole = bytes.trim_partial_char()
  text = whole.utf8() else {
    at = whole.find_invalid_utf8() else panic("invalid UTF-8 has a first bad byte")
    fail NotUtf8 { offset: counts.add(@decoded_size, at) }
  }

  @decoded_size = counts.add(@decoded_size, whole.size)
  @partial_char = copy bytes[whole.size..]
  chars = text.char_list()
  proof encoding_undoes_decoding(whole, chars)
  chars
}

// Fails if the manuscript stopped in the middle of a character.
pub fn Decoder.finish(self) {
  claim succeeds == is_utf8(@held()) and succeeds == (@held().size == 0)

  if not @partial_char.is_empty() { fail NotUtf8 { offset: @decoded_size } }
}
