// Decodes UTF-8 that arrives in chunks, which may end in the middle of a character.

import ./counts

// The manuscript isn't UTF-8. Adding curly quotes to it would leave a file in two encodings.
pub data NotUtf8 {
  // How many bytes of the manuscript come before the bad one.
  offset: Size,
}

pub NotUtf8 is Shown {
  fn text(self) -> Text { "the text isn't UTF-8 at byte {@offset}" }
}

pub type Decoder { decoded_size: Size = 0, partial_char: List<u8> = [] }

pub fn Decoder.new() -> Decoder { Decoder {} }

// Returns the characters that `chunk` completes.
pub fn Decoder.decode(edit self, chunk: [u8]) -> List<Char> {
  claim if fails { identical(self, old self) }

  bytes = concat([@partial_char, chunk])
  whole = bytes.trim_partial_char()
  text = whole.utf8() else {
    at = whole.find_invalid_utf8() else panic("invalid UTF-8 has a first bad byte")
    fail NotUtf8 { offset: counts.add(@decoded_size, at) }
  }

  @decoded_size = counts.add(@decoded_size, whole.size)
  @partial_char = copy bytes[whole.size..]
  text.char_list()
}

// Fails if the manuscript stopped in the middle of a character.
pub fn Decoder.finish(self) {
  if not @partial_char.is_empty() { fail NotUtf8 { offset: @decoded_size } }
}
