// The codes by which an author settles a straight quote, such as the \> in 'friends\>'.

import ./spec/changes { is_prose }
import ./spec/code_terms { code_at, uncoded, uncoding_step }
import ./spec/outline { outline }
import ./verbatim

pub table Code | size: Size {
  opening      | 2
  closing      | 2
  apostrophe   | 1
  prime        | 2
}

// Returns the code of the character at `at`, which is outside any verbatim passage.
pub fn before(text: [Char], at: Size) -> Code? {
  require at < text.size

  claim if is_prose(text, at) { result == code_at(text, at) }

  match text[..at + 1] {
    [.., '\\', '<', '\'' | '"'] => :opening
    [.., '\\', '>', '\'' | '"'] => :closing
    [.., '\\', '\''] => :apostrophe
    [.., '\\', '#', '\'' | '"'] => :prime
    else => none
  }
}

// Returns a paragraph without its codes.
pub fn strip(text: [Char]) -> List<Char> {
  claim result == uncoded(text)

  var plain = List<Char>(), depth: Size = 0
  for at, c in text {
    invariant depth <= at and depth == outline(text[..at]).open_braces
    invariant plain == uncoded(text[..at])

    proof uncoding_step(text, at)
    if depth == 0 and before(text, at) is some(code) { plain.truncate(plain.size - code.size) }
    plain.push(c)
    depth = verbatim.depth_after(depth, c)
  }

  plain
}
