// A verbatim passage is in braces, which nest. Its depth is the number of braces that are open.

import ./chars
import ./spec/changes { is_prose }
import ./spec/outline { outline }

// Returns the depth after `c`, given the depth before it. A `}` that closes nothing is plain text.
pub fn depth_after(depth: Size, c: Char) -> Size {
  proved require depth <= Size.max_items()

  if c == '{' { depth + 1 } else if c == '}' and depth > 0 { depth - 1 } else { depth }
}

// Returns false if a paragraph has only verbatim passages and space.
pub fn has_prose(text: [Char]) -> Bool {
  claim result or every at, c in text { not is_prose(text, at) or not chars.is_quote(c) }

  var depth: Size = 0
  for at, c in text {
    invariant depth <= at and depth == outline(text[..at]).open_braces

    if depth == 0 and c != '{' and not chars.is_invisible(c) { return true }
    depth = depth_after(depth, c)
  }

  false
}
