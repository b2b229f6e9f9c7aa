// A verbatim passage is in braces, which nest. Its depth is the number of braces that are open.

// Returns the depth after `c`, given the depth before it. A `}` that closes nothing is plain text.
pub fn depth_after(depth: Size, c: Char) -> Size {
  if c == '{' { depth + 1 } else if c == '}' and depth > 0 { depth - 1 } else { depth }
}
