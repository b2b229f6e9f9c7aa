// Gathers characters into paragraphs. A whole paragraph is held back, because what a quote mark
// means can depend on the marks that follow it.

import ./chars
import ./elisions { Elisions }
import ./pauses
import ./quotes
import ./style { Style }
import ./verbatim

pub type Stream {
  style: Style,
  elisions: Elisions,
  paragraph: List<Char> = [],
  depth: Size = 0,
  is_line_blank: Bool = true,
}

pub fn Stream.new(style: Style, take elisions: Elisions) -> Stream { Stream { style, elisions } }

// Returns the paragraphs that `text` completes.
pub fn Stream.push(edit self, text: [Char]) -> List<Char> {
  var out = List<Char>()
  for c in text {
    @paragraph.push(c)
    @depth = verbatim.depth_after(@depth, c)
    if @is_paragraph_end(c) { out.append(@flush()) }
    @is_line_blank = c == '\n' or (@is_line_blank and chars.is_blank(c))
  }

  out
}

// Returns the last paragraph.
pub fn Stream.finish(edit self) -> List<Char> { @flush() }

// A verbatim passage counts as one word of its paragraph, even if it has blank lines.
fn Stream.is_paragraph_end(self, c: Char) -> Bool {
  c == '\n' and @depth == 0 and (@is_line_blank or @style.paragraphs == :every_line)
}

fn Stream.flush(edit self) -> List<Char> {
  // Quotes come first, since the spaces around a dash depend on which way they face.
  out = pauses.typeset(quotes.curl(@paragraph, @elisions, @style.quotes), @style)
  @paragraph.clear()
  out
}
