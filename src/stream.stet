// Gathers characters into paragraphs. A whole paragraph is held back, because what a quote mark
// means can depend on the marks that follow it.

import ./chars
import ./elisions { Elisions }
import ./pauses
import ./queries { Position, Query }
import ./quotes { Quotes }
import ./style { Style }
import ./verbatim

pub type Stream {
  style: Style,
  quotes: Quotes,
  paragraph: List<Char> = [],
  depth: Size = 0,
  is_line_blank: Bool = true,
  position: Position = Position {},
  paragraph_start: Position = Position {},
  // The outermost brace that's open, if `depth` isn't 0.
  verbatim_start: Position = Position {},
}

pub fn Stream.new(style: Style, take elisions: Elisions) -> Stream {
  Stream { style, quotes: Quotes.new(style.quotes, elisions) }
}

// Returns the paragraphs that `text` completes.
pub fn Stream.push(edit self, text: [Char], edit queries: List<Query>) -> List<Char> {
  var out = List<Char>()
  for c in text {
    @paragraph.push(c)
    if @depth == 0 { @verbatim_start = @position }
    @position = @position.after(c)
    @depth = verbatim.depth_after(@depth, c)
    if @is_paragraph_end(c) { out.append(@flush(edit queries)) }
    @is_line_blank = c == '\n' or (@is_line_blank and chars.is_blank(c))
  }

  out
}

// Returns the last paragraph.
pub fn Stream.finish(edit self, edit queries: List<Query>) -> List<Char> {
  out = @flush(edit queries)
  @quotes.finish(edit queries)
  if @depth > 0 { queries.push(Query.new(:unclosed_verbatim, @verbatim_start)) }
  out
}

// A verbatim passage counts as one word of its paragraph, even if it has blank lines.
fn Stream.is_paragraph_end(self, c: Char) -> Bool {
  c == '\n' and @depth == 0 and (@is_line_blank or @style.paragraphs == :every_line)
}

fn Stream.flush(edit self, edit queries: List<Query>) -> List<Char> {
  // Quotes come first, since the spaces around a dash depend on which way they face.
  curled = @quotes.curl(@paragraph, @paragraph_start, edit queries)
  out = pauses.typeset(curled, @style)
  @paragraph.clear()
  @paragraph_start = @position
  out
}
