// Gathers characters into paragraphs. A whole paragraph is held back, because what a quote mark
// means can depend on the marks that follow it.

import ./changes { Settings, may_become, paragraphs_join, passes_join }
import ./chars
import ./elisions { Elisions }
import ./finished { is_finished, scans_join }
import ./outline { ends_at_break, outline, outlines_join }
import ./pauses
import ./queries { Position, Query }
import ./quotes { Quotes }
import ./style { Style }
import ./verbatim

pub type Stream {
  converter: Converter,
  paragraph: List<Char> = [],
  depth: Size = 0,
  is_line_blank: Bool = true,
  position: Position = Position {},
  // The outermost brace that's open, if `depth` isn't 0.
  verbatim_start: Position = Position {},
  // The paragraphs that are done, as they came in and as they went out.
  converted: ProofOnly<List<Char>> = proof_only([]),
  returned: ProofOnly<List<Char>> = proof_only([]),
}
  claim @depth == outline(@paragraph).open_braces
  claim ends_at_break(@converted) and ends_at_break(@returned)
  claim outline(@returned) == outline(@converted)
  claim may_become(@converted, @returned, @converter.settings())
  claim is_finished(@returned)
  claim if is_finished(@converted) { @returned == @converted }

type Converter { style: Style, quotes: Quotes, paragraph_start: Position = Position {} }

spec fn Converter.settings(self) -> Settings {
  Settings { style: @style, elisions: @quotes.elisions.own }
}

pub spec fn Stream.settings(self) -> Settings { @converter.settings() }

// All the characters that have been pushed.
pub spec fn Stream.draft(self) -> [Char] { @converted + @paragraph }

// All the characters that have been returned.
pub spec fn Stream.book(self) -> [Char] { @returned }

pub fn Stream.new(style: Style, take elisions: Elisions) -> Stream {
  claim result.draft().size == 0 and result.book().size == 0
  claim result.settings() == Settings { style, elisions: elisions.own }

  Stream { converter: Converter { style, quotes: Quotes.new(style.quotes, elisions) } }
}

// Returns the paragraphs that `text` completes.
pub fn Stream.push(edit self, text: [Char], edit queries: List<Query>) -> List<Char> {
  claim @draft() == (old self).draft() + text
  claim @book() == (old self).book() + result
  claim @settings() == (old self).settings()

  var out = List<Char>()
  for c in text {
    @add(c)
    if c == '\n' and @is_paragraph_over() { out.append(@flush(edit queries)) }
    @is_line_blank = c == '\n' or (@is_line_blank and chars.is_blank(c))
  }

  out
}

// Returns the last paragraph.
pub fn Stream.finish(take self, edit queries: List<Query>) -> List<Char> {
  // Words, paragraph breaks and verbatim passages never change.
  claim outline((old self).book() + result) == outline((old self).draft())

  // It makes no change but those that changes.stet lists.
  claim may_become((old self).draft(), (old self).book() + result, (old self).settings())

  // Nothing is left to convert, and if nothing was, then nothing has changed.
  claim is_finished((old self).book() + result)
  claim if is_finished((old self).draft()) { (old self).book() + result == (old self).draft() }

  out = @converter.convert(@paragraph, @position, edit queries)
  @converter.quotes.finish(edit queries)
  if @depth > 0 { queries.push(Query.new(:unclosed_verbatim, @verbatim_start)) }

  proof outlines_join(@converted, @paragraph)
  proof scans_join(@converted, @paragraph)
  proof paragraphs_join(@converted, @returned, @paragraph, out, @converter.settings())
  out
}

fn Stream.add(edit self, c: Char) {
  if @depth == 0 { @verbatim_start = @position }
  @position = @position.after(c)
  @depth = verbatim.depth_after(@depth, c)
  @paragraph.push(c)
}

// This is asked at a line feed. A verbatim passage counts as one word of its paragraph, even if it
// has blank lines.
fn Stream.is_paragraph_over(self) -> Bool {
  @depth == 0 and (@is_line_blank or @converter.style.paragraphs == :every_line)
}

fn Stream.flush(edit self, edit queries: List<Query>) -> List<Char> {
  proved require @depth == 0 and @paragraph.last() == '\n'

  claim @draft() == (old self).draft() and @book() == (old self).book() + result
  claim @settings() == (old self).settings()

  out = @converter.convert(@paragraph, @position, edit queries)
  proof outlines_join(@converted, @paragraph)
  proof scans_join(@converted, @paragraph)
  proof paragraphs_join(@converted, @returned, @paragraph, out, @converter.settings())
  @converted = proof_only(@converted + @paragraph)
  @returned = proof_only(@returned + out)
  @paragraph.clear()
  out
}

// Converts the next paragraph, which ends at `end` in the draft.
fn Converter.convert(
  edit self,
  text: [Char],
  end: Position,
  edit queries: List<Query>,
) -> List<Char> {
  claim may_become(text, result, @settings()) and @settings() == (old self).settings()
  claim outline(result) == outline(text)
  claim is_finished(result)
  claim if is_finished(text) { result == text }

  // Quotes come first, since the spaces around a dash depend on which way they face.
  curled = @quotes.curl(text, replace(edit @paragraph_start, end), edit queries)
  out = pauses.typeset(curled, @style)
  proof passes_join(text, curled, text.size, out, @settings())
  out
}
