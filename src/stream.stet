// Gathers characters into paragraphs. A whole paragraph is held back, because what a quote mark
// means can depend on the marks that follow it.

part proofs/stream

import ./chars
import ./codes
import ./dialogue { Dialogue }
import ./elisions { Elisions }
import ./proofs/replay { is_in_step }
import ./queries { Batch, Position, Query }
import ./quotes { Quotes, asks_rightly }
import ./spec/changes { Settings, may_become, paragraphs_join }
import ./spec/code_terms {
  nothing_to_uncode, obeying_joins, obeys_codes, uncoded, uncoding_joins, uncoding_keeps_braces,
  uncoding_keeps_pause,
}
import ./spec/finished { is_finished, scans_join }
import ./spec/outline { ends_at_break, outline, outlines_join }
import ./spec/query_terms {
  Place, are_queries_right, curling_keeps_pauses, open_brace, open_speech_line, open_speeches_join,
  pointing_joins, points_at_mark, tells_of,
}
import ./spec/sentence_terms { is_closed_up, spacings_join }
import ./style { Style }
import ./typesetting
import ./verbatim
import ./wraps

pub type Stream {
  converter: Converter,
  paragraph: List<Char> = [],
  depth: Size = 0,
  is_line_blank: Bool = true,
  position: Position = Position {},
  // The outermost brace that's open, if `depth` isn't 0.
  verbatim_start: Position = Position {},
  // The paragraphs that are done, as they came in and as they went out.
  converted: ProofOnly<List<Char>> = proof_only([]),
  returned: ProofOnly<List<Char>> = proof_only([]),
  asked: ProofOnly<List<Query>> = proof_only([]),
}
  claim @depth == outline(@paragraph).open_braces
  claim ends_at_break(@converted) and ends_at_break(@returned)
  claim outline(@returned) == outline(uncoded(@converted))
  claim may_become(uncoded(@converted), @returned, @converter.settings())
  claim obeys_codes(@converted, @returned, @converter.settings().elisions)
  claim is_finished(@returned) and is_closed_up(@returned)
  claim if is_finished(@converted) and is_closed_up(@converted) { @returned == @converted }
  claim Place.of(@converter.paragraph_start) == Place {}.after(@converted)
  claim Place.of(@position) == Place {}.after(@converted + @paragraph)
  claim if @depth > 0 {
    open_brace(@converted + @paragraph) == Place.of(@verbatim_start)
  }
  claim is_right_so_far(@asked, @converter.quotes.dialogue, @converted)

type Converter { style: Style, quotes: Quotes, paragraph_start: Position = Position {} }

spec fn Converter.settings(self) -> Settings {
  Settings { style: @style, elisions: @quotes.elisions.own }
}

pub spec fn Stream.settings(self) -> Settings { @converter.settings() }

// All the characters that have been pushed.
pub spec fn Stream.draft(self) -> [Char] { @converted + @paragraph }

// All the characters that have been returned.
pub spec fn Stream.book(self) -> [Char] { @returned }

// All the queries that have been returned.
pub spec fn Stream.queries(self) -> [Query] { @asked }

pub fn Stream.new(style: Style, take elisions: Elisions) -> Stream {
  claim result.draft().size == 0 and result.book().size == 0 and result.queries().size == 0
  claim result.settings() == Settings { style, elisions: elisions.own }

  Stream { converter: Converter { style, quotes: Quotes.new(style.quotes, elisions) } }
}

// Returns the paragraphs that `text` completes.
pub fn Stream.push(edit self, text: [Char]) -> Batch {
  claim @draft() == (old self).draft() + text
  claim @book() == (old self).book() + result.text
  claim @settings() == (old self).settings()
  claim @queries() == (old self).queries() + result.queries
  claim if is_in_step(old self) { is_in_step(self) }

  var out = Batch { text: [], queries: [] }
  for c in text {
    done = @step(c) else continue
    out.text.append(take done.text)
    out.queries.append(take done.queries)
  }

  out
}

// Takes one character, and returns the paragraph that it completes.
pub inline fn Stream.step(edit self, c: Char) -> Batch? {
  claim @draft() == (old self).draft() + [c] and @settings() == (old self).settings()
  claim @book() == (old self).book() + (result?.text else [])
  claim @queries() == (old self).queries() + (result?.queries else [])

  @add(c)
  is_over = c == '\n' and @is_paragraph_over()
  @is_line_blank = c == '\n' or (@is_line_blank and chars.is_blank(c))
  if is_over { @flush() } else { none }
}

// Returns the last paragraph.
pub fn Stream.finish(take self) -> Batch {
  // Words, paragraph breaks and verbatim passages never change.
  claim outline((old self).book() + result.text) == outline(uncoded((old self).draft()))

  // It makes no change but those that spec/changes.stet lists.
  claim may_become(
    uncoded((old self).draft()),
    (old self).book() + result.text,
    (old self).settings(),
  )

  // Each coded mark is printed as its code says.
  claim obeys_codes(
    (old self).draft(),
    (old self).book() + result.text,
    (old self).settings().elisions,
  )

  // Nothing is left to convert, and if nothing was, then nothing has changed.
  claim is_finished((old self).book() + result.text)
  claim is_closed_up((old self).book() + result.text)
  claim if is_finished((old self).draft()) and is_closed_up((old self).draft()) {
    (old self).book() + result.text == (old self).draft()
  }

  claim are_queries_right((old self).queries() + result.queries, (old self).draft())

  spec before = @converter.quotes.dialogue
  var out = @converter.convert(@paragraph, @position)
  proof stays_right(@asked, before, @converted, @paragraph, out.queries, @converter.quotes.dialogue)
  @converter.quotes.finish(edit out.queries)
  if @depth > 0 {
    out.queries.push(Query.new(:unclosed_verbatim, @verbatim_start))
  }

  proof outlines_join(@converted, @paragraph)
  proof scans_join(@converted, @paragraph)
  proof spacings_join(@converted, @paragraph)
  proof spacings_join(@returned, out.text)
  proof obeying_joins(@converted, @returned, @paragraph, out.text, @converter.settings().elisions)
  proof uncoding_joins(@converted, @paragraph)
  proof outlines_join(uncoded(@converted), uncoded(@paragraph))
  proof paragraphs_join(
    uncoded(@converted),
    @returned,
    uncoded(@paragraph),
    out.text,
    @converter.settings(),
  )
  out
}

fn Stream.add(edit self, c: Char) {
  proof outlines_join(@converted, @paragraph)
  if @depth == 0 { @verbatim_start = @position }
  @position = @position.after(c)
  @depth = verbatim.depth_after(@depth, c)
  @paragraph.push(c)
}

// This is asked at a line feed. A verbatim passage counts as one word of its paragraph, even if it
// has blank lines.
fn Stream.is_paragraph_over(self) -> Bool {
  @depth == 0 and (@is_line_blank or @converter.style.paragraphs == :every_line)
}

fn Stream.flush(edit self) -> Batch {
  proved require @depth == 0 and @paragraph.last() == '\n'

  claim @draft() == (old self).draft() and @book() == (old self).book() + result.text
  claim @settings() == (old self).settings()
  claim @queries() == (old self).queries() + result.queries

  out = @converter.convert(@paragraph, @position)
  proof scans_join(@converted, @paragraph)
  proof spacings_join(@converted, @paragraph)
  proof obeying_joins(@converted, @returned, @paragraph, out.text, @converter.settings().elisions)
  proof uncoding_joins(@converted, @paragraph)
  proof uncoding_keeps_braces(@paragraph)
  proof outlines_join(uncoded(@converted), uncoded(@paragraph))
  proof paragraphs_join(
    uncoded(@converted),
    @returned,
    uncoded(@paragraph),
    out.text,
    @converter.settings(),
  )
  proof stays_right(
    @asked,
    old @converter.quotes.dialogue,
    @converted,
    @paragraph,
    out.queries,
    @converter.quotes.dialogue,
  )
  @converted = proof_only(@converted + @paragraph)
  @returned = proof_only(@returned + out.text)
  @asked = proof_only(@asked + out.queries)
  @paragraph.clear()
  out
}

// Converts the next paragraph, which ends at `end` in the draft.
fn Converter.convert(edit self, text: [Char], end: Position) -> Batch {
  claim may_become(uncoded(text), result.text, @settings()) and @settings() == (old self).settings()
  claim obeys_codes(text, result.text, @settings().elisions)
  claim @paragraph_start == end
  claim asks_rightly(
    old @quotes.dialogue,
    text,
    Place.of(old @paragraph_start),
    result.queries,
    @quotes.dialogue,
  )
  claim outline(result.text) == outline(uncoded(text))
  claim is_finished(result.text) and is_closed_up(result.text)
  claim if is_finished(text) and is_closed_up(text) { result.text == text }

  start = replace(edit @paragraph_start, end)

  // Most paragraphs have no backslash, and needn't be copied.
  plain: [Char] = if text.has('\\') { codes.strip(text) } else { text }
  proof if is_finished(text) or not text.has('\\') { nothing_to_uncode(text) }

  // Quotes come first, since the spaces around a dash depend on which way they face.
  curled = @quotes.curl(text, plain, start)
  out = typesetting.typeset(curled.text, plain, @style, proof_only(@quotes.elisions.own))
  split = wraps.split_pauses(curled.text, start)
  proof curling_keeps_pauses(
    split,
    uncoded(text),
    curled.text,
    Place.of(start),
    @quotes.elisions.own,
  )
  prove every query in split { points_at_mark(query, text, Place.of(start)) } by {
    uncoding_keeps_pause(query, text, Place.of(start))
  }

  Batch { text: out, queries: curled.queries + split }
}
