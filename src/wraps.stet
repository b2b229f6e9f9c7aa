// Queries the dots and hyphens that a wrap has left at the start of a line, where typesetting.stet
// doesn't take them for a pause.

import ./chars
import ./dashes
import ./ellipses
import ./queries { Position, Query }
import ./spec/changes { is_prose }
import ./spec/outline { outline }
import ./spec/query_terms { Place, ends_in_indent, points_at_mark }
import ./verbatim

// A dot or a hyphen that begins a line, after any indent.
type LineStart { at: Size, position: Position }

// It's outside any verbatim passage, in a text that begins at `start`.
spec fn LineStart.is_in(self, text: [Char], start: Position) -> Bool {
  text.get(@at) is some('.' | '-')
    and is_prose(text, @at)
    and ends_in_indent(text[..@at])
    and Place.of(start).after(text[..@at]) == Place.of(@position)
}

// Takes a paragraph that begins at `start` in the draft. Its quotes have to be curly, since a
// hyphen is a dash before a closing quote, but not before an opening one.
pub fn split_pauses(text: [Char], start: Position) -> List<Query> {
  claim every query in result {
    query.concern == :split_pause and points_at_mark(query, text, Place.of(start))
  }

  if not may_have_split(text) { return [] }
  lines = line_starts(text, start)
  is_list = lines.count(line => dashes.is_stranded_dash(text, line.at)) > 1
  var queries = List<Query>()
  for line in lines {
    if is_split(text, line.at, is_list) { queries.push(Query.new(:split_pause, line.position)) }
  }

  queries
}

// Most paragraphs have no such line, and this finds that out without counting braces or columns.
fn may_have_split(text: [Char]) -> Bool {
  for at, c in text {
    if c != '\n' { continue }
    if chars.at(text, chars.run_end(text, at + 1, chars.is_blank)) is '.' | '-' { return true }
  }

  false
}

fn line_starts(text: [Char], start: Position) -> List<LineStart> {
  claim every line in result { line.is_in(text, start) }

  var lines = List<LineStart>(), depth: Size = 0, position = start, is_in_indent = true
  for at, c in text {
    invariant depth <= at and depth == outline(text[..at]).open_braces
    invariant Place.of(start).after(text[..at]) == Place.of(position)
    invariant is_in_indent == ends_in_indent(text[..at])

    if is_in_indent and depth == 0 and c is '.' | '-' { lines.push(LineStart { at, position }) }
    is_in_indent = c == '\n' or (is_in_indent and chars.is_blank(c))
    depth = verbatim.depth_after(depth, c)
    position = position.after(c)
  }

  lines
}

fn is_split(text: [Char], at: Size, is_list: Bool) -> Bool {
  require at < text.size

  // A paragraph's first line has no line before it.
  before = text.get(chars.run_start(text, at, chars.is_invisible) - 1) else return false
  if dashes.is_stranded_dash(text, at) { return before != ':' and not is_list }
  before == '.' and count_stranded_dots(text, at) is 1 | 2
}

// Counts a row of dots, spaced or not, up to any whole ellipsis or word such as .45.
fn count_stranded_dots(text: [Char], start: Size) -> Size {
  require start <= text.size

  var dots: Size = 0
  for at in start..text.size {
    if chars.is_blank(text[at]) { continue }
    if text[at] != '.'
        or ellipses.begins_ellipsis(text, at)
        or chars.is_word(chars.at(text, at + 1)) {
      break
    }

    dots += 1
  }

  dots
}
