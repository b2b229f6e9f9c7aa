// Replaces a paragraph's straight quotes with curly ones, and leaves out their codes.

part proofs/quotes

import ./chars
import ./dialogue { Dialogue, Paired }
import ./elisions { Elisions, is_elision }
import ./marks { Kind, Mark }
import ./pairing { Span }
import ./queries { Batch, Position, Query }
import ./spec/changes { is_prose, may_curl, may_print_char }
import ./spec/code_terms {
  binding_code, code_at, code_size, nothing_to_uncode, obeys, obeys_codes, paragraph_obeys_codes,
  uncoded, uncoded_index, uncoding_keeps_braces, uncoding_keeps_elision, uncoding_keeps_mark,
  uncoding_step,
}
import ./spec/finished { is_curled, is_finished, scan_step }
import ./spec/outline { outline }
import ./spec/query_terms { Place, last_double_quote, open_speech_line, points_at_mark, tells_of }
import ./style { QuoteStyle }
import ./verbatim

table Glyph    | char: Char {
  left_single  | '‘'
  right_single | '’'
  left_double  | '“'
  right_double | '”'
  prime        | '′'
  double_prime | '\u{2033}'
}

pub type Quotes {
  style: QuoteStyle,
  pub readonly elisions: Elisions,
  pub readonly dialogue: Dialogue,
  // A curly mark has made the latest outermost quotation keep the kind that was typed.
  is_kind_fixed: Bool = false,
}

pub fn Quotes.new(style: QuoteStyle, take elisions: Elisions) -> Quotes {
  Quotes { style, elisions, dialogue: Dialogue.new() }
}

// What a paragraph has to ask and to leave pending, for the rules in spec/query_terms.stet to go on
// holding.
pub spec fn asks_rightly(
  before: Dialogue,
  text: [Char],
  start: Place,
  queries: [Query],
  after: Dialogue,
) -> Bool {
  (every query in queries + after.pending() {
    points_at_mark(query, text, start)
      or any other in before.pending() { other.at == query.at and other.concern == query.concern }
  })
    and (last_double_quote(text) is not none or every line: Int {
      if before.has_double_on(line) { tells_of(queries, line) or after.has_double_on(line) }
    })
    and if open_speech_line(text, start) is some(line) {
      tells_of(queries, line) or after.has_double_on(line)
    } else {
      true
    }
}

// Converts the next paragraph, which begins at `start` in the draft. `plain` is the same paragraph
// without its codes.
pub fn Quotes.curl(edit self, text: [Char], plain: [Char], start: Position) -> Batch {
  proved require plain == uncoded(text)

  claim outline(result.text) == outline(uncoded(text))
  claim is_curled(result.text)
  claim if is_finished(text) { result.text == text }
  claim may_curl(uncoded(text), result.text, @elisions.own)
  claim obeys_codes(text, result.text, @elisions.own)
  claim asks_rightly(old @dialogue, text, Place.of(start), result.queries, @dialogue)

  proof if is_finished(text) { nothing_to_uncode(text) }
  proof marks.uncoding_keeps_places(text)
  found = marks.find(text, plain, start, @elisions)
  overruled = marks.overruled_codes(found)

  // Speech runs on past extra blank lines, and past a verbatim paragraph, such as a verse.
  paired = if verbatim.has_prose(text) {
    @dialogue.pair(found)
  } else {
    Paired { spans: [], queries: [], resumes_speech: false }
  }

  glyphs = choose_glyphs(found, paired, @style, edit @is_kind_fixed)
  curled = write(plain, glyphs, @elisions)
  proof glyphs_obey_codes(text, found, glyphs, curled, @elisions.own)
  Batch { text: curled, queries: overruled + paired.queries }
}

pub fn Quotes.finish(self, edit queries: List<Query>) { @dialogue.finish(edit queries) }

// Returns a glyph for each mark. `is_fixed` carries over from one paragraph to the next.
fn choose_glyphs(
  found: [Mark],
  paired: Paired,
  style: QuoteStyle,
  edit is_fixed: Bool,
) -> List<Glyph> {
  proved require every span in paired.spans { span.fits(found) }

  claim result.size == found.size
  claim every index, mark in found {
    if mark.leaning != :opens or any span in paired.spans { span.opener == index } {
      suits(result[index], mark)
    }
  }

  var glyphs = found.map(unpaired), enclosing = List<Span>()
  for at, span in paired.spans {
    invariant glyphs.size == found.size and every index, mark in found {
      if mark.leaning != :opens or any done in paired.spans[..at] { done.opener == index } {
        suits(glyphs[index], mark)
      }
    }

    while enclosing.last() is some(outer) and outer.end <= span.opener { _ = enclosing.pop() }

    // A curly mark is never changed, so its partner and the quotes nested with it have to suit it.
    if enclosing.is_empty() {
      stays_fixed = is_fixed and at == 0 and paired.resumes_speech
      is_fixed = stays_fixed or has_curly_quote(found, paired.spans[at..], span.end)
    }

    kind = printed_kind(
      if is_fixed { :as_typed } else { style },
      enclosing.size % 2,
      found[span.opener].kind,
    )
    glyphs[span.opener] = opening(kind)
    if span.is_closed { glyphs[span.end] = closing(kind) }
    enclosing.push(span)
  }

  glyphs
}

// Returns true if a quotation that opens before the mark at `end` has a curly mark. One of them
// may outlast that mark, and then those that open inside it count too.
fn has_curly_quote(found: [Mark], spans: [Span], end: Size) -> Bool {
  proved require every span in spans { span.fits(found) }

  var nest_end = end
  for span in spans {
    if span.opener >= nest_end { break }
    if found[span.opener].is_curly or (span.is_closed and found[span.end].is_curly) { return true }
    nest_end = max(nest_end, span.end)
  }

  false
}

table printed_kind(style: QuoteStyle, level_parity: Int, typed: Kind) -> Kind {
  :double_first | 0 | _ => :double
  :double_first | _ | _ => :single
  :single_first | 0 | _ => :single
  :single_first | _ | _ => :double
  :as_typed     | _ | _ => typed
}

fn unpaired(mark: Mark) -> Glyph {
  if not mark.is_measure { return closing(mark.kind) }
  if mark.kind == :single { :prime } else { :double_prime }
}

fn opening(kind: Kind) -> Glyph {
  if kind == :single { :left_single } else { :left_double }
}

fn closing(kind: Kind) -> Glyph {
  if kind == :single { :right_single } else { :right_double }
}

// Puts each mark's glyph in its place, unless the mark is curly already. The glyphs are guesses, so
// the rule about elisions is applied here, where no change to the guessing can break it.
fn write(text: [Char], glyphs: [Glyph], elisions: Elisions) -> List<Char> {
  proved require glyphs.size == marks.places(text).size

  claim outline(result) == outline(text)
  claim is_curled(result)
  claim if is_finished(text) { result == text }
  claim may_curl(text, result, elisions.own)
  claim has_glyphs(result, text, glyphs, elisions.own)

  var out = List<Char>(), depth: Size = 0, next: Size = 0
  for at, c in text {
    invariant out.size == at
      and outline(out) == outline(text[..at])
      and depth == outline(out).open_braces
    invariant next == marks.places(text[..at]).size and next <= at
    invariant if is_finished(text) { out == text[..at] }

    invariant has_glyphs(out, text, glyphs, elisions.own)

    // Whatever the glyphs are, each character so far has been printed as spec/changes.stet allows.
    invariant every i in 0..at { may_print_char(text, i, out[i], elisions.own) }

    if depth == 0 and chars.is_straight_quote(c) {
      proof scan_step(text, at)
      proof marks.places_grow(text, at + 1)
      out.push(if elisions.begins_at(text, at) { '’' } else { glyphs[next].char })
    } else {
      out.push(c)
    }

    if depth == 0 and chars.is_quote(c) { next += 1 }
    depth = verbatim.depth_after(depth, c)
  }

  out
}
