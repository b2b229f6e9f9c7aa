// Finds the marks that were taken for apostrophes, but stand where a speech's own quote could.
// Dialect looks just the same, so the guess is kept and the author is asked.

import ./chars
import ./marks { Mark }
import ./pairing { Span }
import ./pauses
import ./queries { Query }

// Returns true if the mark at `at` begins a word where a speech could resume, as in: he said, 'and.
pub fn may_resume_speech(text: [Char], at: Size) -> Bool {
  require at < text.size

  if not chars.is_word(chars.at(text, at + 1)) { return false }
  start = chars.run_start(text, at, chars.is_gap)
  pauses.is_dash_at(text, start - 1) or (start < at and is_stop(chars.at(text, start - 1)))
}

// Returns true if a speech could end at the mark at `at`, which ends a word, as in: Kevin', I said.
pub fn may_end_speech(text: [Char], at: Size) -> Bool {
  require at < text.size

  is_stop(chars.at(text, at + 1))
    or chars.run_end(text, at + 1, chars.is_gap) == text.size
    or pauses.is_dash_at(text, chars.run_end(text, at + 1, chars.is_blank))
}

fn is_stop(c: Char) -> Bool { c is ',' | ';' | ':' | '.' | '?' | '!' }

// Takes a paragraph's quotations, in the order that they open, and its marks.
pub fn doubtful(spans: [Span], marks: [Mark]) -> List<Query> {
  proved require every span in spans { span.fits(marks) }

  if not marks.any(mark => mark.may_resume_speech or mark.may_end_speech) { return [] }
  var is_quote = List.filled(marks.size, false)
  for span in spans {
    is_quote[span.opener] = true
    if span.is_closed { is_quote[span.end] = true }
  }

  var queries = List<Query>(), enclosing = List<Span>(), next: Size = 0
  for index, mark in marks {
    while enclosing.last() is some(inner) and inner.end <= index { _ = enclosing.pop() }
    if not is_quote[index]
        and enclosing.last() is some(speech)
        and is_doubtful(mark, speech, marks) {
      queries.push(Query.new(:doubtful_apostrophe, mark.position))
    }

    if spans.get(next) is some(span) and span.opener == index {
      enclosing.push(span)
      next += 1
    }
  }

  queries
}

// `speech` is the innermost one around an apostrophe.
fn is_doubtful(mark: Mark, speech: Span, marks: [Mark]) -> Bool {
  proved require speech.fits(marks)

  marks[speech.opener].kind == :single
    and (mark.may_resume_speech or (mark.may_end_speech and speech.end == marks.size))
}
