// Notes what else a mark could be, going by the characters around it. Whether that's worth a query
// depends on how the mark is then paired, and doubt_queries.stet decides it.

import ./chars
import ./dashes
import ./leanings { Leaning }
import ./measures
import ./words

// A mark that a code or the list has settled has none of these.
pub data Doubts {
  // If it's taken to close a quotation, it may still be the apostrophe of boys' or goin', or the
  // prime of 5'10".
  is_look_alike: Bool = false,
  // If it's taken for an apostrophe, it may still be a speech's opening quote, or its closing one.
  // These are only true of a straight single mark.
  may_resume_speech: Bool = false,
  may_end_speech: Bool = false,
}

// Takes a mark that nothing has settled, in a paragraph that has no codes.
pub fn Doubts.of(text: [Char], at: Size, leaning: Leaning, is_measure: Bool) -> Doubts {
  require at < text.size

  if is_measure {
    return Doubts {
      is_look_alike: leaning != :opens and measures.closing_odds(text, at) == :unlikely,
    }
  }

  match leaning {
    :may_close(_) => Doubts {
      is_look_alike: text[at] is '\'' | '’' and words.may_take_apostrophe(text, at),
      may_end_speech: text[at] == '\'' and is_where_speech_ends(text, at),
    }
    :may_open(:likely) | :neither => Doubts {
      may_resume_speech: text[at] == '\'' and is_where_speech_resumes(text, at),
    }
    :opens | :closes | :either | :may_open(:unlikely) => Doubts {}
  }
}

// Returns true if the mark begins a word after a dash or punctuation, as in: he said, 'and.
fn is_where_speech_resumes(text: [Char], at: Size) -> Bool {
  require at < text.size

  if not chars.is_word(chars.at(text, at + 1)) { return false }
  start = chars.run_start(text, at, chars.is_invisible)
  dashes.is_dash_at(text, start - 1) or (start < at and ends_clause(chars.at(text, start - 1)))
}

// Returns true if the mark ends a word before punctuation, a dash or the paragraph's end, as in:
// Kevin', I said.
fn is_where_speech_ends(text: [Char], at: Size) -> Bool {
  require at < text.size

  if not leanings.follows_word(text, at) { return false }
  ends_clause(chars.at(text, at + 1))
    or chars.run_end(text, at + 1, chars.is_invisible) == text.size
    or dashes.is_dash_at(text, chars.run_end(text, at + 1, chars.is_blank))
}

fn ends_clause(c: Char) -> Bool { c is ',' | ';' | ':' | '.' | '?' | '!' }
