// Says in the draft's own terms where a query may point, and when there has to be one. Only claims
// use this, and it calls none of the code.

import ../queries { Position, Query }
import ./changes { curling_keeps_braces, is_prose, may_curl }
import ./code_terms { code_at }
import ./outline { ends_at_break, outline, outlines_join }

// The rules about all of a manuscript's queries.
pub spec fn are_queries_right(queries: [Query], draft: [Char]) -> Bool {
  (every query in queries {
    points_at_mark(query, draft, Place {}) or points_at_open_brace(query, draft)
  })
    and (outline(draft).open_braces == 0
      or any query in queries { points_at_open_brace(query, draft) })
    and if open_speech_line(draft, Place {}) is some(line) { tells_of(queries, line) } else { true }
}

// A `Position` with no limit on its numbers.
pub spec data Place { line: Int = 1, column: Int = 1 }

pub spec fn Place.of(position: Position) -> Place {
  Place { line: position.line, column: position.column }
}

pub spec fn Place.after(self, text: [Char]) -> Place {
  last = text.last() else return self
  before = @after(text[..text.size - 1])
  if last == '\n' {
    Place { line: before.line + 1 }
  } else {
    Place { line: before.line, column: before.column + 1 }
  }
}

// The text begins at `start`, and the query's line and column have a mark that suits its concern,
// outside any verbatim passage.
pub spec fn points_at_mark(query: Query, text: [Char], start: Place) -> Bool {
  any at, c in text {
    start.after(text[..at]) == Place.of(query.at) and is_prose(text, at) and match query.concern {
      :unclosed_speech => c is '\'' | '"' | '‘' | '“'
      :unopened_speech => c is '\'' | '"' | '’' | '”'
      :doubtful_quote => may_be_doubtful_quote(text, at)
      :doubtful_apostrophe => c == '\'' and code_at(text, at) is none
      :overruled_code => c == '\''
      :split_pause => c is '.' | '-' and ends_in_indent(text[..at])
      :unclosed_verbatim => false
    }
  }
}

// It has no code, and if it's double then it follows a number.
pub spec fn may_be_doubtful_quote(text: [Char], at: Int) -> Bool {
  code_at(text, at) is none and match text.get(at) {
    some('\'' | '’') => true
    some('"' | '”') => text.get(at - 1) is some('0'..='9' | '¼'..='¾' | '⅐'..='⅞')
    else => false
  }
}

// The text's last line has only blanks.
pub spec fn ends_in_indent(text: [Char]) -> Bool {
  last = text.last() else return true
  last == '\n'
    or ((last.is_space() or last == '\u{feff}') and ends_in_indent(text[..text.size - 1]))
}

pub spec fn points_at_open_brace(query: Query, draft: [Char]) -> Bool {
  query.concern == :unclosed_verbatim and open_brace(draft) == Place.of(query.at)
}

// Where the verbatim passage begins that the draft ends in.
pub spec fn open_brace(draft: [Char]) -> Place? {
  if draft.size == 0 or outline(draft).open_braces == 0 { return none }
  before = draft[..draft.size - 1]
  open_brace(before) else Place {}.after(before)
}

// The line of the text's last double quote, if that plainly opens a speech.
pub spec fn open_speech_line(text: [Char], start: Place) -> Int? {
  at = try last_double_quote(text)
  if plainly_opens(text, at) { start.after(text[..at]).line } else { none }
}

pub spec fn last_double_quote(text: [Char]) -> Int? {
  claim if result is some(at) {
    0 <= at < text.size and text[at] is '"' | '“' | '”' and is_prose(text, at)
  }

  last = try text.last()
  at = text.size - 1
  if last is '"' | '“' | '”' and is_prose(text, at) { at } else { last_double_quote(text[..at]) }
}

pub spec fn plainly_opens(text: [Char], at: Int) -> Bool {
  text.get(at) == '“'
    or (text.get(at) == '"'
      and text.get(at - 1) is none | some(' ' | '\t' | '\n')
      and text.get(at + 1) is some('a'..='z' | 'A'..='Z'))
}

pub spec fn tells_of(queries: [Query], line: Int) -> Bool {
  any query in queries {
    query.concern == :unclosed_speech and query.last_opened_line == line
  }
}

pub proof fn pointing_joins(query: Query, before: [Char], after: [Char]) {
  require ends_at_break(before)

  claim if points_at_mark(query, before, Place {})
      or points_at_mark(query, after, Place {}.after(before)) {
    points_at_mark(query, before + after, Place {})
  }

  whole = before + after
  prove every at, c in after {
    whole[before.size + at] == c
      and is_prose(whole, before.size + at) == is_prose(after, at)
      and Place {}.after(whole[..before.size + at]) == Place {}.after(before).after(after[..at])
      and ends_in_indent(whole[..before.size + at]) == ends_in_indent(after[..at])
      and code_at(whole, before.size + at) == code_at(after, at)
  } by {
    outlines_join(before, after[..at])
  }
}

// A dot or a hyphen is in the same place before and after the quotes are curled.
pub proof fn curling_keeps_pauses(
  queries: [Query],
  draft: [Char],
  curled: [Char],
  start: Place,
  elisions: [u8],
) {
  require may_curl(draft, curled, elisions)
  require every query in queries {
    query.concern == :split_pause and points_at_mark(query, curled, start)
  }

  claim every query in queries { points_at_mark(query, draft, start) }

  prove every at in 0..draft.size {
    is_prose(curled, at) == is_prose(draft, at)
      and start.after(curled[..at]) == start.after(draft[..at])
      and ends_in_indent(curled[..at]) == ends_in_indent(draft[..at])
  } by {
    curling_keeps_braces(draft, curled, at, elisions)
  }
}

pub proof fn open_speeches_join(before: [Char], after: [Char]) {
  require ends_at_break(before)

  claim open_speech_line(before + after, Place {})
    == if last_double_quote(after) is none {
      open_speech_line(before, Place {})
    } else {
      open_speech_line(after, Place {}.after(before))
    }

  last_double_quotes_join(before, after)
}

proof fn last_double_quotes_join(before: [Char], after: [Char]) {
  require ends_at_break(before)

  claim last_double_quote(before + after)
    == if last_double_quote(after) is some(at) {
      before.size + at
    } else {
      last_double_quote(before)
    }

  if after.size > 0 {
    last_double_quotes_join(before, after[..after.size - 1])
    outlines_join(before, after[..after.size - 1])
  }
}
