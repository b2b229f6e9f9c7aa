// The lemmas that relate a draft to the same draft without its codes.

part of code_terms

// Reading one more character takes back its code, if it has one.
pub proof fn uncoding_step(text: [Char], at: Int) {
  require 0 <= at < text.size

  spec size = code_size(code_at(text, at))

  claim uncoded(text[..at]) == uncoded(text[..at - size]) + text[at - size..at]
  claim uncoded(text[..at + 1]) == uncoded(text[..at - size]) + [text[at]]
  claim outline(text[..at - size]).open_braces == outline(text[..at]).open_braces
}

// A cut that isn't inside a code or just after one leaves a beginning of the whole.
pub proof fn uncoding_keeps_prefix(text: [Char], end: Int) {
  require 0 <= end <= text.size, text.get(end - 1) is not some('\\' | '<' | '>' | '#')

  claim uncoded(text[..end]).size <= uncoded(text).size
  claim uncoded(text)[..uncoded(text[..end]).size] == uncoded(text[..end])
  claim if end < text.size {
    uncoded(text).get(uncoded(text[..end]).size) is some(next)
      and (next == text[end] or (text[end] == '\\' and next is '\'' | '"'))
  }

  if end == text.size { return }
  at = text.size - 1
  uncoding_keeps_prefix(text[..at - code_size(code_at(text, at))], end)
}

pub proof fn uncoding_keeps_braces(text: [Char]) {
  claim outline(uncoded(text)).open_braces == outline(text).open_braces

  if text.size == 0 { return }
  at = text.size - 1
  uncoding_keeps_braces(text[..at - code_size(code_at(text, at))])
}

pub proof fn nothing_to_uncode(text: [Char]) {
  require is_finished(text) or not text.has('\\')

  claim uncoded(text) == text

  if text.size > 0 { nothing_to_uncode(text[..text.size - 1]) }
}

pub proof fn codes_join(before: [Char], after: [Char], at: Int) {
  require ends_at_break(before), 0 <= at < after.size

  claim code_at(before + after, before.size + at) == code_at(after, at)

  outlines_join(before, after[..at])
}

pub proof fn uncoding_joins(before: [Char], after: [Char]) {
  require ends_at_break(before)

  claim ends_at_break(uncoded(before))
  claim uncoded(before + after) == uncoded(before) + uncoded(after)

  uncoding_keeps_braces(before)
  if after.size == 0 { return }
  at = after.size - 1
  codes_join(before, after, at)
  uncoding_joins(before, after[..at - code_size(code_at(after, at))])
}

// Where a quote mark stands once the codes are left out.
pub spec fn uncoded_index(text: [Char], at: Int) -> Int {
  require 0 <= at < text.size

  uncoded(text[..at + 1]).size - 1
}

pub proof fn uncoding_keeps_mark(text: [Char], at: Int) {
  require text.get(at) is some('\'' | '"' | '‘' | '’' | '“' | '”')

  spec index = uncoded_index(text, at)

  claim uncoded(text).get(index) == text[at]
  claim uncoded(text)[..index] == uncoded(text[..at - code_size(code_at(text, at))])
  claim if plainly_opens(text, at) { plainly_opens(uncoded(text), index) }

  uncoding_keeps_prefix(text, at + 1)
}

// No code comes before a split pause on its line, so its column is the same without them.
pub proof fn uncoding_keeps_pause(query: Query, text: [Char], start: Place) {
  require query.concern == :split_pause, points_at_mark(query, uncoded(text), start)

  claim points_at_mark(query, text, start)

  at = text.size - 1
  before = text[..at - code_size(code_at(text, at))]
  if points_at_mark(query, uncoded(before), start) {
    uncoding_keeps_pause(query, before, start)
  } else {
    uncoding_keeps_braces(before)
    uncoding_keeps_indent(before, start)
  }
}

proof fn uncoding_keeps_indent(text: [Char], start: Place) {
  claim start.after(uncoded(text)).line == start.after(text).line
  claim if ends_in_indent(uncoded(text)) {
    ends_in_indent(text) and start.after(uncoded(text)) == start.after(text)
  }

  if text.size == 0 { return }
  at = text.size - 1
  size = code_size(code_at(text, at))
  uncoding_keeps_indent(text[..at - size], start)
}

// A mark begins the same word with the codes as without them.
pub proof fn uncoding_keeps_elision(text: [Char], at: Int, elisions: [u8]) {
  require text.get(at) is some('\'' | '"' | '‘' | '’' | '“' | '”')

  claim is_elision(uncoded(text), uncoded_index(text, at), elisions)
    == is_elision(text, at, elisions)

  uncoding_keeps_mark(text, at)
  uncoding_keeps_word(text, at + 1)
}

proof fn uncoding_keeps_word(text: [Char], start: Int) {
  require 0 <= start <= text.size, text.get(start - 1) is not some('\\' | '<' | '>' | '#')
  decreases text.size - start

  spec index = uncoded(text[..start]).size

  claim index <= uncoded(text).size
    and first_word(uncoded(text)[index..]) == first_word(text[start..])
    and next_word(uncoded(text)[index..]) == next_word(text[start..])

  uncoding_keeps_prefix(text, start)
  if start < text.size and (is_word_char(text[start]) or text[start] is '*' | '_') {
    uncoding_keeps_word(text, start + 1)
  }
}

proof fn uncoding_keeps_marks(text: [Char]) {
  claim marks_in(uncoded(text)) == marks_in(text)

  if text.size == 0 { return }
  at = text.size - 1
  before = text[..at - code_size(code_at(text, at))]
  uncoding_keeps_marks(before)
  prove marks_in(text[..at]) == marks_in(before)
}

proof fn curling_keeps_marks(draft: [Char], curled: [Char], end: Int, elisions: [u8]) {
  require may_curl(draft, curled, elisions), 0 <= end <= draft.size
  decreases end

  claim marks_in(curled[..end]).size == marks_in(draft[..end]).size

  if end > 0 { curling_keeps_marks(draft, curled, end - 1, elisions) }
}

// Each coded mark is as its code says, in a text that has lost only its codes.
pub spec fn obeys_in_place(text: [Char], curled: [Char], elisions: [u8]) -> Bool {
  every at in 0..text.size {
    if binding_code(text, at, elisions) is some(code) {
      curled.get(uncoded_index(text, at)) is some(printed) and obeys(printed, code, text[at])
    }
  }
}

pub proof fn paragraph_obeys_codes(text: [Char], curled: [Char], elisions: [u8]) {
  require may_curl(uncoded(text), curled, elisions), obeys_in_place(text, curled, elisions)

  claim obeys_codes(text, curled, elisions)

  uncoding_keeps_marks(text)
  curling_keeps_marks(uncoded(text), curled, curled.size, elisions)
  prove every at in 0..text.size {
    if code_at(text, at) is not none {
      marks_in(curled).get(marks_in(text[..at]).size) == curled.get(uncoded_index(text, at))
    }
  } by {
    if code_at(text, at) is not none { mark_keeps_its_turn(text, curled, at, elisions) }
  }
}

proof fn mark_keeps_its_turn(text: [Char], curled: [Char], at: Int, elisions: [u8]) {
  require may_curl(uncoded(text), curled, elisions), text.get(at) is some('\'' | '"')

  claim marks_in(curled).get(marks_in(text[..at]).size) == curled.get(uncoded_index(text, at))

  index = uncoded_index(text, at)
  uncoding_keeps_mark(text, at)
  uncoding_keeps_marks(text[..at + 1])
  uncoding_keeps_prefix(text, at + 1)
  curling_keeps_marks(uncoded(text), curled, index + 1, elisions)
  prove marks_in(curled)
    == marks_in(curled[..index]) + [curled[index]] + marks_in(curled[index + 1..])
}

pub proof fn obeying_joins(
  draft: [Char],
  book: [Char],
  next: [Char],
  printed: [Char],
  elisions: [u8],
) {
  require ends_at_break(draft),
    obeys_codes(draft, book, elisions),
    obeys_codes(next, printed, elisions)

  claim obeys_codes(draft + next, book + printed, elisions)

  whole = draft + next
  prove every at in 0..draft.size {
    binding_code(whole, at, elisions) == binding_code(draft, at, elisions)
  } by {
    if draft[at] == '\'' { word_stops_at_break(draft[at + 1..], next) }
  }

  prove every at in draft.size..whole.size {
    binding_code(whole, at, elisions) == binding_code(next, at - draft.size, elisions)
      and marks_in(whole[..at]).size
        == marks_in(draft).size + marks_in(next[..at - draft.size]).size
  } by {
    codes_join(draft, next, at - draft.size)
  }
}
