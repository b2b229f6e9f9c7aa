// Defines what the filter has to leave alone. Only claims use this, and it calls none of the code.
//
// Two texts have the same outline if they differ only outside verbatim passages, and there only in
// the shape of a quote mark, inside a pause, or in the width of a gap after a mark that may end a
// sentence. A pause is a run of hyphens, dashes, dots, ellipses and spaces that isn't just spaces.
// So they have the same words, lines and blank lines.

// What comes between two characters that are kept.
pub spec type Filler = spaces(Int) | pause

pub spec data Kept { filler: Filler, char: Char }

pub spec data Outline { kept: List<Kept>, last_filler: Filler, open_braces: Int }

pub spec fn is_pause_mark(c: Char) -> Bool { c is '-' | '–' | '—' | '.' | '…' | '\u{a0}' }

pub spec fn is_quote_mark(c: Char) -> Bool {
  c is '\'' | '"' | '‘' | '’' | '“' | '”' | '′' | '\u{2033}'
}

pub spec fn outline(text: [Char]) -> Outline {
  claim 0 <= result.open_braces <= text.size
  claim if result.last_filler is :spaces(count) { count >= 0 }

  last = text.last() else return Outline { kept: [], last_filler: :spaces(0), open_braces: 0 }
  extended(outline(text[..text.size - 1]), last)
}

pub spec fn extended(before: Outline, c: Char) -> Outline {
  is_prose = before.open_braces == 0
  if is_prose and is_pause_mark(c) { return Outline { ..before, last_filler: :pause } }
  if is_prose and c == ' ' {
    :spaces(count) = before.last_filler else return before
    if count > 0 and before.kept.last() is some(kept) and may_end_sentence(kept.char) {
      return before
    }

    return Outline { ..before, last_filler: :spaces(count + 1) }
  }

  char = if is_prose and is_quote_mark(c) { '"' } else { c }
  change = if c == '{' { 1 } else if c == '}' and not is_prose { -1 } else { 0 }
  Outline {
    kept: before.kept + [Kept { filler: before.last_filler, char }],
    last_filler: :spaces(0),
    open_braces: before.open_braces + change,
  }
}

// An outline has `"` for any quote mark, and its dots are in pauses.
pub spec fn may_end_sentence(c: Char) -> Bool { c is '?' | '!' | ':' | '"' | ')' | ']' | '*' | '_' }

pub spec fn is_pause(text: [Char]) -> Bool {
  (every c in text { c == ' ' or is_pause_mark(c) }) and any c in text { is_pause_mark(c) }
}

// Any one pause has the same effect on an outline as any other.
pub proof fn pause_is_filler(before: [Char], run: [Char]) {
  require outline(before).open_braces == 0, is_pause(run)

  claim outline(before + run) == Outline { ..outline(before), last_filler: :pause }

  spaces_and_marks(before, run)
}

proof fn spaces_and_marks(before: [Char], run: [Char]) {
  require outline(before).open_braces == 0, every c in run { c == ' ' or is_pause_mark(c) }

  claim outline(before + run).open_braces == 0
  claim outline(before + run).kept == outline(before).kept
  claim if any c in run { is_pause_mark(c) } { outline(before + run).last_filler is :pause }

  if run.size > 0 { spaces_and_marks(before, run[..run.size - 1]) }
}

// The text is empty, or ends with a line feed that's outside any verbatim passage.
pub spec fn ends_at_break(text: [Char]) -> Bool {
  text.size == 0 or (text[text.size - 1] == '\n' and outline(text).open_braces == 0)
}

// What follows a break has the outline that it would have by itself.
pub proof fn outlines_join(before: [Char], after: [Char]) {
  require ends_at_break(before)

  claim outline(before + after)
    == Outline { ..outline(after), kept: outline(before).kept + outline(after).kept }

  if after.size > 0 { outlines_join(before, after[..after.size - 1]) }
}
