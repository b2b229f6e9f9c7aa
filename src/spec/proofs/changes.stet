// The lemmas that carry `may_become` from one piece to a paragraph, and on to a whole manuscript.

part of changes

pub proof fn add_piece(
  draft: [Char],
  start: Int,
  end: Int,
  book: [Char],
  printed: [Char],
  settings: Settings,
) {
  require 0 <= start < end <= draft.size, printed.size > 0
  require prefix_may_become(draft, start, book, settings),
    may_print(draft, start, end, printed, settings)

  claim prefix_may_become(draft, end, book + printed, settings)
}

// Where the last piece begins, in the draft and in the book.
spec fn last_piece(draft: [Char], end: Int, book: [Char], settings: Settings) -> (Int, Int) {
  opaque

  require 0 < end <= draft.size, prefix_may_become(draft, end, book, settings)

  claim is_last_piece(draft, result.0, end, book, result.1, settings)

  for start in 0..end {
    invariant every i in 0..start {
      every j in 0..book.size { not is_last_piece(draft, i, end, book, j, settings) }
    }

    for cut in 0..book.size {
      invariant every j in 0..cut { not is_last_piece(draft, start, end, book, j, settings) }

      if is_last_piece(draft, start, end, book, cut, settings) { return (start, cut) }
    }
  }

  (0, 0)
}

spec fn is_last_piece(
  draft: [Char],
  start: Int,
  end: Int,
  book: [Char],
  cut: Int,
  settings: Settings,
) -> Bool {
  0 <= start < end <= draft.size
    and 0 <= cut < book.size
    and may_print(draft, start, end, book[cut..], settings)
    and prefix_may_become(draft, start, book[..cut], settings)
}

// The second pass finds a pause in the curled text, and it's one in the draft too.
pub proof fn pause_of_both_passes(
  draft: [Char],
  curled: [Char],
  start: Int,
  end: Int,
  printed: [Char],
  settings: Settings,
) {
  require may_curl(draft, curled, settings.elisions), 0 <= start < end <= draft.size
  require is_prose(curled, start), may_print_pause(curled, start, end, printed, settings.style)

  claim may_print(draft, start, end, printed, settings)

  curling_keeps_braces(draft, curled, start, settings.elisions)
}

pub proof fn curling_keeps_braces(draft: [Char], curled: [Char], end: Int, elisions: [u8]) {
  require may_curl(draft, curled, elisions), 0 <= end <= draft.size
  decreases end

  claim outline(curled[..end]).open_braces == outline(draft[..end]).open_braces

  if end > 0 { curling_keeps_braces(draft, curled, end - 1, elisions) }
}

pub proof fn paragraphs_join(
  draft: [Char],
  book: [Char],
  next: [Char],
  printed: [Char],
  settings: Settings,
) {
  require ends_at_break(draft),
    may_become(draft, book, settings),
    may_become(next, printed, settings)

  claim may_become(draft + next, book + printed, settings)

  pieces_before_break(draft, next, draft.size, book, settings)
  pieces_after_break(draft, book, next, next.size, printed, settings)
}

proof fn pieces_before_break(
  draft: [Char],
  next: [Char],
  end: Int,
  book: [Char],
  settings: Settings,
) {
  require ends_at_break(draft),
    0 <= end <= draft.size,
    prefix_may_become(draft, end, book, settings)
  decreases end

  claim prefix_may_become(draft + next, end, book, settings)

  if end == 0 { return }
  (start, cut) = last_piece(draft, end, book, settings)
  pieces_before_break(draft, next, start, book[..cut], settings)
  piece_before_break(draft, next, start, end, book[cut..], settings)
}

proof fn piece_before_break(
  draft: [Char],
  next: [Char],
  start: Int,
  end: Int,
  printed: [Char],
  settings: Settings,
) {
  require ends_at_break(draft),
    0 <= start < end <= draft.size,
    may_print(draft, start, end, printed, settings)

  claim may_print(draft + next, start, end, printed, settings)

  if draft[start] == '\'' { word_stops_at_break(draft[start + 1..], next) }
}

pub proof fn word_stops_at_break(text: [Char], next: [Char]) {
  require text.last() == '\n'

  claim first_word(text + next) == first_word(text) and next_word(text + next) == next_word(text)

  if text.size > 1 { word_stops_at_break(text[1..], next) }
}

proof fn pieces_after_break(
  draft: [Char],
  book: [Char],
  next: [Char],
  end: Int,
  printed: [Char],
  settings: Settings,
) {
  require ends_at_break(draft), prefix_may_become(draft + next, draft.size, book, settings)
  require 0 <= end <= next.size, prefix_may_become(next, end, printed, settings)
  decreases end

  claim prefix_may_become(draft + next, draft.size + end, book + printed, settings)

  if end == 0 { return }
  (start, cut) = last_piece(next, end, printed, settings)
  pieces_after_break(draft, book, next, start, printed[..cut], settings)
  piece_after_break(draft, next, start, end, printed[cut..], settings)
}

proof fn piece_after_break(
  draft: [Char],
  next: [Char],
  start: Int,
  end: Int,
  printed: [Char],
  settings: Settings,
) {
  require ends_at_break(draft),
    0 <= start < end <= next.size,
    may_print(next, start, end, printed, settings)

  claim may_print(draft + next, draft.size + start, draft.size + end, printed, settings)

  outlines_join(draft, next[..start])
  sentences_join(draft, next[..start])
}
