// The terms and lemmas that the proofs in typesetting.stet use for dashes and ellipses.

part of typesetting

// The hyphens that `tail` ends with don't become a dash if text[at..] is copied after them.
spec fn hyphens_stay(tail: DashTail, text: [Char], at: Int, margin: Margin) -> Bool {
  is_in_step = if is_margin(tail) {
    at <= margin.end and is_margin_end(margin, text)
  } else {
    at >= margin.end
  }

  is_in_step and match tail {
    :ruled_margin => margin.is_whole_line
    :margin_hyphen => margin.is_whole_line or not has_at(text, at, '-')
    :hyphen => not has_at(text, at, '-')
    :space_hyphen =>
      not has_at(text, at, '-') and not (0 <= at < text.size and ends_lone_hyphen(text[at]))
    :space => not has_at(text, at, '-') or has_at(text, at - 1, ' ')
    :margin | :other => true
  }
}

// The code finds no pause in a finished text.
proof fn typed_pause_is_draft(text: [Char], at: Int, margin: Margin) {
  require 0 <= at < text.size, outline(text[..at]).open_braces == 0
  require margin.end <= text.size, every i in at..margin.end { is_margin_char(text[i]) }
  require hyphens_stay(scan(text[..at]).dash, text, at, margin)
  require not (at < margin.end and margin.is_whole_line)
  require is_typed_ellipsis(text, at) or leads_to_dash(text, at, at < margin.end)

  claim not is_finished(text)

  // Scanning on through the pause's own characters reaches the one that completes it.
  if is_typed_ellipsis(text, at) {
    typed_ellipsis_is_draft(text, at)
  } else if at < margin.end {
    margin_dash_is_draft(text, at, margin.end)
  } else {
    dash_is_draft(text, at)
  }
}

proof fn typed_ellipsis_is_draft(text: [Char], at: Int) {
  require is_typed_ellipsis(text, at), outline(text[..at]).open_braces == 0

  claim not is_finished(text)
}

proof fn dash_is_draft(text: [Char], at: Int) {
  require 0 <= at < text.size, outline(text[..at]).open_braces == 0
  require not is_margin(scan(text[..at]).dash), leads_to_dash(text, at, false)
  decreases text.size - at

  claim not is_finished(text)

  if text[at] == ' ' { dash_is_draft(text, at + 1) }
}

// The margin has two hyphens together, before or after `at`, and more text follows it at `end`.
proof fn margin_dash_is_draft(text: [Char], at: Int, end: Int) {
  require 0 <= at <= end < text.size, outline(text[..at]).open_braces == 0
  require every i in at..end { is_margin_char(text[i]) }
  require not is_margin_char(text[end]), text[end] != '\n'
  require is_margin(scan(text[..at]).dash)
  require scan(text[..at]).dash == :ruled_margin
    or leads_to_dash(text, at, true)
    or (scan(text[..at]).dash == :margin_hyphen and text[at] == '-')
  decreases end - at

  claim not is_finished(text)

  scan_step(text, at)
  if at < end { margin_dash_is_draft(text, at + 1, end) }
}

proof fn piece_keeps_marks(text: [Char], start: Int, end: Int, out: [Char], printed: [Char]) {
  require 0 <= start <= end <= text.size, marks_in(out) == marks_in(text[..start])
  require printed == text[start..end]
    or ((every c in printed { not is_quote_mark(c) })
      and every at in start..end { not is_quote_mark(text[at]) })

  claim marks_in(out + printed) == marks_in(text[..end])
}
