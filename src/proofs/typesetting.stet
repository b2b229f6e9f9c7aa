// What holds each time around the loop in `typeset`, and a lemma for each of its three branches.

part of typesetting

// The loop's variables.
spec data Progress { out: List<Char>, at: Int, depth: Int, margin: Margin, pause_end: Size? }

spec fn is_right(so_far: Progress, text: [Char], draft: [Char], settings: Settings) -> Bool {
  Progress { out, at, depth, margin, pause_end } = so_far
  0 <= at <= text.size
    and draft.size == text.size
    // What's been printed keeps the rules.
    and outline(out) == outline(text[..at])
    and depth == outline(out).open_braces
    and prefix_may_become(draft, at, out, settings)
    and marks_in(out) == marks_in(text[..at])
    and is_finished(out)
    and (not is_done(text, draft) or (out == text[..at] and pause_end is none))
    // Its last characters make no pause, and no gap that could be closed, with what comes next.
    and margin.end <= text.size
    and (every i in at..margin.end { is_margin_char(text[i]) })
    and (depth == 0
      or (scan(out).dash == :other and scan(out).dots == :no_dots and spacing(out) == :clear))
    and (depth > 0 or hyphens_stay(scan(out).dash, text, at, margin))
    and dots_stay_apart(scan(out).dots, text, at, settings.style.ellipses)
    and spaces_stay(spacing(out), text, at, settings.style.ellipses)
    // If it ends a sentence, the draft shows that too.
    and (pause_end is not some(end) or (end <= at and ends_pause(draft, end)))
    and (not ends_sentence(out) or sentences.has_ended(draft[..at], pause_end))
    and (out is not [.., '–' | '—'] or draft[..at] is [.., '–' | '—'] or pause_end == at)
}

// There's nothing to change.
spec fn is_done(text: [Char], draft: [Char]) -> Bool {
  draft == text and is_finished(text) and is_closed_up(text)
}

// What each step starts from.
spec fn can_step(so_far: Progress, text: [Char], draft: [Char], settings: Settings) -> Bool {
  so_far.at < text.size <= Size.max_items()
    and is_curled(text)
    and may_curl(draft, text, settings.elisions)
    and is_right(so_far, text, draft, settings)
}

spec fn is_pause_at(pause: Pause, text: [Char], at: Int, margin: Margin, style: Style) -> Bool {
  is_in_margin = at < margin.end
  is_pause_from(pause, text, at)
    and may_print_pause(text, at, pause.end, pause.printed, style)
    and keeps_spaces_apart(pause, text, at)
    and not (is_in_margin and margin.is_whole_line)
    and (is_typed_ellipsis(text, at) or leads_to_dash(text, at, is_in_margin))
    and if text[at] == '.' {
      pause.printed[0] != ' '
        and (is_in_margin or shows_dot(text, at, style.ellipses) == (pause.printed[0] == '.'))
    } else {
      text[at] is '-' | ' ' and pause.printed[0] != '.'
    }
}

spec fn is_no_pause_at(text: [Char], at: Int, margin: Margin, style: Style) -> Bool {
  is_in_margin = at < margin.end
  (is_in_margin or not has_at(text, at, '.') or shows_dot(text, at, style.ellipses))
    and ((is_in_margin and margin.is_whole_line)
      or (not is_typed_ellipsis(text, at) and not is_typed_dash(text, at, is_in_margin)))
}

proof fn pause_step(
  so_far: Progress,
  pause: Pause,
  text: [Char],
  draft: [Char],
  settings: Settings,
) {
  require can_step(so_far, text, draft, settings), so_far.depth == 0
  require is_pause_at(pause, text, so_far.at, so_far.margin, settings.style)

  spec next = Progress {
    out: so_far.out + pause.printed,
    at: pause.end,
    depth: 0,
    margin: Margin { end: pause.end, is_whole_line: false },
    pause_end: pause.end,
  }

  claim is_right(next, text, draft, settings)

  Progress { out, at, margin, .. } = so_far
  spacing_fits(out)
  pause_is_filler(out, pause.printed)
  pause_is_filler(text[..at], text[at..pause.end])
  printed_pause_is_finished(out, pause.printed)
  if is_done(text, draft) { typed_pause_is_draft(text, at, margin) }
  piece_keeps_marks(text, at, pause.end, out, pause.printed)
  dot_is_no_dash(text, at, at < margin.end)
  pause_ends_in_draft(draft, text, at, pause.end, pause.printed, settings)
  pause_keeps_spacing(out, pause.printed)
  pause_of_both_passes(draft, text, at, pause.end, pause.printed, settings)
  add_piece(draft, at, pause.end, out, pause.printed, settings)
}

proof fn gap_step(so_far: Progress, end: Int, text: [Char], draft: [Char], settings: Settings) {
  require can_step(so_far, text, draft, settings), so_far.depth == 0
  require is_gap(draft, so_far.at, end), sentences.has_ended(draft[..so_far.at], so_far.pause_end)
  require not keeps_gap(final_dots(so_far.out), text, end, settings.style.ellipses)

  claim is_right(Progress { ..so_far, out: so_far.out + [' '], at: end }, text, draft, settings)

  Progress { out, at, pause_end, .. } = so_far
  spacing_fits(out)
  ended_sentence_is_typed(draft[..at], pause_end)
  curling_keeps_braces(draft, text, at, settings.elisions)
  add_piece(draft, at, end, out, [' '], settings)
  gap_is_one_space(text, at, end)
  piece_keeps_marks(text, at, end, out, [' '])
  dots_end_text(out)
  if is_done(text, draft) { finished_gap_is_kept(text, at, end, settings.style.ellipses) }
}

// `depth` and `margin` are as they are after the character.
proof fn copy_step(
  so_far: Progress,
  depth: Int,
  margin: Margin,
  text: [Char],
  draft: [Char],
  settings: Settings,
) {
  require can_step(so_far, text, draft, settings)

  spec at = so_far.at
  spec out = so_far.out
  spec c = text[at]

  require so_far.depth > 0 or is_no_pause_at(text, at, so_far.margin, settings.style)
  require every end: Int {
    if so_far.depth == 0
        and is_gap(draft, at, end)
        and sentences.has_ended(draft[..at], so_far.pause_end) {
      keeps_gap(final_dots(out), text, end, settings.style.ellipses)
    }
  }

  require depth == outline(out + [c]).open_braces
  require if c == '\n' { is_margin_from(margin, text, at + 1) } else { margin == so_far.margin }

  spec next = Progress { ..so_far, out: out + [c], at: at + 1, depth, margin }

  claim is_right(next, text, draft, settings)

  spacing_fits(out)
  if c == ' ' and so_far.depth == 0 and ends_sentence(out) {
    other_spaces_stay(draft, text, at, final_dots(out), settings)
  }

  piece_keeps_marks(text, at, at + 1, out, [c])
  add_piece(draft, at, at + 1, out, [c], settings)
}

spec fn is_margin_from(margin: Margin, text: [Char], start: Int) -> Bool {
  0 <= start <= margin.end <= text.size
    and is_margin_end(margin, text)
    and every i in start..margin.end { is_margin_char(text[i]) }
}
