// The terms and lemmas that the proofs in typesetting.stet use for the gaps between sentences.

part of typesetting

// This says less than `dots_stay`, since a gap that's closed may leave a dot next to an ellipsis.
spec fn dots_stay_apart(tail: DotTail, text: [Char], at: Int, style: EllipsisStyle) -> Bool {
  match tail {
    :dot_space => not joins_dots(:loose_dot, text, at, style)
    :two_spaced => not (has_at(text, at, '.') and has_at(text, at + 1, '.'))
      and not (has_at(text, at, ' ') and shows_dot(text, at + 1, style))
    :two_spaced_space => not shows_dot(text, at, style)
    else => dots_stay(tail, text, at)
  }
}

// The spaces that `tail` ends with don't become a closable gap when text[at..] is printed after
// them.
spec fn spaces_stay(tail: Spacing, text: [Char], at: Int, style: EllipsisStyle) -> Bool {
  match tail {
    :clear => true
    :space(dots) if has_at(text, at, ' ') =>
      has_at(text, at - 1, ' ') and gap_stays(dots, text, at + 1, style)
    :space(_) => has_at(text, at - 1, ' ') or not has_at(text, at, '-')
    :gap(dots) => has_at(text, at - 1, ' ') and gap_stays(dots, text, at, style)
    :gap_dot => has_at(text, at, ' ') and shows_dot(text, at + 1, style)
    :gap_dot_space => shows_dot(text, at, style)
    :second_dot => stays_loose(text, spaces_end(text, at))
      or (has_at(text, at, ' ') and shows_dot(text, at + 1, style))
    :second_dot_space => has_at(text, at - 1, ' ')
      and (stays_loose(text, spaces_end(text, at)) or shows_dot(text, at, style))
    :second_dot_gap => has_at(text, at - 1, ' ') and stays_loose(text, spaces_end(text, at))
    :third_dot => has_loose_dot_at(text, at - 1)
    :third_dot_tie => not has_at(text, at, '.')
    :closable => false
  }
}

spec fn gap_stays(dots: Dots, text: [Char], at: Int, style: EllipsisStyle) -> Bool {
  decreases text.size - at

  if has_at(text, at, ' ') { return gap_stays(dots, text, at + 1, style) }
  text.get(at) is not some(c) or not is_visible(c) or keeps_gap(dots, text, at, style)
}

// The spaces after a sentence may stay if they aren't a gap, or if dots keep it.
proof fn other_spaces_stay(draft: [Char], text: [Char], at: Int, dots: Dots, settings: Settings) {
  spec style = settings.style.ellipses

  require may_curl(draft, text, settings.elisions), has_at(text, at, ' ')
  require every end: Int {
    if is_gap(draft, at, end) { keeps_gap(dots, text, end, style) }
  }

  claim spaces_stay(:space(dots), text, at + 1, style)

  if not has_at(text, at + 1, ' ') { return }
  end = at + leading_spaces(text[at..])
  spaces_lead_to_end(text, at + 2, end, dots, style)
}

proof fn spaces_lead_to_end(text: [Char], start: Int, end: Int, dots: Dots, style: EllipsisStyle) {
  require 0 <= start <= end <= text.size, every at in start..end { text[at] == ' ' }
  decreases end - start

  claim gap_stays(dots, text, start, style) == gap_stays(dots, text, end, style)

  if start < end { spaces_lead_to_end(text, start + 1, end, dots, style) }
}

proof fn pause_keeps_spacing(before: [Char], run: [Char]) {
  require is_printed(run)
  require every at in 1..run.size { run[at] != ' ' or run[at - 1] != ' ' }
  require match spacing(before) {
    :clear => true
    :space(_) => run[0] != ' '
    :gap(:two_dots) | :gap_dot_space | :second_dot_space => run[0] == '.'
    :third_dot => run[0] != '\u{a0}'
    :third_dot_tie => run[0] != '.'
    else => false
  }

  claim spacing(before + run) == :clear
    or (spacing(before + run) is :space(_)
      and run.size > 1
      and run[run.size - 1] == ' '
      and run[run.size - 2] is '.' | '…')
}

// An outline doesn't count a gap's spaces after the first.
proof fn gap_is_one_space(text: [Char], start: Int, end: Int) {
  require 0 < start < end <= text.size, is_prose(text, start)
  require every at in start..end { text[at] == ' ' }
  require text[start - 1] is '.' | '…' | '’' | '”' | '‘' | '“' | '′' | '\u{2033}'
    or may_end_sentence(text[start - 1])
  decreases end

  claim outline(text[..end]) == outline(text[..start + 1])

  if end > start + 1 { gap_is_one_space(text, start, end - 1) }
}

proof fn dots_end_text(text: [Char]) {
  claim if scan(text).dots is :dot | :two_dots { final_dots(text) != :no_dot }
  claim if scan(text).dots == :two_spaced { final_dots(text) == :two_dots }
}

// The code closes no gap in a text that's finished and closed up.
proof fn finished_gap_is_kept(text: [Char], start: Int, end: Int, style: EllipsisStyle) {
  require text.size <= Size.max_items(), is_finished(text), is_closed_up(text)
  require is_gap(text, start, end), ends_sentence(text[..start]), is_prose(text, start)

  claim keeps_gap(final_dots(text[..start]), text, end, style)

  only_dots_keep_a_gap(text, start, end)
  if is_typed_ellipsis(text, end) { typed_ellipsis_is_draft(text, end) }

  next = spaces_end(text, end + 1)
  if text[end] == '.' and is_typed_ellipsis(text, next) {
    if next > end + 1 { gap_is_one_space(text, end + 1, next) }
    typed_ellipsis_is_draft(text, next)
  }
}

// A typed pause ends just before `end`.
spec fn ends_pause(text: [Char], end: Int) -> Bool {
  0 < end <= text.size and (text[end - 1] == '.' or may_end_typed_dash(text[..end]))
}

proof fn pause_ends_in_draft(
  draft: [Char],
  text: [Char],
  start: Int,
  end: Int,
  printed: [Char],
  settings: Settings,
) {
  require may_curl(draft, text, settings.elisions), 0 <= start < end <= text.size
  require may_print_pause(text, start, end, printed, settings.style)

  claim ends_pause(draft, end)
}

proof fn ended_sentence_is_typed(text: [Char], pause_end: Size?) {
  require sentences.has_ended(text, pause_end)
  require if pause_end is some(end) { ends_pause(text, end) } else { true }

  claim ends_sentence(text) or is_broken_off(text)

  if pause_end is some(end) and end + 1 < text.size and not ends_sentence(text) {
    ended_sentence_is_typed(text[..text.size - 1], pause_end)
  }
}

proof fn dot_is_no_dash(text: [Char], at: Int, is_in_margin: Bool) {
  decreases text.size - at

  claim if has_at(text, spaces_end(text, at), '.') { not leads_to_dash(text, at, is_in_margin) }

  if has_at(text, at, ' ') { dot_is_no_dash(text, at + 1, is_in_margin) }
}
