// Turns a paragraph's hyphens into dashes and its dots into ellipses, and closes the gaps between
// its sentences.

part proofs/gaps, proofs/pauses

import ./changes {
  Settings, add_piece, curling_keeps_braces, is_prose, leading_spaces, may_become, may_curl,
  may_print_pause, pause_of_both_passes, prefix_may_become,
}
import ./chars
import ./coding { marks_in }
import ./dashes { Margin, is_margin_end, is_typed_dash, leads_to_dash }
import ./ellipses { is_typed_ellipsis, shows_dot }
import ./finished {
  DashTail, DotTail, dots_stay, ends_lone_hyphen, has_at, is_curled, is_finished, is_margin,
  is_margin_char, is_printed, printed_pause_is_finished, scan, scan_step,
}
import ./outline { is_quote_mark, may_end_sentence, outline, pause_adds_a_gap }
import ./pauses { Pause, is_pause_from, keeps_spaces_apart }
import ./sentences { joins_dots, keeps_gap, stays_loose }
import ./spacing {
  Dots, Spacing, ends_sentence, final_dots, has_loose_dot_at, is_broken_off, is_closed_up, is_gap,
  is_visible, may_end_typed_dash, only_dots_keep_a_gap, spaces_end, spacing, spacing_fits,
}
import ./style { EllipsisStyle, Style }
import ./verbatim

// `draft` is `text` as it was before its quotes were curled. Gaps are found there, since a straight
// quote may end a sentence even if it has become a prime.
pub fn typeset(
  text: [Char],
  draft: [Char],
  style: Style,
  elisions: ProofOnly<List<u8>>,
) -> List<Char> {
  proved require is_curled(text), may_curl(draft, text, elisions)

  spec settings = Settings { style, elisions }
  spec is_done = draft == text and is_finished(text) and is_closed_up(text)

  claim may_become(draft, result, settings)
  claim outline(result) == outline(text)
  claim marks_in(result) == marks_in(text)
  claim is_finished(result) and is_closed_up(result)
  claim if is_done { result == text }

  var out = List<Char>(), at: Size = 0, depth: Size = 0, margin = dashes.margin_at(text, 0)
  var pause_end: Size? = none
  while at < text.size {
    invariant at <= text.size
      and outline(out) == outline(text[..at])
      and depth == outline(out).open_braces
    invariant prefix_may_become(draft, at, out, settings)
    invariant marks_in(out) == marks_in(text[..at])
    invariant is_finished(out)
    invariant if is_done { out == text[..at] and pause_end is none }
    invariant margin.end <= text.size and every i in at..margin.end { is_margin_char(text[i]) }
    invariant if depth > 0 { scan(out).dash == :other and scan(out).dots == :no_dots }
    invariant if depth == 0 { hyphens_stay(scan(out).dash, text, at, margin) }
    invariant dots_stay_apart(scan(out).dots, text, at, style.ellipses)
    invariant spaces_stay(spacing(out), text, at, style.ellipses)
    invariant if pause_end is some(end) { end <= at and ends_pause(draft, end) }
    invariant if ends_sentence(out) { sentences.has_ended(draft[..at], pause_end) }
    invariant if out is [.., '–' | '—'] { draft[..at] is [.., '–' | '—'] or pause_end == at }
    invariant if depth > 0 { spacing(out) == :clear }

    proof spacing_fits(out)
    if depth == 0 and pause_at(text, at, margin, style) is some(pause) {
      proof pause_adds_a_gap(out, pause.printed)
      proof pause_adds_a_gap(text[..at], text[at..pause.end])
      proof printed_pause_is_finished(out, pause.printed)
      proof if is_done { typed_pause_is_draft(text, at, margin) }
      proof piece_keeps_marks(text, at, pause.end, out, pause.printed)
      proof dot_is_no_dash(text, at, at < margin.end)
      proof pause_ends_in_draft(draft, text, at, pause.end, pause.printed, settings)
      proof pause_keeps_spacing(out, pause.printed)
      proof pause_of_both_passes(draft, text, at, pause.end, pause.printed, settings)
      proof add_piece(draft, at, pause.end, out, pause.printed, settings)
      out.extend(pause.printed)
      at = pause.end
      pause_end = at
      margin = Margin { end: at, is_whole_line: false }
    } else if depth == 0
        and sentences.gap_end(draft, at, pause_end) is some(end)
        and not sentences.dots_keep_gap(out, text, end, style.ellipses) {
      proof ended_sentence_is_typed(draft[..at], pause_end)
      proof curling_keeps_braces(draft, text, at, elisions)
      proof add_piece(draft, at, end, out, [' '], settings)
      proof gap_is_one_space(text, at, end)
      proof piece_keeps_marks(text, at, end, out, [' '])
      proof dots_end_text(out)
      proof if is_done { finished_gap_is_kept(text, at, end, style.ellipses) }
      out.push(' ')
      at = end
    } else {
      c = text[at]
      proof if c == ' ' and depth == 0 and ends_sentence(out) {
        other_spaces_stay(draft, text, at, final_dots(out), settings)
      }

      proof piece_keeps_marks(text, at, at + 1, out, [c])
      proof add_piece(draft, at, at + 1, out, [c], settings)
      out.push(c)
      at += 1
      depth = verbatim.depth_after(depth, c)
      if c == '\n' { margin = dashes.margin_at(text, at) }
    }
  }

  out
}

fn pause_at(text: [Char], at: Size, margin: Margin, style: Style) -> Pause? {
  require at < text.size

  claim if result is some(pause) { is_pause_from(pause, text, at) }
  claim if result is some(pause) { may_print_pause(text, at, pause.end, pause.printed, style) }
  claim if result is not none {
    text[at] is '.' | '-' | ' ' and not (at < margin.end and margin.is_whole_line)
  }

  claim if text[at] == '.' and at >= margin.end {
    shows_dot(text, at, style.ellipses) == (result is not some(pause) or pause.printed[0] == '.')
  }

  claim if result is some(pause) { keeps_spaces_apart(pause, text, at) }
  claim if result is some(pause) and text[at] != '.' { pause.printed[0] != '.' }
  claim if result is some(pause) and text[at] == '.' { pause.printed[0] != ' ' }
  claim if result is not none {
    is_typed_ellipsis(text, at) or leads_to_dash(text, at, at < margin.end)
  }

  claim if result is none and not (at < margin.end and margin.is_whole_line) {
    not is_typed_ellipsis(text, at) and not is_typed_dash(text, at, at < margin.end)
  }

  is_in_margin = at < margin.end
  if is_in_margin and margin.is_whole_line { return none }

  match text[at] {
    '.' => ellipses.ellipsis_at(text, at, style.ellipses)
    '-' => dashes.dash_at(text, at, is_in_margin, style.dashes)
    // A dash takes in the spaces before it, unless they're the line's indent.
    ' ' if not is_in_margin and chars.at(text, at - 1) != ' ' =>
      dashes.dash_at(text, at, false, style.dashes)
    else => none
  }
}
