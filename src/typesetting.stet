// Turns a paragraph's hyphens into dashes and its dots into ellipses, and closes the gaps between
// its sentences.

part proofs/gaps, proofs/pauses, proofs/typesetting

import ./chars
import ./dashes { Margin, is_margin_end, is_typed_dash, leads_to_dash }
import ./ellipses { is_typed_ellipsis, shows_dot }
import ./pauses { Pause, is_pause_from, keeps_spaces_apart }
import ./sentences { joins_dots, keeps_gap, stays_loose }
import ./spec/changes {
  Settings, add_piece, curling_keeps_braces, is_prose, leading_spaces, may_become, may_curl,
  may_print_pause, pause_of_both_passes, prefix_may_become,
}
import ./spec/code_terms { marks_in }
import ./spec/finished {
  DashTail, DotTail, dots_stay, ends_lone_hyphen, has_at, is_curled, is_finished, is_margin,
  is_margin_char, is_printed, printed_pause_is_finished, scan, scan_step,
}
import ./spec/outline { is_quote_mark, may_end_sentence, outline, pause_is_filler }
import ./spec/sentence_terms {
  Dots, Spacing, ends_sentence, final_dots, has_loose_dot_at, is_broken_off, is_closed_up, is_gap,
  is_visible, may_end_typed_dash, only_dots_keep_a_gap, spaces_end, spacing, spacing_fits,
}
import ./style { EllipsisStyle, Style }
import ./verbatim

// `draft` is `text` as it was before its quotes were curled. Gaps are found there, since a straight
// quote may end a sentence even if it has become a prime.
pub fn typeset(
  text: [Char],
  draft: [Char],
  style: Style,
  elisions: ProofOnly<List<u8>>,
) -> List<Char> {
  proved require is_curled(text), may_curl(draft, text, elisions)

  spec settings = Settings { style, elisions }

  claim may_become(draft, result, settings)
  claim outline(result) == outline(text)
  claim marks_in(result) == marks_in(text)
  claim is_finished(result) and is_closed_up(result)
  claim if draft == text and is_finished(text) and is_closed_up(text) { result == text }

  var out = List<Char>(), at: Size = 0, depth: Size = 0, margin = dashes.margin_at(text, 0)

  // A typed dash ends a sentence if a closing mark follows it, as in "I was--". Looking back from a
  // gap doesn't show whether hyphens were taken for a dash, so this is where the last pause ended.
  var pause_end: Size? = none

  while at < text.size {
    invariant is_right(Progress { out, at, depth, margin, pause_end }, text, draft, settings)

    spec so_far = Progress { out, at, depth, margin, pause_end }
    if depth == 0 and pause_at(text, at, margin, style) is some(pause) {
      // Print a dash or an ellipsis.
      proof pause_step(so_far, pause, text, draft, settings)
      out.extend(pause.printed)
      at = pause.end
      pause_end = at
      margin = Margin { end: at, is_whole_line: false }
    } else if depth == 0
        and sentences.gap_end(draft, at, pause_end) is some(end)
        and not sentences.dots_keep_gap(out, text, end, style.ellipses) {
      // Close a gap.
      proof gap_step(so_far, end, text, draft, settings)
      out.push(' ')
      at = end
    } else {
      // Copy one character.
      c = text[at]
      out.push(c)
      at += 1
      depth = verbatim.depth_after(depth, c)
      if c == '\n' { margin = dashes.margin_at(text, at) }
      proof copy_step(so_far, depth, margin, text, draft, settings)
    }
  }

  out
}

// Returns the dash or the ellipsis that begins at `at`, which is outside any verbatim passage.
fn pause_at(text: [Char], at: Size, margin: Margin, style: Style) -> Pause? {
  require at < text.size

  claim if result is some(pause) { is_pause_at(pause, text, at, margin, style) }
  claim if result is none { is_no_pause_at(text, at, margin, style) }

  is_in_margin = at < margin.end
  if is_in_margin and margin.is_whole_line { return none }

  match text[at] {
    '.' => ellipses.ellipsis_at(text, at, style.ellipses)
    '-' => dashes.dash_at(text, at, is_in_margin, style.dashes)
    // A dash takes in the spaces before it, unless they're the line's indent.
    ' ' if not is_in_margin and chars.at(text, at - 1) != ' ' =>
      dashes.dash_at(text, at, false, style.dashes)
    else => none
  }
}
