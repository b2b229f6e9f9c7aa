// Carries a code from its mark to its glyph, and on to the character that's printed.

part of quotes

// A mark whose part isn't in doubt has a glyph for that part.
spec fn suits(glyph: Glyph, mark: Mark) -> Bool {
  match mark.leaning {
    :opens => glyph is :left_single | :left_double
    :closes => mark.is_measure or glyph is :right_single | :right_double
    :neither => glyph == unpaired(mark)
    else => true
  }
}

// Each straight mark that's been printed so far has its own glyph, unless it begins an elision.
spec fn has_glyphs(out: [Char], text: [Char], glyphs: [Glyph], elisions: [u8]) -> Bool {
  every at, printed in out {
    if text.get(at) is some('\'' | '"')
        and is_prose(text, at)
        and not is_elision(text, at, elisions) {
      glyphs.get(marks.places(text[..at]).size)?.char == printed
    }
  }
}

proof fn glyphs_obey_codes(
  text: [Char],
  found: [Mark],
  glyphs: [Glyph],
  curled: [Char],
  elisions: [u8],
) {
  require marks.heed_codes(found, text, text.size, elisions), glyphs.size == found.size
  require every at in 0..text.size {
    index = marks.places(text[..at]).size
    if code_at(text, at) is not none and index < found.size { suits(glyphs[index], found[index]) }
  }

  require may_curl(uncoded(text), curled, elisions),
    has_glyphs(curled, uncoded(text), glyphs, elisions)

  claim obeys_codes(text, curled, elisions)

  prove every at in 0..text.size {
    if binding_code(text, at, elisions) is some(code) {
      curled.get(uncoded_index(text, at)) is some(printed) and obeys(printed, code, text[at])
    }
  } by {
    if code_at(text, at) is not none {
      uncoding_keeps_elision(text, at, elisions)
      mark_keeps_its_glyph(text, at)
    }
  }

  paragraph_obeys_codes(text, curled, elisions)
}

proof fn mark_keeps_its_glyph(text: [Char], at: Int) {
  require 0 <= at < text.size, code_at(text, at) is not none

  spec index = uncoded_index(text, at)

  claim uncoded(text).get(index) == text[at] and is_prose(uncoded(text), index)
  claim marks.places(uncoded(text)[..index]).size == marks.places(text[..at]).size

  before = text[..at - code_size(code_at(text, at))]
  uncoding_step(text, at)
  uncoding_keeps_mark(text, at)
  uncoding_keeps_braces(before)
  marks.uncoding_keeps_places(before)
}
