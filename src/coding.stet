// Defines the codes, and a draft without them. Only claims use this, and it calls none of the code.

part proofs/coding

import ./asking { Place, ends_in_indent, plainly_opens, points_at_mark }
import ./changes { is_prose }
import ./codes { Code }
import ./finished { is_finished, scan_step }
import ./outline { ends_at_break, outline, outlines_join }
import ./queries { Query }

// The code that comes directly before the character at `at`.
pub spec fn code_at(text: [Char], at: Int) -> Code? {
  if text.get(at) is not some('\'' | '"') or not is_prose(text, at) { return none }
  if text.get(at - 1) == '\\' and text[at] == '\'' { return :apostrophe }
  if text.get(at - 2) != '\\' { return none }
  match text[at - 1] {
    '<' => :opening
    '>' => :closing
    '#' => :prime
    else => none
  }
}

pub spec fn code_size(code: Code?) -> Int {
  if code is none { 0 } else if code == :apostrophe { 1 } else { 2 }
}

// The text with its codes left out, and nothing else changed.
pub spec fn uncoded(text: [Char]) -> [Char] {
  claim result.size <= text.size and result.last() == text.last()

  last = text.last() else return []
  at = text.size - 1
  uncoded(text[..at - code_size(code_at(text, at))]) + [last]
}
