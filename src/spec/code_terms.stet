// Defines the codes, and a draft without them. Only claims use this, and it calls none of the code.

part proofs/code_terms

import ../codes { Code }
import ../elisions { is_elision }
import ../queries { Query }
import ./changes { is_prose, may_curl, word_stops_at_break }
import ./finished { is_finished }
import ./outline { ends_at_break, is_quote_mark, outline, outlines_join }
import ./query_terms { Place, ends_in_indent, plainly_opens, points_at_mark }
import ./spelling { first_word, is_word_char, next_word }

// The code that comes directly before the character at `at`.
pub spec fn code_at(text: [Char], at: Int) -> Code? {
  if text.get(at) is not some('\'' | '"') or not is_prose(text, at) { return none }
  if text.get(at - 1) == '\\' and text[at] == '\'' { return :apostrophe }
  if text.get(at - 2) != '\\' { return none }
  match text[at - 1] {
    '<' => :opening
    '>' => :closing
    '#' => :prime
    else => none
  }
}

pub spec fn code_size(code: Code?) -> Int {
  if code is none { 0 } else if code == :apostrophe { 1 } else { 2 }
}

// The text with its codes left out, and nothing else changed.
pub spec fn uncoded(text: [Char]) -> [Char] {
  claim result.size <= text.size and result.last() == text.last()

  last = text.last() else return []
  at = text.size - 1
  uncoded(text[..at - code_size(code_at(text, at))]) + [last]
}

// The book has the draft's quote marks and primes, one for one, and each is as its code says.
pub spec fn obeys_codes(draft: [Char], book: [Char], elisions: [u8]) -> Bool {
  marks_in(book).size == marks_in(draft).size and every at in 0..draft.size {
    if binding_code(draft, at, elisions) is some(code) {
      marks_in(book).get(marks_in(draft[..at]).size) is some(printed)
        and obeys(printed, code, draft[at])
    }
  }
}

pub spec fn marks_in(text: [Char]) -> [Char] { text.filter(c => is_quote_mark(c)) }

// A listed elision is the only thing that overrules a code.
pub spec fn binding_code(draft: [Char], at: Int, elisions: [u8]) -> Code? {
  if is_elision(draft, at, elisions) { none } else { code_at(draft, at) }
}

// The house style chooses whether a quote is single or double.
pub spec fn obeys(printed: Char, code: Code, typed: Char) -> Bool {
  match code {
    :opening => printed is '‘' | '“'
    :closing => printed is '’' | '”'
    :apostrophe => printed == '’'
    :prime => printed == if typed == '"' { '\u{2033}' } else { '′' }
  }
}
