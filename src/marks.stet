// Finds a paragraph's quote marks, and judges each one by its code or the characters around it.

import ./chars { is_invisible }
import ./codes { Code }
import ./doubts { Doubts }
import ./elisions { Elisions }
import ./leanings { Cluster, Leaning, cluster_around, is_in_cluster, leaning_of }
import ./measures
import ./queries { Position, Query }
import ./spec/changes { is_prose }
import ./spec/code_terms {
  binding_code, code_at, code_size, uncoded, uncoding_keeps_braces, uncoding_keeps_elision,
  uncoding_keeps_mark, uncoding_step,
}
import ./spec/outline { outline }
import ./spec/query_terms { Place, last_double_quote, may_be_doubtful_quote, plainly_opens }
import ./verbatim

pub type Kind = single | double

pub data Mark {
  position: Position,
  kind: Kind,
  is_curly: Bool,
  leaning: Leaning,
  // If it isn't a quote, it's a prime, since it follows a number or is coded as one.
  is_measure: Bool,
  doubts: Doubts,
  // It begins a listed elision, so it's an apostrophe though its code says otherwise.
  is_overruled: Bool,
  // Speech opens after punctuation or at the start of a paragraph, but a quoted phrase after a
  // word.
  is_mid_sentence: Bool,
  // Only other marks and spaces come before it in its paragraph.
  is_leading: Bool,
  // A word follows it, with no space between them.
  is_before_word: Bool,
}

pub spec fn Mark.can_open(self) -> Bool { @leaning is :opens | :either | :may_open(_) }

// The indexes of the marks that are outside verbatim passages.
pub spec fn places(text: [Char]) -> [Int] {
  last = text.last() else return []
  before = text[..text.size - 1]
  is_mark = outline(before).open_braces == 0 and last is '\'' | '"' | '‘' | '’' | '“' | '”'
  if is_mark { places(before) + [before.size] } else { places(before) }
}

pub proof fn places_grow(text: [Char], end: Int) {
  require 0 <= end <= text.size

  claim places(text[..end]).size <= places(text).size

  if end < text.size { places_grow(text[..text.size - 1], end) }
}

pub proof fn uncoding_keeps_places(text: [Char]) {
  claim places(uncoded(text)).size == places(text).size

  if text.size == 0 { return }
  at = text.size - 1
  before = text[..at - code_size(code_at(text, at))]
  uncoding_step(text, at)
  uncoding_keeps_braces(before)
  uncoding_keeps_places(before)
  prove places(text[..at]).size == places(before).size
}

// The mark is the one at `at`, in a text that begins at `start`.
pub spec fn Mark.is_at(self, text: [Char], at: Int, start: Position) -> Bool {
  0 <= at < text.size
    and is_prose(text, at)
    and Place.of(start).after(text[..at]) == Place.of(@position)
    and (not @can_open() or text[at] is '\'' | '"' | '‘' | '“')
    and (@leaning != :closes or text[at] is '\'' | '"' | '’' | '”')
    and (not @doubts.is_look_alike or may_be_doubtful_quote(text, at))
    and (not (@doubts.may_resume_speech or @doubts.may_end_speech)
      or (text[at] == '\'' and code_at(text, at) is none))
    and (not @is_overruled or text[at] == '\'')
    and (@leaning == :opens or not plainly_opens(text, at))
}

// The mark has been judged as its code says, and `typed` is its character.
pub spec fn Mark.heeds(self, code: Code, typed: Char) -> Bool {
  (@kind == :double) == (typed == '"') and @is_measure == (code == :prime) and match code {
    :opening => @leaning == :opens
    :closing => @leaning == :closes
    :apostrophe | :prime => @leaning == :neither
  }
}

pub spec fn heed_codes(marks: [Mark], text: [Char], end: Int, elisions: [u8]) -> Bool {
  every at in 0..min(end, text.size) {
    if binding_code(text, at, elisions) is some(code) {
      marks.get(places(text[..at]).size) is some(mark) and mark.heeds(code, text[at])
    }
  }
}

pub spec fn last_double(marks: [Mark]) -> Int? {
  claim if result is some(index) { 0 <= index < marks.size and marks[index].kind == :double }
  claim every later in (result else -1) + 1..marks.size { marks[later].kind == :single }

  last = try marks.last()
  if last.kind == :double { marks.size - 1 } else { last_double(marks[..marks.size - 1]) }
}

// Returns the marks that are outside verbatim passages, straight or curly. `start` is where the
// paragraph begins in the draft. Marks are placed in `text`, but are judged in `plain`, which is
// the same paragraph without its codes.
pub fn find(text: [Char], plain: [Char], start: Position, elisions: Elisions) -> List<Mark> {
  proved require plain == uncoded(text)

  claim result.size == places(text).size and heed_codes(result, text, text.size, elisions.own)
  claim every mark in result {
    any at in 0..text.size { mark.is_at(text, at, start) }
  }

  claim (last_double(result) is none) == (last_double_quote(text) is none)
  claim if last_double(result) is some(index) and last_double_quote(text) is some(at) {
    result[index].is_at(text, at, start)
  }

  var marks = List<Mark>()
  var depth: Size = 0
  var cluster = Cluster { end: 0, before: :separator, after: :separator }
  var position = start, left_out: Size = 0
  spec var passed = 0  // The end of the latest mark.
  leading_end = chars.run_end(plain, 0, c => is_invisible(c) or is_in_cluster(c))
  for at, c in text {
    invariant depth <= at and depth == outline(text[..at]).open_braces
    invariant Place.of(start).after(text[..at]) == Place.of(position)
    invariant marks.size == places(text[..at]).size and heed_codes(marks, text, at, elisions.own)
    invariant left_out <= passed <= at and (passed == 0 or chars.is_quote(text[passed - 1]))
    invariant uncoded(text[..at]).size == at - left_out
    invariant cluster.end <= plain.size
      and (cluster.end <= passed - left_out
        or (passed > left_out
          and every i in passed - left_out - 1..cluster.end { is_in_cluster(plain[i]) }))

    invariant (last_double(marks) is none) == (last_double_quote(text[..at]) is none)
    invariant if last_double(marks) is some(index) and last_double_quote(text[..at]) is some(i) {
      marks[index].is_at(text, i, start)
    }

    proof uncoding_step(text, at)
    if depth == 0 and chars.is_quote(c) {
      proof uncoding_keeps_mark(text, at)
      proof uncoding_keeps_elision(text, at, elisions.own)
      spec passed = at + 1
      typed = codes.before(text, at)
      left_out += typed?.size else 0
      plain_at = at - left_out
      if plain_at >= cluster.end { cluster = cluster_around(plain, plain_at) }
      marks.push(judge(plain, plain_at, typed, cluster, elisions, position, plain_at < leading_end))
    }

    depth = verbatim.depth_after(depth, c)
    position = position.after(c)
  }

  marks
}

// Judges the mark at `at`, given the code that was typed before it. It's inline for speed.
inline fn judge(
  plain: [Char],
  at: Size,
  typed: Code?,
  cluster: Cluster,
  elisions: Elisions,
  position: Position,
  is_leading: Bool,
) -> Mark {
  require at < plain.size

  code = deciding_code(typed, plain, at, elisions)
  is_measure = if code is none { measures.is_measure(plain, at) } else { code == :prime }
  leaning = if code is some(settled) {
    leaning_for(settled)
  } else {
    leaning_of(plain, at, cluster, elisions)
  }

  Mark {
    position,
    kind: if plain[at] is '"' | '“' | '”' { :double } else { :single },
    is_curly: not chars.is_straight_quote(plain[at]),
    leaning,
    is_measure,
    doubts: if code is none { Doubts.of(plain, at, leaning, is_measure) } else { Doubts {} },
    is_overruled: typed is not none and typed != code,
    is_mid_sentence: cluster.is_mid_sentence,
    is_leading,
    is_before_word: cluster.after == :word,
  }
}

// A listed elision outranks the code that was typed, and that outranks a listed ending.
fn deciding_code(typed: Code?, plain: [Char], at: Size, elisions: Elisions) -> Code? {
  require at < plain.size

  is_listed = elisions.begins_at(plain, at) or (typed is none and elisions.ends_at(plain, at))
  if is_listed { :apostrophe } else { typed }
}

table leaning_for(code: Code) -> Leaning {
  :opening              => :opens
  :closing              => :closes
  :apostrophe or :prime => :neither
}

// Queries each mark whose code was ignored.
pub fn overruled_codes(marks: [Mark]) -> List<Query> {
  claim result.size == marks.count(mark => mark.is_overruled)
  claim every query in result {
    query.concern == :overruled_code
      and any mark in marks { mark.is_overruled and mark.position == query.at }
  }

  var queries = List<Query>()
  for mark in marks {
    if mark.is_overruled { queries.push(Query.new(:overruled_code, mark.position)) }
  }

  queries
}
