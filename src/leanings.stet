// Guesses from the characters around a quote mark whether it opens a quotation, closes one or does
// neither. pairing.stet has the last word on those that could go either way.

import ./chars { is_invisible }
import ./elisions { Elisions }
import ./measures
import ./spec/query_terms { plainly_opens }
import ./words { Odds }

// What a mark seems to do.
pub type Leaning =
  | opens
  | closes
  | either           // It closes a quotation of its kind if there is one, and otherwise opens one.
  | may_open(Odds)   // It may stand for dropped letters, as in 'ome and '49.
  | may_close(Odds)  // It may belong to the word before it, as in boys' and goin'.
  | neither          // It's an apostrophe, or the feet in 5'10.

// Quote marks and emphasis that touch, as in *"'Hello. They share the neighbors of the whole run.
pub data Cluster { end: Size, before: Side, after: Side, is_mid_sentence: Bool = false }

// What is next to a cluster. A separator is a space, or whatever sets it apart from the words on
// that side as a space would, such as the bracket in ("Yes").
pub type Side = separator | word | punctuation

pub fn is_in_cluster(c: Char) -> Bool { chars.is_quote(c) or chars.is_emphasis(c) }

pub fn cluster_around(text: [Char], at: Size) -> Cluster {
  require at < text.size

  claim result.end <= text.size and every i in at..result.end { is_in_cluster(text[i]) }
  claim if text[at] == '"' and plainly_opens(text, at) {
    result.before == :separator and result.after == :word
  }

  start = chars.run_start(text, at, is_in_cluster)
  end = chars.run_end(text, at, is_in_cluster)
  space_start = chars.run_start(text, start, is_invisible)
  Cluster {
    end,
    before: side_before(text, start),
    after: side_after(text, end),
    is_mid_sentence: side_before(text, chars.run_start(text, space_start, is_in_cluster)) == :word,
  }
}

fn side_before(text: [Char], start: Size) -> Side {
  c = chars.at(text, start - 1)
  if is_invisible(c) or c is '(' | '[' { return :separator }
  if chars.is_word(c) or c == '}' { :word } else { :punctuation }
}

// A comma, a full stop or a closing bracket ends a quotation as a space does, but an ellipsis or
// the dot of .45 may begin one.
fn side_after(text: [Char], end: Size) -> Side {
  require end <= text.size

  if text[end..] is ['.', '.', ..] | ['.', ' ', '.', ..] { return :punctuation }
  c = chars.at(text, end)
  if c == '.' and chars.is_word(chars.at(text, end + 1)) { return :punctuation }
  if is_invisible(c) or c is '.' | ',' | ';' | ':' | '!' | '?' | ')' | ']' { return :separator }
  if chars.is_word(c) or c == '{' { :word } else { :punctuation }
}

table leaning_between(before: Side, after: Side) -> Leaning {
  :separator   | :separator => :either
  :separator   | _          => :opens
  :word        | :word      => :either
  :word        | _          => :closes
  :punctuation | :separator => :closes
  :punctuation | _          => :either
}

pub fn leaning_of(text: [Char], at: Size, cluster: Cluster, elisions: Elisions) -> Leaning {
  require at < text.size

  claim if text[at] is '’' | '”' { result is :closes | :may_close(_) | :neither }
  claim if text[at] is '‘' | '“' { result == :opens }
  claim if plainly_opens(text, at) and cluster.before == :separator and cluster.after == :word {
    result == :opens
  }

  leaning = leaning_between(cluster.before, cluster.after)
  match text[at] {
    '“' | '‘' => :opens
    '”' => :closes
    '\'' | '’' if is_inside_word(text, at, cluster) or words.ends_link(text, at, elisions) =>
      :neither
    _ if measures.is_measure(text, at) => :may_close(measures.closing_odds(text, at))
    '"' => leaning
    '’' if leaning == :opens or (leaning == :either and cluster.after == :word) => :neither
    '\'' if leaning != :closes and words.opening_odds(text, at) is some(odds) => :may_open(odds)
    // This may be inside a word, as in d'*Artagnan*, or come before a note, as in 'love'{1}.
    _ if follows_word(text, at) and precedes_word(text, at) => :may_close(:unlikely)
    _ if follows_word(text, at) => :may_close(words.closing_odds(text, at))
    '’' => :closes
    else => leaning
  }
}

pub fn follows_word(text: [Char], at: Size) -> Bool {
  require at < text.size

  side_before(text, chars.run_start(text, at, chars.is_emphasis)) == :word
}

fn precedes_word(text: [Char], at: Size) -> Bool {
  require at < text.size

  side_after(text, chars.run_end(text, at + 1, chars.is_emphasis)) == :word
}

// Returns true for the single marks in don't, O'Brien, *Titanic*'s, Yahoo!'s and J.R.'d.
fn is_inside_word(text: [Char], at: Size, cluster: Cluster) -> Bool {
  require at < text.size

  match cluster.before {
    :separator => false
    :word => chars.is_word(chars.at(text, at + 1))
    :punctuation => match chars.word_at(text, at + 1) {
      "s" => true
      "d" | "ll" | "re" | "ve" => follows_abbreviation(text, at)
      else => false
    }
  }
}

fn follows_abbreviation(text: [Char], at: Size) -> Bool {
  require at < text.size

  end = chars.run_start(text, at, chars.is_emphasis)
  chars.at(text, end - 1) == '.' and chars.is_word(chars.at(text, end - 2))
}
