// What the filter asks the author about.

import ./counts

// A place in the draft. Both numbers count from 1, and a column counts Unicode characters.
pub data Position { line: Size = 1, column: Size = 1 }

// C callers see these as numbers, so a new one goes at the end.
pub type Concern =
  | unclosed_speech  // It's neither closed nor reopened in the next paragraph.
  | unopened_speech  // A closing quote has no opening one.
  | unclosed_verbatim  // The rest of the manuscript was left as it is.
  | doubtful_quote  // A mark that was taken for a closing quote may be an apostrophe or a prime.
  | split_pause  // A wrap seems to have broken an ellipsis or a dash, which stays as typed.
  | overruled_code  // The mark begins a listed elision, so it's an apostrophe despite its code.
  | doubtful_apostrophe  // A mark that was taken for an apostrophe may be a quote.

pub data Query {
  concern: Concern,
  // The mark that's asked about.
  at: Position,
  // The line on which the speech last reopened, or else the mark's own line.
  last_opened_line: Size,
}

// Converted paragraphs, and the queries that they brought to light.
pub data Batch { text: List<Char>, queries: List<Query> }

pub fn Position.after(self, c: Char) -> Position {
  if c == '\n' {
    Position { line: counts.add(@line, 1) }
  } else {
    Position { line: @line, column: counts.add(@column, 1) }
  }
}

pub fn Query.new(concern: Concern, at: Position) -> Query {
  Query { concern, at, last_opened_line: at.line }
}

// Returns the question for the author, without its position.
export fn Query.message(self) -> Text {
  claim never panics
  claim terminates

  match @concern {
    :unclosed_speech if @last_opened_line != @at.line =>
      "This speech last reopens on line {@last_opened_line}, and never closes. Where does it end?"
    :unclosed_speech => "This speech never closes. Where does it end?"
    :unopened_speech => "This quote closes a speech that never opened. Where does it begin?"
    :unclosed_verbatim => "This verbatim passage never closes, so nothing after it was converted."
    :doubtful_quote => `This mark was taken to close a quotation. Type \>' if it does, or \' if it's an apostrophe. After a number, put \> before it if it does, or \# if it's a prime.`
    :split_pause => "This pause was left as typed. Type ... or --, which a line wrap can't break."
    :overruled_code =>
      "This code was ignored, since it's on a listed elision. The word can be taken off the list."
    :doubtful_apostrophe =>
      `This mark was taken for an apostrophe. Type \' if it is, or \<' or \>' if it's a quote.`
  }
}
