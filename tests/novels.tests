// Writes a well-formed novel twice, as a draft and as a book, and expects the one to give the
// other.

import ../src/style { QuoteStyle, Style }
import ./helpers { run }

table Words   | typed: Str {
  plain       | "The night was long"
  contraction | "I don't know O'Brien"
  possessive  | "We took the boys' hats"
  dropped_g   | "He was goin' home"
  elision     | "'Tis for 'em"
  decade      | "In the '90s"
}

type Step = say(Words) | open_speech | close_speech | new_paragraph

type Novel {
  types_single_first: Bool,
  style: QuoteStyle,
  draft: Text = "",
  book: Text = "",
  depth: Size = 0,
}

fn Novel.write(edit self, text: Str) {
  @draft.add(text)
  @book.add(text.replace("'", "’"))
}

fn Novel.quote(edit self, level: Int, single: Str, double: Str) {
  is_outer = level % 2 == 0
  is_typed_single = is_outer == @types_single_first
  is_printed_single = match @style {
    :double_first => not is_outer
    :single_first => is_outer
    :as_typed => is_typed_single
  }

  @draft.add(if is_typed_single { "'" } else { "\"" })
  @book.add(if is_printed_single { single } else { double })
}

// After each step the draft ends with a full stop or a closing quote.
fn Novel.take_step(edit self, step: Step) {
  match step {
    :say(words) => @write(" {words.typed}.")
    :open_speech => {
      @write(" She said, ")
      @quote(@depth, "‘", "“")
      @write("Listen.")
      @depth += 1
    }
    :close_speech => if @depth > 0 {
      @depth -= 1
      @quote(@depth, "’", "”")
    }
    :new_paragraph => {
      @write("\n\n")
      for level in 0..@depth { @quote(level, "‘", "“") }
      @write("Then.")
    }
  }
}

test "nested speech is followed across paragraphs" (
  steps: List<Step>,
  types_single_first: Bool,
  style: QuoteStyle,
) {
  var novel = Novel { types_single_first, style }
  for step in steps { novel.take_step(step) }

  // If it stopped here, each open speech would be queried.
  cut_short = run([copy novel.draft.bytes], Style { quotes: style })
  expect cut_short.text == novel.book
  expect cut_short.queries.map(query => query.concern) == List.filled(novel.depth, :unclosed_speech)

  while novel.depth > 0 { novel.take_step(:close_speech) }
  whole = run([copy novel.draft.bytes], Style { quotes: style })
  expect whole.text == novel.book
  expect whole.queries.is_empty()
}
