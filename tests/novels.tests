// Writes a novel twice, as a draft and as a book, and expects the one to give the other. Its author
// sometimes loses a quote mark, and the model notes the query that each such slip should get.

import ../src/queries { Concern, Position, Query }
import ../src/style { QuoteStyle, Style }
import ./helpers { convert, end_of }

table Words   | typed: Str {
  plain       | "The night was long"
  contraction | "I don't know O'Brien"
  possessive  | "We took the boys' hats"
  dropped_g   | "He was goin' home"
  elision     | "'Tis for 'em"
  decade      | "In the '90s"
  // A column counts the draft's characters, and not its bytes or the book's characters.
  pauses      | "Zoë--or 𝄞...left"
}

type Step =
  | say(Words)
  | quote_phrase
  | quote_plural
  | open_speech
  | close_speech
  | wrap_line
  | new_paragraph
  | curly_paragraph
  | verse
  | switch_codes
  | slip(Slip)

type Slip = reopen_too_few(u8) | open_without_closing | close_only_outer | close_without_opening

// What comes before each mark that reopens a speech.
table Padding | typed: Str {
  touching    | ""
  space       | " "
  tab         | "\t"
  no_break    | "\u{a0}"
  thin        | "\u{2009}"
}

type Novel {
  padding: Padding,
  types_single_first: Bool,
  line_end: Text,
  style: QuoteStyle,
  draft: Text = "",
  book: Text = "",
  // The query that each open speech would get, outermost first.
  open: List<Query> = [],
  queries: List<Query> = [],
  // The paragraph has a mark like the one in boys', which ends a speech that has no surer end.
  has_look_alike: Bool = false,
  // The outermost speech that's open has had a curly mark.
  keeps_typed_kind: Bool = false,
  // The author is giving each straight quote its code.
  uses_codes: Bool = false,
}

fn Novel.write(edit self, text: Str) {
  typed = text.replace("\n", @line_end)
  @draft.add(typed)
  @book.add(typed.replace("'", "’").replace("--", "—").replace("...", "…"))
}

fn Novel.code(edit self, code: Str) {
  if @uses_codes { @draft.add(code) }
}

fn Novel.position(self) -> Position { end_of(@draft) }

fn Novel.ask_here(edit self, concern: Concern) {
  at = @position()
  @queries.push(Query { concern, at, last_opened_line: at.line })
}

fn Novel.is_typed_single(self, level: Int) -> Bool { (level % 2 == 0) == @types_single_first }

fn Novel.quote(edit self, level: Int, single: Str, double: Str, is_curly: Bool = false) {
  is_outer = level % 2 == 0
  is_typed_single = @is_typed_single(level)
  is_printed_single = match @style {
    _ if @keeps_typed_kind => is_typed_single
    :double_first => not is_outer
    :single_first => is_outer
    :as_typed => is_typed_single
  }

  printed = if is_printed_single { single } else { double }
  @draft.add(if is_curly { printed } else if is_typed_single { "'" } else { "\"" })
  @book.add(printed)
}

fn Novel.open_speech(edit self) {
  @write(" She said, ")
  @code(`\<`)
  at = @position()
  @quote(@open.size, "‘", "“")
  @write("Listen.")
  @open.push(Query { concern: :unclosed_speech, at, last_opened_line: at.line })
}

fn Novel.close_speech(edit self) {
  if @open.pop() is not none {
    @code(`\>`)
    @quote(@open.size, "’", "”")
  }

  if @open.is_empty() { @keeps_typed_kind = false }
}

// Leaves all but the outermost `kept` speeches without an end.
fn Novel.abandon(edit self, kept: Int) {
  @queries.append(@open.split_off(kept))
  if @open.is_empty() { @keeps_typed_kind = false }
}

fn Novel.new_paragraph(edit self, is_curly: Bool = false) {
  @write("\n\n")
  for level in 0..@open.size {
    @write(@padding.typed)
    @open[level].last_opened_line = @position().line
    if is_curly { @keeps_typed_kind = true } else { @code(`\<`) }
    @quote(level, "‘", "“", is_curly)
  }

  @write("Then.")
  @has_look_alike = false
}

// After each step the draft ends with a full stop or a closing quote.
fn Novel.take_step(edit self, step: Step) {
  depth = @open.size
  match step {
    :say(words) => {
      @write(" {words.typed}.")
      if words is :possessive | :dropped_g { @has_look_alike = true }
    }
    :quote_phrase => {
      @write(" It was ")
      @quote(depth, "‘", "“")
      @write("Room 101")
      @quote(depth, "’", "”")
      @write(" again.")
    }
    :quote_plural => {
      @write(" They were ")
      @quote(depth, "‘", "“")
      @write("Friends")
      @code(`\>`)
      if @is_typed_single(depth) and not @uses_codes { @ask_here(:doubtful_quote) }
      @quote(depth, "’", "”")
      @write(" to him.")
    }
    :open_speech => @open_speech()
    :close_speech => @close_speech()
    :wrap_line => @write("\nAnd so.")
    :new_paragraph => @new_paragraph()
    :curly_paragraph => @new_paragraph(is_curly: true)
    :switch_codes => @uses_codes = not @uses_codes
    :verse => {
      @write("\n\n\{One,\n\ntwo.}")
      @new_paragraph()
    }
    // A slip gets a new paragraph if it could give an earlier mark another reading. For instance, a
    // spare closing quote after "Room 101" is the surer end of that phrase.
    :slip(:reopen_too_few(count)) if depth > 0 => {
      @abandon(count % depth)
      @new_paragraph()
    }
    :slip(:open_without_closing) if depth > 0 => {
      if depth > 1 or @has_look_alike { @new_paragraph() }
      @abandon(depth - 1)
      @open_speech()
    }
    :slip(:close_only_outer) if depth > 1 => {
      @new_paragraph()
      @abandon(depth - 1)
      @close_speech()
    }
    :slip(:close_without_opening) if depth == 0 => {
      @new_paragraph()
      @code(`\>`)
      @ask_here(:unopened_speech)
      @draft.add("\"")
      @book.add("”")
    }
    :slip(_) => {}
  }
}

fn in_draft_order(queries: [Query]) -> List<Query> {
  queries.sorted_by(query => (query.at.line, query.at.column))
}

// If it stopped here, each open speech would be queried.
fn Novel.compare(self) {
  out = convert(@draft, Style { quotes: @style })
  expect out.text == @book
  expect in_draft_order(out.queries) == in_draft_order(@queries + @open)
}

test "nested speech is followed across paragraphs, and each slip is queried at its mark" (
  steps: List<Step>,
  types_single_first: Bool,
  has_crlf: Bool,
  padding: Padding,
  style: QuoteStyle,
) {
  line_end = if has_crlf { "\r\n" } else { "\n" }
  var novel = Novel { padding, types_single_first, line_end, style }
  for step in steps { novel.take_step(step) }
  novel.compare()

  while not novel.open.is_empty() { novel.close_speech() }
  novel.compare()
}
