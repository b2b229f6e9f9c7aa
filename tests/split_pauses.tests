// A pause that a wrap has broken stays as it was typed, and is queried.

import ../src/queries { Query }
import ../src/style { Style }
import ./helpers { convert, end_of, proofread, shown, typeset }

test proofread {
  // Dots.
  "\"I thought . .↵. never mind.\"" => "“I thought . .↵. never mind.” [split_pause 2:1]"
  "It ended. . .↵··. Then"          => "It ended…↵··. Then [split_pause 2:3]"
  "It ended.↵. . . Then"            => "It ended.↵… Then []"
  "It ended.↵.45 shells lay there." => "It ended.↵.45 shells lay there. []"
  "\{Well . .↵. no.}"               => "\{Well . .↵. no.} []"
  "So.↵..then"                      => "So.↵..then [split_pause 2:1]"
  "So . .↵. .45"                    => "So . .↵. .45 [split_pause 2:1]"
  "So . .↵. ...then"                => "So . .↵. …then [split_pause 2:1]"
  "So.↵.. . then"                   => "So.↵.. . then []"
  // Hyphens.
  "He ran↵- or walked - home."      => "He ran↵- or walked—home. [split_pause 2:1]"
  "He ran\r↵- or walked - home."    => "He ran\r↵- or walked—home. [split_pause 2:1]"
  "Buy:↵- eggs"                     => "Buy:↵- eggs []"
  "Buy↵- eggs↵- milk"               => "Buy↵- eggs↵- milk []"
  "He ran↵-↵home"                   => "He ran↵-↵home [split_pause 2:1]"
  "One↵- - -↵Two"                   => "One↵- - -↵Two []"
  "- eggs↵- milk"                   => "- eggs↵- milk []"
  "He said↵-\"Go.\""                => "He said↵-“Go.” []"
}

expect proofread("He ran↵- or walked - home.", Style { paragraphs: :every_line })
  == "He ran↵- or walked—home. []"

test "an ellipsis that's printed at the start of a line isn't queried in a second run" {
  style = Style { ellipses: each(:one_character, :spaced_dots) }
  (typed, rest) = (each("...", ". . .", "....", ". . . ."), each("", "Then", " Then"))
  book = typeset("It ended.\n{typed}{rest}", style)
  expect proofread(book, style) == "{shown(book)} []"
}

// A wrap may come at any space in one of these, or before it.
table Phrase      | typed: Str {
  word            | "Zoë"
  sentence        | "it ended."
  colon           | "these:"
  dotted_word     | "so. .45"
  negative        | "-5"
  speech          | `"Go - on . . ." he said`
  cut_off         | `"But -" he said`
  dash            | "- so"
  two_hyphens     | "-- so"
  spaced_dots     | ". . . so"
  after_full_stop | "gone. . . . Then"
  close_dots      | "... so"
  verbatim        | `{a - b . . . c}`
}

table Blank | typed: Str {
  nothing   | ""
  spaces    | "  "
  tab       | "\t"
  no_break  | "\u{a0}"
}

type Wrap { trailing: Blank, has_crlf: Bool, indent: Blank }

fn Wrap.typed(self) -> Text {
  line_end = if @has_crlf { "\r\n" } else { "\n" }
  "{@trailing.typed}{line_end}{@indent.typed}"
}

// A word of a phrase, and the wrap that comes before it in place of a space.
type Word { typed: Text, is_verbatim: Bool, wrap: Wrap? }

fn Word.is_dot(self) -> Bool { not @is_verbatim and @typed is "." | `."` }

// A hyphen before a no-break space isn't a dash, even in the middle of a line.
fn is_wrapped_dash(words: [Word], at: Int) -> Bool {
  (word, next_wrap) = (words[at], words.get(at + 1)?.wrap)
  is_dash = word.typed == `-"` or (word.typed == "-" and next_wrap?.trailing != :no_break)
  is_dash and word.wrap is not none and not word.is_verbatim
}

// Returns true if the word at `at` is what a wrap has left of a pause.
fn is_split(words: [Word], at: Int) -> Bool {
  (before, word) = (words[at - 1].typed, words[at])
  if is_wrapped_dash(words, at) {
    for other in 0..words.size {
      if other != at and is_wrapped_dash(words, other) { return false }
    }

    return not before.ends_with(":")
  }

  more_dots = words[at + 1..].first_items(2).count(next => next.is_dot() and next.wrap is none)
  word.wrap is not none and word.is_dot() and more_dots < 2 and before.ends_with(".")
}

test "wherever a paragraph is wrapped, just the broken pauses are queried" (
  phrases: List<(Phrase, [Wrap?; 8])>,
  style: Style,
) {
  var words: List<Word> = [Word { typed: "So", is_verbatim: false, wrap: none }]
  for (phrase, wraps) in phrases {
    for at, typed in phrase.typed.words().list() {
      words.push(Word { typed, is_verbatim: phrase == :verbatim, wrap: wraps[at] })
    }
  }

  var draft = "- Before.\n\nSo", expected = List<Query>()
  for at in 1..words.size {
    draft.add(words[at].wrap?.typed() else " ")
    if is_split(words, at) { expected.push(Query.new(:split_pause, end_of(draft))) }
    draft.add(words[at].typed)
  }

  draft.add("\n\n. After.\n\n- So.")
  wrapped = Style { ..style, paragraphs: :blank_line }
  expect convert(draft, wrapped).queries == expected

  by_line = Style { ..style, paragraphs: :every_line }
  expect convert(draft, by_line).queries.all(query => query.concern != :split_pause)
}
