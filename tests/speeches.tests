import ../src/queries { Position, Query }
import ../src/style { Style }
import ./helpers { convert, proofread, shown, straightened, typeset }

fn by_line(draft: Str) -> Text { proofread(draft, Style { paragraphs: :every_line }) }

test by_line {
  `"One.↵"Two.↵"Three."↵"Four."`                      => "“One.↵“Two.↵“Three.”↵“Four.” []"
  `"He said, 'One.↵"'Two.' Then he left."`            => "“He said, ‘One.↵“‘Two.’ Then he left.” []"
  `'The boys' hats blew off.↵'I'm goin', too.↵'Bye.'` => "“The boys’ hats blew off.↵“I’m goin’, too.↵“Bye.” [doubtful_apostrophe 2:10]"
  `'So,' he said, 'it began.↵'and so on.↵'10 more.'`  => "“So,” he said, “it began.↵“and so on.↵“10 more.” []"
  `"One.¶↵··*"Two."*`                                 => "“One.¶↵··*“Two.”* []"
  `"It goes:↵{a "verse¶or two}↵"Nice."`               => "“It goes:↵\{a \"verse¶or two}↵“Nice.” []"
  `'One.↵''Tis two.'`                                 => "“One.↵“’Tis two.” []"
  `'One.↵'Tis two.`                                   => "“One.↵’Tis two. [unclosed_speech 1:1]"
  `"One.↵He left. "Two."`                             => "“One.↵He left. “Two.” [unclosed_speech 1:1]"
  `"One.↵* * *↵"Two."`                                => "“One.↵* * *↵“Two.” [unclosed_speech 1:1]"
  `"He said, 'One.↵"Two."`                            => "“He said, ‘One.↵“Two.” [unclosed_speech 1:11]"
  `"He said, 'One.↵"'Two.`                            => "“He said, ‘One.↵“‘Two. [unclosed_speech 1:1, unclosed_speech 1:11]"
  `"He said, 'One.↵" 'Two.' "`                        => "“He said, ‘One.↵“ ‘Two.’ ” []"
}

test "a doubtful mark doesn't hide a speech that was never closed" {
  (typed, printed) =
    each(("home", "home"), ("'ome", "’ome"), ("'ide", "’ide"), ("'90s", "’90s"), ("'it'", "‘it’"))
  expect by_line(`"Go ` + typed + ` now, he said. "Two."↵"Three."`)
    == "“Go {printed} now, he said. “Two.”↵“Three.” [unclosed_speech 1:1]"
  expect by_line(`"Go ` + typed + ` now, he said. "Two.↵"Three."`)
    == "“Go {printed} now, he said. “Two.↵“Three.” [unclosed_speech 1:1]"
}

expect by_line(`'See "Room 101" now. 'Two.'↵'Three.'`)
  == "“See ‘Room 101’ now. “Two.”↵“Three.” [unclosed_speech 1:1]"

test "a speech that never ends is queried once, where it began" {
  out = convert("He said, \"One\nmore.\n\n\"Two.\n\n\"Three.\n\nHe left.\n")
  expect out.queries == [
    Query { concern: :unclosed_speech, at: Position { line: 1, column: 10 }, last_opened_line: 6 },
  ]
  expect out.queries[0].message()
    == "This speech last reopens on line 6, and never closes. Where does it end?"
}

test "a speech that opens with a curly mark keeps its kind to its end" {
  expect proofread("‘Cause and effect.¶'That is all.'") == "‘Cause and effect.¶‘That is all.’ []"
}

test "its nested quotes do too, and the next speech takes the house style" {
  draft = "“One.¶\"He said 'no' twice.\"¶\"Next.\""
  expect proofread(draft, Style { quotes: :single_first })
    == "“One.¶“He said ‘no’ twice.”¶‘Next.’ []"
}

test "any one curly mark fixes a speech's kind, from its paragraph to the speech's end" {
  style = Style { quotes: each(:double_first, :single_first, :as_typed) }
  between = each("\n\n", "\n\n\n\n", "\n\n\{A verse.}\n\n")
  parts = each("“A ‘B,’ C.¶“D, ‘E.¶“‘F,’ G.¶“H ‘I,’ J.”", "‘A “B,” C.¶‘D, “E.¶‘“F,” G.¶‘H “I,” J.’")
    .split_text("¶")
    .list()
  next = " \"So.\"{between}'So.'"
  for first in 0..parts.size {
    earlier = parts[..first].map(part => straightened(part) + between).join("")
    rest = parts[first..].join(between)
    for at, c in parts[first].char_list() {
      if c is not '“' | '”' | '‘' | '’' { continue }
      draft = "{earlier}{straightened(rest, at)}{next}"
      book = typeset(earlier, style) + rest + typeset(next, style)
      expect proofread(draft, style) == "{shown(book)} []"
    }
  }
}
