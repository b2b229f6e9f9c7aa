import ../src/style { Style }
import ./helpers { straightened, typeset }

fn american(draft: Str) -> Text { typeset(draft) }

fn british(draft: Str) -> Text {
  typeset(draft, Style { quotes: :single_first, dashes: :spaced_en })
}

fn as_typed(draft: Str) -> Text { typeset(draft, Style { quotes: :as_typed }) }

test american {
  `"Hello," she said. "Don't go."`    => "“Hello,” she said. “Don’t go.”"
  `'He said, "No."'`                  => "“He said, ‘No.’”"
  `"'"Run," it says,' he told me."`   => "“‘“Run,” it says,’ he told me.”"
  `"I was--" "--leaving?"`            => "“I was—” “—leaving?”"
  `"I was--"--he coughed--"--going."` => "“I was—”—he coughed—“—going.”"
  `He said--"Go"--and left.`          => "He said—“Go”—and left."
  `"...and so," he said:"...on..."`   => "“…and so,” he said:“…on…”"
  `("Yes") *"No"* "_Maybe_"`          => "(“Yes”) *“No”* “_Maybe_”"
  `"?" and "" and "Wait -- "`         => "“?” and “” and “Wait—”"
  `"Élan," Zoë said, "l'été."`        => "“Élan,” Zoë said, “l’été.”"
  "\u{feff}\"Go\non.\""               => "\u{feff}“Go\non.”"
  `"Say 'he said ". . . go" to me.'"` => "“Say ‘he said “… go” to me.’”"
  `'Room 101' 5 times.`               => "“Room 101” 5 times."
  `'Dogs' "Cats"`                     => "“Dogs” “Cats”"
  `It was 'love'{note}.`              => `It was “love”{note}.`
  `The 'e-mails' stopped.`            => "The “e-mails” stopped."
}

test british {
  `"She said 'no' twice."`          => "‘She said “no” twice.’"
  `"O'Brien's, *Titanic*'s, Jr.'s"` => "‘O’Brien’s, *Titanic*’s, Jr.’s’"
  `"Hamlet"'s author`               => "‘Hamlet’’s author"
  `"But I--" he said--"Go -"`       => "‘But I –’ he said – ‘Go –’"
}

expect as_typed(`'One,' and "two."`) == "‘One,’ and “two.”"

test "curly marks are kept, and count toward the nesting" {
  expect american(`“She said 'no' twice."`) == "“She said ‘no’ twice.”"
  expect british(`“One," and "two.”`) == "“One,” and “two.”"
  expect american(`‘tis ”so“--it's...`) == "‘tis ”so“—it’s…"
}

test "a speech and a curly one that's nested with it get different marks" {
  expect american(`‘He said "no" twice.’`) == "‘He said “no” twice.’"
  expect american(`'He said “no” twice.'`) == "‘He said “no” twice.’"
}

test "a verbatim passage keeps its quotes, and counts as a word" {
  expect british(`"{say "it's} and {x}'s {"}"`) == `‘{say "it's} and {x}’s {"}’`
}

test "a missing mark doesn't turn the rest of the paragraph inside out" {
  expect british(`"One, he said. "Two."`) == "‘One, he said. ‘Two.’"
  expect british(`"He said, 'One," and "two."`) == "‘He said, “One,’ and ‘two.’"
  expect american(`One," he said. "Two."`) == "One,” he said. “Two.”"
  expect american(`I was--’--he said "so."`) == "I was—’—he said “so.”"
}

test "a speech opens at a pause, whatever was quoted before it" {
  (typed, printed) = each(("--", "—"), ("...", "…"), (":", ":"), (", ", ", "))
  phrase = each("love", "dogs", "goin", "Room 101", "just a 10", "Go!")
  (first, second) = (each("'", "\""), each("'", "\""))
  expect american("So {first}{phrase}{first} ran{typed}{second}Stop!{second} he cried.")
    == "So “{phrase}” ran{printed}“Stop!” he cried."
}

test "nested quotes alternate, whichever of their marks are curly already" {
  style = Style { quotes: each(:double_first, :single_first, :as_typed) }
  books = ["“A ‘B “C” D’ and ‘E’ too.”", "‘A “B ‘C’ D” and “E” too.’"]
  var draft = ""
  for c in each(books[0], books[1]).chars {
    draft.push_char(match c {
      '“' | '”' => each(c, '"')
      '‘' | '’' => each(c, '\'')
      else => c
    })
  }

  // The speeches on either side still get the house style.
  other = typeset(`"So."`, style)
  book = typeset(`"So." ` + draft + ` "So."`, style)
  expect books.any(nested => book == "{other} {nested} {other}")
}

test "a quoted phrase closes, whatever comes next" {
  phrase = each("love", "dogs", "e-mails", "Room 101")
  (typed, printed) = each(
    (" ran", " ran"),
    (" *ran*", " *ran*"),
    (" 5 times", " 5 times"),
    (` "Cats"`, " “Cats”"),
    (" 'Cats'", " “Cats”"),
    (`{note}`, `{note}`),
    ("* ran", "* ran"),
  )
  expect american("The '{phrase}'{typed}.") == "The “{phrase}”{printed}."
}

// The second speech runs on past the end of the first, and the curly mark comes after that.
test "a curly mark has a matching partner where two speeches overlap" {
  expect american(`'So, "A 12" record, boys' to ‘Tom,' then.`)
    == "‘So, “A 12\u{2033} record, boys’ to ‘Tom,’ then."
}

test "overlapping speeches keep their typed kinds, wherever the curly mark is" {
  style = Style { quotes: each(:double_first, :single_first) }
  (end, later) = (each("boys", "love", "Room 101"), each("‘Tom,’", "‘Tom, “Ann,”’ or ‘Sam,’"))
  book = "‘So, “A 12# record, {end}’ to {later} then."
  for at, c in book.char_list() {
    if c is not '“' | '”' | '‘' | '’' { continue }
    draft = straightened(book, at).replace("#", "\"")
    expect typeset(draft, style) == as_typed(draft)
  }
}
