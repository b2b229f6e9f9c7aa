import ../punctuate { Filter }
import ../src/elisions { BadElision }
import ../src/style { Style }
import ./helpers { convert, proofread, typeset }

fn american(draft: Str) -> Text { typeset(draft) }

test american {
  `'Tis the season.`                => "’Tis the season."
  `"'TWAS brillig, 'tisn't now."`   => "“’TWAS brillig, ’tisn’t now.”"
  `''Tis so,' he said.`             => "“’Tis so,” he said."
  `'Get 'em,' he said--'twas late.` => "“Get ’em,” he said—’twas late."
  `rock 'n' roll`                   => "rock ’n’ roll"
  `'Tissue,' he said. 'Empty.'`     => "“Tissue,” he said. “Empty.”"
  `{'tis}`                          => `{'tis}`
  `"'Twouldn't do. 'Tweren't me."`  => "“’Twouldn’t do. ’Tweren’t me.”"
}

// This is written out again, so that a word can't drop off the real list unnoticed.
const built_in = "bout cause cos em ere gainst im n neath nuff scuse tain't til tis tisn't twas twasn't tween twere tweren't twill twixt twon't twould twouldn't"

// Each of these marks stands where an unlisted word's would open a speech.
test "every built-in elision gets an apostrophe, in any case and any style" {
  style = Style { quotes: each(:double_first, :single_first, :as_typed), dashes: :spaced_en }
  for lower in built_in.words() {
    for word in [copy lower, lower.upper_ascii(), lower[..1].upper_ascii() + lower[1..]] {
      out = convert("'{word} so. He said, '{word}--'{word}...('{word}", style)
      expect out.text == "’{word} so. He said, ’{word} – ’{word}…(’{word}".replace("'", "’")
      expect out.queries.is_empty()
    }
  }
}

test "a verb that's built in has its negative too" {
  (verb, negative) = each(
    ("is", "isn't"),
    ("is", "ain't"),
    ("was", "wasn't"),
    ("were", "weren't"),
    ("will", "won't"),
    ("would", "wouldn't"),
  )
  draft = "'T{verb} so. 'T{negative} so."
  expect american(draft) == draft.replace("'", "’")
}

test "a longer word isn't an elision" {
  word = each("Tisane", "Tis2", "Tisé", "Tis\u{301}")
  expect american("'{word}.'") == "“{word}.”"
}

test "a word that ends in a final sigma is matched in capitals" {
  expect typeset("θα 'χεις. ΘΑ 'ΧΕΙΣ.", elisions: each("χεις", "ΧΕΙΣ")) == "θα ’χεις. ΘΑ ’ΧΕΙΣ."
}

test "the author's own elisions are added to the list" {
  own = each("'Arry", "’arry", "ARRY")
  expect typeset(`"'Tis 'Arry, 'Élas."`, elisions: "{own}\r\nélas") == "“’Tis ’Arry, ’Élas.”"
}

test "an elision has to be one word" {
  bad = each("'", "one,two", "'tain't")
  expect Filter.new(Style {}, "ome {bad}") fails BadElision { index: 1 }
  expect Filter.new(Style {}, [0xe9]) fails BadElision { index: 0 }
}

test proofread {
  `"'*Tis* true," he said.`     => "“’*Tis* true,” he said. []"
  `"Get '_em_!" he said.`       => "“Get ’_em_!” he said. []"
  `'*Tom* is here,' she said.`  => "“*Tom* is here,” she said. []"
  `"\<'**Tis** true," he said.` => "“’**Tis** true,” he said. [overruled_code 1:4]"
}

type Emphasis = star | underscore

test "emphasis after a listed elision's mark changes no mark and no query" (
  emphasis: List<Emphasis>,
  style: Style,
) {
  marks = emphasis.map(mark => if mark == :star { "*" } else { "_" }).join("")
  (before, after) = each(
    ("", "."),
    (`"So `, `."`),
    ("'So, ", ".'"),
    ("'Go", ", he said. 'Bye.'"),
    ("The 'rock ", " years' ended."),
  )
  for code in ["", `\`, `\<`, `\>`, `\#`] {
    // After a word, as in Cap'n', a second mark isn't part of an elision.
    for word in ["Tis", "em", "ARRY", if before == "'Go" { "n" } else { "n' roll" }] {
      // The wrap keeps the later marks' columns the same.
      (start, end) = ("{before}{code}'", "{word}\n{after}")
      out = convert(start + marks + end, style, "'Arry")
      bare = convert(start + end, style, "'Arry")
      expect out.text.contains("’{marks}{word[..1]}")
      expect out.text.replace("*", "").replace("_", "") == bare.text and out.queries == bare.queries
    }
  }
}
