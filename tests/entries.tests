// An entry in the author's list settles a word wherever it recurs.

import ../punctuate { Filter }
import ../src/elisions { BadElision }
import ../src/style { Style }
import ./helpers { convert, proofread, typeset }

const endings = "Bros.' comin' Joneses' 'avin'"

fn with_endings(draft: Str) -> Text { proofread(draft, elisions: endings) }

test with_endings {
  `'We saw Warner Bros.' lot,' he said.` => "“We saw Warner Bros.’ lot,” he said. []"
  `'I'm COMIN' home, he said. 'Bye.'`    => "“I’m COMIN’ home, he said. “Bye.” [unclosed_speech 1:1]"
  `the 'Joneses\>' of old`               => "the “Joneses” of old []"
  `"'Avin' fun?"`                        => "“’Avin’ fun?” []"
  `*Bros.*' lot and __comin__'.`         => "*Bros.*’ lot and __comin__’. []"
  `'Comin,' he said.`                    => "“Comin,” he said. []"
  `comin\<'So,' Bros.\#'`                => "comin“So,” Bros.′ []"
  `comin\>'em`                           => "comin’em [overruled_code 1:8]"
}

test "an ending matches only its own spelling, before a straight single mark" {
  end = each(
    "becomin'",
    "Bros'",
    "Joneses.'",
    "Bros..'",
    "*Bros*.'",
    "comin '",
    "comin,'",
    `{comin}'`,
    "comin’",
    `comin"`,
    `{comin'}`,
  )
  draft = "He said 'go {end} then."
  expect with_endings(draft) == proofread(draft)
}

test "an ending is matched in any case and script, with either apostrophe" {
  entry = each("ÉLÈVES", "élèves") + each("'", "’")
  expect proofread("'Les Élèves' là.", elisions: entry) == "“Les Élèves’ là. [unclosed_speech 1:1]"
  expect proofread("In 49' too", elisions: "49'") == "In 49’ too []"
  expect proofread("'Arris Co.' and 'Arris.' too", elisions: "’arris.’ Co.’")
    == "’Arris Co.’ and ’Arris.’ too []"
}

test "a second run may ask about a mark that an ending settled" {
  book = "“Casablanca” was made on Warner Bros.’ lot."
  expect proofread("'Casablanca' was made on Warner Bros.' lot.", elisions: "Bros.'") == "{book} []"
  expect proofread(book, elisions: "Bros.'") == "{book} [unopened_speech 1:38]"
}

// A # stands where a listed ending has its effect.
table Phrase | typed: Str {
  clipped    | " comin#'"
  possessive | " *Joneses*#'"
  stop       | " Bros.#'"
  both       | " #'avin#'"
  single     | "'"
  double     | "\""
  space      | " "
  word       | "boys"
  comma      | ","
  dash       | " -"
  paragraph  | "\n\n"
}

test "an ending does what an apostrophe's code does" (phrases: List<Phrase>, style: Style) {
  draft = phrases.map(phrase => phrase.typed).join("")
  listed = convert(draft.replace("#", ""), style, endings)
  coded = convert(draft.replace("#", `\`), style)
  expect listed.text == coded.text
  expect listed.queries.map(query => (query.concern, query.at.line))
    == coded.queries.map(query => (query.concern, query.at.line))
}

test "a malformed ending is refused" {
  bad = each(
    "Bros..'",
    "Bros.",
    "Bros'.",
    "comin''",
    "''",
    ".'",
    "'.'",
    "a.b'",
    "a*'",
    "comin‘",
    `comin"`,
  )
  expect Filter.new(Style {}, "'ome {bad} ,") fails BadElision { index: 1 }
}

test "a word that's taken off the list can begin a quotation" {
  draft = each("", `\<`) + "'Cause and effect,' he said. 'Tis so."
  expect proofread(draft, elisions: each("-cause", "-'cause", "-’CAUSE", "-cause -cause cause'"))
    == "“Cause and effect,” he said. ’Tis so. []"
}

expect proofread(`"She said 'N-no' and left."`, elisions: "-n") == "“She said ‘N-no’ and left.” []"

expect proofread(`"'*Cause* and effect,' he said."`, elisions: "-cause")
  == "“‘*Cause* and effect,’ he said.” []"

expect proofread(`51°30\#'N`, elisions: "-n") == "51°30′N []"

test "a word that's taken off is judged like any unlisted word" {
  (word, unlisted) = each(("cause", "pause"), ("Tis", "Tip"), ("n", "k"), ("N", "K"))
  draft =
    each("Just '# so.", "'# so.", "The '# so' ran.", "The '#' is mute.", `"Go '# so."`, "51°30'#")
  expect typeset(draft.replace("#", word), elisions: "-{word}")
    == typeset(draft.replace("#", unlisted)).replace(unlisted, word)
}

expect proofread("rock 'n' roll", elisions: "-n") == "rock “n” roll [doubtful_quote 1:8]"

test "a word that's also added stays listed, whatever the order" {
  added = each("'cause", "CAUSE", "'cause'")
  list = each("{added} -cause", "-cause {added}", "-cause {added} -cause")
  expect proofread("Just 'cause. 'Cause so.", elisions: list) == "Just ’cause. ’Cause so. []"
}

test "only a built-in elision can be taken off" {
  bad = each(
    "-horse",
    "-ome",
    "- -tis",
    "-'",
    "--tis",
    "'-tis",
    "-tis'",
    "-'n'",
    "-tis.",
    "-tain't",
  )
  expect Filter.new(Style {}, "'ome {bad}") fails BadElision { index: 1 }
}
