// A closing quote that could as well be an apostrophe is queried.

import ../src/style { Style }
import ./helpers { convert, in_any_markup, listed, proofread }

test proofread {
  // After a word.
  `'We went to the Joneses' for tea.`                   => "“We went to the Joneses” for tea. [doubtful_quote 1:24]"
  `'I'm goin' home, he said. 'Bye.'`                    => "“I’m goin” home, he said. “Bye.” [doubtful_quote 1:10]"
  `In '49 we stayed at the Joneses'.`                   => "In “49 we stayed at the Joneses”. [doubtful_quote 1:32]"
  `"Tell 'Arry I'm comin'."`                            => "“Tell ‘Arry I’m comin’.” [doubtful_quote 1:22]"
  `He called them 'friends' once.`                      => "He called them “friends” once. [doubtful_quote 1:24]"
  `He called them ‘friends’ once.`                      => "He called them ‘friends’ once. []"
  `He called them "friends" once.`                      => "He called them “friends” once. []"
  `He said 'yes' twice.`                                => "He said “yes” twice. []"
  `'I saw the boys' hats,' he said.`                    => "“I saw the boys’ hats,” he said. []"
  // After a number.
  `"Come in, he said. He was 5'10" tall. "Sit down."`   => "“Come in, he said. He was 5′10” tall. “Sit down.” [doubtful_quote 1:31]"
  `"Come in, he said. He was 5'10\#" tall. "Sit down."` => "“Come in, he said. He was 5′10\u{2033} tall. “Sit down.” [unclosed_speech 1:1]"
  `"He is 5'10" tall," she said. "Sit down."`           => "“He is 5′10\u{2033} tall,” she said. “Sit down.” []"
  `He wrote "Room 12" on it. "No."`                     => "He wrote “Room 12” on it. “No.” []"
}

expect proofread(`"Tell 'Arry I'm comin'."`, elisions: "'Arry") == "“Tell ’Arry I’m comin’.” []"

const look_alikes = "boys Joneses JAMES cafés 1990s goin NOTHIN ha tho"

test "an apostrophe never hides a lost closing quote" {
  (before, after) = each(("", ""), ("", " 'Bye.'"), ("", "\n\nSo."), ("\"Say, ", "\""))
  rest = each(".", ", then.", " for tea.", " hats.", "--so.", "\nand so.", `{1}.`)

  // The speech gets double quotes, so the text shows what the mark was taken for.
  style = Style { quotes: if before.is_empty() { :double_first } else { :single_first } }
  for word in look_alikes.words().list().flat_map(in_any_markup) {
    speech = "{before}'Go, {word}"
    out = convert("{speech}'{rest}{after}", style)
    query = if out.text.contains("{word}”") {
      "doubtful_quote 1:{speech.char_count() + 1}"
    } else if rest is "." | ", then." | "--so." {
      "doubtful_apostrophe 1:{speech.char_count() + 1}, unclosed_speech 1:{before.size + 1}"
    } else {
      "unclosed_speech 1:{before.size + 1}"
    }

    expect listed(out.queries) == query
  }
}

test "a look-alike's closing quote is queried, unless it's double or the pair is curly" {
  style = Style { quotes: each(:double_first, :single_first, :as_typed) }
  (opener, closer, is_queried) = each(
    ("'", "'", true),
    ("‘", "'", true),
    ("'", "’", true),
    ("‘", "’", false),
    ("\"", "\"", false),
    ("“", "\"", false),
  )
  for word in "{look_alikes} ol o an".words().list().flat_map(in_any_markup) {
    phrase = "The {opener}Good, {word}"
    out = convert("{phrase}{closer}, he said.", style)
    query = "doubtful_quote 1:{phrase.char_count() + 1}"
    expect listed(out.queries) == if is_queried { query } else { "" }
  }
}

test "a closing quote isn't queried after a whole word, punctuation or a space" {
  end = each("yes", "His", "begin", "again", "rain", "in", "don't", "Cap'n", "love", "101")
  for phrase in in_any_markup(end) + ["boys.", "goin!", "boys--", "(boys)", "boys ", `boys {}`] {
    expect convert("The 'Good {phrase}', he said.").queries == []
  }
}

// A # stands for the measure's last mark.
const measures: List<Text> = [
  "a 12# record",
  "an 8½# pole",
  "6# tall",
  "2.5# deep",
  "51°30# S",
  "2\u{2033} x 4#",
]

test "a measure never hides a lost closing quote" {
  (mark, outer) = each(("'", "\""), ("\"", "'"))
  (before, after) =
    each(("", ""), ("", " {mark}Bye.{mark}"), ("", "\n\nSo."), ("{outer}Say, ", outer))

  // The speech gets double quotes, so the text shows what the mark was taken for.
  style = Style { quotes: if before.is_empty() { :double_first } else { :single_first } }
  for measure in measures {
    (number, rest) = measure.cut('#')
    speech = "{before}{mark}Go, {number}"
    out = convert("{speech}{mark}{rest else ""}.{after}", style)
    query = if out.text.contains("{number}”") {
      "doubtful_quote 1:{speech.char_count() + 1}"
    } else {
      "unclosed_speech 1:{before.size + 1}"
    }

    expect listed(out.queries) == query
  }
}

test "a plain measure's closing quote is queried, unless it's coded or the pair is curly" {
  (opener, closer, is_queried) = each(
    ("'", "'", true),
    ("‘", "'", true),
    ("'", "’", true),
    ("‘", "’", false),
    ("'", `\>'`, false),
    ("\"", "\"", true),
    ("“", "\"", true),
    ("\"", "”", true),
    ("“", "”", false),
    ("\"", `\>"`, false),
  )
  for measure in measures {
    (number, rest) = measure.cut('#')
    phrase = "The {opener}Good, {number}"
    out = convert("{phrase}{closer}{rest else ""}.")
    query = "doubtful_quote 1:{phrase.char_count() + 1}"
    expect listed(out.queries) == if is_queried { query } else { "" }
  }

  for number in ["Room 12", "1984", "a 10", "8½"] {
    expect convert("The {opener}Good, {number}{closer} was it.").queries == []
  }
}
