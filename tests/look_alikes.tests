// Puts phrases whose marks only look like quotes into each kind of speech. They must never open or
// close one, raise a query or hide one.

import ./helpers { convert, in_any_markup, typeset }

// A # stands for the phrase.
table Setting     | draft: Str                    | book: Str                   | is_unclosed: Bool {
  narration       | `He saw # there.`             | "He saw # there."           | false
  double          | `"I saw # there," he said.`   | "“I saw # there,” he said." | false
  single          | `'I saw # there,' he said.`   | "“I saw # there,” he said." | false
  nested          | `"Say, 'I saw # there.'"`     | "“Say, ‘I saw # there.’”"   | false
  among_phrases   | `A 'tip' or # or "tap".`      | "A “tip” or # or “tap”."    | false
  double_runs_on  | "\"I saw # there.\n\n\"So.\"" | "“I saw # there.\n\n“So.”"  | false
  single_runs_on  | "'I saw # there.\n\n'So.'"    | "“I saw # there.\n\n“So.”"  | false
  double_unclosed | "\"I saw # there.\n\nSo."     | "“I saw # there.\n\nSo."    | true
  single_unclosed | "'I saw # there.\n\nSo."      | "“I saw # there.\n\nSo."    | true
}

fn expect_everywhere(typed: Str, printed: Str) {
  for setting in Setting.all {
    out = convert(setting.draft.replace("#", typed))
    expect out.text == setting.book.replace("#", printed)
    expect out.queries.size == Int(setting.is_unclosed)
    expect out.queries.all(query => query.at.line == 1 and query.at.column == 1)
  }
}

fn expect_apostrophes(typed: Str) { expect_everywhere(typed, typed.replace("'", "’")) }

test "italics and braces don't turn an apostrophe into a quote" {
  (boys, hats) = (each(in_any_markup("boys")), each(in_any_markup("hats")))
  expect_apostrophes("the {boys}' {hats}")
  expect_apostrophes("the *boys'* {hats}")
  expect_apostrophes("the {boys} 'ammering")
  expect_apostrophes("the {boys}' 'ammers")
  expect_apostrophes("dell'{hats}")
}

test "a dropped h doesn't open a speech, or pair with a later apostrophe" {
  later = each("the man", "nothin' much", "a cup o' tea", "the boys' hats")
  lead = each("it", "it,")
  for word in "he he'll have haven't had hasn't home house how happen honest hello half".words() {
    expect_apostrophes("{lead} '{word[1..]} by {later}")
  }
}

test "a quotation may begin with a word that could have lost an h" {
  phrase = each("is", "e", "er", "ow", "ad hoc", "art lovers", "old boys", "and others")
  expect typeset("The '{phrase}' stood out.") == "The “{phrase}” stood out."

  word = each("is", "as", "and", "at", "it", "er", "old")
  expect typeset("'So,' he said, '{word} so.\n\n'So.'") == "“So,” he said, “{word} so.\n\n“So.”"
}

test "a measure gets its primes in any speech" {
  number = each("6", "12", "3½", "5⅝", "2.5", "3/4", "1,000")
  typed = each(
    `a #" pipe`,
    `an #' pole`,
    `a man #' tall`,
    `a cut #" deep`,
    `5'#" of him`,
    `5' #" of him`,
    `a #'x#' room`,
    `a #"x#" plank`,
    `a #" x #" plank`,
    `51°#'S`,
    `51°#'E`,
    `51°30'#"W`,
  ).replace("#", number)
  expect_everywhere(typed, typed.replace("'", "′").replace("\"", "\u{2033}"))
}

test "a quotation may end in a number" {
  (title, mark) =
    (each("1984", "Room 101", "Catch-22", "8½", "It was a 10", "Plan A 2"), each("'", "\""))
  expect typeset("{mark}{title}{mark} he said.") == "“{title}” he said."
  expect typeset("{mark}Catch-22{mark} sold well.") == "“Catch-22” sold well."
}

test "any ending may be joined to any form of name" {
  name = each("Tom", "*Titanic*", `{ls}`, "R2", "86", "J.R.", "Ph.D.", "*Jr.*", "Acme Inc.")
  for ending in ["s", "d", "ll", "re", "ve", "d've"] { expect_apostrophes("{name}'{ending} go") }
}

test "a speech that touches a pause may begin as an ending does" {
  (typed, printed) = each(("--", "—"), ("...", "…"), (":", ":"))
  speech = each("D'you know?", "d'you know?", "re-enter.")
  expect typeset("He said{typed}'{speech}'") == "He said{printed}“{speech}”".replace("'", "’")
}

test "a clipped word between two others ends no quotation, however doubtful the real end is" {
  link = each("'n'", "'N'", "’n’", "an'", "o'", "ol'", "wi'", "fo'", "t'", "th'", "jus'")
  typed = "tea {link} cake"
  printed = typed.replace("'", "’")
  expect_apostrophes(typed)
  expect typeset("The '{typed} years' ended.") == "The “{printed} years” ended."

  out = convert("'Have {typed}, he said. 'No.'")
  expect out.text == "“Have {printed}, he said. “No.”" and out.queries.size == 1
}

test "a quotation may end in what looks like a clipped word" {
  phrase = each("o", "an", "th", "Model T", "Jackie O", "ha ha", "can't", "Cap'n", "x to the n")
  expect typeset("The '{phrase}' stood out.") == "The “{phrase}” stood out.".replace("'", "’")
  expect typeset("He said 'end it with o', and left.") == "He said “end it with o”, and left."
}

test "a speech ends at a common word that owns nothing and has lost nothing" {
  lead = each("", "He said, ", "He said ")
  for word in "Yes This His Us Was Always Perhaps Don't I'd Cap'n Begin Within Cousin".words() {
    for speech in [copy word, "Oh, {word.lower_ascii()}", "*{word}*"] {
      out = convert("{lead}'{speech}' came next.")
      expect out.text == "{lead}“{speech}” came next.".replace("'", "’")
      expect out.queries.is_empty()
    }
  }
}
