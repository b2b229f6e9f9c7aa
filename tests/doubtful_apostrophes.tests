// An apostrophe that could as well be a quote is queried.

import ../src/queries { Position }
import ../src/style { QuoteStyle, Style }
import ./helpers { convert, end_of, proofread }

test proofread {
  // Where a speech could resume.
  `'Come in, he said, 'and sit down.'`                     => "“Come in, he said, ’and sit down.” [doubtful_apostrophe 1:20]"
  `'Come in, he said, \<'and sit down.'`                   => "“Come in, he said, “and sit down.” [unclosed_speech 1:1]"
  `'Listen, Martin'--she took his arm--'you must go.'`     => "“Listen, Martin’—she took his arm—’you must go.” [doubtful_apostrophe 1:37]"
  `'Listen, Martin\>'--she took his arm--\<'you must go.'` => "“Listen, Martin”—she took his arm—“you must go.” []"
  `'Well, 'spect so.'`                                     => "“Well, ’spect so.” [doubtful_apostrophe 1:8]"
  `'Well, 'e said so.'`                                    => "“Well, ’e said so.” []"
  `'I 'spect so.'`                                         => "“I ’spect so.” []"
  `"Well, 'spect so."`                                     => "“Well, ’spect so.” []"
  `'Well, \'spect so.'`                                    => "“Well, ’spect so.” []"
  // Where a speech could end.
  `'Hello, Kevin', she said.¶'Hello', he said.`            => "“Hello, Kevin’, she said.¶“Hello”, he said. [doubtful_apostrophe 1:14]"
  `'Hello, Kevin', she said.`                              => "“Hello, Kevin’, she said. [doubtful_apostrophe 1:14, unclosed_speech 1:1]"
  `'Hello, Kevin\>', she said.¶'Hello', he said.`          => "“Hello, Kevin”, she said.¶“Hello”, he said. []"
  `'I'm goin', Ma,' he said.`                              => "“I’m goin’, Ma,” he said. []"
  `'The boys' hats were gone.¶'So I went.'`                => "“The boys’ hats were gone.¶“So I went.” []"
  `'I was goin', and he knew.¶'So I went.'`                => "“I was goin’, and he knew.¶“So I went.” [doubtful_apostrophe 1:12]"
}

test "a listed word isn't queried" {
  expect proofread(`'Well, 'spect so.'`, elisions: "'spect goin'") == "“Well, ’spect so.” []"
  expect proofread(`'I was goin', and he knew.¶'So I went.'`, elisions: "'spect goin'")
    == "“I was goin’, and he knew.¶“So I went.” []"
}

test "a line's last mark is a doubtful quote, but a paragraph's is a doubtful apostrophe" {
  draft = "'Hello, Kevin'↵'Hi,' he said."
  expect proofread(draft) == "“Hello, Kevin”↵“Hi,” he said. [doubtful_quote 1:14]"
  expect proofread(draft, Style { paragraphs: :every_line })
    == "“Hello, Kevin’↵“Hi,” he said. [doubtful_apostrophe 1:14]"
}

// Returns the places of a draft's doubtful apostrophes.
fn doubts(draft: Str, style: Style = Style {}, elisions: Str = "") -> List<Position> {
  queries = convert(draft, style, elisions).queries
  queries.filter(query => query.concern == :doubtful_apostrophe).map(query => query.at)
}

const dashes: List<Text> = ["--", "---", " -- ", " - ", "—", " – ", " — ", "----", " -\n"]

test "a speech that resumes gets an opening quote or a query, even if a quote was lost" {
  // Either way the speech is printed in double quotes.
  outer = each("", "'So.\n\n", `"Say, `)
  style = Style { quotes: if outer.has('"') { :single_first } else { :double_first } }
  first = each("Come in", "Listen, Martin", "Thanks", "Go on,") + each("", "'")
  is_over = first.ends_with(",'")
  word = each("and", "you", "élan", "e-mail", "S-sorry", "s", "And")
  for pause in dashes + [", ", "; ", ": ", ".  ", "? ", "! ", "... ", ",\n", ",\r\n  "] {
    start = "{outer}'{first} he said{pause}"
    draft = "{start}'{word} so.'"
    out = convert(draft, style)
    is_apostrophe = out.text.contains("’{word} so")
    expect doubts(draft, style) == if is_apostrophe and not is_over { [end_of(start)] } else { [] }
    if is_apostrophe and is_over {
      expect out.queries.any(query => query.concern == :unopened_speech)
    }

    for code in [`\<`, `\>`, `\#`, `\`] { expect doubts("{start}{code}'{word} so.'", style) == [] }
  }
}

// What comes before a word that has lost its first letters.
table Lead     | typed: Str | may_resume: Bool {
  space        | " "        | false
  wrap         | "\n"       | false
  bracket      | ", ("      | false
  verbatim     | ` {a,} `   | false
  hyphen       | " pre- "   | false
  bullet       | "\n- "     | false
  ruled_line   | "\n---\n"  | false
  bare_comma   | ","        | false
  comma        | ", "       | true
  semicolon    | ";  "      | true
  colon        | ":\n"      | true
  full_stop    | ". \r\n\t" | true
  question     | "?\u{a0}"  | true
  exclamation  | "! "       | true
  dash         | "--"       | true
  lone_hyphen  | " - "      | true
  hyphen_first | " -"       | true
  line_of_dash | "\n--"     | true
  wrapped_dash | " –\n"     | true
}

table Dropped | typed: Str | is_doubtful: Bool {
  unknown     | "'spect"   | true
  whole_word  | "'and"     | true
  without_h   | "'ome"     | false
  year        | "'49"      | false
  decade      | "'90s"     | false
  built_in    | "'tis"     | false
  listed      | "'scape"   | false
  coded       | `\'spect`  | false
  overruled   | `\<'tis`   | false
  curly       | "’spect"   | false
}

test "just the unknown words where a speech could resume are queried" (
  steps: List<(Lead, Dropped)>,
  quotes: QuoteStyle,
) {
  (start, end) = each(
    ("'So", ".'"),
    ("‘So", "."),
    ("'One.\n\n'So", ".\n\n'Two.'"),
    (`"Say, 'So`, `.'"`),
    (`'Say "no." So`, ".'"),
  )
  var draft = copy start, expected = List<Position>()
  for (lead, word) in steps {
    draft.add(lead.typed)
    if lead.may_resume and word.is_doubtful { expected.push(end_of(draft)) }
    draft.add("{word.typed} so")
  }

  expect doubts(draft + end, Style { quotes }, "'scape") == expected
}

test "an apostrophe isn't queried unless the speech just around it is single" {
  (start, end) = each(("So", "."), (`"So`, `."`), (`'Say, "So`, `."'`), ("'Go.' So", "."))
  expect doubts("{start}{each(Lead.all).typed}{each(Dropped.all).typed} so{end}") == []
}

test "a speech that ends at a word gets a closing quote or a query, though another speaker is next" {
  last = each("Kevin", "Ha ha", "Mo", "Plan D", "boys", "love", "*Berlin*", `{aspirin}`)
  next = each("\n\n", "\r\n\r\n", " \n \n") + "'Hello,' he said."
  for tag in [",", ";", ":", ".", "?", "!", "..."].map(stop => "{stop} she said.")
      + [""]
      + dashes.map(dash => "{dash}she said.") {
    start = "'Hello, {last}"
    draft = "{start}'{tag}{next}"
    is_apostrophe = convert(draft).text.contains("{last}’")
    expect doubts(draft) == if is_apostrophe { [end_of(start)] } else { [] }
    for code in [`\<`, `\>`, `\#`, `\`] { expect doubts("{start}{code}'{tag}{next}") == [] }
  }
}

table Clipped | typed: Str         | is_doubtful: Bool {
  dropped_g   | "goin'"            | true
  short       | "tho'"             | true
  emphasized  | "*goin*'"          | true
  listed      | "comin'"           | false
  coded       | `goin\'`           | false
  curly       | "goin’"            | false
  prime       | "5' 10\" by 2'x4'" | false
}

// What comes after a word that has lost its last letters.
table Trail    | typed: Str | may_end: Bool {
  space        | " "        | false
  wrap         | "\n"       | false
  bracket      | "), "      | false
  spaced_comma | " , "      | false
  hyphen       | "-"        | false
  minus        | " -5 "     | false
  bullet       | "\n- "     | false
  comma        | ", "       | true
  semicolon    | "; "       | true
  colon        | ":\n"      | true
  full_stop    | ". "       | true
  question     | "?"        | true
  exclamation  | "! "       | true
  dash         | "--"       | true
  lone_hyphen  | " - "      | true
  printed_dash | "—"        | true
  spaced_dash  | " – "      | true
}

test "just the clipped words where an open speech could end are queried" (
  steps: List<(Clipped, Trail)>,
  quotes: QuoteStyle,
) {
  (start, end, is_open) = each(
    ("'So", ".", true),
    ("‘So", ".\n\n'Two.'", true),
    ("'One.\n\n'So", ".\n\n'Two.'", true),
    (`"Say, 'So`, ".", true),
    ("'So", ".'", false),
    ("'So", ", he said. 'Two.", false),
    (`'Say, "So`, `."`, false),
    (`"So`, ".", false),
    ("So", ".", false),
  )
  var draft = copy start, expected = List<Position>()
  for (word, trail) in steps {
    draft.add(" {word.typed}")
    if is_open and word.is_doubtful and trail.may_end {
      expected.push(end_of(draft.trim_suffix("'")))
    }

    draft.add("{trail.typed}so")
  }

  expect doubts(draft + end, Style { quotes }, "comin'") == expected
}
