// A code settles one mark.

import ../src/style { Style }
import ./helpers { convert, proofread, run }

test proofread {
  `"He called them 'friends\>' once."`  => "“He called them ‘friends’ once.” []"
  `He called them \<'friends' once.`    => "He called them “friends” once. [doubtful_quote 1:26]"
  `'We went to the Joneses\' for tea.`  => "“We went to the Joneses’ for tea. [unclosed_speech 1:1]"
  `"It was 12\#" or so.`                => "“It was 12\u{2033} or so. [unclosed_speech 1:1]"
  `"\'Arry's 'ere," she said.`          => "“’Arry’s ’ere,” she said. []"
  `'Hard Times\>' sold well.¶'Did it?'` => "“Hard Times” sold well.¶“Did it?” []"
  `The \<'ad campaigns\>' ran.`         => "The “ad campaigns” ran. []"
  `\<"One.¶\<"Two -\>" he said.`        => "“One.¶“Two—” he said. []"
  `It was 12\>" long.`                  => "It was 12” long. [unopened_speech 1:12]"
  `\<"Wait.`                            => "“Wait. [unclosed_speech 1:3]"
  `'The Joneses' and us\>' went.`       => "“The Joneses’ and us” went. []"
  `\<"A, \<'b.¶\<" \<'C.\>'\>"`         => "“A, ‘b.¶“ ‘C.’” []"
  `"One.¶\>"`                           => "“One.¶” [unclosed_speech 1:1, unopened_speech 3:3]"
  `"Go\>' now."`                        => "“Go’ now.” [unopened_speech 1:6]"
  `\<'Go,’ he said.`                    => "‘Go,’ he said. []"
  `In 1849\' and six\#'.`               => "In 1849’ and six′. []"
  `\<'12 Monkeys\>' opened.`            => "“12 Monkeys” opened. []"
  `He O.K.\'ed it.`                     => "He O.K.’ed it. []"
  `5\#'10" tall`                        => "5′10\u{2033} tall []"
}

expect proofread(`"He called them 'friends\>' once."`, Style { quotes: :single_first })
  == "‘He called them “friends” once.’ []"

expect proofread(`\<'Cause and effect,' he said.`)
  == "’Cause and effect,’ he said. [overruled_code 1:3, unopened_speech 1:21]"

test "a listed elision overrules any code but an apostrophe's, with one query" {
  (lead, word) = (each("", "a ", "boys", "30"), each("tis", "N", "Arry"))
  query = "overruled_code 1:{lead.size + 3}"
  (code, queries) = each((`\<`, query), (`\>`, query), (`\#`, query), (`\`, ""))
  expect proofread("{lead}{code}'{word} so.", elisions: "'Arry") == "{lead}’{word} so. [{queries}]"
}

test "an overruled code neither closes a speech nor reopens one" {
  expect proofread(`'Get\>'em now.`) == "“Get’em now. [overruled_code 1:7, unclosed_speech 1:1]"
  expect proofread(`'One.¶\<'Tis two.`)
    == "“One.¶’Tis two. [overruled_code 3:3, unclosed_speech 1:1]"
}

test "a code reopens a speech only at the start of its paragraph" {
  expect proofread(`"Dear Tom.¶{\noindent}\<"Yours."`)
    == `“Dear Tom.¶{\noindent}“Yours.” [unclosed_speech 1:1]`
  expect proofread(`"Dear Tom.¶\<"{\noindent}Yours."`) == `“Dear Tom.¶“{\noindent}Yours.” []`
}

test "only a single mark in prose begins an elision" {
  expect proofread(`\<"Tis so.\>" {\<'tis}`) == `“Tis so.” {\<'tis} []`
}

test "any other backslash is plain text" {
  draft = each(`{\<'a\>'}`, `a\b \< c`, `\<‘a’`, `a\’b`, `\#′`, `a \`, `a \>`)
  expect proofread(draft) == "{draft} []"
  expect proofread(`a \\'b`) == `a \’b []`
  expect proofread(`"a\"`) == `“a\” []`
  expect proofread(`a\<\'b`) == `a\<’b []`
  expect proofread(`{a\}'s {\<}'s`) == `{a\}’s {\<}’s []`
}

test "a column counts the codes on its own line" {
  expect proofread("\\<'A\\>' \\'b \"c↵- d\\#' e.\\>'")
    == "“A” ’b “c↵- d′ e.’ [unopened_speech 2:12, split_pause 2:1, unclosed_speech 1:13]"
}

test "a chunk may end inside a code" {
  draft = `\<'ad\>' \'Arry\#" \\'`
  bytes = draft.bytes
  for second in 0..=bytes.size {
    for first in 0..=second {
      chunks = [copy bytes[..first], copy bytes[first..second], copy bytes[second..]]
      expect run(chunks) == convert(draft)
    }
  }
}
