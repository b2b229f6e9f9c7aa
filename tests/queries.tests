// The queries about speech and verbatim passages that have no end or no start, and the order of all
// the queries. The other kinds are tested with their own subjects.

import ./helpers { proofread }

test proofread {
  `"One," he said. "Two."`                   => "“One,” he said. “Two.” []"
  `The boys' dog is 'ome, and 3' tall.`      => "The boys’ dog is ’ome, and 3′ tall. []"
  `{"} and "{'}"`                            => "\{\"} and “\{'}” []"
  `"One, he said. "Two."`                    => "“One, he said. “Two.” [unclosed_speech 1:1]"
  `"He said, 'Stop," she said.`              => "“He said, ‘Stop,” she said. [unclosed_speech 1:11]"
  `'Well,' he said, 'it began.`              => "“Well,” he said, “it began. [unclosed_speech 1:18]"
  `'The boys' hats.`                         => "“The boys’ hats. [unclosed_speech 1:1]"
  `I was--’--he said "so."`                  => "I was—’—he said “so.” [unopened_speech 1:8]"
  `'Tis so,' he said.`                       => "’Tis so,’ he said. [unopened_speech 1:9]"
  "é...\r↵\r↵and\r↵é--é \"Go.\r↵\r↵He went." => "é…\r↵\r↵and\r↵é—é “Go.\r↵\r↵He went. [unclosed_speech 4:6]"
  "\{a} \{b¶\{c} \"d"                        => "\{a} \{b¶\{c} \"d [unclosed_verbatim 1:5]"
  "\"One.↵\u{c}↵\"Two.\""                    => "“One.↵\u{c}↵“Two.” []"
}

test "a paragraph's queries come in a fixed order" {
  expect proofread("\"One.¶So 'dogs' ran↵- off.\" Get \\<'em. 'Well, 'spect so.'")
    == "“One.¶So “dogs” ran↵- off.” Get ’em. “Well, ’spect so.” [overruled_code 4:15, unclosed_speech 1:1, unopened_speech 4:7, doubtful_quote 3:9, doubtful_apostrophe 4:27, split_pause 4:1]"
}
