import ./helpers { convert, listed, proofread }

fn queries(draft: Str) -> Text { listed(convert(draft).queries) }

test queries {
  `"One," he said. "Two."`                        => ""
  `The boys' dog is 'ome, and 3' tall.`           => ""
  `{"} and "{'}"`                                 => ""
  `"One, he said. "Two."`                         => "unclosed_speech 1:1"
  `"He said, 'Stop," she said.`                   => "unclosed_speech 1:11"
  `'Well,' he said, 'it began.`                   => "unclosed_speech 1:18"
  `'The boys' hats.`                              => "unclosed_speech 1:1"
  `I was--’--he said "so."`                       => "unopened_speech 1:8"
  `'Tis so,' he said.`                            => "unopened_speech 1:9"
  "é...\r\n\r\nand\r\né--é \"Go.\r\n\r\nHe went." => "unclosed_speech 4:6"
  "\{a} \{b\n\n\{c} \"d"                          => "unclosed_verbatim 1:5"
  "\"One.\n\u{c}\n\"Two.\""                       => ""
  "So.\n..then"                                   => "split_pause 2:1"
  "So . .\n. .45"                                 => "split_pause 2:1"
  "So . .\n. ...then"                             => "split_pause 2:1"
  "So.\n.. . then"                                => ""
  "He ran\n-\nhome"                               => "split_pause 2:1"
  "One\n- - -\nTwo"                               => ""
  "- eggs\n- milk"                                => ""
  "He said\n-\"Go.\""                             => ""
}

test "a paragraph's queries come in a fixed order" {
  expect proofread("\"One.\n\nSo 'dogs' ran\n- off.\" Get \\<'em. 'Well, 'spect so.'")
    == "“One.\n\nSo “dogs” ran\n- off.” Get ’em. “Well, ’spect so.” [overruled_code 4:15, unclosed_speech 1:1, unopened_speech 4:7, doubtful_quote 3:9, doubtful_apostrophe 4:27, split_pause 4:1]"
}
