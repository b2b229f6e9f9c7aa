// A pause that a wrap has broken stays as it was typed, and is queried.

import ../src/style { Style }
import ./helpers { proofread }

fn dots(draft: Str) -> Text { proofread(draft) }

fn hyphen(draft: Str) -> Text { proofread(draft) }

test dots {
  "\"I thought . .\n. never mind.\"" => "“I thought . .\n. never mind.” [split_pause 2:1]"
  "It ended. . .\n  . Then"          => "It ended…\n  . Then [split_pause 2:3]"
  "It ended.\n. . . Then"            => "It ended.\n… Then []"
  "It ended.\n.45 shells lay there." => "It ended.\n.45 shells lay there. []"
  "\{Well . .\n. no.}"               => "\{Well . .\n. no.} []"
}

test hyphen {
  "He ran\n- or walked - home."   => "He ran\n- or walked—home. [split_pause 2:1]"
  "He ran\r\n- or walked - home." => "He ran\r\n- or walked—home. [split_pause 2:1]"
  "Buy:\n- eggs"                  => "Buy:\n- eggs []"
  "Buy\n- eggs\n- milk"           => "Buy\n- eggs\n- milk []"
}

expect proofread("He ran\n- or walked - home.", Style { paragraphs: :every_line })
  == "He ran\n- or walked—home. []"
