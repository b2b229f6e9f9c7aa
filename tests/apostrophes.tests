import ./helpers { typeset }

// The default style prints outer quotes double, so its result shows which single marks were quotes.
fn possessive(draft: Str) -> Text { typeset(draft) }

fn dropped(draft: Str) -> Text { typeset(draft) }

test possessive {
  `The boys' hats.`                             => "The boys’ hats."
  `'The boys' hats,' said James' aunt.`         => "“The boys’ hats,” said James’ aunt."
  `'It's the boys', not mine,' he said.`        => "“It’s the boys’, not mine,” he said."
  `'It's the boys'' he said.`                   => "“It’s the boys’” he said."
  `He hid the 'boys' hats' in the girls' room.` => "He hid the “boys’ hats” in the girls’ room."
  `He called it 'love' at the girls' school.`   => "He called it “love” at the girls’ school."
  `The 'dogs' ran, and the 'cats' hid.`         => "The “dogs” ran, and the “cats” hid."
  `'Hard Times' was hers.`                      => "“Hard Times” was hers."
  `'Yes', he said, 'the boys' hats'.`           => "“Yes”, he said, “the boys’ hats”."
  `'He said "the boys' hats" to me.'`           => "“He said ‘the boys’ hats’ to me.”"
  `"He said 'the boys' loudly."`                => "“He said ‘the boys’ loudly.”"
  `It was 'love' and he said, "Go."`            => "It was “love” and he said, “Go.”"
  `"Call it 'love'--"--he coughed.`             => "“Call it ‘love’—”—he coughed."
  `'The *Times*' editor left,' he said.`        => "“The *Times*’ editor left,” he said."
  `He said, 'Yes' quietly.`                     => "He said, “Yes” quietly."
  `'Don't' was all he said.`                    => "“Don’t” was all he said."
  `'Begin' was the word.`                       => "“Begin” was the word."
  `The 'dogs' ran--'Stop!' he cried.`           => "The “dogs” ran—“Stop!” he cried."
}

test dropped {
  `"Well--'e did."`                  => "“Well—’e did.”"
  `'Well--'e did.'`                  => "“Well—’e did.”"
  `'I'm goin' 'ome,' he said.`       => "“I’m goin’ ’ome,” he said."
  `'Gimme som' o' that,' he said.`   => "“Gimme som’ o’ that,” he said."
  `'I'm goin' out again', he said.`  => "“I’m goin’ out again”, he said."
  `"I 'ave it, 'onest."`             => "“I ’ave it, ’onest.”"
  `"Well, 'appen so."`               => "“Well, ’appen so.”"
  `"I 'ave a 'thing' here."`         => "“I ’ave a ‘thing’ here.”"
  `'Rock 'n' roll,' he said.`        => "“Rock ’n’ roll,” he said."
  `In '49 the boys' school shut.`    => "In ’49 the boys’ school shut."
  `'49 was a 'good' year.`           => "’49 was a “good” year."
  `'In the '90s,' he said.`          => "“In the ’90s,” he said."
  `'See "Room 101" in '49.'`         => "“See ‘Room 101’ in ’49.”"
  `'See "Room 101" at 'ome.'`        => "“See ‘Room 101’ at ’ome.”"
  `'10 minutes,' he said.`           => "“10 minutes,” he said."
  `'Well,' he said, 'it began`       => "“Well,” he said, “it began"
  `"I 'ave nothin' to say."`         => "“I ’ave nothin’ to say.”"
  `I went 'ome to the boys' school.` => "I went ’ome to the boys’ school."
  `'I'm goin' 'unting,' he said.`    => "“I’m goin’ ’unting,” he said."
  `"I 'ate a 'thing', 'ardly."`      => "“I ’ate a ‘thing’, ’ardly.”"
  `'See "Room 101" at 'is.'`         => "“See ‘Room 101’ at ’is.”"
  `J.R.'d know.`                     => "J.R.’d know."
  `The 'rock 'n' roll years' ended.` => "The “rock ’n’ roll years” ended."
  `The 'good ol' days' ended.`       => "The “good ol’ days” ended."
}

fn measure(draft: Str) -> Text { typeset(draft) }

test measure {
  `He was 5'10" and she 6' or so.` => "He was 5′10\u{2033} and she 6′ or so."
  `"He's 5'10" tall," she said.`   => "“He’s 5′10\u{2033} tall,” she said."
  `'A 6' pole,' he said.`          => "“A 6′ pole,” he said."
  `"A 12" record," he said.`       => "“A 12\u{2033} record,” he said."
  `"Room 101" he said--"Go."`      => "“Room 101” he said—“Go.”"
  `"Back in '49" and '1984' too.`  => "“Back in ’49” and “1984” too."
  `The 1990's.`                    => "The 1990’s."
  `"I bought a 12" record.`        => "“I bought a 12\u{2033} record."
  `"A 3½" disk," he said.`         => "“A 3½\u{2033} disk,” he said."
  `A 10'x12' room at 51°30'S.`     => "A 10′x12′ room at 51°30′S."
  // The rule about listed elisions comes first, and 'n is one.
  `51°30'N`                        => "51°30’N"
}
