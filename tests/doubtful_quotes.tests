// A closing quote that could as well be an apostrophe is queried.

import ./helpers { proofread }

fn doubtful(draft: Str) -> Text { proofread(draft) }

test doubtful {
  `'We went to the Joneses' for tea.` => "“We went to the Joneses” for tea. [doubtful_quote 1:24]"
  `'I'm goin' home, he said. 'Bye.'`  => "“I’m goin” home, he said. “Bye.” [doubtful_quote 1:10]"
  `In '49 we stayed at the Joneses'.` => "In “49 we stayed at the Joneses”. [doubtful_quote 1:32]"
  `"Tell 'Arry I'm comin'."`          => "“Tell ‘Arry I’m comin’.” [doubtful_quote 1:22]"
  `He called them 'friends' once.`    => "He called them “friends” once. [doubtful_quote 1:24]"
  `He called them ‘friends’ once.`    => "He called them ‘friends’ once. []"
  `He called them "friends" once.`    => "He called them “friends” once. []"
  `He said 'yes' twice.`              => "He said “yes” twice. []"
  `'I saw the boys' hats,' he said.`  => "“I saw the boys’ hats,” he said. []"
}

expect proofread(`"Tell 'Arry I'm comin'."`, elisions: "'Arry") == "“Tell ’Arry I’m comin’.” []"
