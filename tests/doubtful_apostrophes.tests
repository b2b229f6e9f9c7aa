// An apostrophe that could as well be a quote is queried.

import ./helpers { proofread }

// A ¶ stands for a blank line.
fn doubtful(draft: Str, elisions: Str = "") -> Text {
  proofread(draft.replace("¶", "\n\n"), elisions: elisions).replace("\n\n", "¶")
}

expect doubtful(`'Come in, he said, 'and sit down.'`)
  == "“Come in, he said, ’and sit down.” [doubtful_apostrophe 1:20]"

expect doubtful(`'Come in, he said, \<'and sit down.'`)
  == "“Come in, he said, “and sit down.” [unclosed_speech 1:1]"

expect doubtful(`'Listen, Martin'--she took his arm--'you must go.'`)
  == "“Listen, Martin’—she took his arm—’you must go.” [doubtful_apostrophe 1:37]"

expect doubtful(`'Listen, Martin\>'--she took his arm--\<'you must go.'`)
  == "“Listen, Martin”—she took his arm—“you must go.” []"

expect doubtful(`'Well, 'spect so.'`) == "“Well, ’spect so.” [doubtful_apostrophe 1:8]"
expect doubtful(`'Well, 'spect so.'`, "'spect goin'") == "“Well, ’spect so.” []"

test doubtful {
  `'Well, 'e said so.'` => "“Well, ’e said so.” []"
  `'I 'spect so.'`      => "“I ’spect so.” []"
  `"Well, 'spect so."`  => "“Well, ’spect so.” []"
  `'Well, \'spect so.'` => "“Well, ’spect so.” []"
}
