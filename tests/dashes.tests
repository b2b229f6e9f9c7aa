import ../src/style { Style }
import ./helpers { typeset }

fn closed(draft: Str) -> Text { typeset(draft) }

fn spaced(draft: Str) -> Text { typeset(draft, Style { dashes: :spaced_en }) }

test closed {
  "this--that"             => "this—that"
  "this---that"            => "this—that"
  "this  --  that"         => "this—that"
  "this - that"            => "this—that"
  "this -\nthat"           => "this—\nthat"
  "this\n  -- that"        => "this\n  —that"
  "Mr. D---- of ----shire" => "Mr. D—— of ——shire"
  "\u{feff}---\nOne"       => "\u{feff}---\nOne"
}

test spaced {
  "this--that"               => "this – that"
  "this  --  that"           => "this – that"
  "this -- -- that"          => "this – – that"
  "--this--\r\n--that--"     => "– this –\r\n– that –"
  "“--but I--” (--so--)"     => "“– but I –” (– so –)"
  "well--’tis--“so”--"       => "well – ’tis – “so” –"
  "“I -- ” he said -- ...so" => "“I –” he said – …so"
  "what--?"                  => "what –?"
  "it--*was*--*so--*"        => "it – *was* – *so –*"
  "Mr. D---- left"           => "Mr. D—— left"
  "a gun--.45"               => "a gun – .45"
}

expect typeset("this--that", Style { dashes: :spaced_em }) == "this — that"

test "hyphens, bullets and scene breaks aren't dashes" {
  draft = each(
    "well-known",
    "pre- and post-war",
    "at -5",
    "1914-18",
    "- eggs\n  - milk",
    "a\n\n---\n\nb",
    "a\r\n - - - \r\nb",
    "--------",
  )
  expect closed(draft) == draft and spaced(draft) == draft
  expect closed("a--b\n{draft}\nc...") == "a—b\n{draft}\nc…"
}

test "a verbatim passage keeps its hyphens" {
  expect closed(`run {ls --all {a -- b} - c} -- now} -- ok`)
    == `run {ls --all {a -- b} - c}—now}—ok`
  expect closed("\{a\n\n-- b}--c") == "\{a\n\n-- b}—c"
}
